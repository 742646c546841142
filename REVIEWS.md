# Reviews
Nothing below is still open. The ticket "Five faults that give no warning" fixed the bug, questions 2 and 3 of the first review, and 1 to 3 of the second. The owner settled the others as the program stands.

## 2027-01-07, after "Late, not lost" (e10dad9)
I found one bug.

### Bug: a timeout goes missing when a retried message's only answer ends in `, lost`

    client sends data to server, retry every 3, tries 2
    data is lost
    server replies with ack, lost
    server waits for data, timeout 10
    server sends RST to client

**The right answer:** server times out at 14, and `RST` goes from 14 to 15. Only `data (2)` arrives, at 4, and its one `ack` is lost. So server's last message is lost, and its reply has already waited for `data`. README.md says that such a wait acts as a timer, and that "the loss can be written anywhere". The program does draw this if lines 2 and 3 are swapped, or if line 2 is written as `, lost` on line 1.

**What it did:** it drew no timeout for server, and `RST` goes from 4 to 5. Nothing is flagged, and `--print` exits with 0.

The same bug can flag a good line. Make line 4 `server waits for next, timeout 10`, and drop line 5. There should be a timeout at 14 and no flag, as there is when `, lost` is written as a line `ack is lost`. The program says "No line above sends next to server." It also happens with the usual three tries, when `data is lost` and `copy 2 of data is lost` are both above the reply.

### For the owner to decide
Each of these follows README.md or NOTES.md, but could hurt a student.

1. **Should a delay of the request start a timer, as its loss does?** Below, the first round's `ack` ends the wait at once. So both `d2`s leave at 2, with no timeout and no flag. With `d2 is lost` on line 4, the resend follows a timeout. The ticket says that a delay isn't a loss for timers, but also invites just this edit.

       a sends d1 to b
       b replies with ack
       a sends d2 to b
       d2 is delayed by 9
       a waits for ack, timeout 4
       a resends d2 to b

2. **Should one typed letter answer "Replace it with your text?"** I changed the file from outside, pressed Ctrl-S, and went on typing `reply is lost`. The `y` of `reply` replaced the other program's work, with no copy, and the next key cleared the notice.
3. **Should two files share an export?** `lab1.1` and `lab1.2` both export to lab1-diagram.txt, so the second replaces the first one's drawing without asking.
4. **Should a misspelled recipient be flagged?** After alice and then bob send `lock`, `server replies with granted to alise` goes to bob. Only the label shows the slip.
5. **Should one very late message be drawn more narrowly?** Its arrow moves a column for each row. One that's delayed past 10,000 other messages makes a drawing of 400 MB, in 1.5 s. No exercise is that long.

### What I tried
- 900,000 generated texts of up to 18 lines, with retries, losses, delays and timed waits. I compared the printed events and flagged lines with a separate model of README.md and NOTES.md, which tries every message that each loss or delay could name. 92 differed, and all that I looked at were the bug above. None of the 300,000 with no `, lost` on a reply did. Two more were tangled timers that are told to move their loss, as NOTES.md allows. About 3% have no consistent reading, and each of those got that flag.
- Labels that look like keywords, missing commas, quotes, full stops, emoji and right-to-left names, times at the largest Int, and a drawing piped back in as sentences.
- The editor in a terminal: pasting, undo and redo, F1, a tiny window, a delay's highlight, SIGTERM, a file that's changed while it's open, one cut short, one in another folder, and links.
- The gap in NOTES.md about exporting through a link to a file that isn't saved yet. The drawing goes to that file, but the next save asks about it, and no sentence is lost.
- 125,000 lines of retries and delays, which print in 0.4 s and take about 0.3 s a key to edit.

## 2027-01-07, a second look (bf918c6)
I found no new bug. The code hasn't changed since the review above, so its bug and its questions are still open.

### For the owner to decide
None of these clearly breaks README.md or NOTES.md, but each could hurt a student. The worst is first.

1. **Should one typed letter discard all unsaved work?** I typed a line, pressed Ctrl-C, as one might to copy, and went on typing `client sends`. The `n` of `client` answered "Save your changes?". The editor quit, with no save and no `.unsaved` copy. Question 2 above is the same slip in the other dialog.
2. **Should a delay at the end of a line be flagged?** `server replies with nak is lost` loses `nak`. But change `is lost` to `is delayed by 3`, and the reply arrives on time, with those words in its label. `client sends query to server delayed by 3`, with or without `is`, makes a machine of that whole name. Nothing is flagged, and only the label or the name shows the slip.
3. **Should a loss win when its name ends in a verb?** Below, `DNS answers` still arrives at 2, and line 3 draws a second reply, which is lost. Nothing is flagged. Quotes on line 3 mend it, but line 2 needs none, and README.md's examples of words to quote have no verb.

       client sends query to DNS
       DNS replies with DNS answers
       DNS answers is lost

4. **Should quitting look at the file?** I deleted the file from outside, and pressed Ctrl-Q with no edits. The editor quit without asking, though it held the only copy.
5. **Which signals should keep unsaved text?** NOTES.md says "a signal". SIGHUP, SIGINT, SIGQUIT and a closed terminal each left a `.unsaved` copy. SIGUSR1 and SIGALRM left none, but a student is unlikely to send those.

### What I tried
- 94,000 generated texts of up to 36 lines, full of timers, each changed in ways that shouldn't matter: joined to an unrelated exchange, with losses and delays swapped, with a delay split in two, and with `delayed by 0` added. None of those changes mattered.
- 208,000 more of up to 15 lines, to see if a line with an unknown name is read as if it weren't there. Taking it out changed the drawing or the other flags in 202. Each of those had a line that's told to move its loss, as NOTES.md allows.
- 28,000 texts of about 1,500 lines, each repeating a few random lines, to find slow rereading. The slowest took 1.6 s, and had 748 flagged lines.
- 109,000 random keys, pastes and resizes in a terminal, down to one row and one column, with wide, combining and zero-width characters. There was no panic, and each export matched `--print` of the saved file. I also tried 42 editing, Ctrl and Alt keys by themselves, and pasting and F1 in the quit dialog.
- Files with lone CRs, two byte order marks, NULs and escapes. A private file, a missing folder, a file that becomes a folder, a name of 252 bytes, and `--out` as a pipe or as another path to the sentences. No text was lost. A save parts a file from its hard links, which keep the old text.
- About 35 odd sentences, with verbs, `#`, dots and curly quotes in their names.

I couldn't try a save that permissions refuse, since my user could write to any file.
