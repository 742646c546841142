# Ladder
Ladder is a terminal editor for networking students who have to illustrate an exchange between machines. You write sentences about who sends what to whom, and it draws a ladder diagram, with a column for each machine and time running downward. It works out the times for you, and the drawing is plain text that you can hand in.

## A first exercise
Run these commands in this folder. They build the program, write six sentences to hello.ladder, and draw them in hello-diagram.txt.

```sh
stet build
cat > hello.ladder <<'END'
client sends hello to server, takes 3
server replies, takes 2
reply is lost
client waits for reply, timeout 6
client sends FIN to server, takes 3
meanwhile server sends FIN to client, takes 3
END
tmp/main hello.ladder --print > hello-diagram.txt
```

The file now holds this drawing, in which `X` is a loss and `+` is a crossing.

    time client                     server
       0    |- hello ---.              |
       1    |            \             |
       2    |             \            |
       3    |              '---------->|
            |                .- reply -|
       4    |               X          |
       5    |                          |
       6    *- timeout                 |
            |- FIN -----.              |
            |            \   .--- FIN -|
       7    |             \ /          |
       8    |              +           |
       9    |             / '--------->|
            |<-----------'             |

To work in the editor, run `tmp/main hello.ladder`, which opens that file or starts it. You type on the left, and the diagram grows on the right, with the arrow for the caret's line highlighted.

| Key | What it does |
|-|-|
| F1 | Lists the sentences that you can write |
| Ctrl-S | Saves your sentences |
| Ctrl-E | Exports the drawing, here to hello-diagram.txt |
| Tab | Shows the diagram alone, to scroll with the arrow keys, and goes back |
| Ctrl-Z, Ctrl-Y | Undoes and redoes |
| Ctrl-Q, Ctrl-C | Quits, and asks about unsaved changes |

A line that can't be understood, or can't happen, is *flagged*. It gets a `!` and an explanation below the panes, and its message isn't drawn. Try deleting `, timeout 6`, which leaves the client waiting forever for a lost reply. If a line is a mistake, such as a misspelled name, the other lines are read as if it weren't there.

## Sentences
Write one sentence on each line. Time is counted in whole ticks.

| Write | To |
|-|-|
| `client sends hello to server` | Send a message. `resends` means the same |
| `server replies`, `server replies with 200 OK` | Answer the last message to server. Its label is `reply` if you give none |
| `server answers hello with welcome` | Answer a named message |
| `server replies to alice`, `server replies to alice with granted`, `server replies with granted to alice` | Answer the last message from alice to server. `answers` works too |
| `server answers lock with granted to alice` | Answer the last `lock` from alice |
| `hello is lost` | Lose a message, or its first copy |
| `copy 2 of hello is lost`, `every copy of hello is lost` | Lose one copy, or all of them |
| `hello is delayed by 3` | Make a message, or its first copy, travel 3 ticks longer. See [Delays](#delays) |
| `client waits for welcome` | Hold client's later lines until it arrives |
| `client waits for welcome, timeout 8` | Give up 8 ticks after client's previous line |
| `client times out after 8` | Run a timer by itself |
| `server waits 2` | Pause |
| `machines client, router, server` | Set the order of the columns, at the top |
| `# anything` | Leave a comment, on its own line or at the end of one |

These go at either end of a line:

| Add | To |
|-|-|
| `takes 3` | Say how long the message travels. It's 1 otherwise |
| `lost` | Lose it |
| `after 2` | Leave 2 ticks later than it could |
| `at 5` | Leave at that time |
| `meanwhile` | Leave together with the line above, so that messages can cross |
| `when hello arrives` | Wait for a named message. You can add `or timeout 8` |
| `after timeout 8` | Leave when a timer ends |

That's enough for most exercises. The sections below give the exact rules.

## Losses and timeouts
A lost message ends halfway through its time, rounded up. A line that waits for it is flagged, unless the wait has a timeout. A loss applies wherever its line is, even below the wait.

When a request is lost, you don't have to write the answer that never comes. Here the second `hello` leaves at 6, after a timeout.

    client sends hello to server, takes 2, lost
    client waits for ack, timeout 6
    client resends hello to server, takes 2

A wait for a name with a timeout (`waits for` or `when … arrives`) acts as a *timer*, just like `times out after`, and isn't flagged, when both of these are true:
- The last message that its machine sends on the lines above is lost, or a message on a line between that one and the wait is.
- No line above sends that name to the machine, or an earlier line of the machine has already waited for the message that the name means, whether by name, in a reply or as a plain line. A wait that ran out without the message doesn't count. So a late `ack` ends the next timed wait for it, at once if it's already there.

Any other wait is for the message that it names, and is flagged if no line above sends that name to its machine. So a misspelled name is flagged where nothing was lost, or where there's no timeout. A line that sends is also flagged if its timer needs a loss that's written below it, and that a timer's own message could take over. Move the loss above that line. NOTES.md has an example.

## Retries
Write the exchange once, and let the losses decide the rest. Here `data (2)` leaves at 6, and `next` at 10.

    client sends data to server, takes 2, retry every 6
    server replies with ack, takes 2
    client sends next to server
    data is lost

These go at the end of a `sends` or `resends` line. Each needs its own comma, and is flagged without one.

| Add | To |
|-|-|
| `, retry every 6` | Send another copy 6 ticks after each one, unless an answer has arrived by then. The least is 1 |
| `, tries 5` | Send at most 5 copies, from 1 to 99. It's 3 otherwise. It needs `retry every` |

Each later copy follows a `timeout`, and has a label such as `data (2)`, which isn't a name. When the last try runs out, the sender shows `gives up on data`, which isn't a flag.

**Only a reply stops the retries. A `sends` line doesn't,** even `server sends ack to client`. The first reply line that answers the message is its *answering line*. That answers every copy that arrives, and its answers are numbered on their own: `ack`, `ack (2)`. The first waits for what any reply waits for. Each later one leaves when its copy arrives, plus the line's `after`, but never before the first.

A machine's answering lines don't wait for each other, so one lost packet doesn't hold up the rest of a window's acks. Each still waits for its machine's other lines above, and the machine's next line of another kind counts from the latest of their first answers.

`lost` and `data is lost` lose the first copy. `copy 2 of data is lost` is flagged if that copy never leaves. Losses of copies also work on answers, and on an ordinary message, which has one copy. If a whole name such as `copy 2 of data` means a message above, it still means that one.

To all other lines, the copies are one message. It arrives when the first copy to get through does, and is lost only if none gets through. Its line's time is when the first copy leaves. The retry timer holds up no line, and excuses no other line's wait for a lost message.

A line that sends highlights all its copies, with its timeouts and its giving up. A loss highlights the copies that it loses, and a wait highlights all of its message's.

## Delays
To see what happens if a message is only late, change `ack is lost` to `ack is delayed by 3`. Here `ack` arrives at 7, so `data (2)` has already left at 6.

    client sends data to server, takes 2, retry every 6
    server replies with ack, takes 2
    ack is delayed by 3

The message leaves when it would have, keeps its label, and travels that much longer than its line says. The number is a whole number from 0.

A delay names its message just as a loss does, applies wherever its line is, and is flagged where that loss would be. It means the first copy, unless it begins with `copy 2 of` or `every copy of`, and it highlights the copies that it names. Several delays of one copy add up, and a later copy may overtake it. Copies are answered in the order that they arrive. If a delayed copy is also lost, it ends halfway through its longer time.

A delay isn't a loss for the rule on timers. So a delayed request, unlike a lost one, needs its answer written above a timed wait for that answer. Otherwise the wait is flagged, or takes an earlier message of that name.

## What a line waits for
Each machine does its own lines in order, apart from the answering lines of [retries](#retries). A line that doesn't say when it happens waits for the last message that the lines above sent to its machine, and for the last one from the machine that it writes to, unless a timeout has given up on them.

A reply waits for the message that it answers, and for what its machine went to fetch for it. Here `copy` leaves when `page` arrives, and is flagged if `page` is lost or never sent.

    browser sends GET to proxy
    proxy sends fetch to origin, takes 3
    origin replies with page, takes 3
    proxy answers GET with copy

Only the lines between the message and its reply count. Where the machine `sends` or `resends` to a third machine there, and a later one of those lines sends something back from that machine, the reply waits for the last such message from each such machine, unless a timeout has given up on it. `after 2` counts from when all have arrived. A reply waits for nothing else, such as another client's request or the rest of a window of packets.

## Names
A name means the last message above with that label, and `reply` means the last one that's a reply or has that label. In a wait or an answer, only messages to that machine count.

Put a name in quotes if it has a comma, or a word such as `at`, `and`, `then` or `timeout`. After a sentence, a `#` only starts a comment if it's outside quotes, with a space before it and a space or the line's end after it. So `packet #1` is a name.

A line that sends or replies is flagged if any name in it has `delayed by`, `retry every` or `tries` followed by a whole number, outside quotes. So a delay needs its own line, and `b replies with nak is delayed by 3` is flagged.

A line with no comma that ends in `is lost`, `gets lost` or `is delayed by 3` is a loss or a delay whenever the words before that name a message above, even if they include a verb. The name may follow `copy 2 of` or `every copy of`. So `DNS answers is lost` loses a message called `DNS answers`, and is only a reply if there's none above.

A reply that names a machine is flagged if no line above sends a message from that machine to its own. Just after `replies to` or `answers`, a name that means a message above to the replying machine is that message, even if a machine has the same name. A closing `to NAME` only names the recipient if NAME is a machine on a line above, and the `to` isn't in quotes. Otherwise it stays in the label, as in `clear to send`. So a misspelled recipient there isn't flagged: it shows in the label, and the reply goes where it would with no recipient.

## Saving, exporting and printing
**Saving.** A save asks first if the file holds something other than what the editor last read or wrote there, or has appeared since the editor started. Ctrl-R replaces the file, `n` makes the save fail, and Escape goes back. A deleted file is just written again. When a save fails, the text goes to a new file in the working folder, such as hello.ladder.unsaved, and the editor stays open.

**Quitting.** At the question about unsaved changes, `y` saves them in the same way, Ctrl-D discards them, and Escape goes back. Ctrl-D and Ctrl-R each work only in their own question. So no text that you type or paste can discard your changes, or replace another program's.

**Exporting.** Ctrl-E writes to NAME-diagram.txt in the working folder, or to the file that `--out` names. NAME drops a final `.ladder` or `.txt`, and keeps any other ending, so lab1.2 exports to lab1.2-diagram.txt. `hello`, `hello.txt` and `hello.ladder` share an export, as do files of one name in different folders.

**Printing.** `--print` writes the drawing to standard output and the flags to standard error, without opening the editor. It exits with 1 if a line is flagged, and with 2 if it can't read the file or is given `--out`.

## What's proved
`stet prove` shows that these rules hold for every text. They take each line's meaning as given, and say which row and column each thing goes in.

- **Replies.** A reply is flagged, or else goes to the sender of the message that it answers, and leaves on a row below the one where that arrives, even within one tick. If it names a machine that a line above sends from or to, that message is the last from that machine, or the last with the given name. It waits for just that message and what was fetched for it, as described above, and never has a timeout.
- **Other waits.** A plain line waits for just the messages described above, and a wait for a name is for the last message of that name to its machine. With no timeout, a line's message leaves below the arrival of each of them, and the line is flagged if one is lost or never sent. A wait with a timeout only times out if its message hadn't come by then, unless it acts as a timer. Which waits act as timers is only tested.
- **Retries.** A sender's next copy leaves just when its timer runs out with no answer back from the answering line and a try left. With no try left, it gives up then instead. A message that's neither retried nor an answering line's has one copy.
- **Answers.** An answering line that isn't flagged answers each copy that arrives once, in the order that they arrive, and no lost copy. Each answer leaves on a row below its copy's arrival, even within one tick. It leaves when the copy arrives, plus the line's `after`, but never before the first answer.
- **Losses.** A line that can be read as the loss or delay of a message above is taken as that, and sends nothing. A copy is lost just when its own line or a line below says so. A message has an arrow just when its line isn't flagged.
- **Delays.** A copy that gets through arrives after its line's `takes` plus the delays that name it, and no others. A lost one ends halfway through that time, rounded up. Only a delayed copy can be overtaken by another of its message's.
- **Time.** Each machine's lines happen in order, except that its answering lines may pass each other. No row has an earlier time than the one above it. Each departure, arrival, loss, timeout and giving up has one row, at the time that was worked out for it.
- **Labels.** Each arrow has its sentence's label, with its number if it's a later copy. Every label has room for its full width beside a lifeline, clear of the sloping parts of the arrows. The columns are spread so that the machines' names don't touch, though measuring those names is only tested.
- **The highlight.** For a line that has an arrow, what's chosen for the highlight is all that the line draws, and nothing of another line's. The editor's diagram always matches its text.
- **Saving.** A save writes the whole text to its own file, and only counts if it succeeded. Unless you pressed Ctrl-R to replace the file, it first checks that the file is missing, or holds what the editor last read or wrote. A save that fails tries to make a `.unsaved` copy, which never replaces a file. That the copy holds your text is only tested.
- **Exporting.** An export writes nothing but the current drawing, and first checks that its file isn't the sentences. The name that's worked out for it keeps all of the file's name, apart from a final `.ladder` or `.txt`. That those are dropped, that the export uses that name and that it does write the file are only tested. Only a save, an export or a `.unsaved` copy ever writes a file.
- **Quitting.** The editor only chooses to quit once it has found nothing unsaved, or on the Ctrl-D that discards the changes.

The proofs say nothing of a run that panics or never ends. They would also allow a line to be flagged needlessly, even a wait that has a timeout. And they would allow a message to leave later than it could, or `at`, `meanwhile` or a wait's timeout to give the wrong time.

One rule is checked at run time. Each time a label is drawn, the program checks that it covers nothing else.

## What's only tested
`stet test --scripts` runs the tests. They're the only check of the following.

- **Understanding a line.** The tests write out generated sentences and read them back. They check which lines can be read as a loss or a delay, and which are mistakes, such as for a delay or a retry inside a name.
- **Copies that never leave.** The tests check that the loss or delay of one is flagged.
- **A closing `to`.** A model checks that one before a machine that's only on the `machines` line is flagged, and that one before any other name stays in the label.
- **Timers.** A model of the rule checks whether a timed wait for a name acts as a timer, and that none times out after a message that no line has had. It lets a line go without its timer only if the line sends and is flagged, and each of its losses is written below a flagged line that would send the same name. Other tests check that moving a loss to its message's line, or just below it, changes no timer. NOTES.md has the two exceptions.
- **Exact times.** A model that goes tick by tick checks when each event happens. That includes `at`, `meanwhile`, the length of a timeout, that a wait ends with the earliest copy to arrive, and that answering lines don't wait for each other.
- **Painting the characters.** The tests follow every arrow through generated drawings, check each name, mark and stroke, and compare the screen with the export wherever it's scrolled.
- **The screen.** The tests cover finding the caret's line, the highlight on a line that sends nothing, which strokes light up, scrolling and editing.
- **Keeping your work.** The tests cover telling whether the text is unsaved, keeping it after a signal or a closed terminal, what the editor remembers of the file when it starts, what the questions and notices say, and that `n` to replacing a file makes a copy. A model checks whole sessions, with another editor and a full disk.
- **Keys.** The tests check that the terminal library doesn't quit or suspend the editor on a key such as Ctrl-C or Ctrl-Z, or take pasted text for keys, and that Ctrl-D and Ctrl-R do nothing outside their questions.
- **Large inputs.** A script prints files of 100,000 lines. A drawing gets a column wider for each row that its longest arrow spans. So it's about 8 MB for 2,000 messages that are in flight at once, and 16 MB if one message is delayed past 2,000 others.

## Where things are
A text goes through these files in src/, in order.

| File | What it works out |
|-|-|
| words, sentence | What each line says |
| reader, with its parts names and inboxes | Which machines and messages it means, and what it waits for. The types of that answer are in script |
| timers, rehearsal | Which waits act as timers, for the reader. The top of timers.stet says how |
| schedule | When it happens |
| copies | When each copy of a message leaves and arrives, for the schedule |
| timeline, columns, diagram | The rows, the columns and the flags |
| drawing | The characters, for both the screen and the export |

The editor's state is in app and document, its screen is in view, text_pane, diagram_pane and help, and its files are in storage and main.

The rules on what each line waits for are stated for the proofs in meaning, and the claims about a whole text are on `Diagram.new`. src/proofs/ has the lemmas, and proofs/found/ has what the prover saved.

The scripts in test/ run the built program. The other tests are beside the code, in files named for a rule or a module.

| Files in src/, ending in .tests | What they have |
|-|-|
| flags, names, replies, waits, losses, timers, timer_model, retries, delays | The rules on texts, by subject |
| editing, highlight, saving, view | The screen and its keys |
| helpers, stories, tester, keys | What the tests share: summaries of a text, generated texts, a screen with no terminal, and key codes |
| The others | The tests of the module with that name |
