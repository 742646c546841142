# Notes

## Rules that must always hold

### Messages
1. No reply leaves before the message or the copy that it answers arrives, even within one tick, and
   a lost copy gets no answer. Nor does a reply leave before what its machine went to fetch for it
   comes back, unless a timeout gave up on that.
2. A reply that names a machine goes to that machine, or is flagged.
3. A sender's next copy leaves just when its timer runs out with no answer back and a try left.
4. A copy that gets through arrives after its line's `takes` plus the delays that name it, and no
   others.

### Waits
5. Waiting on a lost message is flagged, unless there's a timeout.
6. Where a loss is written, as `, lost` or on a line of its own, doesn't change which waits act as
   timers, so long as it names the same copy. There are two exceptions.
   - **A line that's told to move its loss up.** If line 2's timer ran here, the loss would name the
     second `x`. So line 2 is flagged, and the first `x` is lost.

         a sends x to b
         when ack arrives or timeout 6, a resends x to b
         x is lost

     Any other line that sends, has no message to wait for and needs that loss for its timer gets
     the same flag, and so do a few lines where timers would take over each other's losses.
   - **A loss that would undo itself through a reply.** If line 3's `z` is lost here, line 4 is a
     timer. Then line 5 goes to a, so line 6 sends a `z` that takes the loss over.

         b sends x to c
         a sends y to c
         c answers x with z
         c waits for x, timeout 6
         c replies
         a replies with z
         z is lost

     No reading fits, so line 3's `z` is lost, line 4 isn't a timer, and line 6 is flagged as having
     nothing to answer. No line is told to move the loss. With `, lost` on line 3, line 4 is a timer.

### The drawing
7. Time only runs downward: nothing is drawn above something that happened earlier.
8. Every label and name can be read in full: nothing is written over it.
9. The highlighted arrow is the one for the caret's line.
10. What I export is the drawing that I see.

### My work
11. Nothing that I typed, here or in another editor, is lost unless I say so. No text that I type or
    paste, whatever question is showing, discards my unsaved work or replaces another editor's.

## Other rules

### Words
- Names match in any case, and a leading "the" or a final full stop is ignored.
- A word such as `and` may come between `retry every` or `tries` and its comma.
- Nothing may follow a delay's number, and `gets delayed` isn't understood.
- A line with a verb isn't a delay if its number is above 9223372036854775807. If it then sends or
  replies, it's flagged for a delay inside a name.
- A reply can't have `at`, `meanwhile`, `when` or a timeout, and a machine can't send to itself.

### Times and waits
- Time starts at 0. Doing a line takes no time, and `takes 0` is allowed.
- `at` is flagged if it's earlier than its machine's previous line. `meanwhile` waits for that line.
- A message that arrives just as its timeout ends is in time.
- The line after a wait happens whether the message arrived or the timeout ran out.
- After `waits for x` or `when x arrives`, x counts as the last message to that machine. A reply that
  names a machine still answers the last message that the lines above send from it.
- A wait with no timeout takes up again a message that a timeout gave up on.

### Replies
- A reply that names two different machines is flagged. If several `to`s come before a machine's
  name, the last counts. `answers lock to alice` has the label `reply`.
- A timeout on one fetched message doesn't give up on a later one from the same machine, so a reply
  still waits for that. `times out after` gives up on both.
- If several of a reply's messages never arrive, its flag names the one on the earliest line.

### Waits that act as timers
- Such a wait names no message, so it gives up on all of those above it. A second wait for a message
  that also runs out isn't a timer, and gives up on that message alone.
- A line that waits for a message has used it up even if the line is flagged, and a reply has also
  used up what was fetched for it.
- A message whose line is stuck, too early or too far in the future counts as lost if every copy that
  it could have had is. An answering line with nothing to answer counts as having one copy.
- If losing a message would make a wait run out, and so lead to a later message that takes the loss
  over, the timers are chosen as if the first message weren't lost. The same goes for a delay.

### Retries
- Only a message with `retry every` has an answering line, even with `tries 1`. Any other reply, such
  as a second one or a reply to an answer, waits for all its machine's lines above.
- A stuck reply is still the answering line, so a later reply doesn't stop the retries. Only a reply
  that's a mistake is passed over.
- Answers are numbered in the order that they leave, so `ack` may answer `data (2)`. One that arrives
  after the sender gave up still counts for the lines that wait for it.

### Lines that can't happen
- A flagged line's machine goes on to its next line. If the line is stuck, too early or too far in
  the future, whatever waits for its message is flagged too, unless it has a timeout. So is
  `copy 1 of x is lost`, while `x is lost` and `every copy of x is lost` aren't.
- A line with `retry every` is too far in the future if any try or timer would be, even if it's
  answered sooner. So is an answering line, if its answer to any try would be.
- If delays make a time too large, it's the message's line that's flagged, as with a large `takes`.
  That includes the delay of a try that an answer keeps from leaving.

### The drawing and the highlight
- No two events share a row, so one tick may take several. Ten or more quiet ticks take one row of `:`.
- A line whose flag names a lost message is marked `stuck`, once all that message's copies are lost.
- The mark of a line's own wait, `timeout` or `stuck`, is highlighted with its first copy. Those of
  its retry timer are only highlighted on that line. If its copies don't all fit, the first is shown.
- A wait that acts as a timer highlights only its timeout.

### The editor and its files
- Ctrl-Z does nothing in a dialog or with the diagram shown alone. It never suspends the editor.
- With no file named, the sentences are in untitled.ladder. Lines are saved with LF.
- A link in the working folder that leads out of it can't be opened or exported to.
- An export replaces the last one without asking, but never replaces the sentences. It's also refused
  their name before the first save, except through a link to the file that doesn't exist yet.
- A save compares the file byte for byte, just before it writes. A change during the write itself
  isn't noticed. If the file can't be read, the save fails.
- After a failed save the text counts as unsaved until a save succeeds, even if it has no changes.
  Each failure makes its own copy: NAME.unsaved, then NAME.unsaved2 and so on.
- Quitting with no changes doesn't look at the file, so it doesn't ask even if that has been deleted.
- If SIGHUP, SIGINT, SIGQUIT, SIGTERM or a closed terminal ends the editor, unsaved text goes to a new
  file, NAME.unsaved, in the working folder. If that fails, it's printed. No other signal keeps it.
