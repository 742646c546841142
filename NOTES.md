# Notes

## Open questions
- **When does a line leave if it doesn't say?** SPEC.md is silent. Students write a story, so
  `server sends reply to client` is taken to answer what the lines above sent to server. It waits for
  that, and is flagged if that's lost. Messages cross only when a line says `meanwhile` or `at 2`, or
  names what it waits for.
- **What if a message arrives just as its timeout ends?** It counts as in time.

## Rules that must always hold
1. Time only runs downward: nothing is drawn above something that happened earlier.
2. No reply leaves before the message that it answers arrives.
3. Waiting on a lost message is flagged, unless there's a timeout.
4. Every label and name can be read in full: nothing is written over it.
5. The highlighted arrow is the one for the caret's line.
6. What I export is the drawing that I see.
7. What I typed isn't lost unless I say so.
