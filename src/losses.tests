// Which copies a loss names, and where it may be written.
import ./helpers { events, flags }
import ./reader
import ./script { Script }
import ./stories { AckStory, AnswerStory, CopyStory, ProxyStory, ResendStory }

test "an ordinary message has one copy" {
  lines = ["a sends x to b", "{each("copy 1", "every copy")} of x is lost"]
  expect flags(lines).is_empty() and events(lines) == ["x a>b 0-1 lost"]
}

test "the loss of a copy that never leaves is flagged, and loses nothing" {
  (number, flag) = each(
    ("2", "Copy 2 of x (line 1) never leaves."),
    ("0", "No line above sends copy 0 of x."),
    ("99999999999999999999", "No line above sends copy 99999999999999999999 of x."),
  )

  lines = ["a sends x to b", "copy {number} of x is lost"]
  expect flags(lines) == [(1, flag)] and events(lines) == ["x a>b 0-1"]
}

test "of the losses of a message that's never sent, only a numbered one is flagged" {
  lines = [
    "a sends x to b, lost",
    "b replies with y",
    "y is lost",
    "every copy of y is lost",
    "copy 1 of y is lost",
  ]
  expect flags(lines).map(((line, _)) => line) == [1, 4]
}

// The rest checks that it makes no difference to the timers where a loss is written.

type Place = where_it_was | on_its_message | just_below_its_message

// Moves each loss that has a line of its own to the next of `places`. Only a first copy can be lost
// on its message's line.
fn with_losses_moved(text: Str, places: [Place]) -> Text {
  parsed = reader.read(text)
  var lines = text.lines().map(line => copy line), below = List.filled(lines.size, Text())
  for line, mishap in parsed.mishaps {
    place = places[line % places.size]
    if mishap.fate is not :lost or place is :where_it_was { continue }
    loss = replace(edit lines[line], "")
    sender = parsed.steps[mishap.message].line
    if place is :on_its_message and mishap.which is :first | :numbered(1) {
      lines[sender] += ", lost"
    } else {
      below[sender] += "\n{loss}"
    }
  }

  List.filled_by(lines.size, line => lines[line] + below[line]).join("\n")
}

fn is_told_to_move_a_loss(parsed: Script) -> Bool {
  parsed.mistakes.any((_, why) => why.contains("Move the loss above"))
}

fn check_moved_losses(text: Str, places: [Place]) {
  (before, after) = (reader.read(text), reader.read(with_losses_moved(text, places)))
  if is_told_to_move_a_loss(before) or is_told_to_move_a_loss(after) { return }
  expect after.steps.map(step => step.trigger) == before.steps.map(step => step.trigger)
  expect after.mistakes.values() == before.mistakes.values()
}

test "the losses of a request and its answers start the same timers wherever they're written" (
  story: AnswerStory,
  places: [Place; 8],
) {
  check_moved_losses(stories.answer_text(story), places)
}

test "any other loss starts the same timers wherever it's written" (
  acks: AckStory,
  copies: CopyStory,
  proxy: ProxyStory,
  resends: ResendStory,
  places: [Place; 8],
) {
  check_moved_losses(stories.fixed_text(acks), places)
  check_moved_losses(stories.copy_text(copies), places)
  check_moved_losses(stories.fixed_text(proxy), places)
  check_moved_losses(stories.fixed_text(resends), places)
}
