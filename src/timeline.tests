import ./reader
import ./stories

fn rows_for(text: Str) -> List<Row> { rows(schedule.schedule(reader.read(text).steps)) }

fn summary(text: Str) -> Text {
  rows_for(text)
    .map(row => match row.content {
      :event(id, kind) => "{row.time}:{kind.name}{id.step}"
      :idle => "{row.time}"
      :skipped => "..."
    })
    .join(" ")
}

expect summary("") == ""

test "each event has a row, and so does each quiet tick" {
  expect summary("at 1, a sends x to b, takes 3\nb replies")
    == "0 1:send0 2 3 4:arrival0 4:send1 5:arrival1"
}

test "events go by their times, and not by their lines" {
  expect summary("at 1, a sends x to b, takes 2\nat 0, b sends y to a, takes 2")
    == "0:send1 1:send0 2:arrival1 3:arrival0"
}

test "a long quiet stretch takes one row" {
  expect summary("a sends x to b, takes 10") == "0:send0 1 2 3 4 5 6 7 8 9 10:arrival0"
  expect summary("a sends x to b, takes 11") == "0:send0 ... 11:arrival0"
  last = Int.max_value()
  expect summary("at {last}, a sends x to b, takes 0") == "... {last}:send0 {last}:arrival0"
}

test "a loss is halfway, and whoever waits for it is marked" {
  expect summary("a sends x to b, takes 3, lost\nb replies\na replies\na times out after 3")
    == "0:send0 1 2:loss0 2:stuck1 3:timeout3"
}

test "a machine isn't stuck until the last copy is lost" {
  expect summary("a sends x to b, retry every 2, tries 2\nb replies\nevery copy of x is lost")
    == "0:send0 1:loss0 2:retry0 2:send0 3:loss0 3:stuck1 4:give_up0"
}

test "an answer in the same tick doesn't stop the copy that it answers" {
  expect summary("a sends x to b, takes 0, lost, retry every 2\nb replies, takes 0")
    == "0:send0 0:loss0 1 2:retry0 2:send0 2:arrival0 2:send1 2:arrival1"
}

test "a message leaves below every arrival that it waits for" (lines: List<stories.Line>) {
  text = stories.text(lines)
  steps = reader.read(text).steps
  var arrived = Set<Size>()
  for row in rows_for(text) {
    if row.content is :event(id, :arrival) { _ = arrived.add(id.step) }
    if row.content is :event(id, :send) and steps[id.step].trigger is :arrivals(awaited) {
      expect awaited.all(message => arrived.has(message))
    }
  }
}
