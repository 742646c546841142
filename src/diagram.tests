// The arrows and the columns. Each rule on what's drawn has a file of its own, such as
// retries.tests.
import ./helpers { events, flags }

test "an arrow runs from the row where it leaves to the row where it arrives or is lost" {
  exchange = "client sends hello to server, takes 3\nserver replies\nreply is lost"
  expect Diagram.new(exchange).arrows.values() == [
    Arrow { id: CopyId { step: 0 }, from: 0, to: 1, first_row: 0, last_row: 3 },
    Arrow { id: CopyId { step: 1 }, from: 1, to: 0, first_row: 4, last_row: 5 },
  ]
}

test "a machine that's listed twice has one column, under its first spelling" {
  lines = ["machines c, A, a, b", "a sends x to B"]
  diagram = Diagram.new(lines.join("\n"))
  expect diagram.columns.size == 3 and diagram.script.machines == ["c", "A", "b"]
  expect flags(lines).is_empty() and events(lines) == ["x A>b 0-1"]
}
