// What's highlighted for the caret's line, and how the diagram scrolls to it.
import system { FakeDisk }
import extra/tui { Frame }
import ./keys { ctrl_home, down, up }
import ./stories
import ./tester { Tester, exchange }

with Fs, Disk, FileInfo, FileControl = FakeDisk.new()

// Returns the highlighted pieces of the diagram, from the top down.
fn highlighted(frame: Frame) -> Text {
  runs =
    frame.runs().flat_map(row => row.filter(run => run.style.reverse or run.style.color == :green))
  runs.map(run => copy run.text).join(" ")
}

// Returns the highlighted labels and marks, with the caret on a line that counts from 1.
fn highlighted_labels(lines: [Str], line: Int, rows: Int = 60) -> List<Text> {
  var tester = Tester.new(lines.join("\n"), (160, rows))
  runs = tester.press("{ctrl_home}{down.repeat(line - 1)}").runs()
  runs
    .map(
      row => row
        .filter(run => run.style.reverse and run.text != "X")
        .map(run => copy run.text)
        .join(" ")
    )
    .filter(text => not text.is_empty())
}

test "the arrow for the caret's line is highlighted" {
  var tester = Tester.new("{exchange}\nclient waits for reply, timeout 5\n")
  expect highlighted(tester.press("")) == ""
  expect highlighted(tester.press(up)) == ".- reply - X *- timeout"
  expect highlighted(tester.press(up)) == ".- reply - X"
  expect highlighted(tester.press(up)) == ".- reply - X"
  expect highlighted(tester.press(up)) == `- hello ---. \ '--------->`
}

test "a wait highlights its message, and a timer only its timeout" {
  (wait, expected) = each(
    ("b waits for x", `- x -. \ '---->`),
    ("b waits for x, timeout 5", `- x -. \ '---->`),
    ("b times out after 5", "*- timeout"),
    ("a waits for ack, timeout 5", "*- timeout"),
  )

  var tester = Tester.new("a sends x to b\na sends y to b, lost\n{wait}")
  expect highlighted(tester.press("")) == expected
}

test "a line highlights all its copies and timeouts, and a loss just what it loses" {
  lines = [
    "client sends data to server, takes 2, retry every 6",
    "server replies with ack, takes 2",
    "client sends next to server",
    "ack is lost",
    "copy 2 of data is lost",
  ]

  expect highlighted_labels(lines, 1)
    == ["data", "*- timeout", "data (2)", "*- timeout", "data (3)"]
  expect highlighted_labels(lines, 2) == ["ack", "ack (2)"]
  expect highlighted_labels(lines, 4) == ["ack"]
  expect highlighted_labels(lines, 5) == ["data (2)"]
}

test "a delay highlights just the copies that it names" {
  above = "client sends data to server, takes 2, retry every 6\n"
    + "server replies with ack, takes 2\nclient sends next to server"
  expect highlighted_labels([above, "ack is delayed by 3"], 4) == ["ack"]
  expect highlighted_labels([above, "every copy of data is delayed by 3"], 4)
    == ["data", "data (2)"]
}

test "only a message's own line highlights its retry timer" {
  lines = [
    "a sends x to b, retry every 2, tries 2",
    each("b waits for x", "every copy of x is lost"),
  ]
  expect highlighted_labels(lines, 1) == ["x", "*- timeout", "x (2)", "*- gives up on x"]
  expect highlighted_labels(lines, 2) == ["x", "x (2)"]
}

test "the diagram scrolls to the first copy if they don't all fit, or to the one that's lost" {
  lines = ["a sends x to b, retry every 5, tries 20", "copy 17 of x is lost"]
  expect highlighted_labels(lines, 1, rows: 12).first() == "x"
  expect highlighted_labels(lines, 2, rows: 12) == ["x (17)"]
}

test "of two messages with one name, only the caret's is highlighted" {
  var tester = Tester.new("a sends x to b\nb sends x to a")
  expect highlighted(tester.press("")).contains("<")
  expect not highlighted(tester.press(up)).contains("<")
}

test "the diagram scrolls down and sideways to the caret's arrow" {
  var tester = Tester.new(List.filled_by(30, i => "m{i} sends x{i} to m{i + 1}").join("\n"))
  frame = tester.press("")
  expect highlighted(frame).starts_with("- x29 -.") and frame.text().lines()[1].contains("m30")
  expect highlighted(tester.press(ctrl_home)).starts_with("- x0 -.")
}

test "the diagram scrolls to show all of an arrow that fits" {
  var tester = Tester.new("a sends x to b, takes 4, after 9\na sends y to b, after 9", (80, 12))
  _ = tester.press(ctrl_home)
  expect highlighted(tester.press(down)).starts_with("- y -.")
  expect highlighted(tester.press("")).ends_with(">")
}

test "each line that sends a message highlights its own label" (lines: List<stories.Line>) {
  var tester = Tester.new(stories.text(lines.first_items(12)), (100, 12))
  for line in reverse 0..min(lines.size, 12) {
    labels = tester.press("").runs().flat_map(row => {
      row.filter(run => run.style.reverse and run.style.color == :green).map(run => copy run.text)
    })

    steps = tester.app.diagram.script.steps
    if not tester.app.diagram.flags.has(line)
        and steps.first_where(step => step.line == line)?.message is some(message) {
      expect labels.first() == message.label
      expect labels.size == 1 or message.repeats is not :once
    }

    _ = tester.press(up)
  }
}
