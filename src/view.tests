// The panes, the line that explains a flag, the diagram shown alone and the list of sentences.
import system { FakeDisk }
import ./drawing
import ./keys { down, end, escape, export, f1, home, right, up }
import ./stories
import ./tester { Tester, exchange }

with Fs, Disk, FileInfo, FileControl = FakeDisk.new()

test "a screen that's large enough shows the same drawing as the export" (
  lines: List<stories.Line>,
) {
  var tester = Tester.new(stories.text(lines.first_items(8)), (400, 200))
  screen = tester.press("").text()
  for row, line in drawing.plain_text(tester.app.diagram.value).lines() {
    expect screen.lines()[row + 1].split_text("│").get(3)?.trim_end() == line
  }
}

test "a screen of any size can be drawn" {
  size = (each(0, 1, 7, 12, 13, 14, 15, 16, 20, 40), each(0..6))
  var tester = Tester.new("{exchange}\n路由器 sends 你好 to client", size)
  expect tester.press("\t{up}\tx").rows == size.1
}

test "waiting on a lost message is flagged until a timeout is added" {
  var tester = Tester.new("{exchange}\nclient waits for reply")
  flagged = tester.press("").text()
  expect flagged.contains("4! client waits") and flagged.contains("?- stuck")
  expect flagged.contains("Line 4: client waits for reply (line 2), which is lost")

  mended = tester.press(", timeout 8").text()
  expect mended.contains("4  client waits") and mended.contains("*- timeout")
  expect not mended.contains("Line 4") and not mended.contains("stuck")
}

test "the caret's flag is explained, or else the first one" {
  var tester = Tester.new("x is lost\ny is lost\n")
  expect tester.press("").text().contains("Line 1: No line above sends x. (1 more flagged)")
  expect tester.press(up).text().contains("Line 2: No line above sends y. (1 more flagged)")
}

test "a long flag leaves room for the text" {
  var tester = Tester.new("{"name ".repeat(500)}is lost")
  frame = tester.press("")
  expect frame.cursor is not none and frame.text().contains("Line 1: No line above sends name")
}

test "Tab shows the diagram alone, where keys scroll it and don't change the text" {
  text = List.filled_by(30, i => "m{i} sends x{i} to m{i + 1}").join("\n")
  var tester = Tester.new(text)
  start = tester.press("\t{home}").text()
  expect start.contains("|- x0 -.") and not start.contains("sends")
  expect tester.press("typing{up}{up}").text() == start
  expect not tester.press(down).text().contains("x0")
  expect tester.press("{end}{right.repeat(99)}").text().contains("|- x29 -.")
  expect tester.press("{home}\t").text().contains("|- x29 -.")
  expect tester.app.document.text() == text
}

test "F1 lists the sentences, and Esc goes back to the text" {
  var tester = Tester.new("")
  expect tester.press(f1).text().contains("client waits for reply, timeout 8")
  expect not tester.press(escape).text().contains("timeout 8")
  expect tester.press("# hi").text().contains("# hi")
}

test "Esc leaves the lone diagram, F1 closes its own list, and an export counts the flags" {
  var tester = Tester.new("a sends x to b\ny is lost\nz is lost")
  editing = tester.press("").text()
  expect not tester.press("\t").text().contains("y is lost")
  expect tester.press(escape).text() == editing
  expect tester.press(f1).text().contains("What you can write")
  expect tester.press(f1).text() == editing
  expect tester.press(export).text().contains("Exported to a.txt, with 2 lines flagged.")
}

test "F1 gives the phrases for retries and delays, and fits 80 by 24" {
  var tester = Tester.new("", (80, 24))
  screen = tester.press(f1).text()
  expect screen.contains(
    each(
      "What you can write",
      "retry every 6, tries 5",
      "resends until b's reply arrives",
      "copy 2 of x is lost",
      "every copy of x is lost",
      "x is delayed by 3",
      "its first copy takes 3 longer",
      "Tab shows the diagram alone.",
      "close",
    )
  )
}
