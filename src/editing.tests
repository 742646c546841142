// Typing, moving the caret and scrolling the text.
import system { FakeDisk }
import extra/tui { Frame }
import ./diagram { Diagram }
import ./drawing
import ./keys {
  backspace, ctrl_end, ctrl_home, down, end, home, left, page_down, page_up, redo, right, undo, up,
}
import ./tester { Tester }

with Fs, Disk, FileInfo, FileControl = FakeDisk.new()

fn text_after(keys: Str) -> Text {
  var tester = Tester.new("")
  _ = tester.press(keys)
  tester.app.document.text()
}

// Returns the screen's text from the caret to the end of its row.
fn text_at_caret(frame: Frame) -> Text {
  (column, row) = frame.cursor else panic("the caret isn't shown")
  text = frame.text()
  var rest = ""
  for char in text.lines()[row].char_list()[column..] { rest.push_char(char) }
  rest
}

test "lines can be typed, joined and changed" {
  expect text_after("one\rtwo") == "one\ntwo"
  expect text_after("one\rtwo{home}{backspace}") == "onetwo"
  expect text_after("one\rtwo{up}{home}<{end}>{down}!") == "<one>\ntwo!"
  expect text_after("\x1b[200~one\r\ntwo\x1b[201~") == "one\ntwo"
}

test "a change can be undone and redone" {
  expect text_after("one\rtwo{undo}") == "one\n"
  expect text_after("one\rtwo{undo}{redo}") == "one\ntwo"
}

test "a long line wraps, and the caret follows it" {
  var tester = Tester.new("", (60, 10))
  frame = tester.press("the quick brown fox jumps over the lazy dog{left}{left}{left}")
  expect frame.text().contains("1! the quick") and text_at_caret(frame).starts_with("dog")
}

test "the text scrolls to keep the caret in sight" {
  var tester = Tester.new(List.filled_by(50, i => "# line {i + 1}.").join("\n"))
  expect text_at_caret(tester.press(home)).starts_with("# line 50.")
  expect text_at_caret(tester.press(page_up.repeat(3))).starts_with("# line 20.")
  expect text_at_caret(tester.press(ctrl_home)).starts_with("# line 1.")
  expect text_at_caret(tester.press(page_down)).starts_with("# line 11.")
  expect text_at_caret(tester.press("{ctrl_end}{home}")).starts_with("# line 50.")
}

test "the caret counts columns, and not bytes" {
  var tester = Tester.new("# café au lait")
  expect text_at_caret(tester.press(left.repeat(4))).starts_with("lait")
}

test "a flag stays beside its line when the text scrolls" {
  var tester = Tester.new("{"# a comment\n".repeat(48)}x is lost\n# the end")
  screen = tester.press("").text()
  expect screen.contains("49! x is lost") and screen.count("!") == 1
}

test "the diagram grows as the lines are typed" {
  var tester = Tester.new("")
  expect tester.press("").text().contains("Type a sentence")
  expect tester.press("client sends hello to server").text().contains("|- hello -.")
  expect tester.press("\rserver replies").text().contains(".- reply -|")
  expect not tester.press(backspace).text().contains(".- reply -|")
}

const editing_keys: [Str] = [
  up,
  down,
  right,
  left,
  home,
  end,
  page_up,
  ctrl_home,
  backspace,
  undo,
  redo,
  "\r",
  "\x0b",
  "\x15",
  "\x17",
  "a sends x to b\r",
  "b replies",
  ", lost",
  " ",
  "你好",
  "\u{301}",
  "\x1b[200~one\ttwo\r\n\x07three\u{2028}\x1b[201~",
]

test "after any edits, the caret is in sight and the diagram is that of the text" (
  choices: List<u8>,
) {
  var tester = Tester.new("", (50, 9))
  for choice in choices.first_items(40) {
    expect tester.press(editing_keys[Int(choice) % editing_keys.size]).cursor is not none
    fresh = Diagram.new(tester.app.document.text())
    expect drawing.plain_text(tester.app.diagram.value) == drawing.plain_text(fresh)
    expect tester.app.diagram.flags == fresh.flags
  }
}
