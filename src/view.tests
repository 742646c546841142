// A Session runs the view with no terminal.
import extra/tui { Frame }

const up = "\x1b[A"
const down = "\x1b[B"
const home = "\x1b[H"
const end = "\x1b[F"
const page_up = "\x1b[5~"
const ctrl_home = "\x1b[1;5H"
const backspace = "\x7f"
const undo = "\x1a"
const redo = "\x19"

type Tester { app: App, session: ui.Session }

fn Tester.new(text: Str, size: (Int, Int) = (80, 24)) -> Tester {
  Tester { app: App.new(text), session: ui.Session.new(size) }
}

fn Tester.press(edit self, keys: Str) -> Frame {
  @session.send_keys(keys)
  @session.render((edit provider) => with ui.View = edit provider { show(edit @app) })
}

fn text_after(keys: Str) -> Text {
  var tester = Tester.new("")
  _ = tester.press(keys)
  tester.app.document.text()
}

// Returns the screen's text from the caret to the end of its row.
fn text_at_caret(frame: Frame) -> Text {
  (column, row) = frame.cursor else panic("the caret isn't shown")
  text = frame.text()
  var rest = ""
  for char in text.lines()[row].char_list()[column..] { rest.push_char(char) }
  rest
}

test "lines can be typed, joined and changed" {
  expect text_after("one\rtwo") == "one\ntwo"
  expect text_after("one\rtwo{home}{backspace}") == "onetwo"
  expect text_after("one\rtwo{up}{home}<{end}>{down}!") == "<one>\ntwo!"
  expect text_after("\x1b[200~one\r\ntwo\x1b[201~") == "one\ntwo"
}

test "a change can be undone and redone" {
  expect text_after("one\rtwo{undo}") == "one\n"
  expect text_after("one\rtwo{undo}{redo}") == "one\ntwo"
}

test "a long line wraps, and the caret follows it" {
  var tester = Tester.new("", (30, 10))
  frame = tester.press("the quick brown fox jumps over the lazy dog\x1b[D\x1b[D\x1b[D")
  expect frame.text().contains("1  the quick") and text_at_caret(frame).starts_with("dog")
}

test "the text scrolls to keep the caret in sight" {
  var tester = Tester.new(List.filled_by(50, i => "# line {i + 1}.").join("\n"))
  expect text_at_caret(tester.press(home)).starts_with("# line 50.")
  expect text_at_caret(tester.press(page_up.repeat(3))).starts_with("# line 20.")
  expect text_at_caret(tester.press(ctrl_home)).starts_with("# line 1.")
}
