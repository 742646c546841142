// A Session runs the view with no terminal.
import io
import system { FakeDisk }
import extra/tui { Frame }
import ./diagram { Diagram }
import ./drawing
import ./keys {
  backspace, ctrl_c, ctrl_end, ctrl_home, discard, down, end, escape, export, f1, home, left,
  page_down, page_up, quit, redo, replace_file, right, save, undo, up,
}
import ./stories

with Fs, Disk, FileInfo, FileControl = FakeDisk.new()

type Tester { app: App, session: ui.Session }

fn Tester.new(text: Str, size: (Int, Int) = (80, 24)) -> Tester {
  Tester { app: App.new(text), session: ui.Session.new(size) }
}

fn Tester.press(edit self, keys: Str, path: Path = "a.ladder") -> Frame {
  places = Places { name: "a.ladder", text: path, drawing: "a.txt" }
  @session.send_keys(keys)
  @session.render((edit provider) => with ui.View = edit provider { show(edit @app, places) })
}

fn text_after(keys: Str) -> Text {
  var tester = Tester.new("")
  _ = tester.press(keys)
  tester.app.document.text()
}

// Returns the screen's text from the caret to the end of its row.
fn text_at_caret(frame: Frame) -> Text {
  (column, row) = frame.cursor else panic("the caret isn't shown")
  text = frame.text()
  var rest = ""
  for char in text.lines()[row].char_list()[column..] { rest.push_char(char) }
  rest
}

test "lines can be typed, joined and changed" {
  expect text_after("one\rtwo") == "one\ntwo"
  expect text_after("one\rtwo{home}{backspace}") == "onetwo"
  expect text_after("one\rtwo{up}{home}<{end}>{down}!") == "<one>\ntwo!"
  expect text_after("\x1b[200~one\r\ntwo\x1b[201~") == "one\ntwo"
}

test "a change can be undone and redone" {
  expect text_after("one\rtwo{undo}") == "one\n"
  expect text_after("one\rtwo{undo}{redo}") == "one\ntwo"
}

test "a long line wraps, and the caret follows it" {
  var tester = Tester.new("", (60, 10))
  frame = tester.press("the quick brown fox jumps over the lazy dog{left}{left}{left}")
  expect frame.text().contains("1! the quick") and text_at_caret(frame).starts_with("dog")
}

test "the text scrolls to keep the caret in sight" {
  var tester = Tester.new(List.filled_by(50, i => "# line {i + 1}.").join("\n"))
  expect text_at_caret(tester.press(home)).starts_with("# line 50.")
  expect text_at_caret(tester.press(page_up.repeat(3))).starts_with("# line 20.")
  expect text_at_caret(tester.press(ctrl_home)).starts_with("# line 1.")
  expect text_at_caret(tester.press(page_down)).starts_with("# line 11.")
  expect text_at_caret(tester.press("{ctrl_end}{home}")).starts_with("# line 50.")
}

test "the caret counts columns, and not bytes" {
  var tester = Tester.new("# café au lait")
  expect text_at_caret(tester.press(left.repeat(4))).starts_with("lait")
}

test "a flag stays beside its line when the text scrolls" {
  var tester = Tester.new("{"# a comment\n".repeat(48)}x is lost\n# the end")
  screen = tester.press("").text()
  expect screen.contains("49! x is lost") and screen.count("!") == 1
}

// Returns the highlighted pieces of the diagram, from the top down.
fn highlighted(frame: Frame) -> Text {
  runs =
    frame.runs().flat_map(row => row.filter(run => run.style.reverse or run.style.color == :green))
  runs.map(run => copy run.text).join(" ")
}

const exchange = "client sends hello to server, takes 2\nserver replies\nreply is lost"

test "the diagram grows as the lines are typed" {
  var tester = Tester.new("")
  expect tester.press("").text().contains("Type a sentence")
  expect tester.press("client sends hello to server").text().contains("|- hello -.")
  expect tester.press("\rserver replies").text().contains(".- reply -|")
  expect not tester.press(backspace).text().contains(".- reply -|")
}

test "the arrow for the caret's line is highlighted" {
  var tester = Tester.new("{exchange}\nclient waits for reply, timeout 5\n")
  expect highlighted(tester.press("")) == ""
  expect highlighted(tester.press(up)) == ".- reply - X *- timeout"
  expect highlighted(tester.press(up)) == ".- reply - X"
  expect highlighted(tester.press(up)) == ".- reply - X"
  expect highlighted(tester.press(up)) == `- hello ---. \ '--------->`
}

test "a wait highlights its message, and a timer only its timeout" {
  (wait, expected) = each(
    ("b waits for x", `- x -. \ '---->`),
    ("b waits for x, timeout 5", `- x -. \ '---->`),
    ("b times out after 5", "*- timeout"),
    ("a waits for ack, timeout 5", "*- timeout"),
  )

  var tester = Tester.new("a sends x to b\na sends y to b, lost\n{wait}")
  expect highlighted(tester.press("")) == expected
}

// Returns the highlighted labels and marks, with the caret on a line that counts from 1.
fn highlighted_labels(lines: [Str], line: Int, rows: Int = 60) -> List<Text> {
  var tester = Tester.new(lines.join("\n"), (160, rows))
  runs = tester.press("{ctrl_home}{down.repeat(line - 1)}").runs()
  runs
    .map(
      row => row
        .filter(run => run.style.reverse and run.text != "X")
        .map(run => copy run.text)
        .join(" ")
    )
    .filter(text => not text.is_empty())
}

test "a line highlights all its copies and timeouts, and a loss just what it loses" {
  lines = [
    "client sends data to server, takes 2, retry every 6",
    "server replies with ack, takes 2",
    "client sends next to server",
    "ack is lost",
    "copy 2 of data is lost",
  ]

  expect highlighted_labels(lines, 1)
    == ["data", "*- timeout", "data (2)", "*- timeout", "data (3)"]
  expect highlighted_labels(lines, 2) == ["ack", "ack (2)"]
  expect highlighted_labels(lines, 4) == ["ack"]
  expect highlighted_labels(lines, 5) == ["data (2)"]
}

test "a delay highlights just the copies that it names" {
  above = "client sends data to server, takes 2, retry every 6\n"
    + "server replies with ack, takes 2\nclient sends next to server"
  expect highlighted_labels([above, "ack is delayed by 3"], 4) == ["ack"]
  expect highlighted_labels([above, "every copy of data is delayed by 3"], 4)
    == ["data", "data (2)"]
}

test "only a message's own line highlights its retry timer" {
  lines = [
    "a sends x to b, retry every 2, tries 2",
    each("b waits for x", "every copy of x is lost"),
  ]
  expect highlighted_labels(lines, 1) == ["x", "*- timeout", "x (2)", "*- gives up on x"]
  expect highlighted_labels(lines, 2) == ["x", "x (2)"]
}

test "the diagram scrolls to the first copy if they don't all fit, or to the one that's lost" {
  lines = ["a sends x to b, retry every 5, tries 20", "copy 17 of x is lost"]
  expect highlighted_labels(lines, 1, rows: 12).first() == "x"
  expect highlighted_labels(lines, 2, rows: 12) == ["x (17)"]
}

test "of two messages with one name, only the caret's is highlighted" {
  var tester = Tester.new("a sends x to b\nb sends x to a")
  expect highlighted(tester.press("")).contains("<")
  expect not highlighted(tester.press(up)).contains("<")
}

test "the diagram scrolls down and sideways to the caret's arrow" {
  var tester = Tester.new(List.filled_by(30, i => "m{i} sends x{i} to m{i + 1}").join("\n"))
  frame = tester.press("")
  expect highlighted(frame).starts_with("- x29 -.") and frame.text().lines()[1].contains("m30")
  expect highlighted(tester.press(ctrl_home)).starts_with("- x0 -.")
}

test "the diagram scrolls to show all of an arrow that fits" {
  var tester = Tester.new("a sends x to b, takes 4, after 9\na sends y to b, after 9", (80, 12))
  _ = tester.press(ctrl_home)
  expect highlighted(tester.press(down)).starts_with("- y -.")
  expect highlighted(tester.press("")).ends_with(">")
}

test "each line that sends a message highlights its own label" (lines: List<stories.Line>) {
  var tester = Tester.new(stories.text(lines.first_items(12)), (100, 12))
  for line in reverse 0..min(lines.size, 12) {
    labels = tester.press("").runs().flat_map(row => {
      row.filter(run => run.style.reverse and run.style.color == :green).map(run => copy run.text)
    })

    steps = tester.app.diagram.script.steps
    if not tester.app.diagram.flags.has(line)
        and steps.first_where(step => step.line == line)?.message is some(message) {
      expect labels.first() == message.label
      expect labels.size == 1 or message.repeats is not :once
    }

    _ = tester.press(up)
  }
}

test "a screen that's large enough shows the same drawing as the export" (
  lines: List<stories.Line>,
) {
  var tester = Tester.new(stories.text(lines.first_items(8)), (400, 200))
  screen = tester.press("").text()
  for row, line in drawing.plain_text(tester.app.diagram.value).lines() {
    expect screen.lines()[row + 1].split_text("│").get(3)?.trim_end() == line
  }
}

test "a screen of any size can be drawn" {
  size = (each(0, 1, 7, 12, 13, 14, 15, 16, 20, 40), each(0..6))
  var tester = Tester.new("{exchange}\n路由器 sends 你好 to client", size)
  expect tester.press("\t{up}\tx").rows == size.1
}

test "waiting on a lost message is flagged until a timeout is added" {
  var tester = Tester.new("{exchange}\nclient waits for reply")
  flagged = tester.press("").text()
  expect flagged.contains("4! client waits") and flagged.contains("?- stuck")
  expect flagged.contains("Line 4: client waits for reply (line 2), which is lost")

  mended = tester.press(", timeout 8").text()
  expect mended.contains("4  client waits") and mended.contains("*- timeout")
  expect not mended.contains("Line 4") and not mended.contains("stuck")
}

test "the caret's flag is explained, or else the first one" {
  var tester = Tester.new("x is lost\ny is lost\n")
  expect tester.press("").text().contains("Line 1: No line above sends x. (1 more flagged)")
  expect tester.press(up).text().contains("Line 2: No line above sends y. (1 more flagged)")
}

test "Tab shows the diagram alone, where keys scroll it and don't change the text" {
  text = List.filled_by(30, i => "m{i} sends x{i} to m{i + 1}").join("\n")
  var tester = Tester.new(text)
  start = tester.press("\t{home}").text()
  expect start.contains("|- x0 -.") and not start.contains("sends")
  expect tester.press("typing{up}{up}").text() == start
  expect not tester.press(down).text().contains("x0")
  expect tester.press("{end}{right.repeat(99)}").text().contains("|- x29 -.")
  expect tester.press("{home}\t").text().contains("|- x29 -.")
  expect tester.app.document.text() == text
}

test "the title says whether the text is saved" {
  var tester = Tester.new("")
  expect tester.press("# hi").text().contains("a.ladder (unsaved)")
  saved = tester.press(save).text()
  expect saved.contains("Saved a.ladder.") and not saved.contains("(unsaved)")
  expect Fs.files["a.ladder"] == "# hi" and not tester.press(up).text().contains("Saved")
}

test "quitting with unsaved changes asks first" {
  var tester = Tester.new("")
  expect tester.press("# hi{each(quit, ctrl_c)}").text().contains("Save your changes to a.ladder?")
  _ = tester.press("abc\r{escape}")
  expect not tester.session.has_quit() and tester.app.document.text() == "# hi"

  answer = each("y", discard)
  _ = tester.press("{quit}{answer}")
  expect tester.session.has_quit() and Fs.files.has("a.ladder") == (answer == "y")
}

test "quitting with no changes doesn't ask or write, even if the file has been deleted" {
  Fs.files["a.ladder"] = copy "# old".bytes
  var tester = Tester.new("# old")
  _ = tester.press("")
  io.remove("a.ladder")
  _ = tester.press(quit)
  expect tester.session.has_quit() and Fs.files.is_empty()
}

test "a save that fails says so, and doesn't quit" {
  Fs.free_bytes = 0
  var tester = Tester.new("")
  screen = tester.press("# hi{each(save, "{quit}y")}").text()
  expect screen.contains("Not saved") and screen.contains("(unsaved)")
  expect screen.contains("A copy failed too") and not tester.session.has_quit()
}

test "a failed save shows the failure and the copy's whole name, however long the path" {
  var tester = Tester.new("")
  path: Path = "./{each("week3", "folder".repeat(40))}/a.ladder"
  screen = tester.press("# hi{quit}y", path).text()
  expect screen.contains("Not saved") and screen.contains("Your text is in a.ladder.unsaved.")
  expect screen.contains("(unsaved)") and Fs.files["a.ladder.unsaved"] == "# hi"
}

test "after a failed save, even text with no changes isn't dropped without asking" {
  Fs.files["a.ladder"] = [0xff]
  var tester = Tester.new("# hi")
  expect tester.press("{save}n{quit}").text().contains("Save your changes")
}

// Ctrl-Q opens the question, and the keys after it answer that or else edit the text.
const saving_keys: [Str] = ["x", "\r", backspace, undo, redo, save, export, quit, "y", escape, "\t"]

test "whatever the disk does, quitting without discarding leaves the text in its file" (
  presses: List<(u8, Bool)>,
) {
  Fs.files["a.ladder"] = copy exchange.bytes
  var tester = Tester.new(exchange), has_save_failed = false
  for (choice, is_disk_full) in presses.first_items(30) {
    Fs.free_bytes = if is_disk_full { 0 } else { 1_000_000 }
    screen = tester.press(saving_keys[Int(choice) % saving_keys.size]).text()
    is_saved = Fs.files["a.ladder"] == tester.app.document.text()
    if tester.session.has_quit() {
      expect is_saved
      return
    }

    if screen.contains("Not saved") { has_save_failed = true }
    if screen.contains("Saved a.ladder") { has_save_failed = false }
    if tester.app.mode is :editing {
      expect screen.contains("(unsaved)") == (has_save_failed or not is_saved)
    }
  }
}

test "the export is the whole drawing, and says if lines are flagged" {
  var tester = Tester.new(exchange, (60, 6))
  expect tester.press(export).text().contains("Exported to a.txt.")
  expect Fs.files["a.txt"] == drawing.plain_text(tester.app.diagram.value)
  expect tester.press("\rnonsense{export}")
    .text()
    .contains("Exported to a.txt, with 1 line flagged.")
}

test "an export that fails or has nothing to draw leaves the last one" {
  Fs.files["a.txt"] = copy "old".bytes
  var tester = Tester.new("")
  expect tester.press(export).text().contains("Not exported: there's nothing to draw yet.")
  Fs.free_bytes = 0
  expect tester.press("a sends x to b{export}").text().contains("Not exported")
  expect Fs.files["a.txt"] == "old"
}

test "F1 lists the sentences, and Esc goes back to the text" {
  var tester = Tester.new("")
  expect tester.press(f1).text().contains("client waits for reply, timeout 8")
  expect not tester.press(escape).text().contains("timeout 8")
  expect tester.press("# hi").text().contains("# hi")
}

test "Esc leaves the lone diagram, F1 closes its own list, and an export counts the flags" {
  var tester = Tester.new("a sends x to b\ny is lost\nz is lost")
  editing = tester.press("").text()
  expect not tester.press("\t").text().contains("y is lost")
  expect tester.press(escape).text() == editing
  expect tester.press(f1).text().contains("What you can write")
  expect tester.press(f1).text() == editing
  expect tester.press(export).text().contains("Exported to a.txt, with 2 lines flagged.")
}

test "F1 gives the phrases for retries and delays, and fits 80 by 24" {
  var tester = Tester.new("", (80, 24))
  screen = tester.press(f1).text()
  expect screen.contains(
    each(
      "What you can write",
      "retry every 6, tries 5",
      "resends until b's reply arrives",
      "copy 2 of x is lost",
      "every copy of x is lost",
      "x is delayed by 3",
      "its first copy takes 3 longer",
      "Tab shows the diagram alone.",
      "close",
    )
  )
}

test "a long flag leaves room for the text" {
  var tester = Tester.new("{"name ".repeat(500)}is lost")
  frame = tester.press("")
  expect frame.cursor is not none and frame.text().contains("Line 1: No line above sends name")
}

const editing_keys: [Str] = [
  up,
  down,
  right,
  left,
  home,
  end,
  page_up,
  ctrl_home,
  backspace,
  undo,
  redo,
  "\r",
  "\x0b",
  "\x15",
  "\x17",
  "a sends x to b\r",
  "b replies",
  ", lost",
  " ",
  "你好",
  "\u{301}",
  "\x1b[200~one\ttwo\r\n\x07three\u{2028}\x1b[201~",
]

test "after any edits, the caret is in sight and the diagram is that of the text" (
  choices: List<u8>,
) {
  var tester = Tester.new("", (50, 9))
  for choice in choices.first_items(40) {
    expect tester.press(editing_keys[Int(choice) % editing_keys.size]).cursor is not none
    fresh = Diagram.new(tester.app.document.text())
    expect drawing.plain_text(tester.app.diagram.value) == drawing.plain_text(fresh)
    expect tester.app.diagram.flags == fresh.flags
  }
}

const theirs = "a sends x to b\nb replies\n"

test "a file that has appeared is only replaced on Ctrl-R, even if it's empty" {
  var tester = Tester { app: App.new(none), session: ui.Session.new((80, 24)) }
  Fs.files["a.ladder"] = []
  expect tester.press("# hi{quit}y").text().contains("Replace it") and Fs.files["a.ladder"] == ""
  _ = tester.press(replace_file)
  expect tester.session.has_quit() and Fs.files["a.ladder"] == "# hi"
}

test "a save asks before it replaces what another editor wrote" {
  Fs.files["a.ladder"] = copy "a sends x to b\n".bytes
  var tester = Tester.new("a sends x to b\n")
  Fs.files["a.ladder"] = copy theirs.bytes
  mine = "a sends x to b\n# mine\n"
  expect tester.press("# mine\r{save}").text().contains("Replace it")
  expect not tester.press(escape).text().contains("Replace it")
  expect Fs.files.size == 1 and Fs.files["a.ladder"] == theirs

  refused = tester.press("{save}n").text()
  expect refused.contains("Not saved") and refused.contains("a.ladder (unsaved)")
  expect Fs.files["a.ladder"] == theirs and Fs.files["a.ladder.unsaved"] == mine

  expect tester.press("{save}{replace_file}").text().contains("Saved")
    and Fs.files["a.ladder"] == mine
  expect tester.press("#{save}").text().contains("Saved") and Fs.files["a.ladder"] == "{mine}#"
  expect not tester.session.has_quit()
}

test "typing on after Ctrl-C discards nothing, and Ctrl-D only discards in that question" {
  var tester = Tester { app: App.new(none), session: ui.Session.new((80, 24)) }
  asked = tester.press("a sends x to b{ctrl_c}client sends").text()
  expect not tester.session.has_quit()
  expect asked.contains("Save your changes") and asked.contains("ctrl+d discard")
  expect tester.press(replace_file).text() == asked

  editing = tester.press(escape).text()
  expect not editing.contains("Save your changes") and tester.press(discard).text() == editing
  expect tester.app.document.text() == "a sends x to b" and not tester.session.has_quit()

  _ = tester.press("{quit}{discard}")
  expect tester.session.has_quit() and Fs.files.is_empty()
}

test "typing on after a save asks replaces nothing, and Ctrl-R does" {
  var tester = Tester.new("# old")
  Fs.files["a.ladder"] = copy theirs.bytes
  asked = tester.press(", mine{save}reply is lost\r").text()
  expect Fs.files["a.ladder"] == theirs
  expect asked.contains("Replace it") and asked.contains("ctrl+r replace")
  expect tester.press(discard).text() == asked and not tester.session.has_quit()

  (answer, in_file, in_copy): (Str, Str, Str?) =
    each(("n", theirs, "# old, mine"), (replace_file, "# old, mine", none))
  _ = tester.press(answer)
  expect Fs.files["a.ladder"] == in_file and Fs.files.get("a.ladder.unsaved")?.utf8() == in_copy
}

// Enters these on every screen, while there's both unsaved text and another editor's work to lose.
fn check_nothing_is_lost(inputs: [Text]) {
  var tester = Tester.new("")
  Fs.files["a.ladder"] = copy theirs.bytes
  _ = tester.press("# mine{each("", "\t", f1, quit, save, "{quit}y")}")
  for input in inputs {
    _ = tester.press(input)
    expect not tester.session.has_quit() and tester.app.document.text().starts_with("# mine")
    expect Fs.files["a.ladder"] == theirs
  }
}

fn pasted(text: Str) -> Text { "\x1b[200~{text}\x1b[201~" }

type Printable = u8 where 32 <= it <= 126

test "no character that's typed or pasted loses anyone's work, on any screen" {
  byte = u8(each(0..128))
  text = "{Char(byte)}"
  is_text = Printable.of(byte) is not none or byte is '\t' | '\n' | '\r'
  check_nothing_is_lost([pasted(text), if is_text { text } else { "" }])
}

type Input = typed(Printable) | yes | no | enter | paste(List<Printable>)

test "no run of typing and pasting loses anyone's work, whichever questions it leads through" (
  inputs: [Input; 8],
) {
  check_nothing_is_lost(inputs.map(input => match input {
    :typed(byte) => "{Char(byte)}"
    :yes => "y"
    :no => "n"
    :enter => "\r"
    :paste(bytes) => pasted(bytes.map(byte => "{Char(byte)}").join("") + discard + replace_file)
  }))
}

type Move = typing | saving | quitting | yes | no | going_back | other_edit | undone_edit | deletion

type Question = none_asked | save_changes | replace(quits: Bool)

// What the editor should have done so far.
data Model {
  // What it last read from the file or wrote there.
  known: Text,
  file: Text?,
  copies: List<Text> = [],
  question: Question = :none_asked,
  has_quit: Bool = false,
}

fn Model.save(edit self, text: Str, is_disk_full: Bool, quits: Bool, may_replace: Bool = false) {
  if @file is some(held) and held != @known and not may_replace {
    @question = :replace(quits)
  } else if not is_disk_full {
    (@known, @file, @has_quit) = (text, text, quits)
  }
}

test "whatever another editor and the disk do, neither one's work is lost without an answer" (
  moves: [(Move, u8); 24],
) {
  Fs.files["a.ladder"] = copy "# old".bytes
  var tester = Tester.new("# old"), model = Model { known: "# old", file: "# old" }
  for at, (move, luck) in moves {
    is_disk_full = luck % 4 == 3
    Fs.free_bytes = 1_000_000
    if move is :other_edit | :undone_edit {
      theirs_now: Text = if move is :other_edit { "# theirs {at}" } else { model.known }
      Fs.write_file("a.ladder", theirs_now)
      model.file = theirs_now
      continue
    }

    if move is :deletion {
      io.remove("a.ladder")
      model.file = none
      continue
    }

    if is_disk_full { Fs.free_bytes = 0 }
    text = tester.app.document.text()
    asked = replace(edit model.question, :none_asked)
    key: Str = match (asked, move) {
      (:none_asked, :saving) => {
        model.save(text, is_disk_full, quits: false)
        save
      }
      (:none_asked, :quitting) => {
        model.question = :save_changes
        "x{quit}"
      }
      (:none_asked, _) => "x"
      (:save_changes, :yes | :saving) => {
        model.save(text, is_disk_full, quits: true)
        "y"
      }
      (:replace(quits), :yes) => {
        model.save(text, is_disk_full, quits, may_replace: true)
        replace_file
      }
      (:replace(_), :no) => {
        if not is_disk_full { model.copies.push(text) }
        "n"
      }
      (_, :going_back) => escape
      (_, _) => {
        model.question = asked
        "x"
      }
    }

    screen = tester.press(key).text()
    expect Fs.files.get("a.ladder")?.utf8() == model.file
    copies = Fs.files.filter_map((name, bytes) => if name != "a.ladder" {
      bytes.utf8_lossy()
    } else {
      none
    })

    expect copies.sorted() == model.copies.sorted()
    expect tester.session.has_quit() == model.has_quit
    if model.has_quit { return }
    expect screen.contains("Replace it") == (model.question is :replace(_))
    if model.known != tester.app.document.text() { expect screen.contains("(unsaved)") }
  }
}
