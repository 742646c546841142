// Saving, exporting and quitting, and that none of them loses work.
import io
import system { FakeDisk }
import ./drawing
import ./keys {
  backspace, ctrl_c, discard, escape, export, f1, quit, redo, replace_file, save, undo, up,
}
import ./tester { Tester, exchange }

with Fs, Disk, FileInfo, FileControl = FakeDisk.new()

test "the title says whether the text is saved" {
  var tester = Tester.new("")
  expect tester.press("# hi").text().contains("a.ladder (unsaved)")
  saved = tester.press(save).text()
  expect saved.contains("Saved a.ladder.") and not saved.contains("(unsaved)")
  expect Fs.files["a.ladder"] == "# hi" and not tester.press(up).text().contains("Saved")
}

test "quitting with unsaved changes asks first" {
  var tester = Tester.new("")
  expect tester.press("# hi{each(quit, ctrl_c)}").text().contains("Save your changes to a.ladder?")
  _ = tester.press("abc\r{escape}")
  expect not tester.session.has_quit() and tester.app.document.text() == "# hi"

  answer = each("y", discard)
  _ = tester.press("{quit}{answer}")
  expect tester.session.has_quit() and Fs.files.has("a.ladder") == (answer == "y")
}

test "quitting with no changes doesn't ask or write, even if the file has been deleted" {
  Fs.files["a.ladder"] = copy "# old".bytes
  var tester = Tester.new("# old")
  _ = tester.press("")
  io.remove("a.ladder")
  _ = tester.press(quit)
  expect tester.session.has_quit() and Fs.files.is_empty()
}

test "a save that fails says so, and doesn't quit" {
  Fs.free_bytes = 0
  var tester = Tester.new("")
  screen = tester.press("# hi{each(save, "{quit}y")}").text()
  expect screen.contains("Not saved") and screen.contains("(unsaved)")
  expect screen.contains("A copy failed too") and not tester.session.has_quit()
}

test "a failed save shows the failure and the copy's whole name, however long the path" {
  var tester = Tester.new("")
  path: Path = "./{each("week3", "folder".repeat(40))}/a.ladder"
  screen = tester.press("# hi{quit}y", path).text()
  expect screen.contains("Not saved") and screen.contains("Your text is in a.ladder.unsaved.")
  expect screen.contains("(unsaved)") and Fs.files["a.ladder.unsaved"] == "# hi"
}

test "after a failed save, even text with no changes isn't dropped without asking" {
  Fs.files["a.ladder"] = [0xff]
  var tester = Tester.new("# hi")
  expect tester.press("{save}n{quit}").text().contains("Save your changes")
}

// Ctrl-Q opens the question, and the keys after it answer that or else edit the text.
const saving_keys: [Str] = ["x", "\r", backspace, undo, redo, save, export, quit, "y", escape, "\t"]

test "whatever the disk does, quitting without discarding leaves the text in its file" (
  presses: List<(u8, Bool)>,
) {
  Fs.files["a.ladder"] = copy exchange.bytes
  var tester = Tester.new(exchange), has_save_failed = false
  for (choice, is_disk_full) in presses.first_items(30) {
    Fs.free_bytes = if is_disk_full { 0 } else { 1_000_000 }
    screen = tester.press(saving_keys[Int(choice) % saving_keys.size]).text()
    is_saved = Fs.files["a.ladder"] == tester.app.document.text()
    if tester.session.has_quit() {
      expect is_saved
      return
    }

    if screen.contains("Not saved") { has_save_failed = true }
    if screen.contains("Saved a.ladder") { has_save_failed = false }
    if tester.app.mode is :editing {
      expect screen.contains("(unsaved)") == (has_save_failed or not is_saved)
    }
  }
}

test "the export is the whole drawing, and says if lines are flagged" {
  var tester = Tester.new(exchange, (60, 6))
  expect tester.press(export).text().contains("Exported to a.txt.")
  expect Fs.files["a.txt"] == drawing.plain_text(tester.app.diagram.value)
  expect tester.press("\rnonsense{export}")
    .text()
    .contains("Exported to a.txt, with 1 line flagged.")
}

test "an export that fails or has nothing to draw leaves the last one" {
  Fs.files["a.txt"] = copy "old".bytes
  var tester = Tester.new("")
  expect tester.press(export).text().contains("Not exported: there's nothing to draw yet.")
  Fs.free_bytes = 0
  expect tester.press("a sends x to b{export}").text().contains("Not exported")
  expect Fs.files["a.txt"] == "old"
}

const theirs = "a sends x to b\nb replies\n"

test "a file that has appeared is only replaced on Ctrl-R, even if it's empty" {
  var tester = Tester.new(none)
  Fs.files["a.ladder"] = []
  expect tester.press("# hi{quit}y").text().contains("Replace it") and Fs.files["a.ladder"] == ""
  _ = tester.press(replace_file)
  expect tester.session.has_quit() and Fs.files["a.ladder"] == "# hi"
}

test "a save asks before it replaces what another editor wrote" {
  Fs.files["a.ladder"] = copy "a sends x to b\n".bytes
  var tester = Tester.new("a sends x to b\n")
  Fs.files["a.ladder"] = copy theirs.bytes
  mine = "a sends x to b\n# mine\n"
  expect tester.press("# mine\r{save}").text().contains("Replace it")
  expect not tester.press(escape).text().contains("Replace it")
  expect Fs.files.size == 1 and Fs.files["a.ladder"] == theirs

  refused = tester.press("{save}n").text()
  expect refused.contains("Not saved") and refused.contains("a.ladder (unsaved)")
  expect Fs.files["a.ladder"] == theirs and Fs.files["a.ladder.unsaved"] == mine

  expect tester.press("{save}{replace_file}").text().contains("Saved")
    and Fs.files["a.ladder"] == mine
  expect tester.press("#{save}").text().contains("Saved") and Fs.files["a.ladder"] == "{mine}#"
  expect not tester.session.has_quit()
}

test "typing on after Ctrl-C discards nothing, and Ctrl-D only discards in that question" {
  var tester = Tester.new(none)
  asked = tester.press("a sends x to b{ctrl_c}client sends").text()
  expect not tester.session.has_quit()
  expect asked.contains("Save your changes") and asked.contains("ctrl+d discard")
  expect tester.press(replace_file).text() == asked

  editing = tester.press(escape).text()
  expect not editing.contains("Save your changes") and tester.press(discard).text() == editing
  expect tester.app.document.text() == "a sends x to b" and not tester.session.has_quit()

  _ = tester.press("{quit}{discard}")
  expect tester.session.has_quit() and Fs.files.is_empty()
}

test "typing on after a save asks replaces nothing, and Ctrl-R does" {
  var tester = Tester.new("# old")
  Fs.files["a.ladder"] = copy theirs.bytes
  asked = tester.press(", mine{save}reply is lost\r").text()
  expect Fs.files["a.ladder"] == theirs
  expect asked.contains("Replace it") and asked.contains("ctrl+r replace")
  expect tester.press(discard).text() == asked and not tester.session.has_quit()

  (answer, in_file, in_copy): (Str, Str, Str?) =
    each(("n", theirs, "# old, mine"), (replace_file, "# old, mine", none))
  _ = tester.press(answer)
  expect Fs.files["a.ladder"] == in_file and Fs.files.get("a.ladder.unsaved")?.utf8() == in_copy
}

// Enters these on every screen, while there's both unsaved text and another editor's work to lose.
fn check_nothing_is_lost(inputs: [Text]) {
  var tester = Tester.new("")
  Fs.files["a.ladder"] = copy theirs.bytes
  _ = tester.press("# mine{each("", "\t", f1, quit, save, "{quit}y")}")
  for input in inputs {
    _ = tester.press(input)
    expect not tester.session.has_quit() and tester.app.document.text().starts_with("# mine")
    expect Fs.files["a.ladder"] == theirs
  }
}

fn pasted(text: Str) -> Text { "\x1b[200~{text}\x1b[201~" }

type Printable = u8 where 32 <= it <= 126

test "no character that's typed or pasted loses anyone's work, on any screen" {
  byte = u8(each(0..128))
  text = "{Char(byte)}"
  is_text = Printable.of(byte) is not none or byte is '\t' | '\n' | '\r'
  check_nothing_is_lost([pasted(text), if is_text { text } else { "" }])
}

type Input = typed(Printable) | yes | no | enter | paste(List<Printable>)

test "no run of typing and pasting loses anyone's work, whichever questions it leads through" (
  inputs: [Input; 8],
) {
  check_nothing_is_lost(inputs.map(input => match input {
    :typed(byte) => "{Char(byte)}"
    :yes => "y"
    :no => "n"
    :enter => "\r"
    :paste(bytes) => pasted(bytes.map(byte => "{Char(byte)}").join("") + discard + replace_file)
  }))
}

type Move = typing | saving | quitting | yes | no | going_back | other_edit | undone_edit | deletion

type Question = none_asked | save_changes | replace(quits: Bool)

// What the editor should have done so far.
data Model {
  // What it last read from the file or wrote there.
  known: Text,
  file: Text?,
  copies: List<Text> = [],
  question: Question = :none_asked,
  has_quit: Bool = false,
}

fn Model.save(edit self, text: Str, is_disk_full: Bool, quits: Bool, may_replace: Bool = false) {
  if @file is some(held) and held != @known and not may_replace {
    @question = :replace(quits)
  } else if not is_disk_full {
    (@known, @file, @has_quit) = (text, text, quits)
  }
}

test "whatever another editor and the disk do, neither one's work is lost without an answer" (
  moves: [(Move, u8); 24],
) {
  Fs.files["a.ladder"] = copy "# old".bytes
  var tester = Tester.new("# old"), model = Model { known: "# old", file: "# old" }
  for at, (move, luck) in moves {
    is_disk_full = luck % 4 == 3
    Fs.free_bytes = 1_000_000
    if move is :other_edit | :undone_edit {
      theirs_now: Text = if move is :other_edit { "# theirs {at}" } else { model.known }
      Fs.write_file("a.ladder", theirs_now)
      model.file = theirs_now
      continue
    }

    if move is :deletion {
      io.remove("a.ladder")
      model.file = none
      continue
    }

    if is_disk_full { Fs.free_bytes = 0 }
    text = tester.app.document.text()
    asked = replace(edit model.question, :none_asked)
    key: Str = match (asked, move) {
      (:none_asked, :saving) => {
        model.save(text, is_disk_full, quits: false)
        save
      }
      (:none_asked, :quitting) => {
        model.question = :save_changes
        "x{quit}"
      }
      (:none_asked, _) => "x"
      (:save_changes, :yes | :saving) => {
        model.save(text, is_disk_full, quits: true)
        "y"
      }
      (:replace(quits), :yes) => {
        model.save(text, is_disk_full, quits, may_replace: true)
        replace_file
      }
      (:replace(_), :no) => {
        if not is_disk_full { model.copies.push(text) }
        "n"
      }
      (_, :going_back) => escape
      (_, _) => {
        model.question = asked
        "x"
      }
    }

    screen = tester.press(key).text()
    expect Fs.files.get("a.ladder")?.utf8() == model.file
    copies = Fs.files.filter_map((name, bytes) => if name != "a.ladder" {
      bytes.utf8_lossy()
    } else {
      none
    })

    expect copies.sorted() == model.copies.sorted()
    expect tester.session.has_quit() == model.has_quit
    if model.has_quit { return }
    expect screen.contains("Replace it") == (model.question is :replace(_))
    if model.known != tester.app.document.text() { expect screen.contains("(unsaved)") }
  }
}
