// These tests run the real main on a fake terminal. Time is simulated, so waiting takes no time.
// They run as written, since the program would rightly keep running if a key or a signal were lost.
import file_details
import sockets { FakeSignals }
import system { FakeDisk, FakeEnv, FakeLog, FakeStdin, FakeStdout }
import unix { FakeStderr, FakeTerminal }
import ./keys { ctrl_c, discard, export, f1, quit, save, undo }

with Env = FakeEnv { vars: Map(), arguments: ["tcp.ladder"] },
  Fs, Disk, FileInfo, FileControl = FakeDisk.new(),
  Log = FakeLog.new(),
  Signals = FakeSignals.new(),
  Stderr = FakeStderr {},
  Stdin = FakeStdin { input: [], stays_open: true },
  Stdout, Console = FakeStdout.new(),
  Terminal = FakeTerminal.new()

test "a file is opened, changed and saved, and the terminal is put back" {
  run_as_written()
  Fs.files["tcp.ladder"] = copy "\u{feff}a sends SYN to b\r\n".bytes
  Stdin.after(1s, "b replies{save}{quit}")
  expect main() == 0 and Terminal.mode is :normal
  expect Fs.files["tcp.ladder"] == "a sends SYN to b\nb replies"
}

test "a file that appears after the start isn't replaced without asking" {
  run_as_written()
  Stdin.after(1s, "# mine{save}")
  Stdin.after(2s, "n{quit}{discard}")
  Fs.files["tcp.ladder"] = copy "# theirs".bytes
  expect edit_on_screen(none, Places { name: "tcp.ladder", text: "tcp.ladder", drawing: "out" })
    == 0
  expect Fs.files["tcp.ladder"] == "# theirs" and Fs.files["tcp.ladder.unsaved"] == "# mine"
}

test "with nothing changed, Ctrl-C quits and writes nothing" {
  run_as_written()
  Stdin.after(1s, ctrl_c)
  expect main() == 0 and Fs.files.is_empty()
}

test "Ctrl-Z doesn't leave for the shell when the diagram is shown alone" {
  run_as_written()
  Stdin.after(1s, "a sends SYN to b\t{undo}")
  Stdin.after(2s, "{save}{quit}")
  expect main() == 0 and Fs.files["tcp.ladder"] == "a sends SYN to b"
  expect ScreenIo.suspend never called
}

// The view's claim doesn't cover what term_ui does with a key that the view leaves alone.
test "with unsaved text, the only control key that leaves the editor is Ctrl-D at its question" {
  run_as_written()
  (dialog, key) = (each("", f1, quit), "{Char(u8(each(0..32)))}")
  Stdin.after(1s, "a sends SYN to b{each("", "\t")}{dialog}")
  Stdin.after(2s, key)
  Signals.after(3s, :term)
  _ = main()
  expect (Signals.exit_signal == :term) == not (dialog == quit and key == discard)
  expect ScreenIo.suspend never called
}

test "after a signal, unsaved text is kept in a new file, and the terminal is put back" {
  run_as_written()
  Fs.files["tcp.ladder.unsaved"] = copy "an earlier rescue".bytes
  Stdin.after(1s, "a sends SYN to b")
  Signals.after(2s, :term)
  _ = main()
  expect Terminal.mode is :normal and Signals.exit_signal == :term
  expect Fs.files["tcp.ladder.unsaved"] == "an earlier rescue"
  expect Fs.files["tcp.ladder.unsaved2"] == "a sends SYN to b" and not Fs.files.has("tcp.ladder")
}

test "unsaved text is kept if the terminal closes, even at the question about it" {
  run_as_written()
  Stdin.stays_open = false
  Stdin.input = copy "a sends SYN to b{each("", quit)}".bytes
  expect main() == 130 and Fs.files["tcp.ladder.unsaved"] == "a sends SYN to b"
}

test "with no file named, the sentences are in untitled.ladder" {
  run_as_written()
  Env.arguments = []
  Stdin.after(1s, "a sends SYN to b{save}{quit}")
  expect main() == 0 and Fs.files["untitled.ladder"] == "a sends SYN to b"
}

test "text that can't be kept is printed" {
  run_as_written()
  Fs.free_bytes = 0
  Stdin.after(1s, "a sends SYN to b")
  Signals.after(2s, :term)
  _ = main()
  expect Stderr.bytes.starts_with("a sends SYN to b\n")
}

test "if there's no folder to save in, the editor stays open and keeps a copy" {
  run_as_written()
  Env.arguments = ["week3/hw.ladder"]
  Stdin.after(1s, "a sends x to b{quit}y")
  Stdin.after(2s, "{quit}{discard}")
  expect main() == 0 and Fs.files.keys() == ["hw.ladder.unsaved"]
  expect Fs.files["hw.ladder.unsaved"] == "a sends x to b"
  expect Stdout.out.contains("Not saved") and Stdout.out.contains("hw.ladder.unsaved")
}

test "a file that isn't text is left alone" {
  run_as_written()
  Fs.files["tcp.ladder"] = [0xff, 0xfe]
  expect main() == 2 and Fs.files["tcp.ladder"] == [0xff, 0xfe]
}

test "it says so if there's no terminal" {
  Terminal.attached = false
  expect main() == 2 and Log.lines.any(line => line.contains("can't use the terminal"))
}

const syn_drawing = "time   a             b\n   0   |- SYN -.     |\n   1   |        '--->|\n"

test "the drawing is exported under the file's name, or to --out" {
  run_as_written()
  has_out = each(false, true)
  if has_out { Env.arguments = ["tcp.ladder", "--out", "answer.txt"] }
  Stdin.after(1s, "a sends SYN to b{export}{quit}{discard}")
  expect main() == 0 and Fs.files.size == 1
  expect Fs.files[if has_out { "answer.txt" } else { "tcp-diagram.txt" }] == syn_drawing
}

test "each exercise is exported under its own name" {
  run_as_written()
  (name, exported) = each(
    ("lab1.1", "lab1.1-diagram.txt"),
    ("lab1.2", "lab1.2-diagram.txt"),
    ("lab1.3.ladder", "lab1.3-diagram.txt"),
    ("notes.txt", "notes-diagram.txt"),
    ("tcp", "tcp-diagram.txt"),
    ("tcp.ladder.txt", "tcp.ladder-diagram.txt"),
    ("tcp.txt.ladder", "tcp.txt-diagram.txt"),
  )

  Env.arguments = [name]
  Stdin.after(1s, "a sends SYN to b{export}{quit}{discard}")
  expect main() == 0 and Fs.files.keys() == [exported]
  expect Fs.files[exported] == syn_drawing
}

test "an export never replaces the sentences" {
  run_as_written()
  Env.arguments = ["tcp.ladder", "--out", "./tcp.ladder"]
  Fs.files["tcp.ladder"] = copy "a sends SYN to b".bytes
  Stdin.after(1s, export)
  Stdin.after(2s, quit)
  expect main() == 0 and Fs.files["tcp.ladder"] == "a sends SYN to b"
  expect Stdout.out.contains("Not exported")
}

test "an export doesn't go to the sentences' file before their first save" {
  run_as_written()
  Env.arguments = ["tcp.ladder", "--out", "tcp.ladder"]
  Stdin.after(1s, "a sends SYN to b{export}")
  Stdin.after(2s, "{quit}{discard}")
  expect main() == 0 and Fs.files.is_empty()
  expect Stdout.out.contains("Not exported")
}

test "however the files are named, an export is refused just when it would go to the sentences" {
  run_as_written()
  is_saved = each(false, true)
  if is_saved { Fs.files["tcp.ladder"] = copy "# saved\n".bytes }
  io.make_folders("notes")
  file_details.make_symlink("tcp.ladder", "link")
  file_details.make_symlink(".", "folder")
  var names: List<Str> = ["tcp.ladder", "./tcp.ladder", "/here/tcp.ladder", "folder/tcp.ladder"]

  // A link to nothing is compared by its own name. See NOTES.md.
  if is_saved { names.push("link") }
  out = each(names + ["tcp.ladder.txt", "notes/tcp.ladder"])
  Env.arguments = [each(names), "--out", out]
  Stdin.after(1s, "a sends SYN to b{export}")
  Stdin.after(2s, "{quit}{discard}")
  expect main() == 0 and Fs.files.has("tcp.ladder") == is_saved
  if is_saved { expect Fs.files["tcp.ladder"] == "# saved\n" }
  expect if names.has(out) {
    Stdout.out.contains("would replace your sentences")
  } else {
    Fs.files[out] == syn_drawing
  }
}

test "--print needs no terminal, and reports flagged lines" {
  run_as_written()
  Terminal.attached = false
  Env.arguments = ["tcp.ladder", "--print"]
  expect main() == 2 and Stdout.out.is_empty()

  Fs.files["tcp.ladder"] = copy "a sends SYN to b".bytes
  expect main() == 0 and Stdout.out == syn_drawing

  Fs.files["tcp.ladder"] = copy "a sends SYN to b\nACK is lost".bytes
  expect main() == 1 and Stderr.bytes == "ladder: line 2: No line above sends ACK.\n"
}

test "--print reports flagged lines in order" {
  run_as_written()
  Env.arguments = ["tcp.ladder", "--print"]
  Fs.files["tcp.ladder"] = copy "a sends SYN to b, lost\nb replies\nACK is lost".bytes
  expect main() == 1 and Stderr.bytes.starts_with("ladder: line 2: b waits for SYN")
}

test "--print takes no --out" {
  run_as_written()
  Env.arguments = ["t.ladder", "--print", "--out", "o.txt"]
  Fs.files["t.ladder"] = copy "a sends SYN to b".bytes
  expect main() == 2 and Fs.files.keys() == ["t.ladder"] and Stdout.out.is_empty()

  // The real log is standard error.
  expect Log.lines
    == ["ladder: --print writes to standard output, so it takes no --out (see --help)"]
}
