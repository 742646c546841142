// ladder [FILE] [--out FILE] [--print]
//
// An editor that draws a ladder diagram from sentences about who sends what to whom.
import cli
import io
import screen_io { ScreenIo }
import terminal
import extra/term_ui as ui
import ./app { App }
import ./diagram { Diagram }
import ./drawing
import ./storage { Places }
import ./view

// Draws a ladder diagram from sentences about who sends what to whom.
data Options {
  file: cli.File?,  // the sentences to edit, which are in untitled.ladder if you don't say
  out: cli.File?,   // where Ctrl-E exports the drawing, in place of NAME-diagram.txt
  print: Bool,      // print the drawing and exit, without opening the editor
} where not (print and out is not none), "--print writes to standard output, so it takes no --out"

Options is cli.Cli { file as "FILE", out as "-o --out" }

// Nothing else writes a file, so the claims on these three cover all that's written.
claim never uses files except [files.read, App.save, App.export, storage.rescue]

// How long the program has to finish after a signal such as SIGTERM.
const time_to_stop = 5s

// Takes over the terminal, runs the view until it ends, and then puts the terminal back.
fn run_on_screen(edit app: App, places: Places) -> ui.Ending {
  (ending, received) = terminal.full_screen(time_to_stop, screen => with ScreenIo = screen.io() {
    // With the mouse off, the terminal's own selecting and copying still work.
    options = ui.Options { uses_mouse: false }
    ui.run(edit app, options, (edit draft, edit provider) => with ui.View = edit provider {
      view.show(edit draft, places)
    })
  })

  // If a signal stopped the program, it exits by that signal once main has returned.
  if received is some(signal) { Signals.exit_with_signal(signal) }
  ending
}

fn edit_on_screen(contents: Str?, places: Places) -> u8 {
  var app = App.new(contents)
  ending = run_on_screen(edit app, places) catch e {
    keep_unsaved_text(app, places)
    return io.report(2, "ladder: can't use the terminal: {e}")
  }

  // The view only quits once the text is saved, or the student has chosen to discard it.
  if ending is :quit { return 0 }
  keep_unsaved_text(app, places)
  130
}

fn keep_unsaved_text(app: App, places: Places) {
  if not app.has_unsaved_changes() { return }
  text = app.document.text()
  name = storage.rescue(places, text) catch e {
    return io.print_error("{text}\nladder: can't save your changes, so they're printed above: {e}")
  }

  Log.line("ladder: your unsaved changes are in {name}")
}

// Exits with 1 if any line is flagged.
fn print_drawing(path: Path) -> u8 {
  contents = io.read_text(path) catch e { return io.report(2, "ladder: {e}") }
  diagram = Diagram.new(storage.sentences(contents))
  io.write_stdout(drawing.plain_text(diagram)) catch e {
    return io.report(2, "ladder: can't print the drawing: {e}")
  }

  for line in diagram.flags.keys().sorted() {
    io.print_error("ladder: line {line + 1}: {diagram.flags[line]}")
  }

  if diagram.flags.is_empty() { 0 } else { 1 }
}

fn main() -> u8 {
  options = cli.read<Options>("ladder") catch e { return cli.report(e) }
  path: Path = if options.file is some(file) { file.path() } else { "untitled.ladder" }
  if options.print { return print_drawing(path) }

  contents: Text? = io.read_text(path) catch e {
    if e.reason is not :missing { return io.report(2, "ladder: {e}") }
    none
  }

  name = path.name()?.bytes.utf8_lossy() else return io.report(2, "ladder: {path} isn't a file")
  out: Path = if options.out is some(file) { file.path() } else { "./{storage.drawing_name(name)}" }
  edit_on_screen(contents, Places { name, text: path, drawing: out })
}
