// The state of the editor, and what the student can do to it.
import io
import extra/tui
import ./diagram { Diagram }
import ./diagram_pane
import ./document { Document }
import ./drawing
import ./storage { Places }
import ./text_pane

pub type Mode = editing | viewing
pub type Dialog = help | quit

// The result of a command, which is shown until the next key.
pub data Notice { text: Text, is_error: Bool = false }

pub type App {
  pub readonly document: Document,
  // This is frozen because each key copies the App.
  pub readonly diagram: Frozen<Diagram>,
  saved_text: Frozen<Text>,
  pub mode: Mode = :editing,
  pub dialog: Dialog? = none,
  pub notice: Notice? = none,
  pub text_top: text_pane.Position = text_pane.Position {},
  pub scroll: diagram_pane.Scroll = diagram_pane.Scroll {},
}
  // The diagram is never out of date.
  claim identical(@diagram.value, Diagram.new(@document.text()))

pub fn App.new(text: Str) -> App {
  App {
    document: Document.new(text),
    diagram: Frozen.of(Diagram.new(text)),
    saved_text: Frozen.of(copy text),
  }
}

// Returns false if the event isn't for editing.
pub fn App.edit_text(edit self, event: tui.Event) -> Bool {
  claim identical(@saved_text, old @saved_text)

  before = @document.text()
  if not @document.handle(event) { return false }
  after = @document.text()
  if after != before { @diagram = Frozen.of(Diagram.new(after)) }
  true
}

pub fn App.selected_steps(self) -> List<Size> { @diagram.steps_for(@document.caret_line()) }

pub fn App.has_unsaved_changes(self) -> Bool { @document.text() != @saved_text.value }

pub fn App.save(edit self, places: Places) {
  // The text only counts as saved once it's on the disk.
  claim if io.save returned _ {
    not @has_unsaved_changes()
  } else {
    identical(@saved_text, old @saved_text)
  }

  claim never uses files except [io.save]
  claim io.save called and identical(@document, old @document)
  claim before io.save(path, contents, _) {
    path == places.text and contents == (old @document).text().bytes
  }

  text = @document.text()
  io.save(places.text, text) catch e {
    @notice = Notice { text: "Not saved: {e}", is_error: true }
    return
  }

  @saved_text = Frozen.of(text)
  @notice = Notice { text: "Saved {places.name}." }
}

pub fn App.export(edit self, places: Places) {
  claim never uses files except [files.read, io.save]

  // What's exported is the drawing of the diagram, and never goes over the sentences.
  claim before io.save(path, contents, _) {
    path == places.drawing
      and contents == drawing.plain_text((old @diagram).value).bytes
      and any io.is_same_file(first, second) returned is_same {
        first == places.text and second == path and not is_same
      }
      and any io.is_within(inner, outer) returned is_inside {
        inner == path and outer == places.text and not is_inside
      }
  }

  @write_drawing(places) catch e {
    reason = match e {
      io.Error(problem) => "{problem}"
      ExportRefusal(refusal) => copy refusal.message
    }

    @notice = Notice { text: "Not exported: {reason}", is_error: true }
    return
  }

  flagged = @diagram.flags.size
  warning = if flagged == 0 { "" } else { ", with {flagged.with_noun("line", "lines")} flagged" }
  @notice = Notice { text: "Exported to {places.drawing}{warning}." }
}

table ExportRefusal | message: Str {
  empty             | "there's nothing to draw yet."
  same_file         | "the drawing would replace your sentences."
}

fn App.write_drawing(self, places: Places) {
  if @diagram.columns.is_empty() { fail ExportRefusal.empty }

  // Only the second test works before the sentences have been saved.
  if io.is_same_file(places.text, places.drawing) or io.is_within(places.drawing, places.text) {
    fail ExportRefusal.same_file
  }

  io.save(places.drawing, drawing.plain_text(@diagram.value))
}
