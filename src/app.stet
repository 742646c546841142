// The state of the editor, and what the student can do to it.
import io
import extra/tui
import ./diagram { Diagram, Selection }
import ./diagram_pane
import ./document { Document }
import ./drawing
import ./storage { Places }
import ./text_pane

pub type Mode = editing | viewing

// `replace` asks about a file that has changed, and `quits` is set for the save on quitting.
pub type Dialog = help | quit | replace(quits: Bool)

pub type SaveResult = saved | failed | file_has_changed

// The result of a command, which is shown until the next key.
pub data Notice { text: Text, is_error: Bool = false }

pub type App {
  pub readonly document: Document,
  // This is frozen because each key copies the App.
  pub readonly diagram: Frozen<Diagram>,
  // None after a save has failed, since the file may no longer have any version of the text.
  saved_text: Frozen<Text>?,
  // What this editor last read from the file or wrote there, byte for byte.
  known_contents: Frozen<Text>?,
  pub mode: Mode = :editing,
  pub dialog: Dialog? = none,
  pub notice: Notice? = none,
  pub text_top: text_pane.Position = text_pane.Position {},
  pub scroll: diagram_pane.Scroll = diagram_pane.Scroll {},
}
  // The diagram is never out of date.
  claim identical(@diagram.value, Diagram.new(@document.text()))

// `contents` is none if there's no file yet.
pub fn App.new(contents: Str?) -> App {
  text = storage.sentences(contents else "")
  App {
    document: Document.new(text),
    diagram: Frozen.of(Diagram.new(text)),
    saved_text: Frozen.of(copy text),
    known_contents: contents.map(held => Frozen.of(copy held)),
  }
}

// Returns false if the event isn't for editing.
pub fn App.edit_text(edit self, event: tui.Event) -> Bool {
  claim identical(@saved_text, old @saved_text) and identical(@known_contents, old @known_contents)

  before = @document.text()
  if not @document.handle(event) { return false }
  after = @document.text()
  if after != before { @diagram = Frozen.of(Diagram.new(after)) }
  true
}

pub fn App.selections(self) -> List<Selection> { @diagram.selections_for(@document.caret_line()) }

pub fn App.has_unsaved_changes(self) -> Bool { @saved_text?.value != @document.text() }

pub fn App.save(edit self, places: Places, may_replace: Bool) -> SaveResult {
  // The text only counts as saved once it's on the disk.
  claim (result is :saved) == (io.save returned _) and identical(@document, old @document)
  claim match result {
    :saved => not @has_unsaved_changes() and @known_contents?.value == @document.text()
    :failed => @has_unsaved_changes()
      and identical(@known_contents, old @known_contents)
      and App.fail_save called
    :file_has_changed => storage.has_changed returned true
      and not may_replace
      and io.save never called
      and identical(self, old self)
  }

  claim never uses files except [files.read, io.save, storage.rescue]
  claim before io.save(path, contents, _) {
    path == places.text and contents == (old @document).text().bytes
  }

  // Another editor's work is only replaced if the student said so.
  claim before io.save(path, _, _) {
    may_replace
      or (last storage.has_changed(checked, known) returned false
        and checked == path
        and known == (old @known_contents)?.value)
  }

  text = @document.text()
  {
    if not may_replace and storage.has_changed(places.text, @known_contents?.value) {
      return :file_has_changed
    }

    io.save(places.text, text)
  } catch e {
    @fail_save(places, "{e}")
    return :failed
  }

  @saved_text = Frozen.of(text)
  @known_contents = @saved_text
  @notice = Notice { text: "Saved {places.name}." }
  :saved
}

pub fn App.fail_save(edit self, places: Places, reason: Str) {
  claim @has_unsaved_changes() and identical(@known_contents, old @known_contents)
  claim identical(@document, old @document)
  claim never uses files except [storage.rescue]
  claim storage.rescue called
  claim before storage.rescue(_, text) { text == (old @document).text() }

  rescued = "Your text is in {storage.rescue(places, @document.text())}." catch e {
    "A copy failed too: {e}"
  }

  @saved_text = none
  @notice = Notice { text: "Not saved: {reason}\n{rescued}", is_error: true }
}

pub fn App.export(edit self, places: Places) {
  claim never uses files except [files.read, io.save]

  // What's exported is the drawing of the diagram, and never goes over the sentences.
  claim before io.save(path, contents, _) {
    path == places.drawing
      and contents == drawing.plain_text((old @diagram).value).bytes
      and any io.is_same_file(first, second) returned is_same {
        first == places.text and second == path and not is_same
      }
      and any io.is_within(inner, outer) returned is_inside {
        inner == path and outer == places.text and not is_inside
      }
  }

  @write_drawing(places) catch e {
    reason = match e {
      io.Error(problem) => "{problem}"
      ExportRefusal(refusal) => copy refusal.message
    }

    @notice = Notice { text: "Not exported: {reason}", is_error: true }
    return
  }

  flagged = @diagram.flags.size
  warning = if flagged == 0 { "" } else { ", with {flagged.with_noun("line", "lines")} flagged" }
  @notice = Notice { text: "Exported to {places.drawing}{warning}." }
}

table ExportRefusal | message: Str {
  empty             | "there's nothing to draw yet."
  same_file         | "the drawing would replace your sentences."
}

fn App.write_drawing(self, places: Places) {
  if @diagram.columns.is_empty() { fail ExportRefusal.empty }

  // Only the second test works before the sentences have been saved.
  if io.is_same_file(places.text, places.drawing) or io.is_within(places.drawing, places.text) {
    fail ExportRefusal.same_file
  }

  io.save(places.drawing, drawing.plain_text(@diagram.value))
}
