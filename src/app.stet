// The state of the editor, and what the student can do to it.
import extra/tui
import ./diagram { Diagram }
import ./diagram_pane
import ./document { Document }
import ./text_pane

pub type Mode = editing | viewing

pub type App {
  pub readonly document: Document,
  // Always the diagram of the document's text. It's frozen because each key copies the App.
  pub readonly diagram: Frozen<Diagram>,
  pub mode: Mode = :editing,
  pub text_top: text_pane.Position = text_pane.Position {},
  pub scroll: diagram_pane.Scroll = diagram_pane.Scroll {},
}

pub fn App.new(text: Str) -> App {
  App { document: Document.new(text), diagram: Frozen.of(Diagram.new(text)) }
}

// Returns false if the event isn't for editing.
pub fn App.edit_text(edit self, event: tui.Event) -> Bool {
  before = @document.text()
  if not @document.handle(event) { return false }
  after = @document.text()
  if after != before { @diagram = Frozen.of(Diagram.new(after)) }
  true
}

pub fn App.selected_steps(self) -> List<Size> { @diagram.steps_for(@document.caret_line()) }
