// The state of the editor, and what the student can do to it.
import extra/tui
import ./document { Document }
import ./text_pane

pub type App {
  pub readonly document: Document,
  pub text_top: text_pane.Position = text_pane.Position {},
}

pub fn App.new(text: Str) -> App { App { document: Document.new(text) } }

// Returns false if the event isn't for editing.
pub fn App.edit_text(edit self, event: tui.Event) -> Bool { @document.handle(event) }
