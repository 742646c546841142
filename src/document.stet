// The text that the student is typing, and the caret in it.
import extra/tui

// How many lines Page Up and Page Down move.
const page_lines = 10

pub type Document { editor: tui.Editor }

// The caret starts at the end, where the next sentence goes.
pub fn Document.new(text: Str) -> Document { Document { editor: tui.Editor.with_text(text, []) } }

pub fn Document.text(self) -> Text { @editor.text() }

// Lines count from 0.
pub fn Document.caret_line(self) -> Size { @editor.before_cursor.count("\n") }

// Returns how many bytes of the caret's line come before it.
pub fn Document.caret_offset(self) -> Size {
  before = @editor.before_cursor
  (before.cut_last('\n').1 else before).size
}

// Returns false if the event isn't for editing.
pub fn Document.handle(edit self, event: tui.Event) -> Bool {
  match event {
    :key(:enter, :plain) => _ = @editor.handle_event(:paste("\n"))
    :key(:char('z'), :ctrl) => _ = @editor.undo()
    :key(:char('y'), :ctrl) => _ = @editor.redo()
    :key(:page_up, :plain) => @move_a_page(:up)
    :key(:page_down, :plain) => @move_a_page(:down)
    :key(:home, :ctrl) => @editor.set_cursor(0)
    :key(:end, :ctrl) => @editor.set_cursor(@text().size)
    else => return @editor.handle_event(event)
  }

  true
}

fn Document.move_a_page(edit self, arrow: tui.Key) {
  for _ in 0..page_lines { _ = @editor.handle_event(:key(arrow, :plain)) }
}
