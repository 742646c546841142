// Reads and writes the student's files.
import io

// `name` is the last part of the text's path.
pub data Places { name: Text, text: Path, drawing: Path }

// Returns the name to export to, such as tcp-diagram.txt for tcp.ladder.
pub fn drawing_name(text_name: Str) -> Text { "{text_name.cut_last('.').0}-diagram.txt" }

// The result's lines end in LF, whatever wrote the file.
pub fn read(path: Path) -> Text {
  io.read_text(path).trim_prefix("\u{feff}").replace("\r\n", "\n")
}

// Saves text that the student had no chance to decide about, as when the terminal was closed. It
// replaces no file, not even an earlier rescue. Returns the name that it chose.
pub fn rescue(places: Places, text: Str) -> Text {
  claim io.save never called
  claim never uses files except [io.save_new]

  var attempt = 1
  loop {
    name = if attempt == 1 { "{places.name}.unsaved" } else { "{places.name}.unsaved{attempt}" }
    io.save_new("./{name}", text) catch io.Error { reason: :exists, .. } {
      attempt += 1
      continue
    }

    return name
  }
}
