// Reads and writes the student's files.
import io

// `name` is the last part of the text's path.
pub data Places { name: Text, text: Path, drawing: Path }

// Returns the name to export to, such as tcp-diagram.txt for tcp.ladder.
pub fn drawing_name(text_name: Str) -> Text {
  // Two names only share an export if they differ in just these endings.
  claim any ending in ["", ".ladder", ".txt"] {
    result.strip_suffix("-diagram.txt") is some(kept)
      and text_name.bytes == kept.bytes + ending.bytes
  }

  stem = text_name.strip_suffix(".ladder") else text_name.trim_suffix(".txt")
  "{stem}-diagram.txt"
}

// Returns the sentences in a file's contents. Their lines end in LF, whatever wrote the file.
pub fn sentences(contents: Str) -> Text { contents.trim_prefix("\u{feff}").replace("\r\n", "\n") }

// Returns true if there's a file that doesn't hold `known`.
pub fn has_changed(path: Path, known: Str?) -> Bool {
  claim before io.read(source, _) { source == path }
  claim if succeeds and not result {
    io.read failed io.Error { reason: :missing, .. }
      or any io.read(_, _) returned held { known is some(text) and held == text.bytes }
  }

  held = io.read(path) catch io.Error { reason: :missing, .. } { return false }
  known?.bytes != held
}

// Keeps text that can't go to its own file, as when a save failed or the terminal was closed. It
// replaces no file, not even an earlier rescue. Returns the name that it chose.
pub fn rescue(places: Places, text: Str) -> Text {
  claim io.save never called
  claim never uses files except [io.save_new]

  var attempt = 1
  loop {
    name = if attempt == 1 { "{places.name}.unsaved" } else { "{places.name}.unsaved{attempt}" }
    io.save_new("./{name}", text) catch io.Error { reason: :exists, .. } {
      attempt += 1
      continue
    }

    return name
  }
}
