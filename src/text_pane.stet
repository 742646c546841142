// Draws the sentences, with their line numbers, their flags and the caret.
import extra/tui { Frame, Run, Style }
import ./document { Document }

// A row of the pane. Long lines wrap, so `part` says which of the line's rows it is.
pub data Position { line: Size = 0, part: Size = 0 }

// Draws from `top`, after scrolling that just enough to show the caret.
pub fn draw(edit frame: Frame, document: Document, flags: Map<Size, Text>, edit top: Position) {
  text = document.text()
  lines = text.split('\n').list()
  gutter = "{lines.size}".size + 2

  // The last column is kept for the caret.
  width = Size.of(frame.columns - gutter - 1) else return
  if width == 0 or frame.rows == 0 { return }

  caret_line = document.caret_line()
  (caret_part, caret_column) = locate(wrapped(lines[caret_line], width), document.caret_offset())
  caret = Position { line: caret_line, part: caret_part }
  top = scrolled(top, caret, lines, width, frame.rows)

  var row = -top.part
  for line in top.line..lines.size {
    if row >= frame.rows { break }
    is_current = line == caret.line
    number = "{line + 1}".pad_start(gutter - 2)
    frame.put(0, row, number, Style { bold: is_current, dim: not is_current })
    is_flagged = flags.has(line)
    if is_flagged {
      frame.put(gutter - 2, row, "!", Style { color: :red, bold: true })
    }

    if is_current {
      frame.cursor = (gutter + min(caret_column, width), row + caret.part)
    }

    // The caret's line is often just unfinished, so it only gets the mark.
    style = Style { color: if is_flagged and not is_current { :red } else { :usual } }
    for part in wrapped(lines[line], width) {
      frame.put(gutter, row, part, style)
      row += 1
    }
  }
}

// Returns at least one row. A tab is shown as a space, so that offsets into the line still hold.
fn wrapped(line: Str, width: Size) -> List<Text> {
  rows = tui.wrap([Run { text: line.replace("\t", " ") }], width)
  if rows.is_empty() { return [""] }
  rows.map(runs => runs.map(run => copy run.text).join(""))
}

// Returns the row and column of a byte offset into a wrapped line.
fn locate(parts: [Text], offset: Size) -> (Size, Size) {
  var part = 0, rest = offset
  while part < parts.size - 1 and rest >= parts[part].size {
    rest -= parts[part].size
    part += 1
  }

  (part, tui.display_width(parts[part].first_bytes(rest)))
}

fn scrolled(top: Position, caret: Position, lines: [Str], width: Size, height: Size) -> Position {
  last = lines.size - 1
  end = Position { line: last, part: wrapped(lines[last], width).size - 1 }

  // There's no reason to leave rows empty at the bottom while lines are hidden at the top.
  lowest = earlier(caret, above(end, height - 1, lines, width))
  highest = above(caret, height - 1, lines, width)
  if is_before(top, highest) { return highest }

  // An edit or a resize may have left the top line with fewer rows.
  kept = earlier(top, lowest)
  Position { ..kept, part: min(kept.part, wrapped(lines[kept.line], width).size - 1) }
}

// Returns the position that's `rows` above `start`, or the first one if there aren't that many.
fn above(start: Position, rows: Size, lines: [Str], width: Size) -> Position {
  var line = start.line, part = start.part - rows
  while part < 0 and line > 0 {
    line -= 1
    part += wrapped(lines[line], width).size
  }

  Position { line, part: max(part, 0) }
}

fn is_before(a: Position, b: Position) -> Bool { (a.line, a.part) < (b.line, b.part) }

fn earlier(a: Position, b: Position) -> Position {
  if is_before(a, b) { a } else { b }
}
