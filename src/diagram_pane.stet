// Shows the part of the drawing that fits. The names and the time axis stay in sight as it scrolls.
import extra/tui { Frame, Style }
import ./diagram { Diagram, Piece, Selection }
import ./drawing { Ink, Span }

// The first column and row of the drawing that are in sight.
pub data Scroll { column: Int = 0, row: Int = 0 }

const columns_per_key = 8

// Returns false if the key doesn't scroll. Drawing stops the scroll at the diagram's edges.
pub fn Scroll.press(edit self, key: tui.Key, diagram: Diagram, page_rows: Int) -> Bool {
  match key {
    :up => @row -= 1
    :down => @row += 1
    :left => @column -= columns_per_key
    :right => @column += columns_per_key
    :page_up => @row -= page_rows
    :page_down => @row += page_rows
    :home => self = Scroll {}
    :end => @row = diagram.rows.size
    else => return false
  }

  true
}

table usual_style(ink: Ink) -> Style {
  :name     => Style { color: :cyan, bold: true }
  :lifeline => Style { dim: true }
  :arrow    => Style {}
  :label    => Style {}
  :timer    => Style { color: :magenta }
  :alarm    => Style { color: :red }
}

// The label is in reverse, so that the highlight shows on a terminal with no colors.
table highlighted_style(ink: Ink) -> Style {
  :arrow => Style { color: :green, bold: true }
  :label => Style { color: :green, bold: true, reverse: true }
  else   => Style { ..usual_style(ink), bold: true, reverse: true }
}

// Highlights what's selected. If `follows` is set, it first scrolls to that.
pub fn draw(
  edit frame: Frame,
  diagram: Diagram,
  selected: [Selection],
  edit scroll: Scroll,
  follows: Bool,
) {
  title = drawing.axis_title(diagram)
  width = Size.of(frame.columns - title.size) else return
  height = Size.of(frame.rows - 1) else return
  if follows {
    follow(
      edit scroll,
      diagram,
      width,
      height,
      piece => piece.is_in(selected) and not is_first_copy(piece),
    )
    follow(
      edit scroll,
      diagram,
      width,
      height,
      piece => piece.is_in(selected) and is_first_copy(piece),
    )
  }

  scroll.column = scroll.column.clamp(0, max(diagram.width() - width, 0))
  scroll.row = scroll.row.clamp(0, max(diagram.rows.size - height, 0))

  var body = Frame.new((width, frame.rows))
  frame.put(0, 0, title, Style { dim: true })
  put_spans(edit body, 0, drawing.names(diagram), scroll, selected)
  for offset, spans in drawing.rows(diagram, scroll.row, height) {
    frame.put(0, offset + 1, drawing.axis_label(diagram, scroll.row + offset), Style { dim: true })
    put_spans(edit body, offset + 1, spans, scroll, selected)
  }

  frame.put_frame(title.size, 0, body)
}

fn put_spans(edit frame: Frame, row: Int, spans: [Span], scroll: Scroll, selected: [Selection]) {
  for span in spans {
    is_selected = span.piece is some(piece) and piece.is_in(selected)
    style = if is_selected { highlighted_style(span.ink) } else { usual_style(span.ink) }
    frame.put(span.column - scroll.column, row, span.text, style)
  }
}

fn is_first_copy(piece: Piece) -> Bool { piece is :flight(id) and id.nth == 0 }

// Scrolls as little as it can. What's revealed last wins if they don't all fit, so a label comes
// after its arrow, and a first copy after its retries.
fn follow(
  edit scroll: Scroll,
  diagram: Diagram,
  width: Size,
  height: Size,
  is_wanted: fn(Piece) -> Bool,
) {
  for id, arrow in diagram.arrows {
    if not is_wanted(:flight(id)) { continue }
    bring_into_view(edit scroll.row, height, arrow.last_row, arrow.last_row + 1)
    for machine in [arrow.to, arrow.from] {
      start = diagram.columns[machine].name_start
      end = start + tui.display_width(diagram.script.machines[machine])
      bring_into_view(edit scroll.column, width, start, end)
    }
  }

  for row, caption in diagram.captions {
    if diagram.rows[row].content is :event(id, kind) and is_wanted(Piece.of_event(id, kind)) {
      start = diagram.columns[caption.label.machine].label_start(caption.label)
      bring_into_view(edit scroll.row, height, row, row + 1)
      bring_into_view(edit scroll.column, width, start, start + caption.label.width)
    }
  }
}

fn bring_into_view(edit first: Int, size: Size, start: Int, end: Int) {
  first = min(max(first, end - size), start)
}
