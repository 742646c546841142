// Draws a diagram in ASCII, apart from its names and labels. The screen and the export both use
// this.
import extra/tui
import ./diagram { Arrow, Diagram, Piece }
import ./timeline { CopyId, Kind }

pub type Ink = name | lifeline | arrow | label | timer | alarm

// A part of a row, and the piece that it belongs to. Columns count from the end of the time axis.
pub data Span { column: Int, text: Text, ink: Ink, piece: Piece? = none }

type Cell { glyph: u8 = ' ', ink: Ink = :lifeline, piece: Piece? = none }

pub fn plain_text(diagram: Diagram) -> Text {
  if diagram.columns.is_empty() { return "" }
  var text = joined(axis_title(diagram), names(diagram))

  // Each row only looks at the arrows that are in flight, since a line can have 99 copies.
  var in_flight = List<Arrow>()
  for index, row in diagram.rows {
    in_flight.retain(arrow => arrow.last_row > index)
    text.add(joined(axis_label(diagram, index), draw_row(diagram, in_flight, index)))
    if row.content is :event(id, :send) { in_flight.push(diagram.arrows[id]) }
  }

  text
}

fn joined(axis: Str, spans: [Span]) -> Text {
  var line = copy axis, column = 0
  for span in spans {
    line.add(" ".repeat(span.column - column))
    line.add(span.text)
    column = span.column + tui.display_width(span.text)
  }

  line + "\n"
}

// The title and the labels of the time axis all have the same width.
pub fn axis_title(diagram: Diagram) -> Text { on_axis(diagram, "time") }

// A tick that has several rows is named on the first.
pub fn axis_label(diagram: Diagram, row: Size) -> Text {
  time = diagram.rows[row].time
  if diagram.rows[row].content is :skipped { return on_axis(diagram, ":") }
  on_axis(diagram, if diagram.rows.get(row - 1)?.time == time { "" } else { "{time}" })
}

fn on_axis(diagram: Diagram, text: Str) -> Text {
  latest = diagram.rows.last()?.time else 0
  text.pad_start(max("time".size, "{latest}".size)) + " "
}

pub fn names(diagram: Diagram) -> List<Span> {
  List.filled_by(diagram.columns.size, machine => Span {
    column: diagram.columns[machine].name_start,
    text: diagram.script.machines[machine],
    ink: :name,
  })
}

// Returns `count` rows from `first` on, or as many as there are.
pub fn rows(diagram: Diagram, first: Size, count: Size) -> List<List<Span>> {
  end = min(first + count, diagram.rows.size)
  var nearby = List<Arrow>()
  for _, arrow in diagram.arrows {
    if arrow.first_row < end and arrow.last_row >= first { nearby.push(arrow) }
  }

  var drawn = List<List<Span>>()
  for row in first..end { drawn.push(draw_row(diagram, nearby, row)) }
  drawn
}

fn draw_row(diagram: Diagram, nearby: [Arrow], row: Size) -> List<Span> {
  content = diagram.rows[row].content
  var cells = List.filled(diagram.width(), Cell {})
  for column in diagram.columns {
    cells[column.lifeline] = Cell { glyph: if content is :skipped { ':' } else { '|' } }
  }

  for arrow in nearby {
    if arrow.first_row < row < arrow.last_row {
      edit cell = cells[diagram.slope_column(arrow, row)]
      slant: u8 = if arrow.heads_right() { '\\' } else { '/' }
      cell = Cell {
        glyph: if cell.glyph == ' ' { slant } else { '+' },
        ink: :arrow,
        piece: :flight(arrow.id),
      }
    }
  }

  :event(id, kind) = content else return to_spans(cells)
  piece = Piece.of_event(id, kind)
  draw_event(edit cells, diagram, row, id, kind)
  caption = diagram.captions.get(row) else return to_spans(cells)

  // Clear a place for the caption, with a space on each side.
  start = diagram.columns[caption.label.machine].label_start(caption.label)
  for edit cell in cells[start - 1..start + caption.label.width + 1] {
    if cell.glyph != ' ' and cell.piece != piece { panic("a label would cover something else") }
    cell = Cell {}
  }

  var spans = to_spans(cells)
  place = spans.partition_point(span => span.column < start)
  spans.insert(place, Span { column: start, text: caption.text, ink: caption_ink(kind), piece })
  spans
}

fn draw_event(edit cells: [Cell], diagram: Diagram, row: Size, id: CopyId, kind: Kind) {
  piece = Piece.of_event(id, kind)
  if kind is :timeout | :retry | :give_up | :stuck {
    lifeline = diagram.columns[diagram.script.steps[id.step].machine].lifeline
    cells[lifeline] = Cell {
      glyph: if kind is :stuck { '?' } else { '*' },
      ink: caption_ink(kind),
      piece,
    }

    cells[lifeline + 1] = Cell { glyph: '-', ink: caption_ink(kind), piece }
    return
  }

  arrow = diagram.arrows[id]
  corner = diagram.slope_column(arrow, row)
  stroke = Cell { glyph: '-', ink: :arrow, piece }
  if kind is :send {
    draw_level(edit cells, diagram.columns[arrow.from].lifeline, corner, stroke)
    cells[corner] = Cell { ..stroke, glyph: '.' }
  } else if kind is :arrival {
    lifeline = diagram.columns[arrow.to].lifeline
    draw_level(edit cells, corner, lifeline, stroke)
    cells[corner] = Cell { ..stroke, glyph: '\'' }
    if arrow.heads_right() {
      cells[lifeline - 1].glyph = '>'
    } else {
      cells[lifeline + 1].glyph = '<'
    }
  } else {
    cells[corner] = Cell { glyph: 'X', ink: :alarm, piece }
  }
}

// Draws between two columns, over any lifelines and under any slopes.
fn draw_level(edit cells: [Cell], one_end: Int, other_end: Int, stroke: Cell) {
  for edit cell in cells[min(one_end, other_end) + 1..max(one_end, other_end)] {
    if cell.ink is :lifeline { cell = stroke }
  }
}

table caption_ink(kind: Kind) -> Ink {
  :timeout or :retry or :give_up => :timer
  :stuck                         => :alarm
  :send or :arrival or :loss     => :label
}

fn to_spans(cells: [Cell]) -> List<Span> {
  var spans = List<Span>()
  for column, cell in cells {
    if cell.glyph == ' ' { continue }
    if cells.get(column - 1) != cell {
      spans.push(Span { column, text: "", ink: cell.ink, piece: cell.piece })
    }

    spans[spans.size - 1].text.push(cell.glyph)
  }

  spans
}
