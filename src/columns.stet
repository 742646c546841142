// Spreads the machines' lifelines apart until everything between them fits.
//
// The gap between two lifelines has three bands. Labels go in the outer two, beside the machine
// that they belong to, and arrows only slope in the middle one. So no slope can touch a label.
//
//     |- hello -.            |
//     |          \           |
//     |           '--------->|
//     |            .- reply -|
//               ^  ^
//      right_turn  left_turn

// A label is this far from its lifeline, and at least this far from where its arrow turns.
const clearance = 2

// Keeps two machines with little between them from looking cramped.
const min_gap = 14

pub type Side = left | right

pub data Label { machine: Size, side: Side, width: Size }

// An arrow that moves a column sideways for each of its rows, to the right of this machine.
pub data Slope { machine: Size, rows: Size }

// Arrows that head right start to slope at `right_turn`, and those that head left at `left_turn`.
pub data Column { name_start: Int, left_turn: Int, lifeline: Int, right_turn: Int }

pub fn Column.label_start(self, label: Label) -> Int {
  match label.side {
    :left => @lifeline - clearance - label.width
    :right => @lifeline + clearance + 1
  }
}

pub fn place(name_widths: [Size], labels: [Label], slopes: [Slope]) -> List<Column> {
  require labels.all(label => label.machine < name_widths.size)
  require slopes.all(slope => slope.machine + 1 < name_widths.size)
  claim result.size == name_widths.size

  // Names start inside the drawing, and have a space between them.
  claim every column in result { column.name_start >= 0 and column.left_turn >= 0 }
  claim every next in 1..result.size {
    result[next - 1].name_start + name_widths[next - 1] < result[next].name_start
  }

  // The bands are in order, and every label is inside its own.
  claim every column in result { column.left_turn < column.lifeline < column.right_turn }
  claim every next in 1..result.size { result[next - 1].right_turn < result[next].left_turn }
  claim every label in labels { is_in_its_band(label, result[label.machine]) }

  // A slope ends before it reaches the labels on the far side.
  claim every slope in slopes {
    result[slope.machine].right_turn + slope.rows < result[slope.machine + 1].left_turn
  }

  left_widths = widest_labels(labels, :left, name_widths.size)
  right_widths = widest_labels(labels, :right, name_widths.size)
  slope_rows = longest_slopes(slopes, name_widths.size)
  var columns = List<Column>()
  for machine, name_width in name_widths {
    left_band = band_width(left_widths[machine])
    var lifeline = max(name_width / 2, left_band)
    if columns.last() is some(previous) {
      after_name = previous.name_start + name_widths[machine - 1] + 2 + name_width / 2
      after_slopes = previous.right_turn + slope_rows[machine - 1] + 1 + left_band
      lifeline = max(previous.lifeline + min_gap, max(after_name, after_slopes))
    }

    columns.push(Column {
      name_start: lifeline - name_width / 2,
      left_turn: lifeline - left_band,
      lifeline,
      right_turn: lifeline + band_width(right_widths[machine]),
    })
  }

  columns
}

// With no labels, a band only needs room for the head of an arrow.
fn band_width(widest_label: Size?) -> Int {
  if widest_label is some(width) { width + 2 * clearance + 1 } else { 2 }
}

fn widest_labels(labels: [Label], side: Side, machine_count: Size) -> List<Size?> {
  claim result.size == machine_count
  claim every label in labels {
    if label.side == side {
      label.machine < machine_count
        and result[label.machine] is some(width)
        and label.width <= width
    }
  }

  var widths = List<Size?>.filled(machine_count, none)
  for label in labels {
    if label.side == side {
      widths[label.machine] = max(widths[label.machine] else 0, label.width)
    }
  }

  widths
}

fn longest_slopes(slopes: [Slope], machine_count: Size) -> List<Size> {
  claim result.size == machine_count
  claim every slope in slopes {
    slope.machine < machine_count and slope.rows <= result[slope.machine]
  }

  var rows = List.filled(machine_count, Size(0))
  for slope in slopes { rows[slope.machine] = max(rows[slope.machine], slope.rows) }
  rows
}

pub spec fn is_in_its_band(label: Label, column: Column) -> Bool {
  (from, to) = match label.side {
    :left => (column.left_turn, column.lifeline)
    :right => (column.lifeline, column.right_turn)
  }

  from < column.label_start(label) and column.label_start(label) + label.width <= to
}

fn gap(name_widths: [Size], labels: [Label], slopes: [Slope]) -> Int {
  [first, second] = place(name_widths, labels, slopes) else panic("there are two machines")
  second.lifeline - first.lifeline
}

test "a gap grows for long names, long labels and slow arrows" {
  hello = Label { machine: 0, side: :right, width: 5 }
  reply = Label { machine: 1, side: :left, width: 5 }
  expect gap([1, 1], [], []) == 14
  expect gap([30, 20], [], []) == 27
  expect gap([1, 1], [hello, reply], [Slope { machine: 0, rows: 3 }]) == 24
  expect gap([1, 1], [hello, Label { ..hello, width: 20 }, hello], []) == 28
}
