import unicode
import ./copies { Flight }
import ./schedule
import ./stories

fn draw(lines: [Str]) -> List<Text> {
  plain_text(Diagram.new(lines.join("\n"))).lines().map(line => copy line)
}

expect plain_text(Diagram.new(each("", "# nothing yet", "nonsense"))) == ""
expect draw(["machines a, b"]) == ["time   a             b"]

test "a lost reply, a timeout and a second try" {
  expect draw([
    "client sends hello to server, takes 3",
    "server replies, takes 2",
    "reply is lost",
    "client waits for reply, timeout 6",
    "client resends hello to server",
  ])
    == [
      `time client                    server`,
      `   0    |- hello ---.             |`,
      `   1    |            \            |`,
      `   2    |             \           |`,
      `   3    |              '--------->|`,
      `        |               .- reply -|`,
      `   4    |              X          |`,
      `   5    |                         |`,
      `   6    *- timeout                |`,
      `        |- hello ---.             |`,
      `   7    |            '----------->|`,
    ]
}

test "a lost request, a timeout and a second try" {
  hello = "client sends hello to server, takes 2"
  wait = "client waits for ack, timeout 6"
  first_try = each("{hello}, lost\n{wait}", "{hello}\n{wait}\nhello is lost")
  expect draw([
    first_try,
    "client resends hello to server, takes 2",
    "server replies with ack, takes 2",
  ])
    == [
      `time client                 server`,
      `   0    |- hello ---.          |`,
      `   1    |            X         |`,
      `   2    |                      |`,
      `   3    |                      |`,
      `   4    |                      |`,
      `   5    |                      |`,
      `   6    *- timeout             |`,
      `        |- hello ---.          |`,
      `   7    |            \         |`,
      `   8    |             '------->|`,
      `        |              .- ack -|`,
      `   9    |             /        |`,
      `  10    |<-----------'         |`,
    ]
}

test "a sender tries again, and then gives up" {
  expect draw(["a sends x to b, lost, retry every 2, tries 2"]) == [
    `time   a                     b`,
    `   0   |- x -------------.   |`,
    `   1   |                  X  |`,
    `   2   *- timeout            |`,
    `       |- x (2) ---------.   |`,
    `   3   |                  '->|`,
    `   4   *- gives up on x      |`,
  ]
}

test "a slow proxy answers every copy once its page has come" {
  expect draw([
    "browser sends GET to proxy, retry every 3, tries 5",
    "proxy sends fetch to origin, takes 3",
    "origin replies with page, takes 3",
    "proxy answers GET with copy",
    "copy is lost",
  ])
    == [
      `time browser                       proxy                   origin`,
      `   0    |- GET -----.                |                        |`,
      `   1    |            '-------------->|                        |`,
      `        |                            |- fetch -.              |`,
      `   2    |                            |          \             |`,
      `   3    *- timeout                   |           \            |`,
      `        |- GET (2) -.                |            \           |`,
      `   4    |            '-------------->|             \          |`,
      `        |                            |              '-------->|`,
      `        |                            |               .- page -|`,
      `   5    |                            |              /         |`,
      `   6    *- timeout                   |             /          |`,
      `        |- GET (3) -.                |            /           |`,
      `   7    |            '-------------->|           /            |`,
      `        |                            |<---------'             |`,
      `        |               .----- copy -|                        |`,
      `        |              /.- copy (2) -|                        |`,
      `        |             //.- copy (3) -|                        |`,
      `   8    |            X//             |                        |`,
      `        |<-----------'/              |                        |`,
      `        |<-----------'               |                        |`,
    ]
}

test "a retry overtakes a delayed copy, which is answered last" {
  expect draw(["a sends x to b, retry every 2", "b replies with y", "x is delayed by 4"]) == [
    `time   a                             b`,
    `   0   |- x -------.                 |`,
    `   1   |            \                |`,
    `   2   *- timeout    \               |`,
    `       |- x (2) ---.  \              |`,
    `   3   |            '--\------------>|`,
    `       |                \  .----- y -|`,
    `   4   |<----------------\'          |`,
    `   5   |                  '--------->|`,
    `       |                   .- y (2) -|`,
    `   6   |<-----------------'          |`,
  ]
}

test "delaying every copy of each message draws the same as a longer 'takes'" (
  lines: List<stories.Line>,
) {
  plain = Diagram.new(stories.text(lines))
  var delayed = List<stories.Line>()
  for at, line in lines {
    if plain.script.mistakes.has(at) {
      delayed.push(line)
      continue
    }

    delayed += match line {
      :send(opening, from, name, to, takes) => [
        :send(opening, from, name, to, 0),
        :delay(:every_copy, name, takes),
      ]
      :reply(machine, name, takes, after) => [
        :reply(machine, name, 0, after),
        :delay(:every_copy, name, takes),
      ]
      :retried_send(opening, from, name, to, takes, interval, tries) => [
        :retried_send(opening, from, name, to, 0, interval, tries),
        :delay(:every_copy, name, takes),
      ]
      else => [line]
    }
  }

  expect plain_text(Diagram.new(stories.text(delayed))) == plain_text(plain)
}

test "messages cross" {
  expect draw(["a sends FIN to b, takes 4", "meanwhile b sends FIN to a, takes 4"]) == [
    `time   a                     b`,
    `   0   |- FIN -.             |`,
    `       |        \    .- FIN -|`,
    `   1   |         \  /        |`,
    `   2   |          \/         |`,
    `   3   |          /\         |`,
    `   4   |         /  '------->|`,
    `       |<-------'            |`,
  ]
}

test "one message overtakes another, and a machine is stuck" {
  expect draw([
    "a sends 1 to b, takes 3",
    "a sends 2 to b",
    "a sends 3 to b, takes 7, lost",
    "b waits for 3",
  ])
    == [
      `time   a             b`,
      `   0   |- 1 -.       |`,
      `       |- 2 -.\      |`,
      `       |- 3 -.\\     |`,
      `   1   |      \'\--->|`,
      `   2   |       \ \   |`,
      `   3   |        \ '->|`,
      `   4   |         X   |`,
      `       |             ?- stuck`,
    ]
}

test "an arrow passes a machine, and a long wait is shortened" {
  expect draw([
    "machines client, router, server",
    "client sends GET / to server, takes 40000",
    "at 1, server sends ping to client, takes 2",
  ])
    == [
      ` time client         router           server`,
      `    0    |- GET / --------.              |`,
      `    1    |            .----\------ ping -|`,
      `    2    |           /  |   \            |`,
      `    3    |<---------'   |    \           |`,
      `    :    :              :     \          :`,
      `40000    |              |      '-------->|`,
    ]
}

// Returns what's in each column of a line. A wide character leaves its second column empty.
fn cells_of(line: Str) -> List<Text> {
  var cells = List<Text>()
  for grapheme in unicode.graphemes(line) {
    cells.push(grapheme)
    cells.grow_by(unicode.display_width(grapheme) - 1, "")
  }

  cells
}

// Reads the time axis as a person would, looking upward for the nearest number.
fn time_of_row(body: [Text], row: Size) -> Int? {
  body[..row + 1].filter_map(line => line[..4].trim().to_int()).last()
}

test "every message can be read, and followed from its sender to its end" (
  lines: List<stories.Line>,
  story: stories.CopyStory,
) {
  diagram = Diagram.new(each(stories.text(lines), stories.copy_text(story)))
  steps = diagram.script.steps
  text = plain_text(diagram)
  [header, ..] = text.lines() else return
  body = text.lines()[1..].map(line => copy line)
  grid = body.map(line => cells_of(line[5..]))
  expect header.words().list()[1..].join(" ") == diagram.script.machines.join(" ")

  for (id, flight) in flights_of(diagram) {
    message = steps[id.step].message else panic("only a message has copies")
    label = if id.nth == 0 { message.label } else { "{message.label} ({id.nth + 1})" }
    arrow = diagram.arrows[id]
    sender = diagram.columns[steps[id.step].machine].lifeline
    recipient = diagram.columns[message.to].lifeline
    direction = (recipient - sender).sign()

    start = grid[arrow.first_row]
    expect time_of_row(body, arrow.first_row) == flight.time
    expect if direction > 0 {
      start[sender..].join("").starts_with("|- {label} -")
    } else {
      start[..sender + 1].join("").ends_with("- {label} -|")
    }

    // Past the label, the arrow is level until it turns. It may pass under other arrows.
    var column = sender + direction * (unicode.display_width(label) + 4)
    while start[column] != "." {
      expect `-\/+`.contains(start[column]) and start[column] != ""
      column += direction
    }

    for row in arrow.first_row + 1..arrow.last_row {
      column += direction
      expect [if direction > 0 { `\` } else { "/" }, "+", "'", "X"].has(grid[row][column])
    }

    end = grid[arrow.last_row]
    expect end[column + direction] == if flight.is_lost { "X" } else { "'" }
    if not flight.is_lost {
      expect time_of_row(body, arrow.last_row) == flight.due
      expect end[recipient] == "|"
      expect end[recipient - direction] == if direction > 0 { ">" } else { "<" }
    }
  }
}

fn flights_of(diagram: Diagram) -> List<(CopyId, Flight)> {
  var flights = List<(CopyId, Flight)>()
  for step, outcome in schedule.schedule(diagram.script.steps) {
    for nth, flight in outcome.flights() { flights.push((CopyId { step, nth }, flight)) }
  }

  flights
}

test "an arrow carries on while hundreds of others come and go" {
  lines = draw(["a sends slow to b, takes 999", "at 0, b sends x to c\n".repeat(200)])
  expect lines.size == 404 and lines[2..403].all(line => line.contains(`\`))
}

test "any run of rows is drawn as it is in the whole" (lines: List<stories.Line>, count: u8) {
  diagram = Diagram.new(stories.text(lines.first_items(12)))
  whole = rows(diagram, 0, diagram.rows.size)
  for first in 0..whole.size {
    expect rows(diagram, first, count % 5) == whole[first..].first_items(count % 5)
  }
}

test "each name is whole and over its lifeline, and each mark is on its machine's" (
  lines: List<stories.Line>,
  story: stories.CopyStory,
) {
  diagram = Diagram.new(each(stories.text(lines), stories.copy_text(story)))
  grid = plain_text(diagram).lines().map(line => cells_of(line[5..]))
  expect grid.all(cells => cells.size <= diagram.width())
  for machine, name in diagram.script.machines {
    width = unicode.display_width(name)
    start = diagram.columns[machine].lifeline - width / 2
    expect grid[0][start..start + width].join("") == name
  }

  for index, row in diagram.rows {
    :event(id, kind) = row.content else continue
    mark = match kind {
      :timeout | :retry => "*- timeout"
      :give_up => "*- gives up on {diagram.script.steps[id.step].message?.label else "nothing"}"
      :stuck => "?- stuck"
      :send | :arrival | :loss => continue
    }

    lifeline = diagram.columns[diagram.script.steps[id.step].machine].lifeline
    expect grid[index + 1][lifeline..].join("").starts_with(mark)
  }
}

// The highlight goes by each span's piece.
test "each stroke belongs to the arrow or the mark that it's part of" (lines: List<stories.Line>) {
  diagram = Diagram.new(stories.text(lines))
  for row, spans in rows(diagram, 0, diagram.rows.size) {
    for span in spans {
      if span.text is "|" | ":" {
        expect span.piece is none
      } else if span.text is `\` | "/" | "+" {
        expect span.piece is some(:flight(id))
          and diagram.arrows.get(id) is some(arrow)
          and arrow.first_row < row < arrow.last_row
          and diagram.slope_column(arrow, row) == span.column
      } else {
        expect diagram.rows[row].content is :event(id, kind)
          and span.piece == Piece.of_event(id, kind)
      }
    }
  }
}
