import ./stories { ProxyStory }

// Returns `width` columns of a line of the export from `first` on, after its time axis.
fn window(line: Str, axis: Size, first: Size, width: Size) -> Text {
  (line[..axis] + line[min(axis + first, line.size)..].first_bytes(width)).trim_end()
}

test "wherever it's scrolled to, the pane shows that part of the export" (
  story: ProxyStory,
  column: u8,
  row: u8,
  size: (u8, u8),
) {
  diagram = Diagram.new(stories.fixed_text(story))
  exported = drawing.plain_text(diagram)
  [names, ..] = exported.lines() else return
  body = exported.lines()[1..]
  axis = "time ".size
  (width, height) = (Int(size.0) % 60 + 1, Int(size.1) % 30 + 1)
  var frame = Frame.new((axis + width, 1 + height)), scroll = Scroll { column, row }
  draw(edit frame, diagram, [], edit scroll, follows: false)

  // It stops at the edges, and no sooner.
  expect scroll.row == min(Int(row), max(body.size - height, 0))
  expect scroll.column == min(Int(column), max(diagram.width() - width, 0))

  shown = frame.text()
  for at, line in [names] + body[scroll.row..].first_items(height) {
    expect shown.split('\n').get(at)?.trim_end() == window(line, axis, scroll.column, width)
  }
}

test "each key scrolls its own way" {
  (key, column, row): (tui.Key, Int, Int) = each(
    (:up, 20, 19),
    (:down, 20, 21),
    (:left, 12, 20),
    (:right, 28, 20),
    (:page_up, 20, 15),
    (:page_down, 20, 25),
  )

  var scroll = Scroll { column: 20, row: 20 }
  expect scroll.press(key, Diagram.new(""), 5) and scroll == Scroll { column, row }
}
