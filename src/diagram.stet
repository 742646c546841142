// Everything that follows from a text: its flagged lines, and where each part of its drawing goes.
import extra/tui
import ./columns { Column, Side }
import ./schedule { Outcome }
import ./script { Script, Step }
import ./timeline { Kind, Row }

pub type Diagram {
  pub readonly script: Script,
  pub readonly rows: List<Row>,
  pub readonly columns: List<Column>,
  // By the step that sends it, in the order that they leave.
  pub readonly arrows: Map<Size, Arrow>,
  // By row.
  pub readonly captions: Map<Size, Caption>,
  // What's wrong with each flagged line.
  pub readonly flags: Map<Size, Text>,
}

pub data Arrow { step: Size, from: Size, to: Size, first_row: Size, last_row: Size }

pub data Caption { text: Text, label: columns.Label }

pub fn Diagram.new(text: Str) -> Diagram {
  parsed = script.read(text)
  outcomes = schedule.schedule(parsed.steps, parsed.machines.size)
  rows = timeline.rows(parsed.steps, outcomes)
  var arrows = Map<Size, Arrow>(), captions = Map<Size, Caption>()
  for index, row in rows {
    :event(step, kind) = row.content else continue
    from = parsed.steps[step].machine
    match kind {
      :send => {
        message = parsed.steps[step].message else panic("only a message is sent")
        arrows[step] = Arrow { step, from, to: message.to, first_row: index, last_row: index }
        captions[index] =
          caption(message.label, from, if message.to > from { :right } else { :left })
      }
      :arrival | :loss => arrows[step].last_row = index
      :timeout => captions[index] = caption("timeout", from, :right)
      :stuck => captions[index] = caption("stuck", from, :right)
    }
  }

  placed = columns.place(
    parsed.machines.map(name => tui.display_width(name)),
    captions.map((_, each_caption) => each_caption.label),
    arrows.map((_, arrow) => arrow.slope()),
  )

  flags = find_flags(parsed, outcomes)
  Diagram { script: parsed, rows, columns: placed, arrows, captions, flags }
}

fn caption(text: Str, machine: Size, side: Side) -> Caption {
  Caption { text, label: columns.Label { machine, side, width: tui.display_width(text) } }
}

pub fn Arrow.heads_right(self) -> Bool { @to > @from }

// An arrow slopes in the last gap before its recipient, so even a lost one shows where it was
// going.
fn Arrow.slope(self) -> columns.Slope {
  columns.Slope {
    machine: if @heads_right() { @to - 1 } else { @to },
    rows: @last_row - @first_row,
  }
}

// Returns where an arrow's slope is on one of its rows.
pub fn Diagram.slope_column(self, arrow: Arrow, row: Size) -> Int {
  require arrow.first_row <= row <= arrow.last_row

  if arrow.heads_right() {
    @columns[arrow.to - 1].right_turn + (row - arrow.first_row)
  } else {
    @columns[arrow.to + 1].left_turn - (row - arrow.first_row)
  }
}

pub fn Diagram.width(self) -> Int {
  last = @columns.last() else return 0
  name = @script.machines[@columns.size - 1]
  max(last.right_turn, last.name_start + tui.display_width(name))
}

fn find_flags(parsed: Script, outcomes: [Outcome]) -> Map<Size, Text> {
  // The line of every step that doesn't happen is flagged.
  claim every index in 0..outcomes.size {
    if outcomes[index] is not :done(_) {
      index < parsed.steps.size and result.has(parsed.steps[index].line)
    }
  }

  var flags = copy parsed.mistakes
  for index, outcome in outcomes {
    step = parsed.steps[index]
    machine = parsed.machines[step.machine]
    flags[step.line] = match outcome {
      :done(_) => continue
      :blocked(message, _) => endless_wait(machine, parsed.steps[message], outcomes[message])
      :too_early(free_at) => "{machine} does its lines in order, and the one above is at {free_at}."
      :too_late => "This would happen too far in the future."
    }
  }

  flags
}

fn endless_wait(machine: Str, awaited: Step, outcome: Outcome) -> Text {
  message = awaited.message else panic("only a message is waited for")
  fate = if outcome is :done(_) { "lost" } else { "never sent" }
  "{machine} waits for {message.label} (line {awaited.line + 1}), which is {fate}, with no timeout."
}

// Returns the steps whose arrows and marks stand for this line. For a line that sends nothing, such
// as a loss or a wait, those include the message that it's about.
pub fn Diagram.steps_for(self, line: Size) -> List<Size> {
  if @script.losses.get(line) is some(message) { return [message] }
  index = @script.steps.find_where(step => step.line == line) else return []
  step = @script.steps[index]
  if step.message is not none { return [index] }
  match step.trigger {
    :arrivals(awaited) => awaited + [index]
    :timeout(_, some(awaited)) => [awaited, index]
    :timeout(_, none) | :meanwhile | :at(_) => [index]
  }
}
