// Everything that follows from a text: its flagged lines, and where each part of its drawing goes.
part proofs/diagram

import extra/tui
import ./columns { Column, Side }
import ./copies { Flight }
import ./meaning
import ./reader
import ./schedule { Outcome }
import ./script { Mishap, Script, Step }
import ./sentence { WhichCopies }
import ./timeline { CopyId, Kind, Row }

pub type Diagram {
  pub readonly script: Script,
  pub readonly outcomes: ProofOnly<List<Outcome>>,
  pub readonly rows: List<Row>,
  pub readonly columns: List<Column>,
  // In the order that they leave.
  pub readonly arrows: Map<CopyId, Arrow>,
  // By row.
  pub readonly captions: Map<Size, Caption>,
  // What's wrong with each flagged line.
  pub readonly flags: Map<Size, Text>,
}

pub data Arrow { id: CopyId, from: Size, to: Size, first_row: Size, last_row: Size }

pub data Caption { text: Text, label: columns.Label }

// The smallest piece of the drawing that can be highlighted.
pub type Piece = flight(CopyId) | retry_timer(step: Size)

// All that a step draws, or just some of its message's copies.
pub type Selection = whole(step: Size) | copies(message: Size, WhichCopies)

pub fn Diagram.new(text: Str) -> Diagram {
  claim meaning.is_reading_of(result.script, text.lines())
  claim timeline.runs_downward(result.rows)

  // The rows show just what the rules on waits, retries and answers lead to.
  claim schedule.is_schedule_of(result.outcomes, result.script.steps)
  claim every index in 0..result.script.steps.size {
    schedule.retries_until_answered(
      result.script.steps, result.outcomes, index, result.script.steps.size,
    )
  }

  claim timeline.shows_just_what_happens(result.rows, result.outcomes)

  // A copy that gets through arrives after its line's `takes` plus the delays that name it, and no
  // others. A lost one ends halfway through that time, rounded up.
  claim result.copies_take_their_time()

  // No answer leaves before the copy that it answers arrives, even within one tick.
  claim result.answers_copies_in_time()

  // A reply is flagged, or its arrow goes to the sender of the message that its words pick out. It
  // doesn't leave before that arrives, even within one tick.
  claim result.replies_in_time(text.lines())

  // Nor does any message leave before all that its line waits for with no timeout, which includes
  // what was fetched for a reply.
  claim result.waits_for_arrivals()

  // Waiting with no timeout is flagged if the message is lost, or if a flag kept it from being
  // sent.
  claim result.flags_endless_waits()

  // A message has an arrow just when its line isn't flagged.
  claim every index, step in result.script.steps {
    result.arrows.has(CopyId { step: index })
      == (step.message is not none and not result.flags.has(step.line))
  }

  // The line that sends a message selects all that its step draws, and nothing else.
  claim every id, _ in result.arrows {
    id.step < result.script.steps.size
      and result.selections_for(result.script.steps[id.step].line) == [:whole(id.step)]
  }

  // Each arrow has its label. Every label has room, and no slope strays into the labels' bands.
  claim every id, arrow in result.arrows {
    result.captions.get(arrow.first_row) is some(its)
      and is_label_of(its.text, result.script.steps, id)
  }

  claim every _, its in result.captions { has_room(its, result.columns) }
  claim every _, arrow in result.arrows { slopes_between_bands(arrow, result.columns) }

  parsed = reader.read(text)
  outcomes = schedule.schedule(parsed.steps)
  rows = timeline.rows(outcomes)
  arrows = find_arrows(parsed.steps, rows)
  captions = find_captions(parsed.steps, rows)
  placed = columns.place(
    parsed.machines.map(name => tui.display_width(name)),
    captions.map((_, each_caption) => each_caption.label),
    arrows.map((_, arrow) => arrow.slope()),
  )

  flags = find_flags(parsed, outcomes)
  diagram = Diagram {
    script: parsed,
    outcomes: proof_only(outcomes),
    rows,
    columns: placed,
    arrows,
    captions,
    flags,
  }

  prove diagram.copies_take_their_time() by { arrows_span_their_flights(diagram) }
  prove diagram.flags_endless_waits() by { endless_waits_are_blocked(diagram) }
  prove diagram.waits_for_arrivals() by { arrivals_come_first(diagram) }
  prove diagram.answers_copies_in_time() by { copies_come_first(diagram) }
  prove diagram.replies_in_time(text.lines()) by { answers_come_after(diagram, text.lines()) }
  diagram
}

spec fn Diagram.copies_take_their_time(self) -> Bool {
  opaque
  every id, arrow in @arrows { @takes_its_time(id, arrow) }
}

spec fn Diagram.takes_its_time(self, id: CopyId, arrow: Arrow) -> Bool {
  some(:send(_, packet) | :reply(_, packet, _)) =
    @script.steps.get(id.step)?.said.deed else return false
  (some(start), some(end)) =
    (@rows.get(arrow.first_row), @rows.get(arrow.last_row)) else return false
  whole = packet.takes + meaning.delay_in(@script.mishaps.entry_list(), id.step, id.nth)
  end.time - start.time == if end.content is :event(_, :loss) { whole.ceil_div(2) } else { whole }
}

spec fn Diagram.replies_in_time(self, lines: [Str]) -> Bool {
  opaque
  every line, content in lines {
    if sentence.parse(content) returns :action(action)
        and action.deed is :reply(..)
        and not @script.mishaps.has(line) {
      @flags.has(line)
        or any reply, step in @script.steps { step.line == line and @answers_in_time(reply) }
    }
  }
}

spec fn Diagram.answers_in_time(self, reply: Size) -> Bool {
  reply < @script.steps.size and any answered in 0..reply {
    meaning.answers(@script.steps[..reply], @script.steps[reply], answered)
      and @arrows.get(CopyId { step: reply })?.to == @script.steps[answered].machine
      and @follows(CopyId { step: reply }, answered)
  }
}

spec fn Diagram.waits_for_arrivals(self) -> Bool {
  every id, _ in @arrows {
    if @script.steps.get(id.step) is some(step) and step.trigger is :arrivals(awaited) {
      every message in awaited { @follows(id, message) }
    }
  }
}

spec fn Diagram.answers_copies_in_time(self) -> Bool {
  opaque
  every id, _ in @arrows {
    if @script.steps.get(id.step)?.request() is some(request) {
      @flight(id)?.answered is some(nth) and @leaves_below(id, CopyId { step: request, nth })
    }
  }
}

spec fn Diagram.flight(self, id: CopyId) -> Flight? {
  some(:done(timing)) = @outcomes.get(id.step) else return none
  timing.sending.flights.get(id.nth)
}

// This copy leaves below the arrival of one of the message's.
spec fn Diagram.follows(self, id: CopyId, message: Size) -> Bool {
  any nth: Size { @leaves_below(id, CopyId { step: message, nth }) }
}

// Both are drawn, and the first starts on a row below the one where the second arrives.
spec fn Diagram.leaves_below(self, id: CopyId, awaited: CopyId) -> Bool {
  @arrows.get(awaited) is some(incoming)
    and @arrows.get(id) is some(outgoing)
    and incoming.last_row < outgoing.first_row < @rows.size
    and @rows[incoming.last_row].content == :event(awaited, :arrival)
    and @rows[outgoing.first_row].content == :event(id, :send)
}

spec fn Diagram.flags_endless_waits(self) -> Bool {
  opaque
  every step in @script.steps {
    if step.trigger is :arrivals(awaited) and not @flags.has(step.line) {
      every message in awaited { @is_delivered(message) }
    }
  }
}

spec fn Diagram.is_delivered(self, message: Size) -> Bool {
  @script.steps.get(message) is some(step)
    and step.message is some(sent)
    and not @flags.has(step.line)
    and any nth: Size {
      @arrows.has(CopyId { step: message, nth }) and not sent.loses(nth)
    }
}

spec fn is_label_of(text: Str, steps: [Step], id: CopyId) -> Bool {
  sent = steps.get(id.step)?.message else return false
  if id.nth == 0 {
    text == sent.label
  } else {
    text.bytes == sent.label.bytes + " (".bytes + signed_decimal(id.nth + 1) + ")".bytes
  }
}

spec fn has_room(its: Caption, placed: [Column]) -> Bool {
  its.label.width == tui.display_width(its.text)
    and placed.get(its.label.machine) is some(column)
    and columns.is_in_its_band(its.label, column)
}

spec fn slopes_between_bands(arrow: Arrow, placed: [Column]) -> Bool {
  left = if arrow.to > arrow.from { arrow.to - 1 } else { arrow.to }
  left + 1 < placed.size
    and placed[left].right_turn + (arrow.last_row - arrow.first_row) < placed[left + 1].left_turn
}

fn find_arrows(steps: [Step], rows: [Row]) -> Map<CopyId, Arrow> {
  proved require has_no_repeats(rows)
  claim are_arrows_of(result, steps, rows)

  var arrows = Map<CopyId, Arrow>()
  for index, row in rows {
    invariant are_arrows_of(arrows, steps, rows[..index])

    :event(id, kind) = row.content else continue
    match kind {
      :send => {
        to = steps[id.step].message?.to else panic("only a message is sent")
        arrows[id] = Arrow {
          id,
          from: steps[id.step].machine,
          to,
          first_row: index,
          last_row: index,
        }
      }
      :arrival | :loss => arrows[id].last_row = index
      :timeout | :retry | :give_up | :stuck => {}
    }
  }

  arrows
}

fn find_captions(steps: [Step], rows: [Row]) -> Map<Size, Caption> {
  claim every _, its in result { its.label.width == tui.display_width(its.text) }
  claim every index, row in rows {
    if row.content is :event(id, :send) {
      result.get(index) is some(its) and is_label_of(its.text, steps, id)
    }
  }

  var captions = Map<Size, Caption>()
  for index, row in rows {
    :event(id, kind) = row.content else continue
    from = steps[id.step].machine
    captions[index] = match kind {
      :send => {
        message = steps[id.step].message else panic("only a message is sent")
        text = if id.nth == 0 { message.label } else { "{message.label} ({id.nth + 1})" }
        caption(text, from, if message.to > from { :right } else { :left })
      }
      :arrival | :loss => continue
      :timeout | :retry => caption("timeout", from, :right)
      :give_up => {
        message = steps[id.step].message else panic("only a message is retried")
        caption("gives up on {message.label}", from, :right)
      }
      :stuck => caption("stuck", from, :right)
    }
  }

  captions
}

fn caption(text: Str, machine: Size, side: Side) -> Caption {
  Caption { text, label: columns.Label { machine, side, width: tui.display_width(text) } }
}

pub fn Arrow.heads_right(self) -> Bool { @to > @from }

// An arrow slopes in the last gap before its recipient, so even a lost one shows where it was
// going.
fn Arrow.slope(self) -> columns.Slope {
  columns.Slope {
    machine: if @heads_right() { @to - 1 } else { @to },
    rows: @last_row - @first_row,
  }
}

// Returns where an arrow's slope is on one of its rows.
pub fn Diagram.slope_column(self, arrow: Arrow, row: Size) -> Int {
  require arrow.first_row <= row <= arrow.last_row

  if arrow.heads_right() {
    @columns[arrow.to - 1].right_turn + (row - arrow.first_row)
  } else {
    @columns[arrow.to + 1].left_turn - (row - arrow.first_row)
  }
}

pub fn Diagram.width(self) -> Int {
  last = @columns.last() else return 0
  name = @script.machines[@columns.size - 1]
  max(last.right_turn, last.name_start + tui.display_width(name))
}

fn find_flags(parsed: Script, outcomes: [Outcome]) -> Map<Size, Text> {
  // The line of every step that doesn't happen is flagged.
  claim every index in 0..outcomes.size {
    if outcomes[index] is not :done(_) {
      index < parsed.steps.size and result.has(parsed.steps[index].line)
    }
  }

  // So is every mistake, and no other line but a loss or a delay.
  claim every line, _ in parsed.mistakes { result.has(line) }
  claim every line, _ in result {
    parsed.mistakes.has(line) or parsed.mishaps.has(line) or any index, outcome in outcomes {
      outcome is not :done(_) and parsed.steps.get(index)?.line == line
    }
  }

  var flags = copy parsed.mistakes
  for index, outcome in outcomes {
    step = parsed.steps[index]
    machine = parsed.machines[step.machine]
    flags[step.line] = match outcome {
      :done(_) => continue
      :blocked(message, _) => endless_wait(machine, parsed.steps[message], outcomes[message])
      :too_early(free_at) => "{machine} does its lines in order, and the one above is at {free_at}."
      :too_late => "This would happen too far in the future."
    }
  }

  for line, mishap in parsed.mishaps {
    if mishap.which is :numbered(number) and number > outcomes[mishap.message].flights().size {
      flags[line] = "Copy {number} of {mention(parsed.steps[mishap.message])} never leaves."
    }
  }

  flags
}

fn endless_wait(machine: Str, awaited: Step, outcome: Outcome) -> Text {
  fate = if outcome is :done(_) { "lost" } else { "never sent" }
  "{machine} waits for {mention(awaited)}, which is {fate}, with no timeout."
}

fn mention(step: Step) -> Text {
  message = step.message else panic("only a message is waited for or lost")
  "{message.label} (line {step.line + 1})"
}

// Returns the arrows and marks that stand for this line. For a line that sends nothing, such as a
// loss, a delay or a wait, those include the copies that it's about.
pub fn Diagram.selections_for(self, line: Size) -> List<Selection> {
  if @script.mishaps.get(line) is some(mishap) { return [:copies(mishap.message, mishap.which)] }
  index = @script.steps.find_where(step => step.line == line) else return []
  step = @script.steps[index]
  if step.message is not none { return [:whole(index)] }
  awaited: List<Size> = match step.trigger {
    :arrivals(messages) => messages
    :timeout(_, some(message)) => [message]
    :timeout(_, none) | :meanwhile | :at(_) => []
  }

  awaited.map(message => Selection.copies(message, :every_copy)) + [:whole(index)]
}

pub fn Piece.of_event(id: CopyId, kind: Kind) -> Piece {
  if kind is :retry | :give_up { :retry_timer(id.step) } else { :flight(id) }
}

pub fn Piece.is_in(self, selections: [Selection]) -> Bool {
  selections.any(selection => match (self, selection) {
    (:flight(id), :whole(step)) => id.step == step
    (:flight(id), :copies(message, which)) => id.step == message and which.includes(id.nth)
    (:retry_timer(own), :whole(step)) => own == step
    (:retry_timer(_), :copies(..)) => false
  })
}
