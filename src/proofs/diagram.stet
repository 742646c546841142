// Joins the claims of the reader, the schedule and the timeline, for the proof of `Diagram.new`.
part of diagram

// A copy leaves at most once, and ends at most once.
spec fn has_no_repeats(rows: [Row]) -> Bool {
  every lower in 0..rows.size {
    every upper in 0..lower {
      if rows[upper].content is :event(id, first)
          and rows[lower].content is :event(other, second)
          and id == other {
        first != second and not (first is :arrival | :loss and second is :arrival | :loss)
      }
    }
  }
}

spec fn are_arrows_of(arrows: Map<CopyId, Arrow>, steps: [Step], rows: [Row]) -> Bool {
  every id, arrow in arrows {
    arrow.id == id
      and steps.get(id.step)?.machine == arrow.from
      and steps.get(id.step)?.message?.to == arrow.to
      and arrow.first_row <= arrow.last_row < rows.size
      and rows[arrow.first_row].content == :event(id, :send)
  }
    and every index, row in rows {
      match row.content {
        :event(id, :send) => arrows.get(id)?.first_row == index
        :event(id, :arrival) | :event(id, :loss) => arrows.get(id)?.last_row == index
        else => true
      }
    }
}

spec fn Diagram.shows_its_outcomes(self) -> Bool {
  timeline.keeps_order_in_a_tick(@rows)
    and timeline.shows_just_what_happens(@rows, @outcomes)
    and are_arrows_of(@arrows, @script.steps, @rows)
}

proof fn copies_have_arrows(diagram: Diagram) {
  require diagram.shows_its_outcomes()
  claim every id: CopyId { diagram.arrows.has(id) == (diagram.flight(id) is not none) }
}

proof fn arrows_span_their_flights(diagram: Diagram) {
  spec steps = diagram.script.steps

  require every step in steps { meaning.has_its_details(diagram.script.machines, step) }
  require meaning.have_their_delays(steps, diagram.script.mishaps)
  require schedule.is_schedule_of(diagram.outcomes, steps), diagram.shows_its_outcomes()

  claim diagram.copies_take_their_time()
}

proof fn endless_waits_are_blocked(diagram: Diagram) {
  spec steps = diagram.script.steps

  require schedule.is_schedule_of(diagram.outcomes, steps)
  require every id: CopyId { diagram.arrows.has(id) == (diagram.flight(id) is not none) }
  require every index, step in steps {
    diagram.flags.has(step.line) == (diagram.outcomes[index] is not :done(_))
  }

  claim diagram.flags_endless_waits()
}

proof fn a_later_line_leaves_below(diagram: Diagram, id: CopyId, awaited: CopyId) {
  require diagram.shows_its_outcomes(), awaited.step < id.step
  require diagram.flight(id) is some(outgoing)
    and diagram.flight(awaited) is some(incoming)
    and not incoming.is_lost
    and incoming.due <= outgoing.time
  claim diagram.leaves_below(id, awaited)
}

proof fn arrivals_come_first(diagram: Diagram) {
  spec steps = diagram.script.steps

  require every index, step in steps { meaning.waits_as_it_says(steps[..index], step) }
  require schedule.is_schedule_of(diagram.outcomes, steps), diagram.shows_its_outcomes()

  claim diagram.waits_for_arrivals()

  copies_have_arrows(diagram)
  prove every id, _ in diagram.arrows {
    every message: Size {
      if steps.get(id.step)?.trigger is some(:arrivals(awaited)) and awaited.has(message) {
        diagram.follows(id, message)
      }
    }
  } by {
    prove message < id.step
    if diagram.flight(id) is some(outgoing)
        and diagram.outcomes[message].flights()
            .find_where(flight => not flight.is_lost and flight.due <= outgoing.time)
          is some(nth) {
      a_later_line_leaves_below(diagram, id, CopyId { step: message, nth })
    }
  }
}

proof fn copies_come_first(diagram: Diagram) {
  spec steps = diagram.script.steps

  require meaning.are_paired(steps)
  require schedule.is_schedule_of(diagram.outcomes, steps), diagram.shows_its_outcomes()

  claim diagram.answers_copies_in_time()

  prove every id, _ in diagram.arrows {
    if steps.get(id.step)?.request() is some(request)
        and diagram.flight(id)?.answered is some(nth) {
      diagram.leaves_below(id, CopyId { step: request, nth })
    }
  } by {
    if steps[id.step].request() is some(request) and diagram.flight(id)?.answered is some(nth) {
      a_later_line_leaves_below(diagram, id, CopyId { step: request, nth })
    }
  }
}

proof fn answers_come_after(diagram: Diagram, lines: [Str]) {
  spec steps = diagram.script.steps

  require meaning.has_the_lines(diagram.script, lines)
  require every index, step in steps { meaning.waits_as_it_says(steps[..index], step) }
  require every line, _ in diagram.script.mistakes { diagram.flags.has(line) }
  require every index, step in steps {
    step.message is none
      or diagram.arrows.has(CopyId { step: index })
      or diagram.flags.has(step.line)
  }

  require diagram.waits_for_arrivals() and are_arrows_of(diagram.arrows, steps, diagram.rows)

  claim diagram.replies_in_time(lines)
}
