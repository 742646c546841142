// Joins the claims of the reader, the schedule and the timeline, for the proof of `Diagram.new`.
part of diagram

// A copy leaves at most once, and ends at most once.
spec fn has_no_repeats(rows: [Row]) -> Bool {
  every lower in 0..rows.size {
    every upper in 0..lower {
      if rows[upper].content is :event(id, first)
          and rows[lower].content is :event(other, second)
          and id == other {
        first != second and not (first is :arrival | :loss and second is :arrival | :loss)
      }
    }
  }
}

spec fn are_arrows_of(arrows: Map<CopyId, Arrow>, steps: [Step], rows: [Row]) -> Bool {
  every id, arrow in arrows {
    arrow.id == id
      and steps.get(id.step)?.machine == arrow.from
      and steps.get(id.step)?.message?.to == arrow.to
      and arrow.first_row <= arrow.last_row < rows.size
      and rows[arrow.first_row].content == :event(id, :send)
  }
    and every index, row in rows {
      match row.content {
        :event(id, :send) => arrows.get(id)?.first_row == index
        :event(id, :arrival) | :event(id, :loss) => arrows.get(id)?.last_row == index
        else => true
      }
    }
}

proof fn arrivals_come_first(diagram: Diagram, outcomes: [Outcome]) {
  spec steps = diagram.script.steps

  require outcomes.size == steps.size
  require every index, step in steps { meaning.waits_as_it_says(steps[..index], step) }
  require every index, step in steps { schedule.follows_the_rules(outcomes, step, outcomes[index]) }

  require timeline.keeps_order_in_a_tick(diagram.rows)
  require timeline.shows_just_what_happens(diagram.rows, outcomes)
  require are_arrows_of(diagram.arrows, steps, diagram.rows)

  claim diagram.waits_for_arrivals()
}

proof fn answers_come_after(diagram: Diagram, lines: [Str]) {
  spec steps = diagram.script.steps

  require meaning.has_the_lines(steps, diagram.script.mistakes, lines)
  require every index, step in steps { meaning.waits_as_it_says(steps[..index], step) }
  require every line, _ in diagram.script.mistakes { diagram.flags.has(line) }
  require every index, step in steps {
    step.message is none
      or diagram.arrows.has(CopyId { step: index })
      or diagram.flags.has(step.line)
  }

  require diagram.waits_for_arrivals() and are_arrows_of(diagram.arrows, steps, diagram.rows)

  claim diagram.replies_in_time(lines)
}
