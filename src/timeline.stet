// Puts the events in order, with a row of the drawing for each.
import ./schedule { Outcome, Timing }
import ./script { Step }
import ./words { Ticks }

// A quiet stretch of up to this many ticks is drawn to scale. A longer one takes a single row.
const max_idle_rows = 9

// Within one tick, a step's events are in the order of these cases.
pub type Kind = timeout | send | arrival | loss | stuck

pub data Event { time: Ticks, step: Size, kind: Kind }

pub data Row { time: Ticks, content: Content }

pub type Content =
  | event(step: Size, Kind)
  | idle
  // Stands for a long quiet stretch that begins at the row's time.
  | skipped

// No two events share a row, so no two labels do.
pub fn rows(steps: [Step], outcomes: [Outcome]) -> List<Row> {
  claim runs_downward(result) and keeps_order_in_a_tick(result)
  claim shows_just_what_happens(result, steps, outcomes)

  var events = List<Event>()
  for index in 0..steps.size { add_events(edit events, steps, outcomes, index) }

  // The sort is stable, and a reply's step is later than its message's. So if they share a tick,
  // the arrival stays above the reply.
  events.sort_by_int(event => event.time)
  spread(events)
}

fn add_events(edit events: List<Event>, steps: [Step], outcomes: [Outcome], step: Size) {
  proved require are_events_of(events, steps, outcomes, step) and are_in_step_order(events)
  claim are_events_of(events, steps, outcomes, step + 1) and are_in_step_order(events)

  match outcomes[step] {
    :done(timing) => {
      if timing.expired is some(time) { events.push(Event { time, step, kind: :timeout }) }
      message = steps[step].message else return
      events.push(Event { time: timing.time, step, kind: :send })
      events.push(
        if message.is_lost {
          Event { time: loss_time(timing), step, kind: :loss }
        } else {
          Event { time: timing.due, step, kind: :arrival }
        }
      )
    }
    // One loss can hold up many lines, and only those that wait for it directly get a mark.
    :blocked(message, since) => if outcomes[message] is :done(timing) {
      events.push(Event { time: max(since, loss_time(timing)), step, kind: :stuck })
    }
    :too_early(_) | :too_late => {}
  }
}

// A message is lost halfway.
fn loss_time(timing: Timing) -> Ticks { timing.due - (timing.due - timing.time) / 2 }

fn spread(events: [Event]) -> List<Row> {
  proved require every later in 0..events.size {
    every earlier in 0..later { comes_before(events[earlier], events[later]) }
  }

  claim runs_downward(result) and keeps_order_in_a_tick(result)
  claim every row in result {
    if row.event() is some(event) { events.has(event) }
  }

  claim every event in events {
    any row in result { row.event() == event }
  }

  var spread_rows = List<Row>()
  for at, event in events {
    invariant every row in spread_rows {
      if row.event() is some(shown) { events[..at].has(shown) }
    }

    last_time = spread_rows.last()?.time else -1
    if event.time - 1 - max_idle_rows > last_time {
      spread_rows.push(Row { time: last_time + 1, content: :skipped })
    } else if event.time > last_time {
      for time in last_time + 1..event.time { spread_rows.push(Row { time, content: :idle }) }
    }

    spread_rows.push(Row { time: event.time, content: :event(event.step, event.kind) })
  }

  spread_rows
}

pub spec fn runs_downward(rows: [Row]) -> Bool {
  every lower in 0..rows.size {
    every upper in 0..lower { rows[upper].time <= rows[lower].time }
  }
}

// So an arrival is above anything that a later line does in the same tick.
pub spec fn keeps_order_in_a_tick(rows: [Row]) -> Bool {
  every lower in 0..rows.size {
    every upper in 0..lower {
      if rows[upper].event() is some(first) and rows[lower].event() is some(second) {
        comes_before(first, second)
      }
    }
  }
}

pub spec fn comes_before(a: Event, b: Event) -> Bool {
  a.time < b.time or (a.time == b.time and is_earlier_in_script(a, b))
}

pub spec fn is_earlier_in_script(a: Event, b: Event) -> Bool {
  a.step < b.step or (a.step == b.step and Int(a.kind) < Int(b.kind))
}

pub spec fn Row.event(self) -> Event? {
  :event(step, kind) = @content else return none
  Event { time: @time, step, kind }
}

pub spec fn shows_just_what_happens(rows: [Row], steps: [Step], outcomes: [Outcome]) -> Bool {
  every row in rows {
    if row.content is :event(step, kind) { time_of(steps, outcomes, step, kind) == row.time }
  }
    and every step in 0..steps.size {
      every kind: Kind {
        if time_of(steps, outcomes, step, kind) is not none {
          any row in rows { row.content == :event(step, kind) }
        }
      }
    }
}

// Returns none if the step has no such event.
pub spec fn time_of(steps: [Step], outcomes: [Outcome], step: Int, kind: Kind) -> Int? {
  is_lost = steps.get(step)?.message?.is_lost
  match (try outcomes.get(step), kind) {
    (:done(timing), :timeout) => timing.expired
    (:done(timing), :send) if is_lost is not none => timing.time
    (:done(timing), :arrival) if is_lost == false => timing.due
    (:done(timing), :loss) if is_lost == true => halfway(timing)
    (:blocked(message, since), :stuck) if outcomes.get(message) is some(:done(timing)) =>
      max(since, halfway(timing))
    else => none
  }
}

pub spec fn halfway(timing: Timing) -> Int { (timing.time + timing.due).ceil_div(2) }

// These are all the events of the first `count` steps, and no others.
spec fn are_events_of(events: [Event], steps: [Step], outcomes: [Outcome], count: Int) -> Bool {
  every event in events {
    event.step < count and time_of(steps, outcomes, event.step, event.kind) == event.time
  }
    and every step in 0..count {
      every kind: Kind {
        if time_of(steps, outcomes, step, kind) is not none {
          any event in events { event.step == step and event.kind == kind }
        }
      }
    }
}

spec fn are_in_step_order(events: [Event]) -> Bool {
  every later in 0..events.size {
    every earlier in 0..later { is_earlier_in_script(events[earlier], events[later]) }
  }
}
