// Puts the events in order, with a row of the drawing for each.
import ./copies { Flight }
import ./schedule { Outcome }
import ./words { Ticks }

// A quiet stretch of up to this many ticks is drawn to scale. A longer one takes a single row.
const max_idle_rows = 9

// Within one tick, a copy's events are in the order of these cases. A `retry` is the timeout that
// sets the copy off.
pub type Kind = timeout | retry | send | arrival | loss | give_up | stuck

// One copy of a step's message, counting from 0. The marks of the step's own wait go with the
// first.
pub data CopyId { step: Size, nth: Size = 0 }

pub data Event { time: Ticks, id: CopyId, kind: Kind }

pub data Row { time: Ticks, content: Content }

pub type Content =
  | event(CopyId, Kind)
  | idle
  // Stands for a long quiet stretch that begins at the row's time.
  | skipped

// No two events share a row, so no two labels do.
pub fn rows(outcomes: [Outcome]) -> List<Row> {
  claim runs_downward(result) and keeps_order_in_a_tick(result)
  claim shows_just_what_happens(result, outcomes)

  var events = List<Event>()
  for index in 0..outcomes.size { add_events(edit events, outcomes, index) }

  // The sort is stable, and a reply's step is later than its message's. So if they share a tick,
  // the arrival stays above the reply.
  events.sort_by_int(event => event.time)
  spread(events)
}

fn add_events(edit events: List<Event>, outcomes: [Outcome], step: Size) {
  proved require are_events_of(events, outcomes, step) and are_in_step_order(events)
  claim are_events_of(events, outcomes, step + 1) and are_in_step_order(events)

  id = CopyId { step }
  match outcomes[step] {
    :done(timing) => {
      if timing.expired is some(time) { events.push(Event { time, id, kind: :timeout }) }
      for nth, flight in timing.sending.flights {
        invariant are_events_before(events, outcomes, CopyId { step, nth })

        add_flight(edit events, CopyId { step, nth }, flight)
      }

      if timing.sending.gives_up is some(time) {
        last = CopyId { step, nth: timing.sending.flights.size - 1 }
        events.push(Event { time, id: last, kind: :give_up })
      }
    }
    // One loss can hold up many lines, and only those that wait for it directly get a mark.
    :blocked(message, since) => {
      last = outcomes[message].flights().max_by(flight => loss_time(flight)) else return
      events.push(Event { time: max(since, loss_time(last)), id, kind: :stuck })
    }
    :too_early(_) | :too_late => {}
  }
}

fn add_flight(edit events: List<Event>, id: CopyId, flight: Flight) {
  if id.nth > 0 and flight.answered is none {
    events.push(Event { time: flight.time, id, kind: :retry })
  }

  events.push(Event { time: flight.time, id, kind: :send })
  events.push(
    if flight.is_lost {
      Event { time: loss_time(flight), id, kind: :loss }
    } else {
      Event { time: flight.due, id, kind: :arrival }
    }
  )
}

// A message is lost halfway.
fn loss_time(flight: Flight) -> Ticks { flight.due - (flight.due - flight.time) / 2 }

fn spread(events: [Event]) -> List<Row> {
  proved require every later in 0..events.size {
    every earlier in 0..later { comes_before(events[earlier], events[later]) }
  }

  claim runs_downward(result) and keeps_order_in_a_tick(result)
  claim every row in result {
    if row.event() is some(event) { events.has(event) }
  }

  claim every event in events {
    any row in result { row.event() == event }
  }

  var spread_rows = List<Row>()
  for event in events {
    last_time = spread_rows.last()?.time else -1
    if event.time - 1 - max_idle_rows > last_time {
      spread_rows.push(Row { time: last_time + 1, content: :skipped })
    } else if event.time > last_time {
      for time in last_time + 1..event.time { spread_rows.push(Row { time, content: :idle }) }
    }

    spread_rows.push(Row { time: event.time, content: :event(event.id, event.kind) })
  }

  spread_rows
}

pub spec fn runs_downward(rows: [Row]) -> Bool {
  every lower in 0..rows.size {
    every upper in 0..lower { rows[upper].time <= rows[lower].time }
  }
}

// So an arrival is above anything that a later line does in the same tick.
pub spec fn keeps_order_in_a_tick(rows: [Row]) -> Bool {
  every lower in 0..rows.size {
    every upper in 0..lower {
      if rows[upper].event() is some(first) and rows[lower].event() is some(second) {
        comes_before(first, second)
      }
    }
  }
}

pub spec fn comes_before(a: Event, b: Event) -> Bool {
  a.time < b.time or (a.time == b.time and is_earlier_in_script(a, b))
}

pub spec fn is_earlier_in_script(a: Event, b: Event) -> Bool {
  is_earlier_copy(a.id, b.id) or (a.id == b.id and Int(a.kind) < Int(b.kind))
}

pub spec fn is_earlier_copy(a: CopyId, b: CopyId) -> Bool {
  a.step < b.step or (a.step == b.step and a.nth < b.nth)
}

pub spec fn Row.event(self) -> Event? {
  :event(id, kind) = @content else return none
  Event { time: @time, id, kind }
}

pub spec fn shows_just_what_happens(rows: [Row], outcomes: [Outcome]) -> Bool {
  every row in rows {
    if row.content is :event(id, kind) { time_of(outcomes, id, kind) == row.time }
  }
    and every id: CopyId {
      every kind: Kind {
        if time_of(outcomes, id, kind) is not none {
          any row in rows { row.content == :event(id, kind) }
        }
      }
    }
}

// Returns none if there's no such event.
pub spec fn time_of(outcomes: [Outcome], id: CopyId, kind: Kind) -> Int? {
  match (try outcomes.get(id.step), kind) {
    (:done(timing), :timeout) if id.nth == 0 => timing.expired
    (:done(timing), :give_up) if id.nth + 1 == timing.sending.flights.size =>
      timing.sending.gives_up
    (:done(timing), _) => time_in_flight(try timing.sending.flights.get(id.nth), id.nth, kind)
    (:blocked(message, since), :stuck) if id.nth == 0 => {
      some(:done(timing)) = outcomes.get(message) else return none
      max(since, try timing.sending.flights.map(flight => halfway(flight)).max())
    }
    else => none
  }
}

pub spec fn time_in_flight(flight: Flight, nth: Int, kind: Kind) -> Int? {
  match kind {
    :retry if nth > 0 and flight.answered is none => flight.time
    :send => flight.time
    :arrival if not flight.is_lost => flight.due
    :loss if flight.is_lost => halfway(flight)
    else => none
  }
}

pub spec fn halfway(flight: Flight) -> Int { (flight.time + flight.due).ceil_div(2) }

// These are all the events of the first `count` steps, and no others.
spec fn are_events_of(events: [Event], outcomes: [Outcome], count: Int) -> Bool {
  every event in events {
    event.id.step < count and time_of(outcomes, event.id, event.kind) == event.time
  }
    and every id: CopyId {
      every kind: Kind {
        if id.step < count and time_of(outcomes, id, kind) is not none {
          any event in events { event.id == id and event.kind == kind }
        }
      }
    }
}

// These are all the events of the steps above, the step's own timeout and its earlier flights.
spec fn are_events_before(events: [Event], outcomes: [Outcome], next: CopyId) -> Bool {
  every event in events {
    is_added_before(event.id, event.kind, next)
      and time_of(outcomes, event.id, event.kind) == event.time
  }
    and every id: CopyId {
      every kind: Kind {
        if is_added_before(id, kind, next) and time_of(outcomes, id, kind) is not none {
          any event in events { event.id == id and event.kind == kind }
        }
      }
    }
}

spec fn is_added_before(id: CopyId, kind: Kind, next: CopyId) -> Bool {
  id.step < next.step
    or (id.step == next.step and (kind is :timeout or (id.nth < next.nth and kind is not :give_up)))
}

spec fn are_in_step_order(events: [Event]) -> Bool {
  every later in 0..events.size {
    every earlier in 0..later { is_earlier_in_script(events[earlier], events[later]) }
  }
}
