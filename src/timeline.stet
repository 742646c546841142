// Puts the events in order, with a row of the drawing for each.
import ./schedule { Outcome, Timing }
import ./script { Step }
import ./words { Ticks }

// A quiet stretch of up to this many ticks is drawn to scale. A longer one takes a single row.
const max_idle_rows = 9

// Within one tick, a step's events are in the order of these cases.
pub type Kind = timeout | send | arrival | loss | stuck

pub data Event { time: Ticks, step: Size, kind: Kind }

pub data Row { time: Ticks, content: Content }

pub type Content =
  | event(step: Size, Kind)
  | idle
  // Stands for a long quiet stretch that begins at the row's time.
  | skipped

// No two events share a row, so no two labels do.
pub fn rows(steps: [Step], outcomes: [Outcome]) -> List<Row> {
  claim runs_downward(result)

  var events = List<Event>()
  for index in 0..steps.size { add_events(edit events, steps, outcomes, index) }

  // The sort is stable, and a reply's step is later than its message's. So if they share a tick,
  // the arrival stays above the reply.
  events.sort_by_int(event => event.time)
  spread(events)
}

fn add_events(edit events: List<Event>, steps: [Step], outcomes: [Outcome], step: Size) {
  match outcomes[step] {
    :done(timing) => {
      if timing.expired is some(time) { events.push(Event { time, step, kind: :timeout }) }
      message = steps[step].message else return
      events.push(Event { time: timing.time, step, kind: :send })
      events.push(
        if message.is_lost {
          Event { time: loss_time(timing), step, kind: :loss }
        } else {
          Event { time: timing.due, step, kind: :arrival }
        }
      )
    }
    // One loss can hold up many lines, and only those that wait for it directly get a mark.
    :blocked(message, since) => if outcomes[message] is :done(timing) {
      events.push(Event { time: max(since, loss_time(timing)), step, kind: :stuck })
    }
    :too_early(_) | :too_late => {}
  }
}

// A message is lost halfway.
fn loss_time(timing: Timing) -> Ticks { timing.due - (timing.due - timing.time) / 2 }

fn spread(events: [Event]) -> List<Row> {
  proved require events.sorted((a, b) => a.time < b.time)
  claim runs_downward(result)

  var spread_rows = List<Row>()
  for event in events {
    last_time = spread_rows.last()?.time else -1
    if event.time - 1 - max_idle_rows > last_time {
      spread_rows.push(Row { time: last_time + 1, content: :skipped })
    } else if event.time > last_time {
      for time in last_time + 1..event.time { spread_rows.push(Row { time, content: :idle }) }
    }

    spread_rows.push(Row { time: event.time, content: :event(event.step, event.kind) })
  }

  spread_rows
}

pub spec fn runs_downward(rows: [Row]) -> Bool {
  every lower in 0..rows.size {
    every upper in 0..lower { rows[upper].time <= rows[lower].time }
  }
}
