// Works out when each copy of a message leaves.
import ./script { Message }
import ./sentence { Retry }
import ./words { Ticks }

// One copy of a message.
pub data Flight {
  time: Ticks,
  // When it arrives, or would have if it weren't lost.
  due: Ticks,
  is_lost: Bool,
} where time <= due

// All that one line sends, in the order that it leaves, and when its sender gives up, if it does.
pub data Sending { flights: List<Flight> = [], gives_up: Ticks? = none }

// This and the functions below return none if a time is too large for an Int.
pub fn once(message: Message, time: Ticks) -> Sending? {
  claim if result is some(sending) {
    are_copies_of(sending.flights, message, time) and sending.flights.size == 1
  }

  Sending { flights: [try launch(message, 0, time)] }
}

// Returns every try, as it would be with no answer.
pub fn retried(message: Message, time: Ticks, retry: Retry) -> Sending? {
  claim if result is some(sending) {
    are_copies_of(sending.flights, message, time) and follows_the_timer(sending, retry)
  }

  var flights = List<Flight>(), next = time
  for nth in 0..retry.tries {
    flights.push(try launch(message, nth, next))
    next = try next.checked_add(retry.interval)
  }

  Sending { flights, gives_up: next }
}

fn launch(message: Message, nth: Int, time: Ticks) -> Flight? {
  Flight { time, due: try time.checked_add(message.takes), is_lost: message.loses(nth) }
}

// A message arrives when the first copy to get through does.
pub fn Sending.arrival(self) -> Ticks? { @flights.first_where(flight => not flight.is_lost)?.due }

// The first leaves at its line's time, and the others follow in order.
pub spec fn are_copies_of(flights: [Flight], message: Message, time: Int) -> Bool {
  flights.first()?.time == time
    and every nth, flight in flights {
      flight.due == flight.time + message.takes and flight.is_lost == message.loses(nth)
    }
    and every later in 0..flights.size {
      every earlier in 0..later { flights[earlier].time <= flights[later].time }
    }
}

// The next copy leaves just when the timer runs out with a try left. With none, the sender gives
// up.
pub spec fn follows_the_timer(sending: Sending, retry: Retry) -> Bool {
  every nth, flight in sending.flights {
    if nth + 1 < retry.tries {
      sending.flights.get(nth + 1)?.time == flight.time + retry.interval
    } else {
      sending.flights.size == nth + 1 and sending.gives_up == flight.time + retry.interval
    }
  }
}
