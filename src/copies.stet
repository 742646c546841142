// Works out when each copy of a message leaves.
import ./script { Message }
import ./words { Ticks }

// One copy of a message.
pub data Flight {
  time: Ticks,
  // When it arrives, or would have if it weren't lost.
  due: Ticks,
  is_lost: Bool,
} where time <= due

// All that one line sends, in the order that it leaves.
pub data Sending { flights: List<Flight> = [] }

// Returns none if a time is too large for an Int.
pub fn once(message: Message, time: Ticks) -> Sending? {
  claim if result is some(sending) {
    are_copies_of(sending.flights, message, time) and sending.flights.size == 1
  }

  due = try time.checked_add(message.takes)
  Sending { flights: [Flight { time, due, is_lost: message.loses(0) }] }
}

// A message arrives when the first copy to get through does.
pub fn Sending.arrival(self) -> Ticks? { @flights.first_where(flight => not flight.is_lost)?.due }

// The first leaves at its line's time, and the others follow in order.
pub spec fn are_copies_of(flights: [Flight], message: Message, time: Int) -> Bool {
  flights.first()?.time == time
    and every nth, flight in flights {
      flight.due == flight.time + message.takes and flight.is_lost == message.loses(nth)
    }
    and every later in 0..flights.size {
      every earlier in 0..later { flights[earlier].time <= flights[later].time }
    }
}
