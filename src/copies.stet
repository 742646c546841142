// Works out when each copy of a message leaves.
import ./script { Message }
import ./sentence { Retry }
import ./words { Ticks }

// One copy of a message.
pub data Flight {
  time: Ticks,
  // When it arrives, or would have if it weren't lost.
  due: Ticks,
  is_lost: Bool,
  // On an answering line, which of the request's copies it answers.
  answered: Size? = none,
} where time <= due

// All that one line sends, in the order that it leaves, and when its sender gives up, if it does.
pub data Sending { flights: List<Flight> = [], gives_up: Ticks? = none }

// This and the next three functions return none if a time is too large for an Int.
pub fn once(message: Message, time: Ticks) -> Sending? {
  claim if result is some(sending) {
    are_copies_of(sending.flights, message, time)
      and sending.flights.size == 1
      and sending.gives_up is none
  }

  Sending { flights: [try launch(message, 0, time)] }
}

// Returns every try, as it would be with no answer.
pub fn retried(message: Message, time: Ticks, retry: Retry) -> Sending? {
  claim if result is some(sending) {
    are_copies_of(sending.flights, message, time) and follows_the_timer(sending, retry, [])
  }

  var flights = List<Flight>(), next = time
  for nth in 0..retry.tries {
    invariant next == if flights.last() is some(last) { last.time + retry.interval } else { time }
    invariant flights.is_empty() or are_copies_of(flights, message, time)

    flights.push(try launch(message, nth, next))
    next = try next.checked_add(retry.interval)
  }

  Sending { flights, gives_up: next }
}

// Answers each copy of `request` that arrives, `delay` later but never before `time`.
pub fn answering(message: Message, time: Ticks, delay: Ticks, request: [Flight]) -> Sending? {
  claim if result is some(sending) {
    answer_each(sending.flights, request)
      and leave_when_ready(sending.flights, time, delay, request)
      and sending.gives_up is none
  }

  claim if result is some(sending) and are_in_order(request) and arrives_by(request, time - delay) {
    are_copies_of(sending.flights, message, time)
  }

  var flights = List<Flight>()
  for answered, incoming in request {
    if incoming.is_lost { continue }
    ready = try incoming.due.checked_add(delay)
    flight = try launch(message, flights.size, max(time, ready))
    flights.push(Flight { ..flight, answered })
  }

  Sending { flights }
}

fn launch(message: Message, nth: Int, time: Ticks) -> Flight? {
  due = try time.checked_add(try message.travel_time(nth))
  Flight { time, due, is_lost: message.loses(nth) }
}

// Takes back the tries that the first answer to get through makes needless, and their answers. That
// answer's own copy always stays, so this changes neither message's arrival.
pub fn stop_retries(edit request: Sending, edit answers: Sending) {
  proved require are_in_order(request.flights) and are_in_order(answers.flights)
  proved require answer_each(answers.flights, request.flights)
  claim answer_each(answers.flights, request.flights) and answers.gives_up == old answers.gives_up
  claim keeps_its_arrival(old request.flights, request.flights)
  claim keeps_its_arrival(old answers.flights, answers.flights)
  claim every retry: Retry {
    if follows_the_timer(old request, retry, []) {
      follows_the_timer(request, retry, answers.flights)
    }
  }

  back = answers.flights.first_where(answer => not answer.is_lost) else return
  if request.gives_up is some(time) and time < back.due { return }

  answered = back.answered else panic("an answering line's copies are answers")
  count = max(answered + 1, request.count_until(flight => flight.time >= back.due))
  request.flights.truncate(count)
  request.gives_up = none
  answers.flights.truncate(
    answers.count_until(answer => answer.answered is some(nth) and nth >= count)
  )
}

fn Sending.count_until(self, is_end: fn(Flight) -> Bool) -> Size {
  @flights.find_where(is_end) else @flights.size
}

// A message arrives when the first copy to get through does, which needn't be the first that left.
pub fn Sending.arrival(self) -> Ticks? {
  var earliest: Ticks? = none
  for flight in @flights { earliest = earlier_arrival(earliest, flight) }
  earliest
}

fn earlier_arrival(earliest: Ticks?, flight: Flight) -> Ticks? {
  if flight.is_lost { earliest } else { min(flight.due, earliest else flight.due) }
}

// The first leaves at its line's time, and the others follow in order.
pub spec fn are_copies_of(flights: [Flight], message: Message, time: Int) -> Bool {
  flights.first()?.time == time
    and every nth, flight in flights {
      flight.due == flight.time + message.takes and flight.is_lost == message.loses(nth)
    }
    and are_in_order(flights)
}

pub spec fn are_in_order(flights: [Flight]) -> Bool {
  every later in 0..flights.size {
    every earlier in 0..later {
      flights[earlier].time <= flights[later].time and flights[earlier].due <= flights[later].due
    }
  }
}

pub spec fn arrives_by(flights: [Flight], time: Int) -> Bool {
  any flight in flights { not flight.is_lost and flight.due <= time }
}

// A copy is only dropped if an earlier one gets through.
pub spec fn keeps_its_arrival(before: [Flight], after: [Flight]) -> Bool {
  are_in_order(before)
    and after.is_prefix_of(before)
    and (after.size == before.size or any flight in after { not flight.is_lost })
}

// The next copy leaves just when the timer runs out with no answer back and a try left. With no try
// left, the sender gives up instead.
pub spec fn follows_the_timer(sending: Sending, retry: Retry, answers: [Flight]) -> Bool {
  opaque
  every nth, flight in sending.flights {
    if is_answered_by(answers, nth, flight.time + retry.interval) {
      sending.flights.size == nth + 1 and sending.gives_up is none
    } else if nth + 1 < retry.tries {
      sending.flights.get(nth + 1)?.time == flight.time + retry.interval
    } else {
      sending.flights.size == nth + 1 and sending.gives_up == flight.time + retry.interval
    }
  }
}

// An answer to this copy or an earlier one has arrived.
pub spec fn is_answered_by(answers: [Flight], nth: Int, time: Int) -> Bool {
  any answer in answers {
    not answer.is_lost and answer.due <= time and answer.answered is some(its) and its <= nth
  }
}

// Each copy that arrives gets one answer, in order and no sooner, and a lost copy gets none.
pub spec fn answer_each(answers: [Flight], request: [Flight]) -> Bool {
  every answer in answers {
    answer.answered is some(nth)
      and request.get(nth) is some(incoming)
      and not incoming.is_lost
      and answer.time >= incoming.due
  }
    and every nth, incoming in request {
      incoming.is_lost or any answer in answers { answer.answered == nth }
    }
    and every later in 0..answers.size {
      every earlier in 0..later {
        answers[earlier].answered is some(first)
          and answers[later].answered is some(second)
          and first < second
      }
    }
}

pub spec fn leave_when_ready(answers: [Flight], time: Int, delay: Int, request: [Flight]) -> Bool {
  every answer in answers {
    if answer.answered is some(nth) and request.get(nth) is some(incoming) {
      answer.time == max(time, incoming.due + delay)
    }
  }
}
