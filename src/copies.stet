// Works out when each copy of a message leaves and arrives.
import ./meaning
import ./script { Message }
import ./sentence { Retry }
import ./words { Ticks }

// One copy of a message.
pub data Flight {
  time: Ticks,
  // When it arrives, or would have if it weren't lost.
  due: Ticks,
  is_lost: Bool,
  // On an answering line, which of the request's copies it answers.
  answered: Size? = none,
} where time <= due

// All that one line sends, in the order that it leaves, and when its sender gives up, if it does.
pub data Sending { flights: List<Flight> = [], gives_up: Ticks? = none }

// This and the next three functions return none if a time is too large for an Int.
pub fn once(message: Message, time: Ticks) -> Sending? {
  claim if result is some(sending) {
    are_copies_of(sending.flights, message, time)
      and sending.flights.size == 1
      and sending.gives_up is none
  }

  Sending { flights: [try launch(message, 0, time)] }
}

// Returns every try, as it would be with no answer.
pub fn retried(message: Message, time: Ticks, retry: Retry) -> Sending? {
  claim if result is some(sending) {
    are_copies_of(sending.flights, message, time)
      and are_tries(sending.flights)
      and follows_the_timer(sending, retry, [])
  }

  var flights = List<Flight>(), next = time
  for nth in 0..retry.tries {
    invariant next == if flights.last() is some(last) { last.time + retry.interval } else { time }
    invariant flights.is_empty() or are_copies_of(flights, message, time)

    flights.push(try launch(message, nth, next))
    next = try next.checked_add(retry.interval)
  }

  Sending { flights, gives_up: next }
}

// Answers the copies of `request` as they arrive, `pause` later but never before `time`. It has
// every try, so this passes over those that an answer keeps from leaving. They mustn't use up a
// number, which a delayed copy's answer may need.
pub fn answering(message: Message, time: Ticks, pause: Ticks, request: [Flight]) -> Sending? {
  claim if result is some(sending) {
    leave_when_ready(sending.flights, time, pause, request) and sending.gives_up is none
  }

  claim if result is some(sending) and are_tries(request) and arrives_by(request, time - pause) {
    answer_what_leaves(sending.flights, request) and are_copies_of(sending.flights, message, time)
  }

  var flights = List<Flight>(), back: Ticks? = none
  order = arrival_order(request)
  for at, answered in order {
    invariant is_earliest_arrival(back, flights)
    invariant follow_arrivals(flights, request) and leave_when_ready(flights, time, pause, request)
    invariant every answer in flights { answer.answered is some(nth) and order[..at].has(nth) }
    invariant if are_tries(request) {
      every nth in order[..at] { is_answered_if_it_leaves(flights, nth, request[nth]) }
    }

    invariant if at > 0 and arrives_by(request, time - pause) {
      are_copies_of(flights, message, time)
    }

    incoming = request[answered]
    ready = try incoming.due.checked_add(pause)
    flight = try launch(message, flights.size, max(time, ready))
    if back is some(arrival) and arrival <= incoming.time { continue }
    flights.push(Flight { ..flight, answered })
    back = earlier_arrival(back, flight)
  }

  Sending { flights }
}

// Returns the copies that get through. Those that arrive together keep the order that they left in.
fn arrival_order(flights: [Flight]) -> List<Size> {
  claim every nth in result { flights.get(nth)?.is_lost == false }
  claim every nth, flight in flights { flight.is_lost or result.has(nth) }
  claim every later in 0..result.size {
    every earlier in 0..later { arrives_before(flights, result[earlier], result[later]) }
  }

  var order = List<Size>()
  for nth, flight in flights {
    invariant every later in 0..order.size {
      every earlier in 0..later { order[earlier] < order[later] }
    }

    if not flight.is_lost { order.push(nth) }
  }

  order.sort_by_int(nth => flights[nth].due)
  order
}

fn launch(message: Message, nth: Int, time: Ticks) -> Flight? {
  due = try time.checked_add(try message.travel_time(nth))
  Flight { time, due, is_lost: message.loses(nth) }
}

// Takes back the tries that the first answer to get through makes needless. That answer's own copy
// always stays, so this doesn't change the request's arrival.
pub fn stop_retries(edit request: Sending, answers: Sending) {
  proved require are_tries(request.flights) and answer_what_leaves(answers.flights, request.flights)
  claim answer_what_leaves(answers.flights, request.flights)
  claim answer_each(answers.flights, request.flights)
  claim keeps_its_arrival(old request.flights, request.flights)
  claim every retry: Retry {
    if follows_the_timer(old request, retry, []) {
      follows_the_timer(request, retry, answers.flights)
    }
  }

  back = answers.arrival() else return
  if request.gives_up is some(time) and time >= back { request.gives_up = none }
  next = request.flights.find_where(flight => flight.time >= back) else return

  // With "takes 0", a copy's own answer can be back in the tick that it leaves.
  is_answered = answers.flights.any(answer => answer.answered == next)
  request.flights.truncate(if is_answered { next + 1 } else { next })
}

// A message arrives when the first copy to get through does, which needn't be the first that left.
pub fn Sending.arrival(self) -> Ticks? {
  claim is_earliest_arrival(result, @flights)

  var earliest: Ticks? = none
  for flight in @flights { earliest = earlier_arrival(earliest, flight) }
  earliest
}

fn earlier_arrival(earliest: Ticks?, flight: Flight) -> Ticks? {
  if flight.is_lost { earliest } else { min(flight.due, earliest else flight.due) }
}

// The first leaves at its line's time, and the others leave in order.
pub spec fn are_copies_of(flights: [Flight], message: Message, time: Int) -> Bool {
  flights.first()?.time == time
    and every nth, flight in flights {
      flight.due == flight.time + message.takes + meaning.extra_time(message.delays, nth)
        and flight.is_lost == message.loses(nth)
    }
    and are_in_order(flights)
}

pub spec fn are_in_order(flights: [Flight]) -> Bool {
  every later in 0..flights.size {
    every earlier in 0..later { flights[earlier].time <= flights[later].time }
  }
}

// So where nothing is delayed, copies arrive and are answered in the order that they leave.
pub proof fn only_a_delayed_copy_is_overtaken(flights: [Flight], message: Message, time: Int) {
  require are_copies_of(flights, message, time)
  claim every later in 0..flights.size {
    every earlier in 0..later {
      arrives_before(flights, earlier, later) or meaning.extra_time(message.delays, earlier) > 0
    }
  }
}

// Unlike answers, no two tries leave together.
pub spec fn are_tries(flights: [Flight]) -> Bool {
  every later in 0..flights.size {
    every earlier in 0..later { flights[earlier].time < flights[later].time }
  }
}

pub spec fn arrives_by(flights: [Flight], time: Int) -> Bool {
  any flight in flights { not flight.is_lost and flight.due <= time }
}

pub spec fn is_earliest_arrival(earliest: Ticks?, flights: [Flight]) -> Bool {
  (if earliest is some(time) { arrives_by(flights, time) }) and every flight in flights {
    flight.is_lost or (earliest is some(time) and time <= flight.due)
  }
}

// A copy is only dropped if one that stays gets through no later.
pub spec fn keeps_its_arrival(before: [Flight], after: [Flight]) -> Bool {
  after.is_prefix_of(before)
    and every nth in after.size..before.size { arrives_by(after, before[nth].due) }
}

// The next copy leaves just when the timer runs out with no answer back and a try left. With no try
// left, the sender gives up instead.
pub spec fn follows_the_timer(sending: Sending, retry: Retry, answers: [Flight]) -> Bool {
  opaque
  every nth, flight in sending.flights {
    if is_answered_by(answers, nth, flight.time + retry.interval) {
      sending.flights.size == nth + 1 and sending.gives_up is none
    } else if nth + 1 < retry.tries {
      sending.flights.get(nth + 1)?.time == flight.time + retry.interval
    } else {
      sending.flights.size == nth + 1 and sending.gives_up == flight.time + retry.interval
    }
  }
}

// An answer to this copy or an earlier one has arrived.
pub spec fn is_answered_by(answers: [Flight], nth: Int, time: Int) -> Bool {
  any answer in answers {
    not answer.is_lost and answer.due <= time and answer.answered is some(its) and its <= nth
  }
}

// Each copy that arrives gets one answer, and a lost copy gets none.
pub spec fn answer_each(answers: [Flight], request: [Flight]) -> Bool {
  follow_arrivals(answers, request)
    and every nth, incoming in request { incoming.is_lost or has_answer(answers, nth) }
}

// The same, for a request that may still have its needless tries.
pub spec fn answer_what_leaves(answers: [Flight], request: [Flight]) -> Bool {
  follow_arrivals(answers, request) and every nth, incoming in request {
    incoming.is_lost or is_answered_if_it_leaves(answers, nth, incoming)
  }
}

spec fn is_answered_if_it_leaves(answers: [Flight], nth: Int, incoming: Flight) -> Bool {
  has_answer(answers, nth) == not is_answered_by(answers, nth - 1, incoming.time)
}

pub spec fn has_answer(answers: [Flight], nth: Int) -> Bool {
  any answer in answers { answer.answered == nth }
}

// The answers are to different copies, in the order that those arrive and no sooner.
pub spec fn follow_arrivals(answers: [Flight], request: [Flight]) -> Bool {
  every answer in answers {
    answer.answered is some(nth)
      and request.get(nth) is some(incoming)
      and not incoming.is_lost
      and answer.time >= incoming.due
  }
    and every later in 0..answers.size {
      every earlier in 0..later {
        answers[earlier].answered is some(first)
          and answers[later].answered is some(second)
          and arrives_before(request, first, second)
      }
    }
}

pub spec fn arrives_before(flights: [Flight], first: Int, second: Int) -> Bool {
  flights.get(first) is some(one)
    and flights.get(second) is some(other)
    and (one.due < other.due or (one.due == other.due and first < second))
}

pub spec fn leave_when_ready(answers: [Flight], time: Int, pause: Int, request: [Flight]) -> Bool {
  every answer in answers {
    if answer.answered is some(nth) and request.get(nth) is some(incoming) {
      answer.time == max(time, incoming.due + pause)
    }
  }
}
