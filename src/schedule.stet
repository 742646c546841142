// Works out when each step happens, or why it can't.
part proofs/schedule

import ./copies { Flight, Sending }
import ./meaning
import ./script { Message, Step }
import ./sentence { Retry }
import ./words { Ticks }

pub type Outcome =
  | done(Timing)
  // From `since`, the machine waits with no timeout for a message that's lost or never sent.
  | blocked(message: Size, since: Ticks)
  // The line names a time before `free_at`, when its machine's previous line happens.
  | too_early(free_at: Ticks)
  // One of its times is too large for an Int.
  | too_late

pub data Timing {
  // When the machine acts, and so when its message's first copy leaves.
  time: Ticks,
  // When its timeout ran out, if it did.
  expired: Ticks? = none,
  sending: Sending = Sending {},
}

pub fn Outcome.flights(self) -> [Flight] {
  if self is :done(timing) { timing.sending.flights } else { [] }
}

// Apart from its answering lines, each machine does its own steps in order. One that can't happen
// is skipped, so that a server that missed the first hello can still answer the second.
pub fn schedule(steps: [Step]) -> List<Outcome> {
  proved require meaning.are_paired(steps)
  claim is_schedule_of(result, steps)
  claim every index in 0..steps.size { retries_until_answered(steps, result, index, steps.size) }

  // No line's time depends on the tries that an answer makes needless, so they can be dropped last.
  var outcomes = with_every_try(steps)
  for index, step in steps {
    invariant is_draft_of(outcomes, steps)
    invariant every reply in 0..index { answers_each_copy(outcomes, steps[reply], outcomes[reply]) }
    invariant every other in 0..steps.size { retries_until_answered(steps, outcomes, other, index) }

    request = step.request() else continue
    spec before = outcomes
    stop_retries(edit outcomes, request, index)
    proof stopping_keeps_the_schedule(steps, before, outcomes, request, index)
  }

  outcomes
}

fn with_every_try(steps: [Step]) -> List<Outcome> {
  proved require meaning.are_paired(steps)
  claim is_draft_of(result, steps)
  claim every index in 0..steps.size { follows_its_timer(steps[index], result[index], []) }

  var outcomes = List<Outcome>(), clocks = Clocks.new()
  for step in steps {
    invariant every index in 0..outcomes.size {
      if outcomes[index] is :done(timing) {
        clocks.by_machine.get(steps[index].machine) is some(clock)
          and timing.time <= clock.latest
          and if steps[index].request() is none { timing.time <= clock.for_answering }
      }
    }

    outcomes.push(clocks.advance(outcomes, step))
  }

  outcomes
}

fn stop_retries(edit outcomes: [Outcome], request: Size, reply: Size) {
  proved require request < reply < outcomes.size and can_stop(outcomes[request], outcomes[reply])
  claim has_stopped(old outcomes, outcomes, request, reply)

  outcomes.edit_two(request, reply, (edit asked, edit answered) => {
    if edit asked is :done(tries) and answered is :done(answers) {
      copies.stop_retries(edit tries.sending, answers.sending)
    }
  })
}

// When a machine last acted, with and without its answering lines. Those don't wait for each other.
data MachineClock { latest: Ticks = 0, for_answering: Ticks = 0 } where for_answering <= latest

// A machine gets its clock at its first step. `previous_time` is that of the last step that
// happened.
pub type Clocks { by_machine: List<MachineClock> = [], previous_time: Ticks = 0 }

pub fn Clocks.new() -> Clocks { Clocks {} }

pub fn Clocks.advance(edit self, earlier: [Outcome], step: Step) -> Outcome {
  if step.machine >= @by_machine.size { @by_machine.grow_to(step.machine + 1, MachineClock {}) }
  edit clock = @by_machine[step.machine]
  is_answering = step.request() is not none
  free_at = if is_answering { clock.for_answering } else { clock.latest }
  outcome = time_step(earlier, step, free_at, @previous_time)
  if outcome is :done(timing) {
    clock.latest = max(clock.latest, timing.time)
    if not is_answering { clock.for_answering = timing.time }
    @previous_time = timing.time
  }

  outcome
}

// `clock` is when this machine is free for the step, and `previous_time` is the time of the
// previous step of any machine.
fn time_step(earlier: [Outcome], step: Step, clock: Ticks, previous_time: Ticks) -> Outcome {
  claim follows_the_rules(earlier, step, result)
  claim if has_tries_to_answer(earlier, step) and meaning.waits_for_its_request(step) {
    sends_its_message(earlier, step, result)
  }

  claim follows_its_timer(step, result, [])
  claim if result is :done(timing) { timing.time >= clock }

  var start = clock, expired: Ticks? = none
  match step.trigger {
    :meanwhile => start = max(clock, previous_time)
    :at(time) => {
      if time < clock { return :too_early(clock) }
      start = time
    }
    :arrivals(awaited) => for message in awaited {
      arrival = arrival_time(earlier, message) else return :blocked(message, clock)
      start = max(start, arrival)
    }
    :timeout(limit, awaited) => {
      deadline = clock.checked_add(limit) else return :too_late
      if awaited is some(message)
          and arrival_time(earlier, message) is some(arrival)
          and arrival <= deadline {
        start = max(clock, arrival)
      } else {
        start = deadline
        expired = deadline
      }
    }
  }

  time = start.checked_add(step.pause) else return :too_late
  message = step.message else return :done(Timing { time, expired })
  sending = send(earlier, message, time, step.pause) else return :too_late
  :done(Timing { time, expired, sending })
}

fn send(earlier: [Outcome], message: Message, time: Ticks, pause: Ticks) -> Sending? {
  match message.repeats {
    :once => copies.once(message, time)
    :retried(retry) => copies.retried(message, time, retry)
    :answering(request) => copies.answering(message, time, pause, earlier[request].flights())
  }
}

// Returns none if the message is lost or never sent.
fn arrival_time(outcomes: [Outcome], message: Size) -> Ticks? {
  :done(timing) = outcomes[message] else return none
  timing.sending.arrival()
}

pub spec fn is_schedule_of(outcomes: [Outcome], steps: [Step]) -> Bool {
  is_draft_of(outcomes, steps)
    and every index in 0..steps.size { answers_each_copy(outcomes, steps[index], outcomes[index]) }
}

spec fn answers_each_copy(outcomes: [Outcome], step: Step, outcome: Outcome) -> Bool {
  opaque
  if step.request() is some(request) and outcome is :done(timing) {
    outcomes.get(request) is some(:done(asked))
      and copies.answer_each(timing.sending.flights, asked.sending.flights)
  }
}

// A draft may still have needless tries, which get no answers.
spec fn is_draft_of(outcomes: [Outcome], steps: [Step]) -> Bool {
  outcomes.size == steps.size
    and every index in 0..steps.size { follows_the_rules(outcomes, steps[index], outcomes[index]) }
    and every index in 0..steps.size { sends_its_message(outcomes, steps[index], outcomes[index]) }
    and never_goes_back(steps, outcomes)
}

// A machine never goes back in time, except from one answering line to another.
spec fn never_goes_back(steps: [Step], outcomes: [Outcome]) -> Bool {
  every later in 0..min(steps.size, outcomes.size) {
    every earlier in 0..later {
      if steps[earlier].machine == steps[later].machine
          and (steps[earlier].request() is none or steps[later].request() is none)
          and outcomes[earlier] is :done(first)
          and outcomes[later] is :done(second) {
        first.time <= second.time
      }
    }
  }
}

// Only its answering line stops a message's retries. This looks for that in the first `count`
// steps.
pub spec fn retries_until_answered(
  steps: [Step],
  outcomes: [Outcome],
  index: Int,
  count: Int,
) -> Bool {
  0 <= index < steps.size
    and count <= steps.size == outcomes.size
    and every reply in 0..count {
      if meaning.is_answering(steps[reply], index) {
        follows_its_timer(steps[index], outcomes[index], outcomes[reply].flights())
      }
    }
    and (follows_its_timer(steps[index], outcomes[index], [])
      or any reply in 0..count { meaning.is_answering(steps[reply], index) })
}

spec fn follows_its_timer(step: Step, outcome: Outcome, answers: [Flight]) -> Bool {
  if step.message?.repeats is some(:retried(retry)) and outcome is :done(timing) {
    copies.follows_the_timer(timing.sending, retry, answers)
  }
}

pub spec fn follows_the_rules(outcomes: [Outcome], step: Step, outcome: Outcome) -> Bool {
  opaque
  waits_for_arrivals(outcomes, step, outcome)
    and is_flagged_if_endless(outcomes, step, outcome)
    and times_out_only_if_late(outcomes, step, outcome)
}

spec fn sends_its_message(outcomes: [Outcome], step: Step, outcome: Outcome) -> Bool {
  opaque
  :done(timing) = outcome else return true
  Sending { flights, gives_up } = timing.sending
  message = step.message else return flights.is_empty() and gives_up is none
  copies.are_copies_of(flights, message, timing.time) and match message.repeats {
    :once => flights.size == 1 and gives_up is none
    :retried(_) => copies.are_tries(flights)
    :answering(request) => outcomes.get(request) is some(:done(asked))
      and copies.answer_what_leaves(flights, asked.sending.flights)
      and copies.leave_when_ready(flights, timing.time, step.pause, asked.sending.flights)
      and gives_up is none
  }
}

// No reply leaves before the message that it answers arrives.
spec fn waits_for_arrivals(outcomes: [Outcome], step: Step, outcome: Outcome) -> Bool {
  if step.trigger is :arrivals(awaited) and outcome is :done(timing) {
    every message in awaited { arrives_by(outcomes, message, timing.time - step.pause) }
  }
}

// A step is blocked just when it waits, with no timeout, for a message that never arrives.
spec fn is_flagged_if_endless(outcomes: [Outcome], step: Step, outcome: Outcome) -> Bool {
  :arrivals(awaited) = step.trigger else return outcome is not :blocked(..)
  if outcome is :blocked(missing, _) {
    awaited.has(missing) and missing < outcomes.size and not arrives(outcomes, missing)
  } else {
    every message in awaited { arrives(outcomes, message) }
  }
}

spec fn times_out_only_if_late(outcomes: [Outcome], step: Step, outcome: Outcome) -> Bool {
  if step.trigger is :timeout(_, some(message)) and outcome is :done(timing) {
    message < outcomes.size
      and if timing.expired is some(deadline) {
        deadline <= timing.time and not arrives_by(outcomes, message, deadline)
      } else {
        arrives_by(outcomes, message, timing.time)
      }
  }
}

spec fn arrives(outcomes: [Outcome], message: Int) -> Bool {
  outcomes.get(message) is some(:done(timing))
    and any flight in timing.sending.flights { not flight.is_lost }
}

spec fn arrives_by(outcomes: [Outcome], message: Int, time: Int) -> Bool {
  outcomes.get(message) is some(:done(timing)) and copies.arrives_by(timing.sending.flights, time)
}
