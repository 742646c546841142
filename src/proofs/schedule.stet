// Shows that taking back needless tries changes no line's time, for the proof of `schedule`.
part of schedule

spec fn has_tries_to_answer(outcomes: [Outcome], step: Step) -> Bool {
  if step.request() is some(request) and outcomes.get(request) is some(:done(asked)) {
    copies.are_tries(asked.sending.flights)
  }
}

spec fn is_shortened(before: Outcome, after: Outcome) -> Bool {
  after == before
    or (before is :done(whole)
      and after is :done(rest)
      and rest.time == whole.time
      and rest.expired == whole.expired
      and copies.keeps_its_arrival(whole.sending.flights, rest.sending.flights))
}

proof fn shortening_changes_no_wait(steps: [Step], before: [Outcome], after: [Outcome]) {
  require steps.size == before.size == after.size
  require every index in 0..steps.size { is_shortened(before[index], after[index]) }
  require every index in 0..steps.size { follows_the_rules(before, steps[index], before[index]) }
  claim every index in 0..steps.size { follows_the_rules(after, steps[index], after[index]) }
}

spec fn can_stop(request: Outcome, reply: Outcome) -> Bool {
  if reply is :done(answers) {
    request is :done(tries)
      and copies.are_tries(tries.sending.flights)
      and copies.answer_what_leaves(answers.sending.flights, tries.sending.flights)
  }
}

spec fn has_stopped(before: [Outcome], after: [Outcome], request: Size, reply: Size) -> Bool {
  request < reply < before.size == after.size
    and every index in 0..before.size { index == request or after[index] == before[index] }
    and is_shortened(before[request], after[request])
    and if before[request] is :done(all_tries) and before[reply] is :done(answers) {
      after[request] is :done(tries)
        and copies.answer_what_leaves(answers.sending.flights, tries.sending.flights)
        and copies.answer_each(answers.sending.flights, tries.sending.flights)
        and every retry: Retry {
          if copies.follows_the_timer(all_tries.sending, retry, []) {
            copies.follows_the_timer(tries.sending, retry, answers.sending.flights)
          }
        }
    } else {
      after[request] == before[request]
    }
}

proof fn stopping_keeps_the_schedule(
  steps: [Step],
  before: [Outcome],
  after: [Outcome],
  request: Size,
  reply: Size,
) {
  require meaning.are_paired(steps), is_draft_of(before, steps)
  require has_stopped(before, after, request, reply), meaning.is_answering(steps[reply], request)
  claim is_draft_of(after, steps)

  shortening_changes_no_wait(steps, before, after)
}
