// Times the steps that have been read so far, to tell the timers whether an earlier wait ran out.
// The top of timers.stet says why that takes guesses, and when they're revised.
import ./schedule { Clocks, Outcome }
import ./script { Delay, Step }
import ./sentence { WhichCopies }

pub type Rehearsal {
  // By the line of the message that they're about.
  guesses: Map<Size, MishapGuesses> = Map(),
  // Copies of the first steps, with the losses and delays that were guessed for them.
  steps: List<Step> = [],
  outcomes: List<Outcome> = [],
  clocks: Clocks = Clocks.new(),
}

// The losses and delays that earlier readings found for one message.
data MishapGuesses {
  losses: Map<WhichCopies, MishapGuess> = Map(),
  delays: Map<Delay, MishapGuess> = Map(),
}

// A mishap that was once taken over by another message never applies again, so rereading comes to
// an end.
type MishapGuess = applies | taken_over

pub fn Rehearsal.new() -> Rehearsal { Rehearsal {} }

// Keeps only the guesses, for another reading.
pub fn Rehearsal.restarted(take self) -> Rehearsal { Rehearsal { guesses: @guesses } }

// Returns true if the last of these steps times out. Only those that are new are timed.
pub fn Rehearsal.times_out(edit self, steps: [Step]) -> Bool {
  for index in @steps.size..steps.size {
    var step = copy steps[index]
    if @guesses.get(step.line) is some(guessed) and edit step.message is some(message) {
      message.losses += that_apply(guessed.losses)
      message.delays += that_apply(guessed.delays)
    }

    @outcomes.push(@clocks.advance(@outcomes, step))
    @steps.push(step)
  }

  @outcomes[steps.size - 1] is :done(timing) and timing.expired is not none
}

fn that_apply<T: Key + Plain>(guesses: Map<T, MishapGuess>) -> List<T> {
  guesses.filter_map((mishap, guess) => if guess is :applies { mishap } else { none })
}

// Takes the steps of the finished reading. Returns true if the rehearsal had the wrong mishaps, and
// now has other guesses to try.
pub fn Rehearsal.revise_guesses(edit self, steps: [Step]) -> Bool {
  if @has_the_mishaps_of(steps) { return false }

  var has_changed = false
  for step in steps {
    message = step.message else continue
    if message.losses.is_empty() and message.delays.is_empty() and not @guesses.has(step.line) {
      continue
    }

    edit guessed = @guesses.get_or_insert(step.line, MishapGuesses {})
    if revise_each(edit guessed.losses, message.losses) { has_changed = true }
    if revise_each(edit guessed.delays, message.delays) { has_changed = true }
  }

  has_changed
}

// Returns true if its guesses were right, so that its times are the real ones.
fn Rehearsal.has_the_mishaps_of(self, steps: [Step]) -> Bool {
  for index, step in @steps {
    guessed = step.message else continue
    real = steps[index].message else panic("it's a copy of that step")
    if guessed.losses.any(which => not real.losses.has(which)) { return false }
    if real.losses.any(which => not guessed.losses.has(which)) { return false }
    if guessed.delays.sorted_by(delay => delay.line) != real.delays { return false }
  }

  true
}

// Returns true if any guess is new or has changed.
fn revise_each<T: Key + Plain>(edit guesses: Map<T, MishapGuess>, found: [T]) -> Bool {
  known = guesses.size
  for mishap in found { _ = guesses.get_or_insert(mishap, :applies) }

  real = Set.of(found)
  var has_changed = guesses.size > known
  for mishap, edit guess in guesses {
    if guess is :applies and not real.has(mishap) {
      guess = :taken_over
      has_changed = true
    }
  }

  has_changed
}
