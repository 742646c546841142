// Times the steps that have been read so far. Whether a wait acts as a timer, and so what the lines
// below it wait for, can depend on whether an earlier wait ran out.
import ./schedule { Clocks, Outcome }
import ./script { Delay, Step }
import ./sentence { WhichCopies }

pub type Rehearsal {
  // Copies of the first steps, with the losses and delays that were guessed for them.
  steps: List<Step> = [],
  outcomes: List<Outcome> = [],
  clocks: Clocks = Clocks.new(0),
}

pub fn Rehearsal.new() -> Rehearsal { Rehearsal {} }

// Returns true if the last of these steps times out. Only those that are new are timed.
pub fn Rehearsal.times_out(
  edit self,
  steps: [Step],
  guess_mishaps: fn(Step) -> (List<WhichCopies>, List<Delay>),
) -> Bool {
  for index in @steps.size..steps.size {
    var step = copy steps[index]
    if edit step.message is some(message) {
      (losses, delays) = guess_mishaps(steps[index])
      message.losses += losses
      message.delays += delays
    }

    @outcomes.push(@clocks.advance(@outcomes, step))
    @steps.push(step)
  }

  @outcomes[steps.size - 1] is :done(timing) and timing.expired is not none
}

// Returns true if its guesses were right, so that its times are the real ones.
pub fn Rehearsal.has_the_mishaps_of(self, steps: [Step]) -> Bool {
  for index, step in @steps {
    guessed = step.message else continue
    real = steps[index].message else panic("it's a copy of that step")
    if guessed.losses.any(which => not real.losses.has(which)) { return false }
    if real.losses.any(which => not guessed.losses.has(which)) { return false }
    if guessed.delays.sorted_by(delay => delay.line) != real.delays { return false }
  }

  true
}
