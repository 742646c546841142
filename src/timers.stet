// Decides which timed waits act as timers, and when a text has to be read again to settle that.
//
// A line such as "a waits for ack, timeout 6" is a bare timer, which names no message, if
//   1. its machine's last message is lost, or one since then is, and
//   2. there's no ack to wait for, or an earlier line has used it up.
//
// The reader goes from the top down, and has to know at once, since that decides what the lines
// below mean. But both parts can depend on a loss or a delay that's written further down, and which
// message that names depends on the lines in between. So a reading goes by guesses, and the text is
// read again until they settle. Most texts need no guess, and are read once.
//
// Each part has its own guesses, because they ask different things and start from opposite ends.
//
// Part 1 only asks whether all of a message's copies are lost, which is a `LossGuess`. The first
// reading expects no loss below a wait. If one turns up, the next hopes that every message is lost,
// so that a whole chain of resends settles at once, and the later ones drop the hopes that failed.
//
// Part 2 has to know whether an earlier timed wait ran out, since that uses nothing up. For that,
// the `Rehearsal` times the steps so far, so it needs to know just which copies are lost or
// delayed, and by how much. Those can't be hoped for. It starts with none but each line's own
// ", lost", and learns the others from a finished reading.
//
// The rehearsal's guesses stay fixed while the loss guesses settle. If they then prove wrong,
// they're revised, and the loss guesses start over. No revision takes a guess back to an earlier
// value, so this comes to an end, even for a text that no reading fits. NOTES.md has two of those.
import ./rehearsal { Rehearsal }
import ./script { Mishap, Step }
import ./sentence { WhichCopies }
import ./words { Mistake }

// The guesses that one reading goes by, and what it has noted so far.
pub type Timers {
  // By line.
  guesses: List<LossGuess>,
  // Not set in a first reading, whose guesses are all `not_lost`.
  is_hoping: Bool,
  rehearsal: Rehearsal,
  // For part 1. The last message of each sender, and the losses on lines of their own, by message.
  last_sent: Map<Size, Size> = Map(),
  loss_lines: Map<Size, List<WhichCopies>> = Map(),
  // The last message that the lines so far have lost, and the last that each column of `LossGuess`
  // is true of.
  last_lost: Size? = none,
  last_guessed_lost: Size? = none,
  last_guessed_to_add_messages: Size? = none,
  // How many steps are above the last wait that went by the guesses.
  steps_in_doubt: Size = 0,
  // Set when a line below that wait loses one of them.
  has_late_loss: Bool = false,
  // For part 2. The messages that a line has waited for with no timeout, and the last timed wait
  // for each message.
  waited_for: Set<Size> = Set(),
  last_timed_waits: Map<Size, Size> = Map(),
}

// Whether a line's message will have been lost by the end of the text, and whether that may start a
// timer that adds a message to the script.
table LossGuess | is_lost: Bool | adds_messages: Bool {
  // No reading that hoped for this loss has had the message yet.
  hoped_for     | true          | true
  not_lost      | false         | false
  lost          | true          | true
  // A message that a timer added took over its loss. Timers that add none can still go by it.
  taken_over    | true          | false
  ruled_out     | false         | false
}

table LossGuess.revised(self, is_lost: Bool) -> LossGuess {
  :ruled_out  | _     => :ruled_out
  :taken_over | _     => :taken_over
  :lost       | false => :taken_over
  _           | false => :not_lost
  _           | true  => :lost
}

pub fn Timers.for_first_reading(
  line_count: Size,
  take rehearsal: Rehearsal = Rehearsal.new(),
) -> Timers {
  Timers { guesses: List.filled(line_count, LossGuess.not_lost), is_hoping: false, rehearsal }
}

// Takes the steps of the finished reading. Returns none if that reading stands.
pub fn Timers.for_next_reading(take self, steps: [Step]) -> Timers? {
  if @revise_guesses(steps) {
    return Timers { guesses: @guesses, is_hoping: true, rehearsal: @rehearsal.restarted() }
  }

  if not @rehearsal.revise_guesses(steps) { return none }
  Timers.for_first_reading(@guesses.size, @rehearsal.restarted())
}

// Returns true if the loss guesses haven't settled.
fn Timers.revise_guesses(edit self, steps: [Step]) -> Bool {
  if @is_hoping { return @follow_the_losses(steps) or @rule_out(steps) }
  if @has_late_loss { @guesses = List.filled(@guesses.size, LossGuess.hoped_for) }
  @has_late_loss
}

// Returns true if any guess now says something else.
fn Timers.follow_the_losses(edit self, steps: [Step]) -> Bool {
  var has_changed = false
  for index, step in steps {
    if step.message is none { continue }
    guess = @guesses[step.line]
    revised = guess.revised(@is_lost(steps, index))
    if revised.is_lost != guess.is_lost or revised.adds_messages != guess.adds_messages {
      has_changed = true
    }

    @guesses[step.line] = revised
  }

  has_changed
}

// Once the other guesses have settled, no timer may go by a loss that has stayed with another
// message. Returns true if there was one.
fn Timers.rule_out(edit self, steps: [Step]) -> Bool {
  var has_changed = false
  for index, step in steps {
    if @guesses[step.line] is :taken_over and not @is_lost(steps, index) {
      @guesses[step.line] = :ruled_out
      has_changed = true
    }
  }

  has_changed
}

// Decides for a timed wait below `steps`. `meant` is the message that its name means, if there is
// one. It fails if the line would need a loss that may not start its timer.
pub fn Timers.is_timer(edit self, steps: [Step], machine: Size, meant: Size?, sends: Bool) -> Bool {
  sent = @last_sent.get(machine) else return false
  if meant is some(index) and not @is_used_up(steps, index) { return false }
  if @last_lost is some(index) and index >= sent { return true }

  @steps_in_doubt = steps.size
  is_lost_below = @last_guessed_lost is some(index) and index >= sent
  if not is_lost_below { return false }

  // With no message to wait for, the line is left out unless its timer runs.
  adds_message = meant is none and sends
  may_add_message = @last_guessed_to_add_messages is some(index) and index >= sent
  if adds_message and not may_add_message {
    fail Mistake {
      message: "A timer's own message could take over the loss that this timeout needs. "
        + "Move the loss above this line.",
    }
  }

  true
}

// A wait that ran out without the message doesn't use it up. Once a timed wait has had it, so have
// all the later ones, and it's enough to look at the last.
fn Timers.is_used_up(edit self, steps: [Step], message: Size) -> Bool {
  if @waited_for.has(message) { return true }
  wait = @last_timed_waits.get(message) else return false
  not @rehearsal.times_out(steps[..wait + 1])
}

// The reader calls this each time that it adds a step.
pub fn Timers.note_last_step(edit self, steps: [Step]) {
  index = steps.size - 1
  step = steps[index]
  match step.trigger {
    :arrivals(awaited) => @waited_for.extend(awaited)
    :timeout(_, some(awaited)) => @last_timed_waits[awaited] = index
    :timeout(_, none) | :meanwhile | :at(_) => {}
  }

  if step.message is none { return }
  @last_sent[step.machine] = index
  @note_if_lost(steps, index)
  if @guesses[step.line].is_lost { @last_guessed_lost = index }
  if @guesses[step.line].adds_messages { @last_guessed_to_add_messages = index }
}

// The reader calls this for each line such as "x is lost". `answering` is the step of that
// message's answering line, if it has one yet.
pub fn Timers.note_loss(edit self, steps: [Step], loss: Mishap, answering: Size?) {
  _ = @loss_lines.get_or_insert(loss.message, []).push_unique(loss.which)
  @note_if_lost(steps, loss.message)

  // With a copy fewer to answer, the only answer that would have got through may be gone.
  if answering is some(answers) { @note_if_lost(steps, answers) }
}

fn Timers.note_if_lost(edit self, steps: [Step], message: Size) {
  if not @is_lost(steps, message) { return }
  @last_lost = max(message, @last_lost else message)
  if message < @steps_in_doubt { @has_late_loss = true }
}

// Returns true if the lines so far let none of the message's copies get through.
fn Timers.is_lost(self, steps: [Step], message: Size) -> Bool {
  @count_survivors(steps, message) == 0
}

// Returns how many copies would get through if every try were made.
fn Timers.count_survivors(self, steps: [Step], index: Size) -> Int {
  message = steps[index].message else panic("only a message can be lost")
  count: Int = match message.repeats {
    :once => 1
    :retried(retry) => retry.tries
    // With nothing to answer, it's only lost if a line says so, like any reply that's never sent.
    :answering(request) => max(@count_survivors(steps, request), 1)
  }

  // Until the reading ends, the step itself has only its own line's loss.
  more: [WhichCopies] = if @loss_lines.get(index) is some(losses) { losses } else { [] }
  var survivors = 0
  for nth in 0..count {
    if not message.loses(nth) and not more.any(which => which.includes(nth)) { survivors += 1 }
  }

  survivors
}
