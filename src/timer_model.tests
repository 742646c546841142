// Checks which timed waits act as timers, against a model that follows README.md's words. It looks
// at the finished script and its times, and makes no guesses.
import ./diagram { Diagram }
import ./helpers { actions_of, has_name }
import ./reader
import ./schedule { Outcome }
import ./script { Script, Step }
import ./sentence
import ./stories { AckLine, AckStory, AnswerLine, ProxyStory, ResendLine, ResendStory }

// A line that waits for a name with a timeout.
data TimedWait {
  line: Size,
  machine: Text,
  limit: Int,
  meant: Size?,
  sends: Bool,
  // The lines of the lost messages that count for it.
  losses: List<Size>,
  should_be_timer: Bool,
}

fn uses_up(step: Step, outcome: Outcome, message: Size) -> Bool {
  match step.trigger {
    :arrivals(awaited) => awaited.has(message)
    :timeout(_, awaited) =>
      awaited == message and not (outcome is :done(timing) and timing.expired is not none)
    :meanwhile | :at(_) => false
  }
}

// Returns how many copies could get through. For a line that doesn't happen, NOTES.md says which
// copies count.
fn survivors(steps: [Step], outcomes: [Outcome], index: Size) -> Int {
  if outcomes[index] is :done(_) {
    return outcomes[index].flights().count(flight => not flight.is_lost)
  }

  sent = steps[index].message else panic("only a message has copies")
  count: Int = match sent.repeats {
    :once => 1
    :retried(retry) => retry.tries
    :answering(request) => max(1, survivors(steps, outcomes, request))
  }

  List.filled_by(count, nth => sent.loses(nth)).count(is_lost => not is_lost)
}

fn lost_lines(steps: [Step], outcomes: [Outcome]) -> List<Size> {
  var lost = List<Size>()
  for index, step in steps {
    if step.message is not none and survivors(steps, outcomes, index) == 0 { lost.push(step.line) }
  }

  lost
}

fn timed_wait(parsed: Script, outcomes: [Outcome], lines: [Str], line: Size) -> TimedWait? {
  if sentence.parse_mishap(lines[line]) is not none { return none }
  :action(action) = sentence.parse(lines[line]) else return none
  :timeout(limit, some(name)) = action.start else return none
  if action.deed is :send(to, _) and to == action.machine { return none }

  above = parsed.steps.filter(step => step.line < line)
  machine = parsed.machines.find(action.machine)
  meant = above.find_last_where(step => {
    step.message is some(sent) and sent.to == machine and has_name(lines, step, name)
  })

  last_sent = above.find_last_where(step => step.machine == machine and step.message is not none)
  all_lost = lost_lines(parsed.steps, outcomes)
  lost = above[(last_sent else above.size)..].filter(step => all_lost.has(step.line))
  var is_fresh = meant is not none
  for at, step in above {
    if meant is some(message) and uses_up(step, outcomes[at], message) { is_fresh = false }
  }

  TimedWait {
    line,
    machine: action.machine,
    limit,
    meant,
    sends: action.deed is :send(..),
    losses: lost.map(step => step.line),
    should_be_timer: not lost.is_empty() and not is_fresh,
  }
}

// Returns true if running this wait's timer would lead to a message that takes over the loss of the
// one on line `lost`.
fn takes_over(text: Str, wait: TimedWait, lost: Size) -> Bool {
  var lines = text.lines().map(line => copy line)
  content = copy lines[wait.line]
  lines[wait.line] = if content.starts_with("when") {
    "after timeout {wait.limit},{content.cut(',').1 else panic("an opening ends in a comma")}"
  } else {
    "{wait.machine} times out after {wait.limit}"
  }

  with_timer = reader.read(lines.join("\n"))
  outcomes = schedule.schedule(with_timer.steps)
  with_timer.steps.any(step => step.line == lost)
    and not lost_lines(with_timer.steps, outcomes).has(lost)
}

fn names_sent_by(content: Str) -> List<Text> {
  :action(action) = sentence.parse(content) catch _ { return [] } else return []
  match action.deed {
    :send(_, packet) => [packet.label]
    :reply(_, packet, _) => [packet.label, "reply"]
    :wait => []
  }
}

// Returns true if the loss of the message on line `lost` is written below a flagged line that would
// have sent the same name.
fn passes_a_namesake(text: Str, parsed: Script, lost: Size) -> Bool {
  lines = text.lines()
  parsed.mishaps.any((written, mishap) => {
    if mishap.fate is not :lost { return false }
    named = sentence.parse_mishap(lines[written]) else panic("only a mishap names a message")
    name = named.copies_of?.name else named.name
    parsed.steps[mishap.message].line == lost and parsed.mistakes.any((flagged, _) => {
      lost < flagged < written and names_sent_by(lines[flagged]).has(name)
    })
  })
}

fn timed_waits(text: Str, parsed: Script) -> List<TimedWait> {
  var waits = List<TimedWait>()
  lines = text.lines()
  outcomes = schedule.schedule(parsed.steps)
  for line in 0..lines.size {
    if timed_wait(parsed, outcomes, lines, line) is some(wait) { waits.push(wait) }
  }

  waits
}

// The rule has no answer for a loss that sets off the very message that would take it over. See
// NOTES.md. This returns the losses that started no timer for that reason, which may only happen on
// a line that sends and is flagged.
fn check_timers_unless_flagged(text: Str) -> List<Size> {
  parsed = reader.read(text)
  var ignored = List<Size>()
  for wait in timed_waits(text, parsed) {
    trigger = parsed.steps.first_where(step => step.line == wait.line)?.trigger
    expect parsed.mistakes.has(wait.line) == (trigger is none)
    if trigger is some(:timeout(limit, none)) {
      expect wait.should_be_timer and limit == wait.limit
      continue
    }

    expect trigger == wait.meant.map(message => script.Trigger.timeout(wait.limit, message))
    if parsed.mistakes.get(wait.line) is some(why) {
      cause = if wait.should_be_timer { "Move the loss above" } else { "No line above sends" }
      expect why.contains(cause)
    }

    if wait.should_be_timer {
      expect wait.sends and parsed.mistakes.has(wait.line)
      expect wait.losses.all(lost => passes_a_namesake(text, parsed, lost))
      ignored += wait.losses
    }
  }

  ignored
}

// The same, and also that for each loss that was ignored, one timer alone would take it over.
fn check_timers_unless_taken_over(text: Str) {
  waits = timed_waits(text, reader.read(text))
  for lost in check_timers_unless_flagged(text) {
    expect waits.any(wait => wait.losses.has(lost) and takes_over(text, wait, lost))
  }
}

test "a timed wait is a timer just when there's a loss and nothing new to wait for" (
  story: ProxyStory,
  lines: List<stories.Line>,
) {
  check_timers_unless_taken_over(stories.fixed_text(story))
  check_timers_unless_taken_over(stories.text(lines))
}

test "for a timer, a message with copies is lost just when none gets through" (
  story: stories.CopyStory,
) {
  check_timers_unless_taken_over(stories.copy_text(story))
  check_no_timeout_after_arrival(stories.copy_text(story))
}

test "for a timer, an answer is lost just when none gets through, in every short text" {
  first = [each(AnswerLine.all), each(AnswerLine.all), each(AnswerLine.all)]
  text = stories.fixed_text(first)
  check_timers_unless_taken_over(
    "a sends x to b, retry every 3, tries {each(2, 3)}\n{text}\nb waits for x, timeout 9"
  )
}

// This goes by the drawing alone. A line has had a message if it waited for it and drew no timeout.
fn check_no_timeout_after_arrival(text: Str) {
  diagram = Diagram.new(text)
  steps = diagram.script.steps
  var timeouts = Map<Size, Int>(), arrivals = Map<Size, Int>()
  for row in diagram.rows {
    if row.content is :event(id, :timeout) { timeouts[id.step] = row.time }
    if row.content is :event(id, :arrival) { _ = arrivals.get_or_insert(id.step, row.time) }
  }

  var had = Set<Size>()
  for now, action in actions_of(text, steps) {
    named = if action.start is :timeout(_, some(name)) {
      steps[..now].find_last_where(step => {
        step.message is some(sent) and sent.to == steps[now].machine and sent.label == name
      })
    } else {
      none
    }

    if steps[now].trigger is :arrivals(awaited) { had.extend(awaited) }
    message = named else continue
    if timeouts.get(now) is some(timeout) {
      if arrivals.get(message) is some(arrival) { expect arrival > timeout or had.has(message) }
    } else {
      _ = had.add(message)
    }
  }
}

fn check_late_acks(story: [AckLine]) {
  check_no_timeout_after_arrival(stories.fixed_text(story))
  check_timers_unless_taken_over(stories.fixed_text(story))
}

test "a wait never times out once its message has come, unless an earlier line had that" (
  story: AckStory,
) {
  check_late_acks(story)
}

test "an ack is used up just when a line has had it, whatever is lost above or below" {
  ack = each(AckLine.quick_ack, AckLine.slow_ack)
  first_wait = each(AckLine.short_wait, AckLine.long_wait)
  check_late_acks([
    :send,
    :news,
    each(AckLine.all),
    ack,
    first_wait,
    :send,
    :long_wait,
    :lose_x,
    each(AckLine.all),
  ])
}

test "in every short text of resends, a loss is only ignored if a timer would take it over" {
  between: List<ResendLine> = [each(ResendLine.all), each(ResendLine.all), each(ResendLine.all)]
  check_timers_unless_taken_over(stories.fixed_text([ResendLine.send_x] + between + [:lose_x]))
}

// In a longer one, several timers may take a loss over together, where none would by itself.
test "however timers and losses tangle, no line goes without its timer unflagged" (
  story: ResendStory,
) {
  _ = check_timers_unless_flagged(stories.fixed_text(story))
}

test "no timer runs on a loss that another timer's message has kept" {
  _ = check_timers_unless_flagged(stories.fixed_text<ResendLine>([
    :send_x,
    :wait,
    :send_y,
    :resend_x,
    :other_wait,
    :ask,
    :other_ask,
    :answer,
    :lose_x,
    :lose_y,
  ]))
}

test "the loss of every copy is only ignored if a timer would take it over" {
  resend = "when ack arrives or timeout 6, a resends x to b, retry every 1"
  check_timers_unless_taken_over("a sends x to b, retry every 1\n{resend}\nevery copy of x is lost")
}
