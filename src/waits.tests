// Checks what lines wait for. The models here follow README.md's words, and look back over all the
// lines above instead of keeping track as the reader does.
import ./diagram { Diagram }
import ./reader
import ./schedule { Outcome }
import ./script { Script, Step }
import ./sentence { Action }
import ./stories {
  AckLine, AckStory, AnswerLine, Machine, Name, ProxyStory, ResendLine, ResendStory, Short,
}
import ./timeline { CopyId }

// A machine that has to ask the next one before it can answer.
data Hop { out: Short, back: Short, pause: Short, is_lost: Bool }

test "a lookup through any number of machines takes the whole trip, or is flagged" (
  hops: List<Hop>,
) {
  if hops.is_empty() { return }
  var lines = List<Text>()
  for at, hop in hops {
    lines.push("m{at} sends q{at} to m{at + 1}, takes {hop.out}")
  }

  for at, hop in reverse hops {
    lines.push("m{at + 1} answers q{at} with a{at}, takes {hop.back}, after {hop.pause}")
    if hop.is_lost { lines.push("a{at} is lost") }
  }

  diagram = Diagram.new(lines.join("\n"))

  // Every machine on the near side of the farthest loss is left with nothing to answer with.
  expect diagram.flags.size == (hops.find_last_where(hop => hop.is_lost) else 0)
  if diagram.flags.is_empty() {
    expect schedule.schedule(diagram.script.steps).last() is some(:done(timing))
      and timing.sending.flights[0].due == hops.sum(hop => hop.out + hop.pause + hop.back)
  }
}

// Returns true if the machine's last word on this message, above step `now`, was a timeout. The
// steps in `is_implied` have no say.
fn is_given_up(steps: [Step], is_implied: [Bool], message: Size, now: Size) -> Bool {
  for index in reverse message + 1..now {
    if steps[index].machine != steps[message].message?.to or is_implied[index] { continue }
    match steps[index].trigger {
      :timeout(_, awaited) => if awaited is none or awaited == message { return true }
      :arrivals(awaited) => if awaited.has(message) { return false }
      :meanwhile | :at(_) => {}
    }
  }

  false
}

// Returns what each step's line says.
fn actions_of(text: Str, steps: [Step]) -> List<Action> {
  lines = text.lines()
  steps.map(step => {
    :action(action) = sentence.parse(lines[step.line]) else panic("only an action is a step")
    action
  })
}

fn check_replies(text: Str) {
  parsed = reader.read(text)
  steps = parsed.steps
  is_reply = actions_of(text, steps).map(action => action.deed is :reply(..))

  for now, step in steps {
    if not is_reply[now] { continue }
    :arrivals(awaited) = step.trigger else panic("a reply has no other trigger")
    answered = awaited[0]
    expect steps[answered].machine == step.message?.to

    var fetched = List<Size>()
    for third in 0..parsed.machines.size {
      if third == steps[answered].machine { continue }
      var has_asked = false, last: Size? = none
      for index in answered + 1..now {
        (from, to) = (steps[index].machine, steps[index].message?.to)
        if from == step.machine and to == third and not is_reply[index] { has_asked = true }
        if from == third and to == step.machine and has_asked { last = index }
      }

      if last is some(index) and not is_given_up(steps, is_reply, index, now) {
        fetched.push(index)
      }
    }

    expect awaited == [answered] + fetched.sorted()
  }
}

test "a reply waits for its message, for what was fetched for it, and for nothing else" (
  story: ProxyStory,
  lines: List<stories.Line>,
) {
  check_replies(stories.proxy_text(story))
  check_replies(stories.text(lines))
}

// Returns the message that counts as the last to step `now`'s machine, or the last from `sender` if
// that's given. A wait for a name counts as that message coming again.
fn last_message(steps: [Step], actions: [Action], now: Size, sender: Size? = none) -> Size? {
  machine = steps[now].machine
  for index in reverse 0..now {
    is_own_wait = steps[index].machine == machine and actions[index].start is not :unstated
    message = match steps[index].trigger {
      :arrivals([named]) | :timeout(_, some(named)) if is_own_wait => named
      else => if steps[index].message?.to == machine { index } else { continue }
    }

    if sender is none or sender == steps[message].machine { return message }
  }

  none
}

fn check_plain_lines(text: Str) {
  steps = reader.read(text).steps
  actions = actions_of(text, steps)
  is_implied = actions.map(action => action.start is :unstated)
  for now, step in steps {
    if not is_implied[now] { continue }
    :arrivals(awaited) =
      step.trigger else panic("a line that doesn't say when has no other trigger")
    last = last_message(steps, actions, now)
    if actions[now].deed is :reply(name, ..) {
      if name is none { expect awaited.first() == last }
      continue
    }

    var expected = Set<Size>()
    if last is some(index) and not is_given_up(steps, is_implied, index, now) {
      expected.add(index)
    }

    if step.message is some(sent)
        and last_message(steps, actions, now, sent.to) is some(index)
        and not is_given_up(steps, is_implied, index, now) {
      expected.add(index)
    }

    expect awaited.sorted() == expected.keys().sorted()
  }
}

test "a plain line waits for the last message to its machine, and the last from its recipient" (
  story: ProxyStory,
  lines: List<stories.Line>,
) {
  check_plain_lines(stories.proxy_text(story))
  check_plain_lines(stories.text(lines))
}

// The tests of times compare with the same lists of messages that the schedule gets. This one works
// out the drawing's times from the sentences alone.
data Turn { from: Machine, to: Machine, takes: Short, pause: Short }

test "plain lines leave as soon as the messages that they follow from have come" (
  turns: List<Turn>,
) {
  var lines = List<Text>(), sent = List<(Turn, Int)>()
  for turn in turns {
    if turn.from == turn.to { continue }
    lines.push("{turn.from.text} sends m to {turn.to.text}, takes {turn.takes}, after {turn.pause}")
    var ready = sent.last_where(((other, _)) => other.from == turn.from)?.1 else 0
    received = sent.filter(((other, _)) => other.to == turn.from)
    if received.last() is some((other, time)) { ready = max(ready, time + other.takes) }
    if received.last_where(((other, _)) => other.from == turn.to) is some((other, time)) {
      ready = max(ready, time + other.takes)
    }

    sent.push((turn, ready + turn.pause))
  }

  diagram = Diagram.new(lines.join("\n"))
  expect diagram.flags.is_empty()
  for step, (turn, time) in sent {
    arrow = diagram.arrows[CopyId { step }]
    expect diagram.rows[arrow.first_row].time == time
    expect diagram.rows[arrow.last_row].time == time + turn.takes
  }
}

type LossPlace = on_its_line | above_the_wait | below_the_wait

// A packet that's lost once for each of `losses`, and then gets through.
data Round { takes: Short, timeout: Short, losses: List<LossPlace> }

test "each lost packet costs a whole timeout, and nothing is flagged" (rounds: List<Round>) {
  var lines = List<Text>()
  for round in rounds {
    send = "client sends data to server, takes {round.takes}"
    wait = "client waits for ack, timeout {round.timeout}"
    for place in round.losses {
      lines += match place {
        :on_its_line => ["{send}, lost", wait]
        :above_the_wait => [send, "data is lost", wait]
        :below_the_wait => [send, wait, "data is lost"]
      }
    }

    lines += [send, "server replies with ack"]
  }

  diagram = Diagram.new(lines.join("\n"))
  expect diagram.flags.is_empty()
  expect (diagram.rows.last()?.time else 0)
    == rounds.sum(round => round.losses.size * round.timeout + round.takes + 1)
}

// A line that waits for a name with a timeout.
data TimedWait {
  line: Size,
  machine: Text,
  limit: Int,
  meant: Size?,
  sends: Bool,
  // The lines of the lost messages that count for it.
  losses: List<Size>,
  should_be_timer: Bool,
}

fn uses_up(step: Step, outcome: Outcome, message: Size) -> Bool {
  match step.trigger {
    :arrivals(awaited) => awaited.has(message)
    :timeout(_, awaited) =>
      awaited == message and not (outcome is :done(timing) and timing.expired is not none)
    :meanwhile | :at(_) => false
  }
}

// "reply" also stands for a reply with any label.
fn has_name(lines: [Str], step: Step, name: Str) -> Bool {
  step.message?.label == name
    or (name == "reply"
      and sentence.parse(lines[step.line]) is :action(Action { deed: :reply(..), .. }))
}

// Returns how many copies could get through. For a line that doesn't happen, NOTES.md says which
// copies count.
fn survivors(steps: [Step], outcomes: [Outcome], index: Size) -> Int {
  if outcomes[index] is :done(_) {
    return outcomes[index].flights().count(flight => not flight.is_lost)
  }

  sent = steps[index].message else panic("only a message has copies")
  count: Int = match sent.repeats {
    :once => 1
    :retried(retry) => retry.tries
    :answering(request) => max(1, survivors(steps, outcomes, request))
  }

  List.filled_by(count, nth => sent.loses(nth)).count(is_lost => not is_lost)
}

fn lost_lines(steps: [Step], outcomes: [Outcome]) -> List<Size> {
  var lost = List<Size>()
  for index, step in steps {
    if step.message is not none and survivors(steps, outcomes, index) == 0 { lost.push(step.line) }
  }

  lost
}

fn timed_wait(parsed: Script, outcomes: [Outcome], lines: [Str], line: Size) -> TimedWait? {
  if sentence.parse_mishap(lines[line]) is not none { return none }
  :action(action) = sentence.parse(lines[line]) else return none
  :timeout(limit, some(name)) = action.start else return none
  if action.deed is :send(to, _) and to == action.machine { return none }

  above = parsed.steps.filter(step => step.line < line)
  machine = parsed.machines.find(action.machine)
  meant = above.find_last_where(step => {
    step.message is some(sent) and sent.to == machine and has_name(lines, step, name)
  })

  last_sent = above.find_last_where(step => step.machine == machine and step.message is not none)
  all_lost = lost_lines(parsed.steps, outcomes)
  lost = above[(last_sent else above.size)..].filter(step => all_lost.has(step.line))
  var is_fresh = meant is not none
  for at, step in above {
    if meant is some(message) and uses_up(step, outcomes[at], message) { is_fresh = false }
  }

  TimedWait {
    line,
    machine: action.machine,
    limit,
    meant,
    sends: action.deed is :send(..),
    losses: lost.map(step => step.line),
    should_be_timer: not lost.is_empty() and not is_fresh,
  }
}

// Returns true if running this wait's timer would lead to a message that takes over the loss of the
// one on line `lost`.
fn takes_over(text: Str, wait: TimedWait, lost: Size) -> Bool {
  var lines = text.lines().map(line => copy line)
  content = copy lines[wait.line]
  lines[wait.line] = if content.starts_with("when") {
    "after timeout {wait.limit},{content.cut(',').1 else panic("an opening ends in a comma")}"
  } else {
    "{wait.machine} times out after {wait.limit}"
  }

  with_timer = reader.read(lines.join("\n"))
  outcomes = schedule.schedule(with_timer.steps)
  with_timer.steps.any(step => step.line == lost)
    and not lost_lines(with_timer.steps, outcomes).has(lost)
}

fn names_sent_by(content: Str) -> List<Text> {
  :action(action) = sentence.parse(content) catch _ { return [] } else return []
  match action.deed {
    :send(_, packet) => [packet.label]
    :reply(_, packet, _) => [packet.label, "reply"]
    :wait => []
  }
}

// Returns true if the loss of the message on line `lost` is written below a flagged line that would
// have sent the same name.
fn passes_a_namesake(text: Str, parsed: Script, lost: Size) -> Bool {
  lines = text.lines()
  parsed.mishaps.any((written, mishap) => {
    if mishap.fate is not :lost { return false }
    named = sentence.parse_mishap(lines[written]) else panic("only a mishap names a message")
    name = named.copies_of?.name else named.name
    parsed.steps[mishap.message].line == lost and parsed.mistakes.any((flagged, _) => {
      lost < flagged < written and names_sent_by(lines[flagged]).has(name)
    })
  })
}

fn timed_waits(text: Str, parsed: Script) -> List<TimedWait> {
  var waits = List<TimedWait>()
  lines = text.lines()
  outcomes = schedule.schedule(parsed.steps)
  for line in 0..lines.size {
    if timed_wait(parsed, outcomes, lines, line) is some(wait) { waits.push(wait) }
  }

  waits
}

// The rule has no answer for a loss that sets off the very message that would take it over. See
// NOTES.md. This returns the losses that started no timer for that reason, which may only happen on
// a line that sends and is flagged.
fn check_timers(text: Str) -> List<Size> {
  parsed = reader.read(text)
  var ignored = List<Size>()
  for wait in timed_waits(text, parsed) {
    trigger = parsed.steps.first_where(step => step.line == wait.line)?.trigger
    expect parsed.mistakes.has(wait.line) == (trigger is none)
    if trigger is some(:timeout(limit, none)) {
      expect wait.should_be_timer and limit == wait.limit
      continue
    }

    expect trigger == wait.meant.map(message => script.Trigger.timeout(wait.limit, message))
    if parsed.mistakes.get(wait.line) is some(why) {
      cause = if wait.should_be_timer { "Move the loss above" } else { "No line above sends" }
      expect why.contains(cause)
    }

    if wait.should_be_timer {
      expect wait.sends and parsed.mistakes.has(wait.line)
      expect wait.losses.all(lost => passes_a_namesake(text, parsed, lost))
      ignored += wait.losses
    }
  }

  ignored
}

fn check_timed_waits(text: Str) {
  waits = timed_waits(text, reader.read(text))
  for lost in check_timers(text) {
    expect waits.any(wait => wait.losses.has(lost) and takes_over(text, wait, lost))
  }
}

test "a timed wait is a timer just when there's a loss and nothing new to wait for" (
  story: ProxyStory,
  lines: List<stories.Line>,
) {
  check_timed_waits(stories.proxy_text(story))
  check_timed_waits(stories.text(lines))
}

test "for a timer, a message with copies is lost just when none gets through" (
  story: stories.CopyStory,
) {
  check_timed_waits(stories.copy_text(story))
  check_no_timeout_after_arrival(stories.copy_text(story))
}

test "for a timer, an answer is lost just when none gets through, in every short text" {
  first = [each(AnswerLine.all), each(AnswerLine.all), each(AnswerLine.all)]
  text = first.map(line => line.text).join("\n")
  check_timed_waits(
    "a sends x to b, retry every 3, tries {each(2, 3)}\n{text}\nb waits for x, timeout 9"
  )
}

// This goes by the drawing alone. A line has had a message if it waited for it and drew no timeout.
fn check_no_timeout_after_arrival(text: Str) {
  diagram = Diagram.new(text)
  steps = diagram.script.steps
  var timeouts = Map<Size, Int>(), arrivals = Map<Size, Int>()
  for row in diagram.rows {
    if row.content is :event(id, :timeout) { timeouts[id.step] = row.time }
    if row.content is :event(id, :arrival) { _ = arrivals.get_or_insert(id.step, row.time) }
  }

  var had = Set<Size>()
  for now, action in actions_of(text, steps) {
    named = if action.start is :timeout(_, some(name)) {
      steps[..now].find_last_where(step => {
        step.message is some(sent) and sent.to == steps[now].machine and sent.label == name
      })
    } else {
      none
    }

    if steps[now].trigger is :arrivals(awaited) { had.extend(awaited) }
    message = named else continue
    if timeouts.get(now) is some(timeout) {
      if arrivals.get(message) is some(arrival) { expect arrival > timeout or had.has(message) }
    } else {
      _ = had.add(message)
    }
  }
}

fn check_late_acks(story: [AckLine]) {
  check_no_timeout_after_arrival(stories.ack_text(story))
  check_timed_waits(stories.ack_text(story))
}

test "a wait never times out once its message has come, unless an earlier line had that" (
  story: AckStory,
) {
  check_late_acks(story)
}

test "an ack is used up just when a line has had it, whatever is lost above or below" {
  ack = each(AckLine.quick_ack, AckLine.slow_ack)
  first_wait = each(AckLine.short_wait, AckLine.long_wait)
  check_late_acks([
    :send,
    :news,
    each(AckLine.all),
    ack,
    first_wait,
    :send,
    :long_wait,
    :lose_x,
    each(AckLine.all),
  ])
}

test "in every short text of resends, a loss is only ignored if a timer would take it over" {
  between = [each(ResendLine.all), each(ResendLine.all), each(ResendLine.all)]
  check_timed_waits(stories.resend_text([ResendLine.send_x] + between + [:lose_x]))
}

// In a longer one, several timers may take a loss over together, where none would by itself.
test "however timers and losses tangle, no line goes without its timer unflagged" (
  story: ResendStory,
) {
  _ = check_timers(stories.resend_text(story))
}

test "no timer runs on a loss that another timer's message has kept" {
  _ = check_timers(stories.resend_text([
    :send_x,
    :wait,
    :send_y,
    :resend_x,
    :other_wait,
    :ask,
    :other_ask,
    :answer,
    :lose_x,
    :lose_y,
  ]))
}

test "the loss of every copy is only ignored if a timer would take it over" {
  resend = "when ack arrives or timeout 6, a resends x to b, retry every 1"
  check_timed_waits("a sends x to b, retry every 1\n{resend}\nevery copy of x is lost")
}

test "capitals make no difference to what a line waits for" (
  story: ProxyStory,
  is_loud: [Bool; 40],
) {
  usual = reader.read(stories.proxy_text(story))
  lines = List.filled_by(story.size, at => {
    if is_loud[at] { story[at].text.upper_ascii() } else { copy story[at].text }
  })

  mixed = reader.read(lines.join("\n"))
  expect mixed.mistakes.keys() == usual.mistakes.keys() and mixed.mishaps == usual.mishaps
  expect mixed.steps.map(step => step.trigger) == usual.steps.map(step => step.trigger)
}

// The proofs allow any line to be flagged as a mistake, so this says which may be.
test "a reply, a wait, a loss or a delay is only a mistake if no line above sends its message" (
  lines: List<stories.Line>,
) {
  text = stories.text(lines)
  parsed = reader.read(text)
  contents = text.lines()
  for at, line in lines {
    (receiver, label): (Machine?, Name?) = match line {
      :reply(machine, ..) => (machine, none)
      :answer(machine, name, _) | :wait(machine, name) => (machine, name)
      :loss(name) | :copy_loss(name, _) | :delay(_, name, _) => (none, name)
      else => continue
    }

    is_sent = parsed.steps.any(step => {
      message = step.message else return false
      step.line < at
        and (receiver is none or receiver?.text == parsed.machines[message.to])
        and (if label is some(name) { has_name(contents, step, name.text) } else { true })
    })

    expect parsed.mistakes.has(at) == not is_sent
  }
}
