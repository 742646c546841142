// Checks what lines wait for. The models here follow README.md's words, and look back over all the
// lines above instead of keeping track as the reader does.
import ./diagram { Diagram }
import ./helpers { actions_of, has_name }
import ./reader
import ./schedule
import ./script { Step }
import ./sentence { Action }
import ./stories { Machine, Name, ProxyStory, Short }
import ./timeline { CopyId }

// A machine that has to ask the next one before it can answer.
data Hop { out: Short, back: Short, pause: Short, is_lost: Bool }

test "a lookup through any number of machines takes the whole trip, or is flagged" (
  hops: List<Hop>,
) {
  if hops.is_empty() { return }
  var lines = List<Text>()
  for at, hop in hops {
    lines.push("m{at} sends q{at} to m{at + 1}, takes {hop.out}")
  }

  for at, hop in reverse hops {
    lines.push("m{at + 1} answers q{at} with a{at}, takes {hop.back}, after {hop.pause}")
    if hop.is_lost { lines.push("a{at} is lost") }
  }

  diagram = Diagram.new(lines.join("\n"))

  // Every machine on the near side of the farthest loss is left with nothing to answer with.
  expect diagram.flags.size == (hops.find_last_where(hop => hop.is_lost) else 0)
  if diagram.flags.is_empty() {
    expect schedule.schedule(diagram.script.steps).last() is some(:done(timing))
      and timing.sending.flights[0].due == hops.sum(hop => hop.out + hop.pause + hop.back)
  }
}

// Returns true if the machine's last word on this message, above step `now`, was a timeout. The
// steps in `is_implied` have no say.
fn is_given_up(steps: [Step], is_implied: [Bool], message: Size, now: Size) -> Bool {
  for index in reverse message + 1..now {
    if steps[index].machine != steps[message].message?.to or is_implied[index] { continue }
    match steps[index].trigger {
      :timeout(_, awaited) => if awaited is none or awaited == message { return true }
      :arrivals(awaited) => if awaited.has(message) { return false }
      :meanwhile | :at(_) => {}
    }
  }

  false
}

fn check_replies(text: Str) {
  parsed = reader.read(text)
  steps = parsed.steps
  is_reply = actions_of(text, steps).map(action => action.deed is :reply(..))

  for now, step in steps {
    if not is_reply[now] { continue }
    :arrivals(awaited) = step.trigger else panic("a reply has no other trigger")
    answered = awaited[0]
    expect steps[answered].machine == step.message?.to

    var fetched = List<Size>()
    for third in 0..parsed.machines.size {
      if third == steps[answered].machine { continue }
      var has_asked = false, last: Size? = none
      for index in answered + 1..now {
        (from, to) = (steps[index].machine, steps[index].message?.to)
        if from == step.machine and to == third and not is_reply[index] { has_asked = true }
        if from == third and to == step.machine and has_asked { last = index }
      }

      if last is some(index) and not is_given_up(steps, is_reply, index, now) {
        fetched.push(index)
      }
    }

    expect awaited == [answered] + fetched.sorted()
  }
}

test "a reply waits for its message, for what was fetched for it, and for nothing else" (
  story: ProxyStory,
  lines: List<stories.Line>,
) {
  check_replies(stories.fixed_text(story))
  check_replies(stories.text(lines))
}

// Returns the message that counts as the last to step `now`'s machine, or the last from `sender` if
// that's given. A wait for a name counts as that message coming again.
fn last_message(steps: [Step], actions: [Action], now: Size, sender: Size? = none) -> Size? {
  machine = steps[now].machine
  for index in reverse 0..now {
    is_own_wait = steps[index].machine == machine and actions[index].start is not :unstated
    message = match steps[index].trigger {
      :arrivals([named]) | :timeout(_, some(named)) if is_own_wait => named
      else => if steps[index].message?.to == machine { index } else { continue }
    }

    if sender is none or sender == steps[message].machine { return message }
  }

  none
}

fn check_plain_lines(text: Str) {
  steps = reader.read(text).steps
  actions = actions_of(text, steps)
  is_implied = actions.map(action => action.start is :unstated)
  for now, step in steps {
    if not is_implied[now] { continue }
    :arrivals(awaited) =
      step.trigger else panic("a line that doesn't say when has no other trigger")
    last = last_message(steps, actions, now)
    if actions[now].deed is :reply(name, ..) {
      if name is none { expect awaited.first() == last }
      continue
    }

    var expected = Set<Size>()
    if last is some(index) and not is_given_up(steps, is_implied, index, now) {
      expected.add(index)
    }

    if step.message is some(sent)
        and last_message(steps, actions, now, sent.to) is some(index)
        and not is_given_up(steps, is_implied, index, now) {
      expected.add(index)
    }

    expect awaited.sorted() == expected.keys().sorted()
  }
}

test "a plain line waits for the last message to its machine, and the last from its recipient" (
  story: ProxyStory,
  lines: List<stories.Line>,
) {
  check_plain_lines(stories.fixed_text(story))
  check_plain_lines(stories.text(lines))
}

// The tests of times compare with the same lists of messages that the schedule gets. This one works
// out the drawing's times from the sentences alone.
data Turn { from: Machine, to: Machine, takes: Short, pause: Short }

test "plain lines leave as soon as the messages that they follow from have come" (
  turns: List<Turn>,
) {
  var lines = List<Text>(), sent = List<(Turn, Int)>()
  for turn in turns {
    if turn.from == turn.to { continue }
    lines.push("{turn.from.text} sends m to {turn.to.text}, takes {turn.takes}, after {turn.pause}")
    var ready = sent.last_where(((other, _)) => other.from == turn.from)?.1 else 0
    received = sent.filter(((other, _)) => other.to == turn.from)
    if received.last() is some((other, time)) { ready = max(ready, time + other.takes) }
    if received.last_where(((other, _)) => other.from == turn.to) is some((other, time)) {
      ready = max(ready, time + other.takes)
    }

    sent.push((turn, ready + turn.pause))
  }

  diagram = Diagram.new(lines.join("\n"))
  expect diagram.flags.is_empty()
  for step, (turn, time) in sent {
    arrow = diagram.arrows[CopyId { step }]
    expect diagram.rows[arrow.first_row].time == time
    expect diagram.rows[arrow.last_row].time == time + turn.takes
  }
}

test "capitals make no difference to what a line waits for" (
  story: ProxyStory,
  is_loud: [Bool; 40],
) {
  usual = reader.read(stories.fixed_text(story))
  lines = List.filled_by(story.size, at => {
    if is_loud[at] { story[at].text.upper_ascii() } else { copy story[at].text }
  })

  mixed = reader.read(lines.join("\n"))
  expect mixed.mistakes.keys() == usual.mistakes.keys() and mixed.mishaps == usual.mishaps
  expect mixed.steps.map(step => step.trigger) == usual.steps.map(step => step.trigger)
}

// The proofs allow any line to be flagged as a mistake, so this says which may be.
test "a reply, a wait, a loss or a delay is only a mistake if no line above sends its message" (
  lines: List<stories.Line>,
) {
  text = stories.text(lines)
  parsed = reader.read(text)
  contents = text.lines()
  for at, line in lines {
    (receiver, label): (Machine?, Name?) = match line {
      :reply(machine, ..) => (machine, none)
      :answer(machine, name, _) | :wait(machine, name) => (machine, name)
      :loss(name) | :copy_loss(name, _) | :delay(_, name, _) => (none, name)
      else => continue
    }

    is_sent = parsed.steps.any(step => {
      message = step.message else return false
      step.line < at
        and (receiver is none or receiver?.text == parsed.machines[message.to])
        and (if label is some(name) { has_name(contents, step, name.text) } else { true })
    })

    expect parsed.mistakes.has(at) == not is_sent
  }
}
