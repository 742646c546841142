// Checks what lines wait for. The models here follow README.md's words, and look back over all the
// lines above instead of keeping track as the reader does.
import ./diagram { Diagram }
import ./schedule
import ./script { Step }
import ./sentence
import ./stories { ProxyStory, Short }

// A machine that has to ask the next one before it can answer.
data Hop { out: Short, back: Short, delay: Short, is_lost: Bool }

test "a lookup through any number of machines takes the whole trip, or is flagged" (
  hops: List<Hop>,
) {
  if hops.is_empty() { return }
  var lines = List<Text>()
  for at, hop in hops {
    lines.push("m{at} sends q{at} to m{at + 1}, takes {hop.out}")
  }

  for at, hop in reverse hops {
    lines.push("m{at + 1} answers q{at} with a{at}, takes {hop.back}, after {hop.delay}")
    if hop.is_lost { lines.push("a{at} is lost") }
  }

  diagram = Diagram.new(lines.join("\n"))
  parsed = diagram.script

  // Every machine on the near side of the farthest loss is left with nothing to answer with.
  expect diagram.flags.size == (hops.find_last_where(hop => hop.is_lost) else 0)
  if diagram.flags.is_empty() {
    expect schedule.schedule(parsed.steps, parsed.machines.size).last() is some(:done(timing))
      and timing.due == hops.sum(hop => hop.out + hop.delay + hop.back)
  }
}

// Returns true if the machine's last word on this message, above step `now`, was a timeout.
fn is_given_up(steps: [Step], is_reply: [Bool], message: Size, now: Size) -> Bool {
  for index in reverse message + 1..now {
    if steps[index].machine != steps[message].message?.to or is_reply[index] { continue }
    match steps[index].trigger {
      :timeout(_, awaited) => if awaited is none or awaited == message { return true }
      :arrivals(awaited) => if awaited.has(message) { return false }
      :meanwhile | :at(_) => {}
    }
  }

  false
}

fn check_replies(text: Str) {
  lines = text.lines()
  parsed = script.read(text)
  steps = parsed.steps
  is_reply = steps.map(step => {
    sentence.parse(lines[step.line]) is :action(action) and action.deed is :reply(..)
  })

  for now, step in steps {
    if not is_reply[now] { continue }
    :arrivals(awaited) = step.trigger else panic("a reply has no other trigger")
    answered = awaited[0]
    expect steps[answered].machine == step.message?.to

    var fetched = List<Size>()
    for third in 0..parsed.machines.size {
      if third == steps[answered].machine { continue }
      var has_asked = false, last: Size? = none
      for index in answered + 1..now {
        (from, to) = (steps[index].machine, steps[index].message?.to)
        if from == step.machine and to == third and not is_reply[index] { has_asked = true }
        if from == third and to == step.machine and has_asked { last = index }
      }

      if last is some(index) and not is_given_up(steps, is_reply, index, now) {
        fetched.push(index)
      }
    }

    expect awaited == [answered] + fetched.sorted()
  }
}

test "a reply waits for its message, for what was fetched for it, and for nothing else" (
  story: ProxyStory,
  lines: List<stories.Line>,
) {
  check_replies(stories.proxy_text(story))
  check_replies(stories.text(lines))
}
