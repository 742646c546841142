import ./reader
import ./sentence
import ./stories

// Describes each step, as in "0-3" for a message or "5!" for a wait that timed out.
fn times(lines: [Str]) -> Text {
  parsed = reader.read(lines.join("\n"))
  expect parsed.mistakes.is_empty()
  schedule(parsed.steps).map(outcome => describe(outcome)).join(" ")
}

fn describe(outcome: Outcome) -> Text {
  match outcome {
    :done(timing) => {
      due = outcome.flights().first()?.due else timing.time
      span = if due == timing.time { "{timing.time}" } else { "{timing.time}-{due}" }
      if timing.expired is none { span } else { "{span}!" }
    }
    :blocked(message, _) => "blocked({message})"
    :too_early(free_at) => "early({free_at})"
    :too_late => "late"
  }
}

const hello = "client sends hello to server, takes 3"

test "a reply leaves when its message arrives, however it's worded" {
  reply = each(
    "server replies",
    "server answers hello with hi",
    "server sends reply to client",
    "when hello arrives, server sends reply to client",
  )

  expect times([hello, reply]) == "0-3 3-4"
  expect times([hello, "{reply}, after 2, takes 0"]) == "0-3 5"
  expect times([hello, reply, "hello is lost"]) == "0-3 blocked(0)"
}

test "messages cross when a line says so" {
  expect times([hello, "at 1, server sends hi to client, takes 3"]) == "0-3 1-4"
  expect times(["at 5, {hello}", "meanwhile server sends hi to client"]) == "5-8 5-6"
}

test "waiting on a lost message is flagged unless there's a timeout" {
  lost = "server replies, lost"
  expect times([hello, lost, "client waits for reply"]) == "0-3 3-4 blocked(1)"
  expect times([hello, lost, hello]) == "0-3 3-4 blocked(1)"
  expect times([hello, lost, "client waits for reply, timeout 8", hello]) == "0-3 3-4 8! 8-11"
}

test "a message that arrives just as the timeout ends is in time" {
  expect times([hello, "server replies", "client waits for reply, timeout 9"]) == "0-3 3-4 4"
  expect times([hello, "server replies", "client waits for reply, timeout 4"]) == "0-3 3-4 4"
  expect times([hello, "server replies", "client waits for reply, timeout 3"]) == "0-3 3-4 3!"
}

test "a timer starts at its machine's previous line" {
  expect times(["at 2, {hello}", "client times out after 5"]) == "2-5 7!"
}

test "what follows from a lost message never happens, until it's sent again" {
  expect times(["{hello}, lost", "server waits for hello", "server replies", "client replies"])
    == "0-3 blocked(0) blocked(0) blocked(2)"
  expect times([
    "{hello}, lost",
    "server replies",
    "client waits for reply, timeout 5",
    hello,
    "server replies",
  ]) == "0-3 blocked(0) 5! 5-8 8-9"
}

test "a machine does its lines in order" {
  expect times(["at 4, {hello}", "at 3, {hello}", "at 4, {hello}"]) == "4-7 early(4) 4-7"
  expect times([hello, "client sends bye to server", "server answers hello", "server answers bye"])
    == "0-3 0-1 3-4 3-4"
}

test "a time that's too large is flagged" {
  last = Int.max_value()
  expect times(["at {last - 3}, {hello}", "server replies"]) == "{last - 3}-{last} late"
  expect times(["a waits {last}", each("a waits 1", "a times out after 1")]) == "{last} late"
}

const get = "browser sends GET to proxy"
const fetch = "proxy sends fetch to origin, takes 3"
const page = "origin replies with page, takes 3"
const answer = "proxy answers GET with copy"

test "an answer waits for what its machine went to fetch, and 'after' counts from then" {
  expect times([get, fetch, page, answer]) == "0-1 1-4 4-7 7-8"
  expect times([get, fetch, page, "{answer}, after 2"]) == "0-1 1-4 4-7 9-10"
}

test "an answer doesn't wait for what a timeout gave up on" {
  wait = each("proxy waits for page, timeout 9", "proxy times out after 9")
  expect times([get, fetch, "{page}, lost", wait, "proxy answers GET with error"])
    == "0-1 1-4 4-7 10! 10-11"
}

test "a timeout on one message doesn't give up on a later one" {
  body = "origin sends body to proxy, takes 5"
  wait = each("proxy waits for page", "proxy waits for page, timeout 9")
  expect times([get, fetch, page, body, wait, answer]) == "0-1 1-4 4-7 4-9 7 9-10"
}

test "an answer doesn't wait for another client, or for the rest of a window" {
  expect times([
    "a sends p0 to s, takes 3",
    "a sends p1 to s, takes 3, after 2",
    "b sends y to s, takes 9",
    "s answers p0 with a0",
  ]) == "0-3 2-5 0-9 3-4"
}

test "when a request is lost, the wait for its answer times out" {
  lost = "client sends hello to server, takes 2, lost"
  resend = "client resends hello to server, takes 2"
  ack = "server replies with ack, takes 2"
  expect times([lost, "client waits for ack, timeout 6", resend, ack]) == "0-2 6! 6-8 8-10"
  expect times([lost, "when ack arrives or timeout 6, {resend}", ack]) == "0-2 6-8! 8-10"
}

test "the answer from an earlier round doesn't end the wait, wherever the loss is written" {
  round = "client sends one to server, takes 2\nserver replies with ack, takes 2"
  two = "client sends two to server, takes 2"
  wait = "client waits for ack, timeout 6"
  loss = each("{two}, lost\n{wait}", "{two}\ntwo is lost\n{wait}", "{two}\n{wait}\ntwo is lost")
  expect times([round, loss, "client resends two to server, takes 2"]) == "0-2 2-4 4-6 10! 10-12"
}

test "a wait times out when the request is lost further on" {
  expect times([get, "{fetch}, lost", "browser waits for copy, timeout 6"]) == "0-1 1-4 6!"
}

test "an answer that no line has waited for yet still ends the wait" {
  expect times([
    "s sends p0 to r, takes 2",
    "r replies with a0, takes 2",
    "at 1, s sends p1 to r, lost",
    "s waits for a0, timeout 6",
    "s sends p2 to r",
  ]) == "0-2 2-4 1-2 4 4-5"
}

test "an answering line waits for its machine's other lines, and a plain reply waits for it" {
  sends = "a sends x to b, takes 5, retry every 9\na sends y to b"
  (slow, quick) = ("b answers x", "b answers y")
  expect times(["{sends}, retry every 9", slow, quick]) == "0-5 0-1 5-6 1-2"
  expect times(["{sends}, retry every 9", slow, "b waits 1", quick]) == "0-5 0-1 5-6 6 6-7"
  expect times([sends, slow, quick]) == "0-5 0-1 5-6 5-6"
}

// What the model says of a step that happens. Each copy has the time that it leaves.
data Played { time: Int, has_expired: Bool, copies: List<Int> = [], gives_up: Int? = none }

fn arrivals(step: Step, departures: [Int]) -> List<Int> {
  sent = step.message else return []
  var found = List<Int>()
  for nth, time in departures {
    is_lost = sent.losses.has(:every_copy)
      or sent.losses.has(:numbered(nth + 1))
      or (nth == 0 and sent.losses.has(:first))
    delays = sent.delays.filter(delay => {
      delay.which is :every_copy
        or delay.which == :numbered(nth + 1)
        or (nth == 0 and delay.which is :first)
    })

    if not is_lost {
      found.push(time + sent.takes + delays.sum(delay => delay.ticks))
    }
  }

  found
}

fn all_delays(step: Step) -> Int {
  if step.message is some(sent) { sent.delays.sum(delay => delay.ticks) } else { 0 }
}

// Plays out a retried message, and its answering line if `answers_from` has the time of that.
// Returns when the answers leave.
fn play_retries(edit played: Played, request: Step, reply: Step, answers_from: Int?) -> List<Int> {
  some(:retried(retry)) = request.message?.repeats else panic("it isn't retried")
  (played.copies, played.gives_up) = ([played.time], none)
  var answers = List<Int>(), timer = played.time + retry.interval
  end = (answers_from else played.time) + 50 + all_delays(request)
  for now in played.time..end {
    // An answer may be back just as the timer ends, and a copy may be answered as soon as it
    // leaves.
    for may_retry in [true, false] {
      ready = arrivals(request, played.copies).count(time => time + reply.pause <= now)
      if answers_from is some(first) and now >= first { answers.grow_to(ready, now) }
      if not may_retry or now != timer or arrivals(reply, answers).any(time => time <= now) {
        continue
      }

      if played.copies.size < retry.tries {
        played.copies.push(now)
        timer = now + retry.interval
      } else {
        played.gives_up = now
      }
    }
  }

  answers
}

// Returns the retried message of each answering line, going by the sentences.
fn answering_lines(lines: [Str], steps: [Step]) -> Map<Size, Size> {
  var requests = Map<Size, Size>()
  for index, step in steps {
    if sentence.parse(lines[step.line]) is :action(action)
        and action.deed is :reply(..)
        and step.trigger is :arrivals([answered, ..])
        and lines[steps[answered].line].contains(", retry every")
        and not requests.values().has(answered) {
      requests[index] = answered
    }
  }

  requests
}

// A slow model, in which a machine looks at the clock on every tick until it may go on. It leaves
// out the steps that don't happen.
fn tick_by_tick(steps: [Step], requests: Map<Size, Size>) -> Map<Size, Played> {
  var happened = Map<Size, Played>()
  for index, step in steps {
    var since = 0, previous = 0, latest = 0, coming = List<(Size, Int)>()
    for above, played in happened {
      are_both_answering = requests.has(above) and requests.has(index)
      if steps[above].machine == step.machine and not are_both_answering {
        since = max(since, played.time)
      }

      previous = played.time
      latest = max(latest, (played.copies.last() else played.time) + all_delays(steps[above]))
      coming += arrivals(steps[above], played.copies).map(time => (above, time))
    }

    // No number in a story is above 14, so nothing is still to come after this.
    for now in since..latest + 15 {
      here = coming.filter_map(((message, time)) => if time <= now { message } else { none })
      (is_ready, has_expired) = match step.trigger {
        :meanwhile => (now >= previous, false)
        :at(time) => (now == time, false)
        :arrivals(awaited) => (awaited.all(message => here.has(message)), false)
        :timeout(limit, awaited) => (here.any(message => message == awaited), now == since + limit)
      }

      if not is_ready and not has_expired { continue }
      var played = Played { time: now + step.pause, has_expired: not is_ready }
      if requests.get(index) is some(request) {
        played.copies = play_retries(edit happened[request], steps[request], step, played.time)
      } else if step.message?.repeats is some(:retried(_)) {
        _ = play_retries(edit played, step, step, answers_from: none)
      } else if step.message is not none {
        played.copies = [played.time]
      }

      happened[index] = played
      break
    }
  }

  happened
}

fn check_times(text: Str) {
  steps = reader.read(text).steps
  expected = tick_by_tick(steps, answering_lines(text.lines(), steps))
  for index, outcome in schedule(steps) {
    expect expected.has(index) == (outcome is :done(_))
    :done(timing) = outcome else continue
    flights = timing.sending.flights
    expect expected[index] == Played {
      time: timing.time,
      has_expired: timing.expired is not none,
      copies: flights.map(flight => flight.time),
      gives_up: timing.sending.gives_up,
    }

    expect arrivals(steps[index], expected[index].copies)
      == flights.filter(flight => not flight.is_lost).map(flight => flight.due)
  }
}

test "the times agree with a model that goes tick by tick" (lines: List<stories.Line>) {
  check_times(stories.text(lines))
}

test "the copies and their answers agree with that model" (story: stories.CopyStory) {
  check_times(stories.copy_text(story))
}

test "every small exchange agrees with that model, whichever copies are lost" {
  text = "a sends x to b, takes {each(0..3)}, retry every {each(1..4)}\nb waits {each(0, 4)}\n"
    + "b replies with y, takes {each(0..3)}, after {each(0..2)}\n"
  for choice in 0..64 {
    var losses = ""
    for bit in 0..6 {
      if (choice >> bit) % 2 == 1 {
        losses.add("copy {bit / 2 + 1} of {["x", "y"][bit % 2]} is lost\n")
      }
    }

    check_times(text + losses)
  }
}

test "every small exchange agrees with that model, whichever copies overtake each other" {
  text = "a sends x to b, takes {each(0..2)}, retry every 2\nb waits {each(0, 4)}\n"
    + "b replies with y, takes {each(0..2)}\n{each("", "y is lost", "copy 2 of y is lost")}\n"
  for choice in 0..256 {
    var delays = ""
    for at, name in ["x", "copy 2 of x", "y", "copy 2 of y"] {
      delays.add("{name} is delayed by {[0, 2, 3, 7][(choice >> (2 * at)) % 4]}\n")
    }

    check_times(text + delays)
  }
}
