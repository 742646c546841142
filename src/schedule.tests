// Describes each step, as in "0-3" for a message or "5!" for a wait that timed out.
fn times(lines: [Str]) -> Text {
  parsed = script.read(lines.join("\n"))
  expect parsed.mistakes.is_empty()
  schedule(parsed.steps, parsed.machines.size).map(outcome => describe(outcome)).join(" ")
}

fn describe(outcome: Outcome) -> Text {
  match outcome {
    :done(timing) => {
      span = if timing.due == timing.time { "{timing.time}" } else { "{timing.time}-{timing.due}" }
      if timing.expired is none { span } else { "{span}!" }
    }
    :blocked(message, _) => "blocked({message})"
    :too_early(free_at) => "early({free_at})"
    :too_late => "late"
  }
}

const hello = "client sends hello to server, takes 3"

test "a reply leaves when its message arrives, however it's worded" {
  reply = each(
    "server replies",
    "server answers hello with hi",
    "server sends reply to client",
    "when hello arrives, server sends reply to client",
  )

  expect times([hello, reply]) == "0-3 3-4"
  expect times([hello, "{reply}, after 2, takes 0"]) == "0-3 5"
  expect times([hello, reply, "hello is lost"]) == "0-3 blocked(0)"
}

test "messages cross when a line says so" {
  expect times([hello, "at 1, server sends hi to client, takes 3"]) == "0-3 1-4"
  expect times(["at 5, {hello}", "meanwhile server sends hi to client"]) == "5-8 5-6"
}

test "waiting on a lost message is flagged unless there's a timeout" {
  lost = "server replies, lost"
  expect times([hello, lost, "client waits for reply"]) == "0-3 3-4 blocked(1)"
  expect times([hello, lost, hello]) == "0-3 3-4 blocked(1)"
  expect times([hello, lost, "client waits for reply, timeout 8", hello]) == "0-3 3-4 8! 8-11"
}

test "a message that arrives just as the timeout ends is in time" {
  expect times([hello, "server replies", "client waits for reply, timeout 9"]) == "0-3 3-4 4"
  expect times([hello, "server replies", "client waits for reply, timeout 4"]) == "0-3 3-4 4"
  expect times([hello, "server replies", "client waits for reply, timeout 3"]) == "0-3 3-4 3!"
}

test "a timer starts at its machine's previous line" {
  expect times(["at 2, {hello}", "client times out after 5"]) == "2-5 7!"
}

test "what follows from a lost message never happens, until it's sent again" {
  expect times(["{hello}, lost", "server waits for hello", "server replies", "client replies"])
    == "0-3 blocked(0) blocked(0) blocked(2)"
  expect times([
    "{hello}, lost",
    "server replies",
    "client waits for reply, timeout 5",
    hello,
    "server replies",
  ]) == "0-3 blocked(0) 5! 5-8 8-9"
}

test "a machine does its lines in order" {
  expect times(["at 4, {hello}", "at 3, {hello}", "at 4, {hello}"]) == "4-7 early(4) 4-7"
  expect times([hello, "client sends bye to server", "server answers hello", "server answers bye"])
    == "0-3 0-1 3-4 3-4"
}

test "a time that's too large is flagged" {
  last = Int.max_value()
  expect times(["at {last - 3}, {hello}", "server replies"]) == "{last - 3}-{last} late"
  expect times(["a waits {last}", each("a waits 1", "a times out after 1")]) == "{last} late"
}
