// Messages with "retry every", and their answering lines.
import ./helpers { events, flags, retried_exchange, unflagged_events, untroubled }

const instant = "a sends x to b, takes 0, lost, retry every 2"

test "a message that nobody answers is tried three times, which isn't flagged" {
  expect flags([instant]).is_empty()
  expect events([instant]) == [
    "x a>b 0-0 lost",
    "a times out 2",
    "x (2) a>b 2-2",
    "a times out 4",
    "x (3) a>b 4-4",
    "a gives up 6",
  ]
}

test "other lines go by the first copy to get through, and the timer holds none of them up" {
  lines = [instant, "a sends y to c", "b sends z to a"]
  expect events(lines).has("y a>c 0-1") and events(lines).has("z b>a 2-3")
  expect events(lines).last() == "a gives up 6"
}

test "a wait is flagged if every copy is lost" {
  losses = each("every copy of x is lost", "copy 3 of x is lost\ncopy 2 of x is lost")
  expect flags([instant, "b waits for x", losses])
    == [(1, "b waits for x (line 1), which is lost, with no timeout.")]
}

test "a copy's label isn't a name" {
  expect flags([instant, "x (2) is lost"]) == [(1, "No line above sends x (2).")]
}

test "a retry that's out of place or out of range is flagged, and isn't drawn" {
  line = each(
    "b replies, retry every 3",
    "b waits for x, retry every 3",
    "a sends y to b, retry every 0",
    "a sends y to b, tries 2",
    "a sends y to b, retry every 3, tries 100",
    "a sends y to b, retry every 4000000000000000000",
  )

  expect flags(["a sends x to b", line]) is [(1, _)]
  expect events(["a sends x to b", line]) == ["x a>b 0-1"]
}

test "an answer that's in time, even only just, leaves nothing to retry" {
  expect unflagged_events(retried_exchange("retry every {each(6, 4)}, tries {each(1, 3)}"))
    == untroubled
}

test "a copy that's no longer needed is still answered" {
  expect unflagged_events(retried_exchange("retry every 3")) == [
    "data client>server 0-2",
    "ack server>client 2-4",
    "client times out 3",
    "data (2) client>server 3-5",
    "next client>server 4-5",
    "ack (2) server>client 5-7",
  ]
}

test "a lost request is sent again, and its answers are numbered on their own" {
  expect unflagged_events(retried_exchange() + ["data is lost"]) == [
    "data client>server 0-1 lost",
    "client times out 6",
    "data (2) client>server 6-8",
    "ack server>client 8-10",
    "next client>server 10-11",
  ]
}

test "a second copy can only be lost if something makes it leave" {
  second = "copy 2 of data is lost"
  expect unflagged_events(retried_exchange() + ["ack is lost", second]) == [
    "data client>server 0-2",
    "ack server>client 2-3 lost",
    "client times out 6",
    "data (2) client>server 6-7 lost",
    "client times out 12",
    "data (3) client>server 12-14",
    "ack (2) server>client 14-16",
    "next client>server 16-17",
  ]

  text = retried_exchange().join("\n")
  expect flags([text, second]) == [(3, "Copy 2 of data (line 1) never leaves.")]
  expect events([text, second]) == untroubled
}

test "giving up doesn't excuse a wait for a lost answer, but a timeout does" {
  var lines = retried_exchange("retry every 6, tries 2") + ["every copy of ack is lost"]
  tries: List<Text> = [
    "data client>server 0-2",
    "ack server>client 2-3 lost",
    "client times out 6",
    "data (2) client>server 6-8",
    "ack (2) server>client 8-9 lost",
    "client gives up 12",
  ]

  text = lines.join("\n")
  expect events([text]) == tries
  expect flags([text]) == [(2, "client waits for ack (line 2), which is lost, with no timeout.")]

  lines.insert(2, "client waits for ack, timeout 15")
  expect unflagged_events(lines) == tries + ["client times out 15", "next client>server 15-16"]
}

test "only the first reply stops the retries, and any other answer has one copy" {
  first = each("b replies with y\nevery copy of y is lost", "# no reply")
  second = if first.starts_with("#") { "b sends z to a" } else { "b answers x with z" }
  drawn = unflagged_events(["a sends x to b, retry every 4", first, second])
  expect drawn.filter(event => event.starts_with("z")) == ["z b>a 1-2"]
  expect drawn.last() == "a gives up 12"
}

test "a stuck reply is still the answering line, so a later reply stops nothing" {
  lines = [
    "a sends x to b, retry every 4, tries 2",
    "b sends q to c",
    "c replies with r, lost",
    "b answers x with y",
    "b times out after 1",
    "b answers x with z",
  ]

  expect flags(lines) == [(3, "b waits for r (line 3), which is lost, with no timeout.")]
  expect events(lines) == [
    "x a>b 0-1",
    "q b>c 1-2",
    "r c>b 2-3 lost",
    "b times out 2",
    "z b>a 2-3",
    "a times out 4",
    "x (2) a>b 4-5",
    "a gives up 8",
  ]
}

test "an answer that comes after the sender gave up still ends a wait" {
  expect unflagged_events(retried_exchange("retry every 3, tries 1"))[2..]
    == ["client gives up 3", "next client>server 4-5"]
}

test "one lost packet doesn't hold up the rest of a window's acks" {
  expect unflagged_events([
    "a sends p1 to b, takes 2, retry every 6",
    "a sends p2 to b, takes 2, after 1, retry every 6",
    "a sends p3 to b, retry every 6, takes 2, after 1",
    "b answers p1 with ack1, takes 2",
    "b answers p2 with ack2, takes 2",
    "b answers p3 with ack3, takes 2",
    "p2 is lost",
    "b sends done to a",
  ])
    == [
      "p1 a>b 0-2",
      "p2 a>b 1-2 lost",
      "p3 a>b 2-4",
      "ack1 b>a 2-4",
      "ack3 b>a 4-6",
      "a times out 7",
      "p2 (2) a>b 7-9",
      "ack2 b>a 9-11",
      "done b>a 9-10",
    ]
}
