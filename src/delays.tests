// Lines such as "x is delayed by 3", and copies that overtake each other.
import ./diagram { Diagram }
import ./helpers { events, flags, retried_exchange, unflagged_events, untroubled }
import ./timeline { CopyId, Row }

test "a delay is like a longer 'takes', and several add up" {
  lines: List<Text> = ["a sends x to b, takes 2", "b replies with y", "x is delayed by 3"]
  expect unflagged_events(lines) == ["x a>b 0-5", "y b>a 5-6"]
  expect unflagged_events(lines) == events(["a sends x to b, takes 5", "b replies with y"])
  expect unflagged_events(lines + ["The X is delayed by 1. # a queue"])
    == ["x a>b 0-6", "y b>a 6-7"]
  expect unflagged_events(lines + ["x is delayed by 3"]) == ["x a>b 0-8", "y b>a 8-9"]
}

test "a delayed ack only leads to a retry if it misses the timer" {
  expect unflagged_events(retried_exchange() + ["ack is delayed by 2"])
    == ["data client>server 0-2", "ack server>client 2-6", "next client>server 6-7"]
  expect unflagged_events(retried_exchange() + ["ack is delayed by 3"]) == [
    "data client>server 0-2",
    "ack server>client 2-7",
    "client times out 6",
    "data (2) client>server 6-8",
    "next client>server 7-8",
    "ack (2) server>client 8-10",
  ]
}

test "a second copy can only be delayed if something makes it leave" {
  delay = "copy 2 of data is delayed by 1"
  expect unflagged_events(retried_exchange() + ["data is lost", delay]) == [
    "data client>server 0-1 lost",
    "client times out 6",
    "data (2) client>server 6-9",
    "ack server>client 9-11",
    "next client>server 11-12",
  ]

  text = retried_exchange().join("\n")
  expect flags([text, delay]) == [(3, "Copy 2 of data (line 1) never leaves.")]
  expect events([text, delay]) == untroubled
}

test "every copy can be delayed" {
  expect unflagged_events(retried_exchange() + ["every copy of data is delayed by 3"]) == [
    "data client>server 0-5",
    "ack server>client 5-7",
    "client times out 6",
    "data (2) client>server 6-11",
    "next client>server 7-8",
    "ack (2) server>client 11-13",
  ]
}

test "a copy that's delayed and lost ends halfway through its longer time" {
  expect unflagged_events(["a sends x to b, takes 2, lost", "x is delayed by 3"])
    == ["x a>b 0-3 lost"]
}

test "a delay below a wait can make it time out" {
  above = "a sends x to b\nb replies with y\na waits for y, timeout 4\na sends z to b"
  expect unflagged_events([above, "reply is delayed by 5"])
    == ["x a>b 0-1", "y b>a 1-7", "a times out 4", "z a>b 4-5"]
  expect unflagged_events([above, "reply is delayed by 0"])
    == ["x a>b 0-1", "y b>a 1-2", "z a>b 2-3"]
}

test "a delay is flagged, and delays nothing, without a number or a copy to name" {
  line = each(
    "x is delayed",
    "x is delayed by",
    "x is delayed by -1",
    "x is delayed by 1.5",
    "y is delayed by 2",
    "copy 2 of x is delayed by 2",
  )

  expect flags(["a sends x to b", line]) is [(1, _)]
  expect events(["a sends x to b", line]) == ["x a>b 0-1"]
}

test "a message's line is flagged if its delays make a time too large" {
  last = Int.max_value()
  lines = "at 1, a sends x to b\nx is delayed by {last - 2}"
  expect unflagged_events([lines]) == ["x a>b 1-{last}"]
  expect flags([lines, "x is delayed by {each(1, 2, last)}"])
    == [(0, "This would happen too far in the future.")]
}

const overtaken = "a sends x to b, retry every 2, tries 2\nx is delayed by 9"

test "a copy that overtakes a delayed one ends the wait for its message" {
  wait = each("", "when x arrives, ", "when x arrives or timeout 5, ")
  expect events([overtaken, "{wait}b sends y to c"])
    == ["x a>b 0-10", "a times out 2", "x (2) a>b 2-3", "y b>c 3-4", "a gives up 4"]
}

test "a machine isn't marked as stuck until a delayed copy is lost too" {
  rows = Diagram.new("{overtaken}\nevery copy of x is lost\nb waits for x").rows
  expect rows.last_items(2) == [
    Row { time: 5, content: :event(CopyId { step: 0 }, :loss) },
    Row { time: 5, content: :event(CopyId { step: 1 }, :stuck) },
  ]
}

test "copies are answered in the order that they arrive" {
  expect unflagged_events(retried_exchange() + ["data is delayed by 9"]) == [
    "data client>server 0-11",
    "client times out 6",
    "data (2) client>server 6-8",
    "ack server>client 8-10",
    "next client>server 10-11",
    "ack (2) server>client 11-13",
  ]
}

test "an answer that overtakes a delayed one stops the retries" {
  expect unflagged_events(retried_exchange() + ["ack is delayed by 20"]) == [
    "data client>server 0-2",
    "ack server>client 2-24",
    "client times out 6",
    "data (2) client>server 6-8",
    "ack (2) server>client 8-10",
    "next client>server 10-11",
  ]
}

test "an answer's 'after' holds for every copy, and its delay only for the first" {
  lines: List<Text> = [
    "a sends x to b, retry every 4",
    "b replies with y, after 2",
    "y is delayed by 3",
  ]
  expect unflagged_events(lines)
    == ["x a>b 0-1", "y b>a 3-7", "a times out 4", "x (2) a>b 4-5", "y (2) b>a 7-8"]
}

// The third try would have arrived at 14, before the first.
test "a try that never leaves takes no number from a late copy's answer" {
  lines = retried_exchange() + ["data is delayed by 20"]
  (mishap, last) = each(
    ("", "ack (2) server>client 22-24"),
    ("copy 2 of ack is lost", "ack (2) server>client 22-23 lost"),
    ("copy 2 of ack is delayed by 5", "ack (2) server>client 22-29"),
  )

  expect unflagged_events(lines + [mishap]).last() == last
  expect flags([lines.join("\n"), "copy 3 of ack is delayed by 5"])
    == [(4, "Copy 3 of ack (line 2) never leaves.")]
}

test "an answering line is too far in the future if its answer to a needless try would be" {
  slow = each(", takes", "\nevery copy of reply is delayed by")
  expect flags(["a sends x to b, retry every 100", "b replies{slow} {Int.max_value() - 50}"])
    == [(1, "This would happen too far in the future.")]
}
