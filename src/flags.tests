// Which lines are flagged, and what their flags say.
import ./diagram { Diagram }
import ./helpers { events, flags }

const exchange = "client sends hello to server, takes 3\nserver replies\nreply is lost"

test "waiting on a lost message is flagged unless there's a timeout" {
  wait = each("client waits for reply", "when reply arrives, client sends bye to server")
  expect flags([exchange, wait])
    == [(3, "client waits for reply (line 2), which is lost, with no timeout.")]
  expect flags([exchange, "{wait}, timeout 8"]).is_empty()
}

test "an answer is flagged, and isn't drawn, if what its machine went to fetch is lost" {
  lines = [
    "browser sends GET to proxy",
    "proxy sends fetch to origin, takes 3",
    "origin replies with page, takes 3, lost",
    "proxy answers GET with copy",
  ]

  expect flags(lines) == [(3, "proxy waits for page (line 3), which is lost, with no timeout.")]
  expect Diagram.new(lines.join("\n")).arrows.map((id, _) => id.step) == [0, 1, 2]
}

test "a wait for a name that isn't sent is flagged, unless there's a loss and a timeout" {
  hello = "client sends hello to server"
  expect flags([hello, "server replies with ack", "client waits for akc, timeout 6"])
    == [(2, "No line above sends akc to client.")]
  expect flags(["{hello}, lost", "client waits for ack"])
    == [(1, "No line above sends ack to client.")]
  expect flags(["{hello}, lost", "client waits for ack, timeout 6"]).is_empty()
}

test "a loss that nobody waits for isn't flagged" { expect flags([exchange]).is_empty() }

test "each flag is on its own line, and says what's wrong" {
  expect flags([
    "# A comment",
    "at 2, a sends x to b, lost",
    "b replies",
    "nonsense is lost",
    "a replies",
    "at 1, a sends y to b",
    "at {Int.max_value()}, a sends z to b",
  ])
    == [
      (2, "b waits for x (line 2), which is lost, with no timeout."),
      (3, "No line above sends nonsense."),
      (4, "a waits for reply (line 3), which is never sent, with no timeout."),
      (5, "a does its lines in order, and the one above is at 2."),
      (6, "This would happen too far in the future."),
    ]
}

test "a line that's nearly a loss or a delay is flagged, and changes nothing" {
  general = "Write a sentence such as 'client sends hello to server' or 'hello is lost'."
  (line, flag) = each(
    ("x gets delayed by 2", general),
    ("x is lost today", general),
    ("y is lost is lost", general),
    ("y is lost is delayed by 2", general),
    ("y is delayed by 2", "No line above sends y."),
  )

  expect flags(["a sends x to b", line]) == [(1, flag)]
  expect events(["a sends x to b", line]) == ["x a>b 0-1"]
}
