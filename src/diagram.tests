fn flags(lines: [Str]) -> List<(Size, Text)> {
  Diagram.new(lines.join("\n")).flags.map((line, flag) => (line, copy flag)).sorted()
}

const exchange = "client sends hello to server, takes 3\nserver replies\nreply is lost"

test "waiting on a lost message is flagged unless there's a timeout" {
  wait = each("client waits for reply", "when reply arrives, client sends bye to server")
  expect flags([exchange, wait])
    == [(3, "client waits for reply (line 2), which is lost, with no timeout.")]
  expect flags([exchange, "{wait}, timeout 8"]).is_empty()
}

test "an answer is flagged, and isn't drawn, if what its machine went to fetch is lost" {
  lines = [
    "browser sends GET to proxy",
    "proxy sends fetch to origin, takes 3",
    "origin replies with page, takes 3, lost",
    "proxy answers GET with copy",
  ]

  expect flags(lines) == [(3, "proxy waits for page (line 3), which is lost, with no timeout.")]
  expect Diagram.new(lines.join("\n")).arrows.map((id, _) => id.step) == [0, 1, 2]
}

test "a wait for a name that isn't sent is flagged, unless there's a loss and a timeout" {
  hello = "client sends hello to server"
  expect flags([hello, "server replies with ack", "client waits for akc, timeout 6"])
    == [(2, "No line above sends akc to client.")]
  expect flags(["{hello}, lost", "client waits for ack"])
    == [(1, "No line above sends ack to client.")]
  expect flags(["{hello}, lost", "client waits for ack, timeout 6"]).is_empty()
}

test "a loss that nobody waits for isn't flagged" { expect flags([exchange]).is_empty() }

test "each flag is on its own line, and says what's wrong" {
  expect flags([
    "# A comment",
    "at 2, a sends x to b, lost",
    "b replies",
    "nonsense is lost",
    "a replies",
    "at 1, a sends y to b",
    "at {Int.max_value()}, a sends z to b",
  ])
    == [
      (2, "b waits for x (line 2), which is lost, with no timeout."),
      (3, "No line above sends nonsense."),
      (4, "a waits for reply (line 3), which is never sent, with no timeout."),
      (5, "a does its lines in order, and the one above is at 2."),
      (6, "This would happen too far in the future."),
    ]
}

test "a line that's nearly a loss or a delay is flagged, and changes nothing" {
  general = "Write a sentence such as 'client sends hello to server' or 'hello is lost'."
  (line, flag) = each(
    ("x gets delayed by 2", general),
    ("x is lost today", general),
    ("y is lost is lost", general),
    ("y is lost is delayed by 2", general),
    ("y is delayed by 2", "No line above sends y."),
  )

  expect flags(["a sends x to b", line]) == [(1, flag)]
  expect events(["a sends x to b", line]) == ["x a>b 0-1"]
}

test "an arrow runs from the row where it leaves to the row where it arrives or is lost" {
  expect Diagram.new(exchange).arrows.values() == [
    Arrow { id: CopyId { step: 0 }, from: 0, to: 1, first_row: 0, last_row: 3 },
    Arrow { id: CopyId { step: 1 }, from: 1, to: 0, first_row: 4, last_row: 5 },
  ]
}

test "a machine that's listed twice has one column, under its first spelling" {
  lines = ["machines c, A, a, b", "a sends x to B"]
  diagram = Diagram.new(lines.join("\n"))
  expect diagram.columns.size == 3 and diagram.script.machines == ["c", "A", "b"]
  expect flags(lines).is_empty() and events(lines) == ["x A>b 0-1"]
}

// Lists what's drawn at each time, as in "x a>b 0-1", "y b>a 1-2 lost" and "a times out 5".
fn events(lines: [Str]) -> List<Text> {
  diagram = Diagram.new(lines.join("\n"))
  names = diagram.script.machines
  diagram.rows.filter_map(row => match row.content {
    :event(id, :give_up) => "{names[diagram.script.steps[id.step].machine]} gives up {row.time}"
    :event(id, :timeout | :retry) =>
      "{names[diagram.script.steps[id.step].machine]} times out {row.time}"
    :event(id, :send) => {
      arrow = diagram.arrows[id]
      end = diagram.rows[arrow.last_row]
      label = diagram.captions[arrow.first_row].text
      fate = if end.content is :event(_, :loss) { " lost" } else { "" }
      "{label} {names[arrow.from]}>{names[arrow.to]} {row.time}-{end.time}{fate}"
    }
    else => none
  })
}

test "a closing comment isn't part of a name" {
  expect events(["client sends hello to server # first try"]) == ["hello client>server 0-1"]

  lines = [
    `client sends packet #1 to server, takes 2. # the "first, lost`,
    `server replies with "ack # 1" #`,
  ]

  expect events(lines) == ["packet #1 client>server 0-2", "ack # 1 server>client 2-3"]
  expect flags(lines).is_empty() and Diagram.new(lines.join("\n")).columns.size == 2
}

test "'reply is lost' loses the reply just above it, whatever an earlier one was called" {
  lines = [
    "client sends hello to server",
    "server replies",
    "client sends GET to server",
    "server replies with 200 OK",
    "reply is lost",
  ]

  expect flags(lines).is_empty()
  expect events(lines) == [
    "hello client>server 0-1",
    "reply server>client 1-2",
    "GET client>server 2-3",
    "200 OK server>client 3-4 lost",
  ]
}

const two_locks = "alice sends lock to server\nbob sends lock to server, takes 2"

test "a reply goes to the machine that it names" {
  reply = each(
    "server replies with granted to alice",
    "server replies to alice with granted",
    "server answers lock with granted to alice",
    "server answers alice with granted",
    "server answers with granted to the ALICE",
  )

  expect events([two_locks, reply])
    == ["lock alice>server 0-1", "lock bob>server 0-2", "granted server>alice 1-2"]
  expect flags([two_locks, reply]).is_empty()
}

test "a reply that names a machine still waits for what was fetched" {
  lines = [
    "browser sends GET to proxy",
    "proxy sends fetch to origin, takes 3",
    "origin replies with page to proxy, takes 3",
    "proxy replies to browser with copy",
  ]

  expect events(lines)[2..] == ["page origin>proxy 4-7", "copy proxy>browser 7-8"]
  expect flags(lines).is_empty()
}

test "a closing 'to' stays in the label unless it's outside quotes and before a machine" {
  above = "a sends RTS to b\nb replies with clear to send\nc sends x to a"
  expect events([above]).has("clear to send b>a 1-2")
  expect flags([above, "b replies with no to c"])
    == [(3, "No line above sends anything from c to b.")]
  expect flags([above, `b replies with "no to c"`]).is_empty()
  expect events([above, `b replies with "no to c"`]).has("no to c b>a 1-2")
}

test "a reply that names a machine may leave out its label, and have details" {
  reply =
    each("replies to alice", "answers alice", "answers lock to alice", "replies with to alice")
  expect events([two_locks, "server {reply} after 3 takes 2, lost"])[2]
    == "reply server>alice 4-5 lost"
}

test "a label, a message or a machine may have a 'to' of its own" {
  above = "peer to peer sends go to c to b\nc sends x to b"
  (reply, expected) = each(
    ("b replies with clear to send to c", "clear to send b>c 1-2"),
    ("b replies with ok to peer to peer", "ok b>peer to peer 1-2"),
    (`b replies with "ok to c" to "peer to peer"`, "ok to c b>peer to peer 1-2"),
    ("b answers go to c", "reply b>peer to peer 1-2"),
  )

  expect events([above, reply])[2] == expected
}

test "a reply to a machine answers its last message, whatever was waited for" {
  lines = ["a sends 1 to b", "a sends 2 to b, takes 5", "b waits for 1", "b replies to a"]
  expect events(lines)[2] == "reply b>a 5-6"
}

test "a reply that can't go to the machine that it names is flagged" {
  (reply, flag) = each(
    ("server answers key with no to bob", "No line above sends key from bob to server."),
    ("server replies to server", "No line above sends anything from server to server."),
    ("server replies to carol", "No line above sends carol to server."),
    ("server replies to alice with no to bob", "A reply can't go to both alice and bob."),
  )

  expect flags([two_locks, reply]) is [(2, why)] and why.starts_with(flag)
  expect flags(["a sends x to b, lost", "c sends y to b", "b replies to a"])
    == [(2, "b waits for x (line 1), which is lost, with no timeout.")]
}

const late_ack: List<Str> = [
  "client sends data to server, takes 2",
  "server replies with ack, takes 5",
  "client waits for ack, timeout 4",
  "client resends data to server, takes 2, lost",
]

const second_wait = "client waits for ack, timeout 6"

test "a late ack ends the next wait for it, and is then used up" {
  start: List<Text> = [
    "data client>server 0-2",
    "ack server>client 2-7",
    "client times out 4",
    "data client>server 4-5 lost",
  ]

  lines = late_ack + [second_wait, "client sends next to server"]
  expect flags(lines).is_empty() and events(lines) == start + ["next client>server 7-8"]

  longer = late_ack + [second_wait, "client sends next to server, lost", second_wait]
  expect flags(longer).is_empty()
  expect events(longer) == start + ["next client>server 7-8 lost", "client times out 13"]
}

test "a late ack that's already there ends the wait at once" {
  next = "when ack arrives or timeout 6, client sends next to server"
  expect events(late_ack + ["client waits 5", next])[4..] == ["next client>server 9-10"]
}

test "a wait that a late ack ends gives up on nothing else" {
  lines = late_ack + ["dns sends x to client, lost", second_wait, "client sends y to dns"]
  expect flags(lines) == [(6, "client waits for x (line 5), which is lost, with no timeout.")]
}

test "an ordinary message has one copy" {
  lines = ["a sends x to b", "{each("copy 1", "every copy")} of x is lost"]
  expect flags(lines).is_empty() and events(lines) == ["x a>b 0-1 lost"]
}

test "the loss of a copy that never leaves is flagged, and loses nothing" {
  (number, flag) = each(
    ("2", "Copy 2 of x (line 1) never leaves."),
    ("0", "No line above sends copy 0 of x."),
    ("99999999999999999999", "No line above sends copy 99999999999999999999 of x."),
  )

  lines = ["a sends x to b", "copy {number} of x is lost"]
  expect flags(lines) == [(1, flag)] and events(lines) == ["x a>b 0-1"]
}

test "of the losses of a message that's never sent, only a numbered one is flagged" {
  lines = [
    "a sends x to b, lost",
    "b replies with y",
    "y is lost",
    "every copy of y is lost",
    "copy 1 of y is lost",
  ]
  expect flags(lines).map(((line, _)) => line) == [1, 4]
}

test "a whole name that reads like a copy still means its own message" {
  lines = [
    "a sends please retry to b",
    "b replies with copy 2 of please retry",
    "copy 2 of please retry is lost",
  ]

  expect flags(lines).is_empty()
  expect events(lines) == ["please retry a>b 0-1", "copy 2 of please retry b>a 1-2 lost"]
}

const query = "client sends query to DNS"

test "a loss or a delay may name a message that has a verb" {
  (mishap, answer) = each(
    ("DNS answers is lost", "1-2 lost"),
    ("every copy of DNS answers is lost", "1-2 lost"),
    ("DNS answers is delayed by 3", "1-5"),
  )

  expect unflagged_events([query, "DNS replies with DNS answers", mishap])
    == ["query client>DNS 0-1", "DNS answers DNS>client {answer}"]
}

test "a line that ends like a loss is still a reply if it names no message above" {
  expect unflagged_events([query, "DNS answers is lost"])
    == ["query client>DNS 0-1", "reply DNS>client 1-2 lost"]
}

test "a line with a verb isn't a delay if its number is too large" {
  lines = [query, "DNS replies with DNS answers", "DNS answers is delayed by 9223372036854775808"]
  expect events(lines) == ["query client>DNS 0-1", "DNS answers DNS>client 1-2"]
  expect flags(lines) is [(2, why)]
    and why.starts_with("'delayed by 9223372036854775808' is inside a name.")
}

const instant = "a sends x to b, takes 0, lost, retry every 2"

test "a message that nobody answers is tried three times, which isn't flagged" {
  expect flags([instant]).is_empty()
  expect events([instant]) == [
    "x a>b 0-0 lost",
    "a times out 2",
    "x (2) a>b 2-2",
    "a times out 4",
    "x (3) a>b 4-4",
    "a gives up 6",
  ]
}

test "other lines go by the first copy to get through, and the timer holds none of them up" {
  lines = [instant, "a sends y to c", "b sends z to a"]
  expect events(lines).has("y a>c 0-1") and events(lines).has("z b>a 2-3")
  expect events(lines).last() == "a gives up 6"
}

test "a wait is flagged if every copy is lost" {
  losses = each("every copy of x is lost", "copy 3 of x is lost\ncopy 2 of x is lost")
  expect flags([instant, "b waits for x", losses])
    == [(1, "b waits for x (line 1), which is lost, with no timeout.")]
}

test "a copy's label isn't a name" {
  expect flags([instant, "x (2) is lost"]) == [(1, "No line above sends x (2).")]
}

test "a retry that's out of place or out of range is flagged, and isn't drawn" {
  line = each(
    "b replies, retry every 3",
    "b waits for x, retry every 3",
    "a sends y to b, retry every 0",
    "a sends y to b, tries 2",
    "a sends y to b, retry every 3, tries 100",
    "a sends y to b, retry every 4000000000000000000",
  )

  expect flags(["a sends x to b", line]) is [(1, _)]
  expect events(["a sends x to b", line]) == ["x a>b 0-1"]
}

fn retried_exchange(retry: Str = "retry every 6") -> List<Text> {
  [
    "client sends data to server, takes 2, {retry}",
    "server replies with ack, takes 2",
    "client sends next to server",
  ]
}

fn unflagged_events(lines: [Text]) -> List<Text> {
  text = lines.join("\n")
  expect flags([text]).is_empty()
  events([text])
}

const untroubled: List<Text> = [
  "data client>server 0-2",
  "ack server>client 2-4",
  "next client>server 4-5",
]

test "an answer that's in time, even only just, leaves nothing to retry" {
  expect unflagged_events(retried_exchange("retry every {each(6, 4)}, tries {each(1, 3)}"))
    == untroubled
}

test "a copy that's no longer needed is still answered" {
  expect unflagged_events(retried_exchange("retry every 3")) == [
    "data client>server 0-2",
    "ack server>client 2-4",
    "client times out 3",
    "data (2) client>server 3-5",
    "next client>server 4-5",
    "ack (2) server>client 5-7",
  ]
}

test "a lost request is sent again, and its answers are numbered on their own" {
  expect unflagged_events(retried_exchange() + ["data is lost"]) == [
    "data client>server 0-1 lost",
    "client times out 6",
    "data (2) client>server 6-8",
    "ack server>client 8-10",
    "next client>server 10-11",
  ]
}

test "a second copy can only be lost if something makes it leave" {
  second = "copy 2 of data is lost"
  expect unflagged_events(retried_exchange() + ["ack is lost", second]) == [
    "data client>server 0-2",
    "ack server>client 2-3 lost",
    "client times out 6",
    "data (2) client>server 6-7 lost",
    "client times out 12",
    "data (3) client>server 12-14",
    "ack (2) server>client 14-16",
    "next client>server 16-17",
  ]

  text = retried_exchange().join("\n")
  expect flags([text, second]) == [(3, "Copy 2 of data (line 1) never leaves.")]
  expect events([text, second]) == untroubled
}

test "giving up doesn't excuse a wait for a lost answer, but a timeout does" {
  var lines = retried_exchange("retry every 6, tries 2") + ["every copy of ack is lost"]
  tries: List<Text> = [
    "data client>server 0-2",
    "ack server>client 2-3 lost",
    "client times out 6",
    "data (2) client>server 6-8",
    "ack (2) server>client 8-9 lost",
    "client gives up 12",
  ]

  text = lines.join("\n")
  expect events([text]) == tries
  expect flags([text]) == [(2, "client waits for ack (line 2), which is lost, with no timeout.")]

  lines.insert(2, "client waits for ack, timeout 15")
  expect unflagged_events(lines) == tries + ["client times out 15", "next client>server 15-16"]
}

test "only the first reply stops the retries, and any other answer has one copy" {
  first = each("b replies with y\nevery copy of y is lost", "# no reply")
  second = if first.starts_with("#") { "b sends z to a" } else { "b answers x with z" }
  drawn = unflagged_events(["a sends x to b, retry every 4", first, second])
  expect drawn.filter(event => event.starts_with("z")) == ["z b>a 1-2"]
  expect drawn.last() == "a gives up 12"
}

test "a stuck reply is still the answering line, so a later reply stops nothing" {
  lines = [
    "a sends x to b, retry every 4, tries 2",
    "b sends q to c",
    "c replies with r, lost",
    "b answers x with y",
    "b times out after 1",
    "b answers x with z",
  ]

  expect flags(lines) == [(3, "b waits for r (line 3), which is lost, with no timeout.")]
  expect events(lines) == [
    "x a>b 0-1",
    "q b>c 1-2",
    "r c>b 2-3 lost",
    "b times out 2",
    "z b>a 2-3",
    "a times out 4",
    "x (2) a>b 4-5",
    "a gives up 8",
  ]
}

test "an answer that comes after the sender gave up still ends a wait" {
  expect unflagged_events(retried_exchange("retry every 3, tries 1"))[2..]
    == ["client gives up 3", "next client>server 4-5"]
}

test "one lost packet doesn't hold up the rest of a window's acks" {
  expect unflagged_events([
    "a sends p1 to b, takes 2, retry every 6",
    "a sends p2 to b, takes 2, after 1, retry every 6",
    "a sends p3 to b, retry every 6, takes 2, after 1",
    "b answers p1 with ack1, takes 2",
    "b answers p2 with ack2, takes 2",
    "b answers p3 with ack3, takes 2",
    "p2 is lost",
    "b sends done to a",
  ])
    == [
      "p1 a>b 0-2",
      "p2 a>b 1-2 lost",
      "p3 a>b 2-4",
      "ack1 b>a 2-4",
      "ack3 b>a 4-6",
      "a times out 7",
      "p2 (2) a>b 7-9",
      "ack2 b>a 9-11",
      "done b>a 9-10",
    ]
}

fn lost_ack(retry: Str, losses: Str, awaited: Str) -> List<Text> {
  [
    "client sends data to server, {retry}",
    losses,
    "server replies with ack, lost",
    "server waits for {awaited}, timeout 10",
    "server sends RST to client",
  ]
}

test "a wait acts as a timer if the answer to the only copy that arrives is lost" {
  awaited = each("data", "next")
  expect unflagged_events(lost_ack("retry every 3, tries 2", "data is lost", awaited)) == [
    "data client>server 0-1 lost",
    "client times out 3",
    "data (2) client>server 3-4",
    "ack server>client 4-5 lost",
    "client gives up 6",
    "server times out 14",
    "RST server>client 14-15",
  ]

  two_lost = lost_ack("retry every 3", "data is lost\ncopy 2 of data is lost", awaited)
  expect unflagged_events(two_lost)[4..] == [
    "data (3) client>server 6-7",
    "ack server>client 7-8 lost",
    "client gives up 9",
    "server times out 17",
    "RST server>client 17-18",
  ]
}

test "a wait isn't a timer if a later answer gets through" {
  expect unflagged_events(lost_ack("retry every 3", "data is lost", "data"))[3..] == [
    "ack server>client 4-5 lost",
    "RST server>client 4-5",
    "client times out 6",
    "data (3) client>server 6-7",
    "ack (2) server>client 7-8",
  ]
}

test "a delay is like a longer 'takes', and several add up" {
  lines: List<Text> = ["a sends x to b, takes 2", "b replies with y", "x is delayed by 3"]
  expect unflagged_events(lines) == ["x a>b 0-5", "y b>a 5-6"]
  expect unflagged_events(lines) == events(["a sends x to b, takes 5", "b replies with y"])
  expect unflagged_events(lines + ["The X is delayed by 1. # a queue"])
    == ["x a>b 0-6", "y b>a 6-7"]
  expect unflagged_events(lines + ["x is delayed by 3"]) == ["x a>b 0-8", "y b>a 8-9"]
}

test "a delayed ack only leads to a retry if it misses the timer" {
  expect unflagged_events(retried_exchange() + ["ack is delayed by 2"])
    == ["data client>server 0-2", "ack server>client 2-6", "next client>server 6-7"]
  expect unflagged_events(retried_exchange() + ["ack is delayed by 3"]) == [
    "data client>server 0-2",
    "ack server>client 2-7",
    "client times out 6",
    "data (2) client>server 6-8",
    "next client>server 7-8",
    "ack (2) server>client 8-10",
  ]
}

test "a second copy can only be delayed if something makes it leave" {
  delay = "copy 2 of data is delayed by 1"
  expect unflagged_events(retried_exchange() + ["data is lost", delay]) == [
    "data client>server 0-1 lost",
    "client times out 6",
    "data (2) client>server 6-9",
    "ack server>client 9-11",
    "next client>server 11-12",
  ]

  text = retried_exchange().join("\n")
  expect flags([text, delay]) == [(3, "Copy 2 of data (line 1) never leaves.")]
  expect events([text, delay]) == untroubled
}

test "every copy can be delayed" {
  expect unflagged_events(retried_exchange() + ["every copy of data is delayed by 3"]) == [
    "data client>server 0-5",
    "ack server>client 5-7",
    "client times out 6",
    "data (2) client>server 6-11",
    "next client>server 7-8",
    "ack (2) server>client 11-13",
  ]
}

test "a copy that's delayed and lost ends halfway through its longer time" {
  expect unflagged_events(["a sends x to b, takes 2, lost", "x is delayed by 3"])
    == ["x a>b 0-3 lost"]
}

test "a delay below a wait can make it time out" {
  above = "a sends x to b\nb replies with y\na waits for y, timeout 4\na sends z to b"
  expect unflagged_events([above, "reply is delayed by 5"])
    == ["x a>b 0-1", "y b>a 1-7", "a times out 4", "z a>b 4-5"]
  expect unflagged_events([above, "reply is delayed by 0"])
    == ["x a>b 0-1", "y b>a 1-2", "z a>b 2-3"]
}

test "a delay is flagged, and delays nothing, without a number or a copy to name" {
  line = each(
    "x is delayed",
    "x is delayed by",
    "x is delayed by -1",
    "x is delayed by 1.5",
    "y is delayed by 2",
    "copy 2 of x is delayed by 2",
  )

  expect flags(["a sends x to b", line]) is [(1, _)]
  expect events(["a sends x to b", line]) == ["x a>b 0-1"]
}

test "a delay or a retry that would vanish into a name is flagged, and isn't drawn" {
  line = each(
    "b replies with nak is delayed by 3",
    "b replies with nak to a delayed by 3",
    "a sends y to b delayed by 3",
    "a sends y delayed by 3 to b",
    "a sends y to b retry every 3",
    "a sends y to b tries 2, retry every 3",
  )

  expect flags(["a sends x to b", line]) is [(1, why)] and why.contains("needs quotes")
  expect events(["a sends x to b", line]) == ["x a>b 0-1"]
  expect Diagram.new("a sends x to b\n{line}").columns.size == 2
}

test "a label may have those words in quotes, or with no number after them" {
  label = each(`"flight is delayed by 3"`, "delayed ack", "3 tries left", "delayed by fog")
  expect unflagged_events(["a sends x to b", "b replies with {label}"])
    == ["x a>b 0-1", "{label.replace("\"", "")} b>a 1-2"]
}

test "a message's line is flagged if its delays make a time too large" {
  last = Int.max_value()
  lines = "at 1, a sends x to b\nx is delayed by {last - 2}"
  expect unflagged_events([lines]) == ["x a>b 1-{last}"]
  expect flags([lines, "x is delayed by {each(1, 2, last)}"])
    == [(0, "This would happen too far in the future.")]
}

const overtaken = "a sends x to b, retry every 2, tries 2\nx is delayed by 9"

test "a copy that overtakes a delayed one ends the wait for its message" {
  wait = each("", "when x arrives, ", "when x arrives or timeout 5, ")
  expect events([overtaken, "{wait}b sends y to c"])
    == ["x a>b 0-10", "a times out 2", "x (2) a>b 2-3", "y b>c 3-4", "a gives up 4"]
}

test "a machine isn't marked as stuck until a delayed copy is lost too" {
  rows = Diagram.new("{overtaken}\nevery copy of x is lost\nb waits for x").rows
  expect rows.last_items(2) == [
    Row { time: 5, content: :event(CopyId { step: 0 }, :loss) },
    Row { time: 5, content: :event(CopyId { step: 1 }, :stuck) },
  ]
}

test "copies are answered in the order that they arrive" {
  expect unflagged_events(retried_exchange() + ["data is delayed by 9"]) == [
    "data client>server 0-11",
    "client times out 6",
    "data (2) client>server 6-8",
    "ack server>client 8-10",
    "next client>server 10-11",
    "ack (2) server>client 11-13",
  ]
}

test "an answer that overtakes a delayed one stops the retries" {
  expect unflagged_events(retried_exchange() + ["ack is delayed by 20"]) == [
    "data client>server 0-2",
    "ack server>client 2-24",
    "client times out 6",
    "data (2) client>server 6-8",
    "ack (2) server>client 8-10",
    "next client>server 10-11",
  ]
}

test "an answer's 'after' holds for every copy, and its delay only for the first" {
  lines: List<Text> = [
    "a sends x to b, retry every 4",
    "b replies with y, after 2",
    "y is delayed by 3",
  ]
  expect unflagged_events(lines)
    == ["x a>b 0-1", "y b>a 3-7", "a times out 4", "x (2) a>b 4-5", "y (2) b>a 7-8"]
}

// The third try would have arrived at 14, before the first.
test "a try that never leaves takes no number from a late copy's answer" {
  lines = retried_exchange() + ["data is delayed by 20"]
  (mishap, last) = each(
    ("", "ack (2) server>client 22-24"),
    ("copy 2 of ack is lost", "ack (2) server>client 22-23 lost"),
    ("copy 2 of ack is delayed by 5", "ack (2) server>client 22-29"),
  )

  expect unflagged_events(lines + [mishap]).last() == last
  expect flags([lines.join("\n"), "copy 3 of ack is delayed by 5"])
    == [(4, "Copy 3 of ack (line 2) never leaves.")]
}

test "an answering line is too far in the future if its answer to a needless try would be" {
  slow = each(", takes", "\nevery copy of reply is delayed by")
  expect flags(["a sends x to b, retry every 100", "b replies{slow} {Int.max_value() - 50}"])
    == [(1, "This would happen too far in the future.")]
}
