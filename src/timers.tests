// Which timed waits act as timers.
import ./helpers { events, flags, unflagged_events }

const late_ack: List<Str> = [
  "client sends data to server, takes 2",
  "server replies with ack, takes 5",
  "client waits for ack, timeout 4",
  "client resends data to server, takes 2, lost",
]

const second_wait = "client waits for ack, timeout 6"

test "a late ack ends the next wait for it, and is then used up" {
  start: List<Text> = [
    "data client>server 0-2",
    "ack server>client 2-7",
    "client times out 4",
    "data client>server 4-5 lost",
  ]

  lines = late_ack + [second_wait, "client sends next to server"]
  expect flags(lines).is_empty() and events(lines) == start + ["next client>server 7-8"]

  longer = late_ack + [second_wait, "client sends next to server, lost", second_wait]
  expect flags(longer).is_empty()
  expect events(longer) == start + ["next client>server 7-8 lost", "client times out 13"]
}

test "a late ack that's already there ends the wait at once" {
  next = "when ack arrives or timeout 6, client sends next to server"
  expect events(late_ack + ["client waits 5", next])[4..] == ["next client>server 9-10"]
}

test "a wait that a late ack ends gives up on nothing else" {
  lines = late_ack + ["dns sends x to client, lost", second_wait, "client sends y to dns"]
  expect flags(lines) == [(6, "client waits for x (line 5), which is lost, with no timeout.")]
}

fn lost_ack(retry: Str, losses: Str, awaited: Str) -> List<Text> {
  [
    "client sends data to server, {retry}",
    losses,
    "server replies with ack, lost",
    "server waits for {awaited}, timeout 10",
    "server sends RST to client",
  ]
}

test "a wait acts as a timer if the answer to the only copy that arrives is lost" {
  awaited = each("data", "next")
  expect unflagged_events(lost_ack("retry every 3, tries 2", "data is lost", awaited)) == [
    "data client>server 0-1 lost",
    "client times out 3",
    "data (2) client>server 3-4",
    "ack server>client 4-5 lost",
    "client gives up 6",
    "server times out 14",
    "RST server>client 14-15",
  ]

  two_lost = lost_ack("retry every 3", "data is lost\ncopy 2 of data is lost", awaited)
  expect unflagged_events(two_lost)[4..] == [
    "data (3) client>server 6-7",
    "ack server>client 7-8 lost",
    "client gives up 9",
    "server times out 17",
    "RST server>client 17-18",
  ]
}

test "a wait isn't a timer if a later answer gets through" {
  expect unflagged_events(lost_ack("retry every 3", "data is lost", "data"))[3..] == [
    "ack server>client 4-5 lost",
    "RST server>client 4-5",
    "client times out 6",
    "data (3) client>server 6-7",
    "ack (2) server>client 7-8",
  ]
}
