// Which timed waits act as timers. timer_model.tests checks the same against a model.
import ./diagram { Diagram }
import ./helpers { events, flags, last_trigger, unflagged_events }
import ./reader { read }
import ./stories { Short }

type LossPlace = on_its_line | above_the_wait | below_the_wait

// A packet that's lost once for each of `losses`, and then gets through.
data Round { takes: Short, timeout: Short, losses: List<LossPlace> }

test "each lost packet costs a whole timeout, and nothing is flagged" (rounds: List<Round>) {
  var lines = List<Text>()
  for round in rounds {
    send = "client sends data to server, takes {round.takes}"
    wait = "client waits for ack, timeout {round.timeout}"
    for place in round.losses {
      lines += match place {
        :on_its_line => ["{send}, lost", wait]
        :above_the_wait => [send, "data is lost", wait]
        :below_the_wait => [send, wait, "data is lost"]
      }
    }

    lines += [send, "server replies with ack"]
  }

  diagram = Diagram.new(lines.join("\n"))
  expect diagram.flags.is_empty()
  expect (diagram.rows.last()?.time else 0)
    == rounds.sum(round => round.losses.size * round.timeout + round.takes + 1)
}

const resend = "when ack arrives or timeout 6, a resends x to b"

test "a loss below a wait counts, even for a message that an earlier timer sent" {
  lines = ["a sends w to b", resend, "a waits for ack, timeout 7", "w is lost", "x is lost"]
  expect last_trigger(lines) == :timeout(7, none)
}

test "a loss that passes over a flagged line counts for a wait above" {
  script = read("a sends x to b\na waits for ack, timeout 7\na sends y to b\n{resend}\nx is lost")
  expect script.mistakes.keys() == [3] and script.steps[1].trigger == :timeout(7, none)
}

test "a timer can't be set off by the loss of a message that it leads to" {
  direct = read("a sends x to b\n{resend}\nx is lost")
  expect direct.mistakes.keys() == [1] and direct.mishaps[2].message == 0

  ask = "when ack arrives or timeout 6, a sends y to c"
  indirect = read("a sends x to b\n{ask}\nc replies with x\nx is lost")
  expect indirect.mistakes.keys() == [1, 2] and indirect.mishaps[3].message == 0
}

test "a line that goes without its timer is told to move the loss, and that mends it" {
  sends = "c sends w to b\na sends x to b"
  other = "when ack arrives or timeout 6, c sends y to d"
  flagged = read("{sends}\n{other}\n{resend}\nx is lost").mistakes
  expect flagged.keys() == [2, 3] and flagged.all((_, why) => why.contains("Move the loss above"))
  expect read("{sends}\nx is lost\n{other}\n{resend}").mistakes.is_empty()
}

test "a loss that a resend would take over still starts the other timers" {
  wait = "a waits for ack, timeout 7"
  unsent = read("a sends x to b\n{wait}\n{resend}\nx is lost")
  expect unsent.mistakes.keys() == [2] and unsent.steps[1].trigger == :timeout(7, none)

  // The wait mustn't quietly settle for the first round's ack.
  other_resend = "when done arrives or timeout 6, a resends x to b"
  stale =
    read("a sends w to b\nb replies with ack\na sends x to b\n{wait}\n{other_resend}\nx is lost")
  expect stale.mistakes.keys() == [4] and stale.steps[3].trigger == :timeout(7, none)
}

test "such a loss starts the timer of a line that would send even without it" {
  again = "when ack arrives or timeout 7, a sends y to b"
  other_resend = "when done arrives or timeout 6, c resends x to b"
  lines = [
    "a sends w to b",
    "b replies with ack",
    "a sends v to b",
    "c sends x to b",
    again,
    other_resend,
  ]
  script = read("{lines.join("\n")}\nx is lost")
  expect script.mistakes.keys() == [5] and script.steps[4].trigger == :timeout(7, none)
}

test "timers that would take over each other's losses are flagged" {
  ask = "when done arrives or timeout 6, a sends y to c"
  other_ask = "when done arrives or timeout 6, c sends x to a"
  script = read("a sends x to b\n{ask}\nc sends y to b\n{other_ask}\nx is lost\n{ask}\ny is lost")
  expect script.mistakes.keys() == [1, 3] and script.steps[2].trigger == :timeout(6, none)
}

test "losing an earlier message doesn't hide the loss of a later one" {
  lines = ["a sends w to b", "a sends x to b, lost", "w is lost", "a waits for ack, timeout 7"]
  expect last_trigger(lines) == :timeout(7, none)
}

// This is the second exception to the rule in NOTES.md on where a loss is written.
test "a loss starts no timer that would turn a reply toward a message that takes it over" {
  above = "b sends x to c\na sends y to c\nc answers x with z"
  below = "c waits for x, timeout 6\nc replies\na replies with z"
  script = read("{above}\n{below}\nz is lost")
  expect script.steps[3].trigger == :timeout(6, 0)
  expect script.mistakes.keys() == [5] and script.mishaps[6].message == 2
  expect read("{above}, lost\n{below}").steps[3].trigger == :timeout(6, none)
}

test "the loss of a copy that never leaves starts no timer" {
  (send, wait) = ("a sends x to b", "a waits for ack, timeout 6")
  expect last_trigger([send, wait, "{each("copy 1", "every copy")} of x is lost"])
    == :timeout(6, none)
  expect read("{send}\ncopy 2 of x is lost\n{wait}\ncopy 3 of x is lost").mistakes.keys() == [2]
}

test "a retried message only starts a timer if all its copies are lost, above the wait or below" {
  (send, wait) = ("a sends x to b, retry every 2, tries 2", "a waits for ack, timeout 6")
  (one, other) = ("x is lost", "copy 2 of x is lost")
  all_lost =
    each("{one}\n{other}\n{wait}", "{one}\n{wait}\n{other}", "{wait}\nevery copy of x is lost")
  expect last_trigger([send, all_lost]) == :timeout(6, none)
  expect read("{send}\n{each("{one}\n{wait}", "\n{wait}\n{other}")}").mistakes.keys() == [2]
}

test "an answer counts as lost for a timer once no copy is left to answer" {
  start = "a sends x to b, retry every 4, tries 2\nb replies with y\ny is lost"
  (wait, loss) = ("b waits for z, timeout 6", "copy 2 of x is lost")
  expect read("{start}\n{wait}").mistakes.keys() == [3]
  expect last_trigger([start, each("{loss}\n{wait}", "{wait}\n{loss}")]) == :timeout(6, none)
}

fn lost_ack(retry: Str, losses: Str, awaited: Str) -> List<Text> {
  [
    "client sends data to server, {retry}",
    losses,
    "server replies with ack, lost",
    "server waits for {awaited}, timeout 10",
    "server sends RST to client",
  ]
}

test "a wait acts as a timer if the answer to the only copy that arrives is lost" {
  awaited = each("data", "next")
  expect unflagged_events(lost_ack("retry every 3, tries 2", "data is lost", awaited)) == [
    "data client>server 0-1 lost",
    "client times out 3",
    "data (2) client>server 3-4",
    "ack server>client 4-5 lost",
    "client gives up 6",
    "server times out 14",
    "RST server>client 14-15",
  ]

  two_lost = lost_ack("retry every 3", "data is lost\ncopy 2 of data is lost", awaited)
  expect unflagged_events(two_lost)[4..] == [
    "data (3) client>server 6-7",
    "ack server>client 7-8 lost",
    "client gives up 9",
    "server times out 17",
    "RST server>client 17-18",
  ]
}

test "a wait isn't a timer if a later answer gets through" {
  expect unflagged_events(lost_ack("retry every 3", "data is lost", "data"))[3..] == [
    "ack server>client 4-5 lost",
    "RST server>client 4-5",
    "client times out 6",
    "data (3) client>server 6-7",
    "ack (2) server>client 7-8",
  ]
}

test "a delay starts no timer, above the wait or below" {
  (wait, delay) = ("a waits for ack, timeout 6", "{each("x", "every copy of x")} is delayed by 99")
  expect read("a sends x to b\n{each("{delay}\n{wait}", "\n{wait}\n{delay}")}").mistakes.keys()
    == [2]
}

const late_ack: List<Str> = [
  "client sends data to server, takes 2",
  "server replies with ack, takes 5",
  "client waits for ack, timeout 4",
  "client resends data to server, takes 2, lost",
]

const second_wait = "client waits for ack, timeout 6"

test "a late ack ends the next wait for it, and is then used up" {
  start: List<Text> = [
    "data client>server 0-2",
    "ack server>client 2-7",
    "client times out 4",
    "data client>server 4-5 lost",
  ]

  lines = late_ack + [second_wait, "client sends next to server"]
  expect flags(lines).is_empty() and events(lines) == start + ["next client>server 7-8"]

  longer = late_ack + [second_wait, "client sends next to server, lost", second_wait]
  expect flags(longer).is_empty()
  expect events(longer) == start + ["next client>server 7-8 lost", "client times out 13"]
}

test "a late ack that's already there ends the wait at once" {
  next = "when ack arrives or timeout 6, client sends next to server"
  expect events(late_ack + ["client waits 5", next])[4..] == ["next client>server 9-10"]
}

test "a wait that a late ack ends gives up on nothing else" {
  lines = late_ack + ["dns sends x to client, lost", second_wait, "client sends y to dns"]
  expect flags(lines) == [(6, "client waits for x (line 5), which is lost, with no timeout.")]
}

test "a loss below decides whether an earlier wait ran out" {
  wait = "a waits for ack, timeout 6"
  lines = ["b sends ack to a", wait, "a sends x to b, lost", wait]
  expect last_trigger(lines) == :timeout(6, none)
  expect last_trigger(lines + ["ack is lost"]) == :timeout(6, 0)
}

// If the first ack is lost, the reply goes to b, whose answer then takes the loss over.
test "a loss or a delay that would change which message it names is read in the end" {
  wait = "a waits for ack, timeout 6"
  lines = ["b sends ack to a", wait, "a sends x to b, lost", "c sends y to a", wait]
  mishap = each("ack is lost", "ack is delayed by 6")
  script = read((lines[..] + ["a replies with z", "b answers z with ack", mishap]).join("\n"))
  expect script.steps[4].trigger == :timeout(6, none)
  expect script.mistakes.keys() == [6] and script.mishaps[7].message == 0
}

test "which copies are lost below decides whether an earlier wait ran out" {
  wait = "a waits for ack, timeout 6"
  lines = ["b sends ack to a, retry every 4", wait, "a sends x to b, lost", wait, "ack is lost"]
  expect last_trigger(lines) == :timeout(6, none)
  expect last_trigger(lines + ["copy 2 of ack is lost"]) == :timeout(6, 0)
}

test "a delay decides whether an earlier wait ran out, wherever its line is" {
  wait = "a waits for ack, timeout 6"
  var lines: List<Str> = [
    "b sends ack to a",
    wait,
    "a sends x to b, lost",
    wait,
    "ack is delayed by 3",
  ]
  expect last_trigger(lines) == :timeout(6, none)
  lines.insert(each(1..6), "ack is delayed by 3")
  expect last_trigger(lines) == :timeout(6, 0)
}
