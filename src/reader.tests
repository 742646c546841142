import ./sentence { Fate }
import ./words { Ticks }

fn last_trigger(lines: [Str]) -> Trigger {
  script = read(lines.join("\n"))
  expect script.mistakes.is_empty()
  script.steps[script.steps.size - 1].trigger
}

test "machines get columns as they're named, in any case, unless they're listed" {
  expect read("Client sends x to server\nrouter sends y to CLIENT").machines
    == ["Client", "server", "router"]
  expect read("machines a, b, c\nc sends x to a\nd sends y to a").machines == ["a", "b", "c", "d"]
}

test "a loss applies to the last message above with that name" {
  script = read("a sends x to b\n\na sends x to b\nX is lost\na sends x to b")
  expect script.steps.map(step => step.message?.loses(0) == true) == [false, true, false]
  expect script.mishaps == Map.of_pairs([(3, Mishap { message: 1, which: :first, fate: :lost })])
}

const keywords: [Str] = [
  "b", "3", "sends", "resends", "replies", "answers", "waits", "waits for", "times out", "to a",
  "with", "machines", "at", "when", "arrives", "lost", "is lost", "is delayed by", "tries", "and",
]

test "a loss or a delay finds its message, whatever keywords the name has" {
  name = "{each(keywords)} {each(keywords)}{each("", " x", " 3", " x to a")}"
  (opening, which): (Str, WhichCopies) =
    each(("", :first), ("the copy 2 of ", :numbered(2)), ("every copy of ", :every_copy))
  endings: [(Str, Fate)] = [
    ("is lost", :lost),
    ("Gets LOST. # a, b", :lost),
    ("is DELAYED by 3", :delayed(3)),
  ]
  for (ending, fate) in endings {
    script = read("a sends x to b\nb replies with \"{name}\"\n{opening}{name} {ending}")
    expect script.mishaps.get(2) == Mishap { message: 1, which, fate }
    expect script.steps.size == 2 and script.mistakes.is_empty()
  }
}

test "a line with a verb is an action, unless it has no comma and ends in a message's loss" {
  line = each(
    "b answers, is lost",
    "b answers lost",
    "b answers is lost takes 2",
    `b answers "is lost"`,
    "b replies is lost",
    "takes 2, b answers is lost",
  )

  above =
    `a sends "is lost" to b` + "\na sends \"takes 2 , b answers\" to b\na sends b answers to b"
  script = read("{above}\n{line}\na sends b replies to b")
  expect script.steps.size == 5 and script.mishaps.is_empty()
}

test "'reply' means the last message that's a reply or has that label" {
  expect read("a sends x to b\nb replies with y\na sends z to b\nreply is lost").mishaps[3].message
    == 1
  expect read("a sends reply to b\nb replies with y\nreply is lost").mishaps[2].message == 1
  expect read(
    "a sends x to b\nb replies with y\na sends Reply to b\nreply is lost"
  ).mishaps[3].message == 2
}

test "in a wait or an answer, 'reply' only means a message to that machine" {
  lines = ["a sends x to b", "b replies", "b replies with y", "c sends z to b", "b replies"]
  expect last_trigger(lines + [each("a waits for reply", "a answers reply")]) == :arrivals([2])
}

test "a reply goes back to the sender of the message that it answers" {
  script = read("a sends x to b\nc sends y to b\na sends x to c\nb answers x\nb replies")
  expect script.steps[3].trigger == :arrivals([0]) and script.steps[3].message?.to == 0
  expect script.steps[4].trigger == :arrivals([1]) and script.steps[4].message?.to == 2
}

test "a plain line waits for the last message to its machine, and the last from its recipient" {
  expect last_trigger(["a sends x to b"]) == :arrivals([])
  expect last_trigger(["a sends x to b", "b sends y to c"]) == :arrivals([0])
  expect last_trigger(["a sends x to b", "a sends x to b", "b sends y to a"]) == :arrivals([1])
  expect last_trigger(["a sends x to b", "c sends y to b", "b sends z to a"]) == :arrivals([0, 1])
  expect last_trigger(["a sends x to b", "c sends y to b", "b sends z to c"]) == :arrivals([1])
}

test "after a wait, a plain line follows from the message that was named" {
  reply = each("b sends y to a", "b replies")
  expect last_trigger(["a sends 1 to b", "a sends 2 to b", "b waits for 1", reply])
    == :arrivals([0])
}

test "after a timeout, a plain line no longer waits, but a reply still does" {
  wait = each("b waits for x, timeout 5", "b times out after 5")
  expect last_trigger(["a sends x to b", wait, "b sends y to a"]) == :arrivals([])
  expect last_trigger(["a sends x to b", wait, "b replies"]) == :arrivals([0])
}

test "a timeout on one machine's message doesn't let an answer to another leave early" {
  lines = ["a sends x to b", "c sends y to b", "b waits for y, timeout 5", "b sends z to a"]
  expect last_trigger(lines) == :arrivals([0])
}

const resend = "when ack arrives or timeout 6, a resends x to b"

test "a loss below a wait counts, even for a message that an earlier timer sent" {
  lines = ["a sends w to b", resend, "a waits for ack, timeout 7", "w is lost", "x is lost"]
  expect last_trigger(lines) == :timeout(7, none)
}

test "a loss that passes over a flagged line counts for a wait above" {
  script = read("a sends x to b\na waits for ack, timeout 7\na sends y to b\n{resend}\nx is lost")
  expect script.mistakes.keys() == [3] and script.steps[1].trigger == :timeout(7, none)
}

test "a timer can't be set off by the loss of a message that it leads to" {
  direct = read("a sends x to b\n{resend}\nx is lost")
  expect direct.mistakes.keys() == [1] and direct.mishaps[2].message == 0

  ask = "when ack arrives or timeout 6, a sends y to c"
  indirect = read("a sends x to b\n{ask}\nc replies with x\nx is lost")
  expect indirect.mistakes.keys() == [1, 2] and indirect.mishaps[3].message == 0
}

test "a line that goes without its timer is told to move the loss, and that mends it" {
  sends = "c sends w to b\na sends x to b"
  other = "when ack arrives or timeout 6, c sends y to d"
  flagged = read("{sends}\n{other}\n{resend}\nx is lost").mistakes
  expect flagged.keys() == [2, 3] and flagged.all((_, why) => why.contains("Move the loss above"))
  expect read("{sends}\nx is lost\n{other}\n{resend}").mistakes.is_empty()
}

test "a loss that a resend would take over still starts the other timers" {
  wait = "a waits for ack, timeout 7"
  unsent = read("a sends x to b\n{wait}\n{resend}\nx is lost")
  expect unsent.mistakes.keys() == [2] and unsent.steps[1].trigger == :timeout(7, none)

  // The wait mustn't quietly settle for the first round's ack.
  other_resend = "when done arrives or timeout 6, a resends x to b"
  stale =
    read("a sends w to b\nb replies with ack\na sends x to b\n{wait}\n{other_resend}\nx is lost")
  expect stale.mistakes.keys() == [4] and stale.steps[3].trigger == :timeout(7, none)
}

test "such a loss starts the timer of a line that would send even without it" {
  again = "when ack arrives or timeout 7, a sends y to b"
  other_resend = "when done arrives or timeout 6, c resends x to b"
  lines = [
    "a sends w to b",
    "b replies with ack",
    "a sends v to b",
    "c sends x to b",
    again,
    other_resend,
  ]
  script = read("{lines.join("\n")}\nx is lost")
  expect script.mistakes.keys() == [5] and script.steps[4].trigger == :timeout(7, none)
}

test "timers that would take over each other's losses are flagged" {
  ask = "when done arrives or timeout 6, a sends y to c"
  other_ask = "when done arrives or timeout 6, c sends x to a"
  script = read("a sends x to b\n{ask}\nc sends y to b\n{other_ask}\nx is lost\n{ask}\ny is lost")
  expect script.mistakes.keys() == [1, 3] and script.steps[2].trigger == :timeout(6, none)
}

test "losing an earlier message doesn't hide the loss of a later one" {
  lines = ["a sends w to b", "a sends x to b, lost", "w is lost", "a waits for ack, timeout 7"]
  expect last_trigger(lines) == :timeout(7, none)
}

// A Step has no `==`, because of its field for proofs.
fn fields(step: Step) -> (Size, Size, Trigger, Ticks, Message?) {
  (step.line, step.machine, step.trigger, step.pause, step.message)
}

test "a line with a mistake is flagged, and changes nothing" {
  (line, message) = each(
    ("y is lost", "No line above sends y."),
    ("c replies", "No line above sends anything to c."),
    ("a waits for x", "No line above sends x to a."),
    ("when x arrives, c sends y to d", "No line above sends x to c."),
    ("c sends y to C", "c can't send a message to itself."),
    ("machines c, d", "List the machines once, above the lines that use them."),
    ("c sends y to", "Say who it goes to."),
  )

  script = read("a sends x to b\n{line}")
  expect script.mistakes.size == 1 and script.mistakes.get(1) == message
  alone = read("a sends x to b")
  expect script.machines == alone.machines and script.mishaps == alone.mishaps
  expect script.steps.map(step => fields(step)) == alone.steps.map(step => fields(step))
}

test "a loss below decides whether an earlier wait ran out" {
  wait = "a waits for ack, timeout 6"
  lines = ["b sends ack to a", wait, "a sends x to b, lost", wait]
  expect last_trigger(lines) == :timeout(6, none)
  expect last_trigger(lines + ["ack is lost"]) == :timeout(6, 0)
}

// If the first ack is lost, the reply goes to b, whose answer then takes the loss over.
test "a loss or a delay that would change which message it names is read in the end" {
  wait = "a waits for ack, timeout 6"
  lines = ["b sends ack to a", wait, "a sends x to b, lost", "c sends y to a", wait]
  mishap = each("ack is lost", "ack is delayed by 6")
  script = read((lines[..] + ["a replies with z", "b answers z with ack", mishap]).join("\n"))
  expect script.steps[4].trigger == :timeout(6, none)
  expect script.mistakes.keys() == [6] and script.mishaps[7].message == 0
}

// This is the second exception to the rule in NOTES.md on where a loss is written.
test "a loss starts no timer that would turn a reply toward a message that takes it over" {
  above = "b sends x to c\na sends y to c\nc answers x with z"
  below = "c waits for x, timeout 6\nc replies\na replies with z"
  script = read("{above}\n{below}\nz is lost")
  expect script.steps[3].trigger == :timeout(6, 0)
  expect script.mistakes.keys() == [5] and script.mishaps[6].message == 2
  expect read("{above}, lost\n{below}").steps[3].trigger == :timeout(6, none)
}

test "the loss of a copy that never leaves starts no timer" {
  (send, wait) = ("a sends x to b", "a waits for ack, timeout 6")
  expect last_trigger([send, wait, "{each("copy 1", "every copy")} of x is lost"])
    == :timeout(6, none)
  expect read("{send}\ncopy 2 of x is lost\n{wait}\ncopy 3 of x is lost").mistakes.keys() == [2]
}

test "a retried message only starts a timer if all its copies are lost, above the wait or below" {
  (send, wait) = ("a sends x to b, retry every 2, tries 2", "a waits for ack, timeout 6")
  (one, other) = ("x is lost", "copy 2 of x is lost")
  all_lost =
    each("{one}\n{other}\n{wait}", "{one}\n{wait}\n{other}", "{wait}\nevery copy of x is lost")
  expect last_trigger([send, all_lost]) == :timeout(6, none)
  expect read("{send}\n{each("{one}\n{wait}", "\n{wait}\n{other}")}").mistakes.keys() == [2]
}

test "which copies are lost below decides whether an earlier wait ran out" {
  wait = "a waits for ack, timeout 6"
  lines = ["b sends ack to a, retry every 4", wait, "a sends x to b, lost", wait, "ack is lost"]
  expect last_trigger(lines) == :timeout(6, none)
  expect last_trigger(lines + ["copy 2 of ack is lost"]) == :timeout(6, 0)
}

test "an answer counts as lost for a timer once no copy is left to answer" {
  start = "a sends x to b, retry every 4, tries 2\nb replies with y\ny is lost"
  (wait, loss) = ("b waits for z, timeout 6", "copy 2 of x is lost")
  expect read("{start}\n{wait}").mistakes.keys() == [3]
  expect last_trigger([start, each("{loss}\n{wait}", "{wait}\n{loss}")]) == :timeout(6, none)
}

test "a delay starts no timer, above the wait or below" {
  (wait, delay) = ("a waits for ack, timeout 6", "{each("x", "every copy of x")} is delayed by 99")
  expect read("a sends x to b\n{each("{delay}\n{wait}", "\n{wait}\n{delay}")}").mistakes.keys()
    == [2]
}

test "a delay decides whether an earlier wait ran out, wherever its line is" {
  wait = "a waits for ack, timeout 6"
  var lines: List<Str> = [
    "b sends ack to a",
    wait,
    "a sends x to b, lost",
    wait,
    "ack is delayed by 3",
  ]
  expect last_trigger(lines) == :timeout(6, none)
  lines.insert(each(1..6), "ack is delayed by 3")
  expect last_trigger(lines) == :timeout(6, 0)
}
