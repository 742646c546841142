// The columns, what a line waits for without saying so, and that a mistake changes nothing.
import ./helpers { last_trigger }
import ./words { Ticks }

test "machines get columns as they're named, in any case, unless they're listed" {
  expect read("Client sends x to server\nrouter sends y to CLIENT").machines
    == ["Client", "server", "router"]
  expect read("machines a, b, c\nc sends x to a\nd sends y to a").machines == ["a", "b", "c", "d"]
}

test "a reply goes back to the sender of the message that it answers" {
  script = read("a sends x to b\nc sends y to b\na sends x to c\nb answers x\nb replies")
  expect script.steps[3].trigger == :arrivals([0]) and script.steps[3].message?.to == 0
  expect script.steps[4].trigger == :arrivals([1]) and script.steps[4].message?.to == 2
}

test "a plain line waits for the last message to its machine, and the last from its recipient" {
  expect last_trigger(["a sends x to b"]) == :arrivals([])
  expect last_trigger(["a sends x to b", "b sends y to c"]) == :arrivals([0])
  expect last_trigger(["a sends x to b", "a sends x to b", "b sends y to a"]) == :arrivals([1])
  expect last_trigger(["a sends x to b", "c sends y to b", "b sends z to a"]) == :arrivals([0, 1])
  expect last_trigger(["a sends x to b", "c sends y to b", "b sends z to c"]) == :arrivals([1])
}

test "after a wait, a plain line follows from the message that was named" {
  reply = each("b sends y to a", "b replies")
  expect last_trigger(["a sends 1 to b", "a sends 2 to b", "b waits for 1", reply])
    == :arrivals([0])
}

test "after a timeout, a plain line no longer waits, but a reply still does" {
  wait = each("b waits for x, timeout 5", "b times out after 5")
  expect last_trigger(["a sends x to b", wait, "b sends y to a"]) == :arrivals([])
  expect last_trigger(["a sends x to b", wait, "b replies"]) == :arrivals([0])
}

test "a timeout on one machine's message doesn't let an answer to another leave early" {
  lines = ["a sends x to b", "c sends y to b", "b waits for y, timeout 5", "b sends z to a"]
  expect last_trigger(lines) == :arrivals([0])
}

// A Step has no `==`, because of its field for proofs.
fn fields(step: Step) -> (Size, Size, Trigger, Ticks, Message?) {
  (step.line, step.machine, step.trigger, step.pause, step.message)
}

test "a line with a mistake is flagged, and changes nothing" {
  (line, message) = each(
    ("y is lost", "No line above sends y."),
    ("c replies", "No line above sends anything to c."),
    ("a waits for x", "No line above sends x to a."),
    ("when x arrives, c sends y to d", "No line above sends x to c."),
    ("c sends y to C", "c can't send a message to itself."),
    ("machines c, d", "List the machines once, above the lines that use them."),
    ("c sends y to", "Say who it goes to."),
  )

  script = read("a sends x to b\n{line}")
  expect script.mistakes.size == 1 and script.mistakes.get(1) == message
  alone = read("a sends x to b")
  expect script.machines == alone.machines and script.mishaps == alone.mishaps
  expect script.steps.map(step => fields(step)) == alone.steps.map(step => fields(step))
}
