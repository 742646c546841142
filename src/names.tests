// Which words make up a name, and which message a name means.
import ./diagram { Diagram }
import ./helpers { events, flags, last_trigger, unflagged_events }
import ./reader { read }
import ./script { Mishap }
import ./sentence { Fate, WhichCopies }

test "a closing comment isn't part of a name" {
  expect events(["client sends hello to server # first try"]) == ["hello client>server 0-1"]

  lines = [
    `client sends packet #1 to server, takes 2. # the "first, lost`,
    `server replies with "ack # 1" #`,
  ]

  expect events(lines) == ["packet #1 client>server 0-2", "ack # 1 server>client 2-3"]
  expect flags(lines).is_empty() and Diagram.new(lines.join("\n")).columns.size == 2
}

test "a loss applies to the last message above with that name" {
  script = read("a sends x to b\n\na sends x to b\nX is lost\na sends x to b")
  expect script.steps.map(step => step.message?.loses(0) == true) == [false, true, false]
  expect script.mishaps == Map.of_pairs([(3, Mishap { message: 1, which: :first, fate: :lost })])
}

test "'reply' means the last message that's a reply or has that label" {
  expect read("a sends x to b\nb replies with y\na sends z to b\nreply is lost").mishaps[3].message
    == 1
  expect read("a sends reply to b\nb replies with y\nreply is lost").mishaps[2].message == 1
  expect read(
    "a sends x to b\nb replies with y\na sends Reply to b\nreply is lost"
  ).mishaps[3].message == 2
}

test "in a wait or an answer, 'reply' only means a message to that machine" {
  lines = ["a sends x to b", "b replies", "b replies with y", "c sends z to b", "b replies"]
  expect last_trigger(lines + [each("a waits for reply", "a answers reply")]) == :arrivals([2])
}

test "'reply is lost' loses the reply just above it, whatever an earlier one was called" {
  lines = [
    "client sends hello to server",
    "server replies",
    "client sends GET to server",
    "server replies with 200 OK",
    "reply is lost",
  ]

  expect flags(lines).is_empty()
  expect events(lines) == [
    "hello client>server 0-1",
    "reply server>client 1-2",
    "GET client>server 2-3",
    "200 OK server>client 3-4 lost",
  ]
}

test "a whole name that reads like a copy still means its own message" {
  lines = [
    "a sends please retry to b",
    "b replies with copy 2 of please retry",
    "copy 2 of please retry is lost",
  ]

  expect flags(lines).is_empty()
  expect events(lines) == ["please retry a>b 0-1", "copy 2 of please retry b>a 1-2 lost"]
}

const query = "client sends query to DNS"

test "a loss or a delay may name a message that has a verb" {
  (mishap, answer) = each(
    ("DNS answers is lost", "1-2 lost"),
    ("every copy of DNS answers is lost", "1-2 lost"),
    ("DNS answers is delayed by 3", "1-5"),
  )

  expect unflagged_events([query, "DNS replies with DNS answers", mishap])
    == ["query client>DNS 0-1", "DNS answers DNS>client {answer}"]
}

test "a line that ends like a loss is still a reply if it names no message above" {
  expect unflagged_events([query, "DNS answers is lost"])
    == ["query client>DNS 0-1", "reply DNS>client 1-2 lost"]
}

test "a line with a verb isn't a delay if its number is too large" {
  lines = [query, "DNS replies with DNS answers", "DNS answers is delayed by 9223372036854775808"]
  expect events(lines) == ["query client>DNS 0-1", "DNS answers DNS>client 1-2"]
  expect flags(lines) is [(2, why)]
    and why.starts_with("'delayed by 9223372036854775808' is inside a name.")
}

const keywords: [Str] = [
  "b", "3", "sends", "resends", "replies", "answers", "waits", "waits for", "times out", "to a",
  "with", "machines", "at", "when", "arrives", "lost", "is lost", "is delayed by", "tries", "and",
]

test "a loss or a delay finds its message, whatever keywords the name has" {
  name = "{each(keywords)} {each(keywords)}{each("", " x", " 3", " x to a")}"
  (opening, which): (Str, WhichCopies) =
    each(("", :first), ("the copy 2 of ", :numbered(2)), ("every copy of ", :every_copy))
  endings: [(Str, Fate)] = [
    ("is lost", :lost),
    ("Gets LOST. # a, b", :lost),
    ("is DELAYED by 3", :delayed(3)),
  ]
  for (ending, fate) in endings {
    script = read("a sends x to b\nb replies with \"{name}\"\n{opening}{name} {ending}")
    expect script.mishaps.get(2) == Mishap { message: 1, which, fate }
    expect script.steps.size == 2 and script.mistakes.is_empty()
  }
}

test "a line with a verb is an action, unless it has no comma and ends in a message's loss" {
  line = each(
    "b answers, is lost",
    "b answers lost",
    "b answers is lost takes 2",
    `b answers "is lost"`,
    "b replies is lost",
    "takes 2, b answers is lost",
  )

  above =
    `a sends "is lost" to b` + "\na sends \"takes 2 , b answers\" to b\na sends b answers to b"
  script = read("{above}\n{line}\na sends b replies to b")
  expect script.steps.size == 5 and script.mishaps.is_empty()
}

test "a delay or a retry that would vanish into a name is flagged, and isn't drawn" {
  line = each(
    "b replies with nak is delayed by 3",
    "b replies with nak to a delayed by 3",
    "a sends y to b delayed by 3",
    "a sends y delayed by 3 to b",
    "a sends y to b retry every 3",
    "a sends y to b tries 2, retry every 3",
  )

  expect flags(["a sends x to b", line]) is [(1, why)] and why.contains("needs quotes")
  expect events(["a sends x to b", line]) == ["x a>b 0-1"]
  expect Diagram.new("a sends x to b\n{line}").columns.size == 2
}

test "a label may have those words in quotes, or with no number after them" {
  label = each(`"flight is delayed by 3"`, "delayed ack", "3 tries left", "delayed by fog")
  expect unflagged_events(["a sends x to b", "b replies with {label}"])
    == ["x a>b 0-1", "{label.replace("\"", "")} b>a 1-2"]
}
