import ./stories { Machine, Name, Opening }

fn action(line: Str) -> Action {
  :action(parsed) = parse(line) else panic("not an action")
  parsed
}

fn mishap(line: Str) -> (Text, CopiesOf?, Fate) {
  named = parse_mishap(line) else panic("not a loss or a delay")
  (named.name, named.copies_of, named.fate)
}

fn mistake(line: Str) -> Text {
  _ = parse(line) catch e { return e.message }
  panic("it was accepted")
}

expect parse(each("", " \t", "# client sends \"", ".")) == :blank
expect parse(each("\u{a0}# a sends x to b", "\u{3000}# a note")) == :blank
expect mishap(each("reply is lost", "The reply gets lost.")) == ("reply", none, :lost)
expect mishap("timeout at noon is lost") == ("timeout at noon", none, :lost)

test "a loss may be of one copy or of all, and keeps its whole name too" {
  expect mishap(each("copy 2 of data is lost", `The copy 2 of "data" gets lost.`))
    == ("copy 2 of data", CopiesOf { which: :numbered(2), name: "data" }, :lost)
  expect mishap("Every copy of the copy 2 of x is lost")
    == (
      "Every copy of the copy 2 of x",
      CopiesOf { which: :every_copy, name: "copy 2 of x" },
      :lost,
    )

  name = each(`"copy 2 of x"`, `copy "2" of x`, "copy 2 of", "copy two of x", "part 2 of x", "copy")
  expect mishap("{name} is lost") is (_, none, :lost)
}

expect mishap(each("ack is delayed by 3", "The ack IS Delayed BY 03. # a queue"))
  == ("ack", none, :delayed(3))

test "a delay names its message just as a loss does" (ticks: Ticks) {
  opening = each("", "the ", "copy 2 of ", "every copy of the ", "copy 0 of ", "machines ")
  name =
    opening + each("x", `"x, y"`, "x, y", "x is delayed by 3", "x is lost", "no answers", "at 1")
  expect parse_mishap("{name} is delayed by {ticks}")
    == parse_mishap("{name} is lost").map(loss => NamedMishap { ..loss, fate: :delayed(ticks) })

  (loss_flag, delay_flag) = (reading("{name} is lost").1, reading("{name} is delayed by {ticks}").1)
  if loss_flag.starts_with("No line above") or delay_flag.starts_with("No line above") {
    expect delay_flag == loss_flag
  }
}

test "a loss or a delay with no verb and no message above is flagged with its whole name" {
  (written, name) = each(
    ("The reply", "reply"),
    ("timeout at noon", "timeout at noon"),
    (`The copy 2 of "data"`, "copy 2 of data"),
    ("Every copy of the copy 2 of x", "Every copy of the copy 2 of x"),
    ("flight is delayed by 3", "flight is delayed by 3"),
    ("b retry every 3", "b retry every 3"),
  )

  ending = each("is lost", "gets lost.", "IS Delayed BY 03. # a queue")
  expect mistake("{written} {ending}") == "No line above sends {name}."
}

test "a mistake in a delay says what to write" {
  expect mistake("x is delayed{each("", " 3", " by", " by -1", " by 1.5", ` by "3"`)}")
    == "'is delayed by' needs a whole number, as in 'is delayed by 3'."
  expect mistake("x is delayed by 3 ticks").starts_with("A delay ends with its number")
  expect mistake("x is delayed by 9223372036854775808").ends_with("is too large a number.")
}

test "on a line that sends nothing, a name may have a whole delay or retry" {
  name = each("flight is delayed", "flight is delayed by 3", "b retry every 3", "b tries 2")
  expect parse("machines {name}") == :machines([name])
  expect mishap("{name} is lost") == (name, none, :lost)
  expect action("{name} waits for {name}")
    == Action { machine: name, start: :arrival(name), deed: :wait }
}

test "with no number, a delay's words are part of a name on a line that sends" {
  name = each("flight is delayed", "flight is delayed by fog")
  expect action("when {name} arrives{each(",", "")} a sends x to b").start == :arrival(name)
  expect action("{name} sends {name} to {name}")
    == Action { machine: name, deed: :send(name, Packet { label: name }) }
  expect action("takes 1, b replies with {name}").deed == :reply(none, Packet { label: name }, [])
}

expect parse(each("machines a, web server, c", "Machines: a, web server and c"))
  == :machines(["a", "web server", "c"])

test "a send can be worded in several ways" {
  line = each(
    "client sends hello to server, takes 3",
    "client sends hello to server takes 3",
    "Then the client resends hello to the server, and takes 3.",
    `"client" SENDS "hello" TO server ,takes 3`,
  )

  expect action(line)
    == Action { machine: "client", deed: :send("server", Packet { label: "hello", takes: 3 }) }
}

test "a label may have several words, and any text in quotes" {
  expect action("a sends request to send to b").deed
    == :send("b", Packet { label: "request to send" })
  expect action("a sends go to bed after tea to b when x arrives").deed
    == :send("b", Packet { label: "go to bed after tea" })
  expect action(`a sends "seq=1, ack=2" to b but is lost`).deed
    == :send("b", Packet { label: "seq=1, ack=2", is_lost: true })
  expect action("a sends packet #1 to b, lost").deed
    == :send("b", Packet { label: "packet #1", is_lost: true })
}

test "a reply may leave out its label or what it answers" {
  expect action("b replies, takes 2").deed == :reply(none, Packet { label: "reply", takes: 2 }, [])
  expect action(each("b replies with 200 OK", "b replies 200 OK", "b answers with 200 OK")).deed
    == :reply(none, Packet { label: "200 OK" }, [])
  expect action(each("b answers ping with pong", "b replies to ping with pong")).deed
    == :reply("ping", Packet { label: "pong" }, [])
  expect action("b answers ping after 2")
    == Action { machine: "b", pause: 2, deed: :reply("ping", Packet { label: "reply" }, []) }
}

test "a line can say when it starts, at either end" {
  expect action(
    each("at 4, a sends x to b", "at time 4 a sends x to b", "a sends x to b at 4")
  ).start == :at(4)
  expect action(each("meanwhile a sends x to b", "a sends x to b, meanwhile")).start == :meanwhile
  expect action(each("when y arrives, a sends x to b", "a sends x to b after y arrives")).start
    == :arrival("y")
  expect action("when y arrives or timeout 8, a sends x to b").start == :timeout(8, "y")
  expect action("after timeout 8, a sends x to b").start == :timeout(8, none)
}

test "a retry's phrases may come in any order with the other closing ones" {
  line = each(
    "a sends x to b, takes 2, retry every 6, tries 99",
    "a resends x to b, Tries 99, takes 2, and retry every 6.",
    "takes 2, a sends x to b, retry every 6, tries 99 # at most",
  )

  retry = Retry { interval: 6, tries: 99 }
  expect action(line).deed == :send("b", Packet { label: "x", takes: 2, retry })
  expect action("a sends x to b, retry every 1").deed
    == :send("b", Packet { label: "x", retry: Retry { interval: 1, tries: 3 } })
}

test "with no number, a retry's words are part of a name, unless they follow a closing comma" {
  name = each("tries", "tries two", "retry every day")
  expect action("at 1, {name} sends {name} to b {name}")
    == Action { machine: name, start: :at(1), deed: :send("b {name}", Packet { label: name }) }
}

// Each place for a name on a line that sends or replies.
const name_places: [Str] = [
  "NAME sends x to b",
  "at 1, NAME resends x to b",
  "a sends NAME to b",
  "a sends x to NAME",
  "a sends x to NAME takes 2, retry every 4, tries 5",
  "when NAME arrives, a sends x to b",
  "a sends x to b after NAME arrives or timeout 4",
  "NAME replies",
  "b replies NAME",
  "b replies with NAME is lost",
  "b replies with NAME to a",
  "b replies with x to NAME",
  "b replies to NAME with x",
  "b answers NAME",
]

const name_words: [Str] = [
  "x",
  "delayed",
  "BY",
  "Retry every",
  "tries",
  `"tries"`,
  "3",
  `"3"`,
  "2.5",
]

test "a name on a line that sends is a mistake just when it has a whole delay or retry" {
  name = "{each(name_words)} {each(name_words)} {each(name_words)}"
  has_phrase = ["delayed BY 3", "Retry every 3", "tries 3"].any(phrase => name.contains(phrase))
  for place in name_places {
    why = reading(place.replace("NAME", name)).1
    expect if has_phrase { why.ends_with("needs quotes.") } else { why.is_empty() }
    expect parse(place.replace("NAME", "\"{name.replace("\"", "")}\"")) is :action(_)
  }
}

test "a delay or a retry in a name is told what to write, however large its number" {
  phrase = "{each("delayed by", "retry every", "tries")} {each("0", "99999999999999999999")}"
  expect mistake("a sends x to b {phrase}{each("", ".", ", tries 2")}")
    == "'{phrase}' is inside a name. A delay needs its own line, a retry needs its comma, "
      + "and a name with those words needs quotes."
}

test "a mistake in a retry says what to write" {
  (ending, start) = each(
    ("retry every 0", "'retry every' needs at least 1"),
    ("retry every", "'retry every' needs a whole number"),
    ("tries 2", "'tries' goes with 'retry every'"),
    ("retry every 3, tries 0", "'tries' needs a number from 1 to 99"),
    ("retry every 3, tries 100", "'tries' needs a number from 1 to 99"),
    ("retry every 3, retry every 3", "A line can have only one 'retry every'"),
    ("tries 2, retry every 3, tries 2", "A line can have only one 'tries'"),
    ("retry every 3 tries 2", "'tries 2' isn't understood here"),
  )

  expect mistake("a sends x to b, {ending}").starts_with(start)
  line = "{each("b replies", "b waits 2")}, {each("tries 2", "retry every 3")}"
  expect mistake(line).starts_with("Only a line with 'sends'")
}

test "a machine can wait without sending" {
  expect action("a waits for y") == Action { machine: "a", start: :arrival("y"), deed: :wait }
  expect action("a waits 2") == Action { machine: "a", pause: 2, deed: :wait }
  expect action(each("a waits for y, timeout 8", "a waits for y or times out after 8")).start
    == :timeout(8, "y")
  expect action(each("a times out after 8", "a waits for timeout 8")).start == :timeout(8, none)
}

test "with no comma, a detail isn't taken for part of a name" {
  (without_comma, with_comma) = each(
    ("a sends x to b gets lost", "a sends x to b, gets lost"),
    ("b replies with ack gets lost", "b replies with ack, gets lost"),
    ("a sends x to b then takes 3", "a sends x to b, then takes 3"),
    ("b sends y to a after 2 when x arrives", "b sends y to a after 2, when x arrives"),
    ("after 2 b sends y to a when x arrives", "after 2, b sends y to a when x arrives"),
    ("b sends y to a when go to c arrives", "b sends y to a, when go to c arrives"),
  )

  expect action(without_comma) == action(with_comma)
}

type Verb = sends(to: Machine, Opening) | replies | answers(Name)

// The proofs start from what `parse` returns, so this writes an action out and reads it back.
test "a sentence's details can come in any order, at either end" (
  machine: Machine,
  verb: Verb,
  label: Name,
  takes: Ticks?,
  pause: Ticks?,
  is_lost: Bool,
  places: [u8; 5],
) {
  packet = Packet { label: label.text, takes: takes else 1, is_lost }
  (main_clause, deed): (Text, Deed) = match verb {
    :sends(to, _) => ("sends {label.text} to {to.text}", :send(to.text, packet))
    :replies => ("replies with {label.text}", :reply(none, packet, []))
    :answers(name) => ("answers {name.text} with {label.text}", :reply(name.text, packet, []))
  }

  var clauses: List<Text> = ["{machine.text} {main_clause}"], start: Start = :unstated
  if takes is some(ticks) { clauses.push("takes {ticks}") }
  if pause is some(ticks) { clauses.push("after {ticks}") }
  if is_lost { clauses.push("lost") }
  if verb is :sends(_, opening) and opening is not :plain {
    clauses.push(opening.text().trim_chars(ascii_set(", ")))
    start = start_of(opening)
  }

  for at in 1..clauses.size { clauses.swap(at, Int(places[at]) % (at + 1)) }
  expect action(clauses.join(", "))
    == Action { machine: machine.text, start, pause: pause else 0, deed }
}

const separators: [Str] = [" ", " and ", " but ", " or ", " then ", ", then "]
const awkward_names: [Str] = ["ack", "2", "200 OK", "request to send"]

// NAME stands for the name of a message.
const main_clauses: [Str] = [
  "a sends NAME to web server",
  "a replies",
  "a replies with NAME",
  "a answers NAME",
  "a waits for NAME",
]

// Each row has the ways to word one detail.
const wordings: [[Str]] = [
  ["takes 3"],
  ["after 2"],
  ["lost", "is lost", "gets lost"],
  ["meanwhile", "at 4", "at time 4", "when NAME arrives", "after NAME arrives", "after timeout 8"],
  ["timeout 8", "timeout of 8", "timeout after 8", "times out after 8"],
]

test "a sentence means the same without its commas, however its details are worded" (
  choices: [(u8, u8, u8); 5],
) {
  name = each(awkward_names)
  var with_commas = each(main_clauses).replace("NAME", name)
  var without = copy with_commas
  for at, (wording, joiner, place) in choices {
    if place % 3 == 0 { continue }
    detail = wordings[at][Int(wording) % wordings[at].size].replace("NAME", name)
    separator = separators[Int(joiner) % separators.size]
    (with_commas, without) = if place % 3 == 1 {
      ("{with_commas}, {detail}", "{without}{separator}{detail}")
    } else {
      ("{detail}, {with_commas}", "{detail}{separator}{without}")
    }

    // Not every detail suits every verb, or the others.
    expected = parse(with_commas) catch _ { return }
    expect parse(without) == expected
  }
}

// Returns the mistake's message if the line has one.
fn reading(line: Str) -> (Sentence, Text) {
  (parse(line) catch e { return (:blank, e.message) }, "")
}

test "a line means the same with any comment after it" (line: stories.Line, note: Str) {
  bare = each(stories.text([line]), "machines a, b", "a sends x to", "") + each("", ".")
  (before, after) = each((" ", " "), ("\t", "\t"), ("  \u{a0}", "\u{3000}"))
  expect reading("{bare}{before}#{after}{note}") == reading(bare)
  expect reading("{bare}{before}#") == reading(bare)
}

test "any other # is part of a name, even with a comment after it" {
  name = each("#1", "packet #1", "C# code", "a#b", "a ## b", `5" #2`, `"a # b"`, `"#"`, `"a #"`)
  label = name.trim_chars(ascii_set("\""))
  expect action("a sends {name} to {name}{each("", ` # "`, " # a # b")}").deed
    == :send(label, Packet { label })
}

fn start_of(opening: Opening) -> Start {
  match opening {
    :plain => :unstated
    :meanwhile => :meanwhile
    :at(time) => :at(time)
    :on_arrival(name) => :arrival(name.text)
    :on_arrival_or_timeout(name, limit) => :timeout(limit, name.text)
    :after_timeout(limit) => :timeout(limit, none)
  }
}

test "a mistake says what to write" {
  expect mistake("hello there").starts_with("Write a sentence")
  expect mistake("a sends x").starts_with("Say what goes where")
  expect mistake("a sends x to") == "Say who it goes to."
  expect mistake("a sends x to b takes 2.5") == "'takes' needs a whole number, as in 'takes 3'."
  expect mistake("a sends x to b, takes 1, takes 2") == "A line can have only one 'takes'."
  expect mistake("a sends x to b, slowly").starts_with("'slowly' isn't understood")
  expect mistake("a sends x to b, timeout 8").starts_with("A timeout goes on a wait")
  expect mistake("at 1, when y arrives, a sends x to b").starts_with("Use only one")
  expect mistake("a waits for y, takes 3").starts_with("Only a message")
  expect mistake("machines a,").starts_with("List them")
}

test "nothing lets a reply start without its message" {
  start = each("at 0", "meanwhile", "after timeout 1", "when y arrives or timeout 1")
  expect mistake("{start}, b answers x with y").starts_with("A reply leaves when")
}

const vocabulary: [Str] = [
  "a", "b", "3", ",", "\"", "the", "sends", "to", "replies", "answers", "with", "waits", "for",
  "times out", "after", "at", "when", "arrives", "timeout", "takes", "is", "lost", "or", "machines",
  "retry every", "tries", "copy", "every", "of", "is delayed", "by",
]

test "no stray keyword gives a machine or a message an empty name" {
  var parts = ["a", "sends", "x", "to", "b", ""]
  parts[each(0..6)] = each(vocabulary)
  parts[each(0..6)] = each(",", "the", "to", "")
  parsed = parse(parts.join(" ")) catch _ { return }
  if parsed is :action(found) {
    expect not found.machine.is_empty()
    if found.deed is :send(to, packet) { expect not to.is_empty() and not packet.label.is_empty() }
  }
}

test "any run of keywords is a sentence or a mistake" (choices: List<u8>) {
  line = choices.map(choice => vocabulary[Int(choice) % vocabulary.size]).join(" ")
  _ = parse(line) catch _ { :blank }
  _ = parse_mishap(line) catch _ { none }
}

test "any text is a sentence or a mistake" (line: Str) {
  _ = parse(line) catch _ { :blank }
  _ = parse_mishap(line) catch _ { none }
}
