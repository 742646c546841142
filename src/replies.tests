// Which machine a reply goes to.
import ./diagram { Diagram }
import ./helpers { events, flags }
import ./stories { Short }
import ./timeline { CopyId }

const two_locks = "alice sends lock to server\nbob sends lock to server, takes 2"

test "a reply goes to the machine that it names" {
  reply = each(
    "server replies with granted to alice",
    "server replies to alice with granted",
    "server answers lock with granted to alice",
    "server answers alice with granted",
    "server answers with granted to the ALICE",
  )

  expect events([two_locks, reply])
    == ["lock alice>server 0-1", "lock bob>server 0-2", "granted server>alice 1-2"]
  expect flags([two_locks, reply]).is_empty()
}

test "a reply that names a machine still waits for what was fetched" {
  lines = [
    "browser sends GET to proxy",
    "proxy sends fetch to origin, takes 3",
    "origin replies with page to proxy, takes 3",
    "proxy replies to browser with copy",
  ]

  expect events(lines)[2..] == ["page origin>proxy 4-7", "copy proxy>browser 7-8"]
  expect flags(lines).is_empty()
}

test "a closing 'to' stays in the label unless it's outside quotes and before a machine" {
  above = "a sends RTS to b\nb replies with clear to send\nc sends x to a"
  expect events([above]).has("clear to send b>a 1-2")
  expect flags([above, "b replies with no to c"])
    == [(3, "No line above sends anything from c to b.")]
  expect flags([above, `b replies with "no to c"`]).is_empty()
  expect events([above, `b replies with "no to c"`]).has("no to c b>a 1-2")
}

test "a reply that names a machine may leave out its label, and have details" {
  reply =
    each("replies to alice", "answers alice", "answers lock to alice", "replies with to alice")
  expect events([two_locks, "server {reply} after 3 takes 2, lost"])[2]
    == "reply server>alice 4-5 lost"
}

test "a label, a message or a machine may have a 'to' of its own" {
  above = "peer to peer sends go to c to b\nc sends x to b"
  (reply, expected) = each(
    ("b replies with clear to send to c", "clear to send b>c 1-2"),
    ("b replies with ok to peer to peer", "ok b>peer to peer 1-2"),
    (`b replies with "ok to c" to "peer to peer"`, "ok to c b>peer to peer 1-2"),
    ("b answers go to c", "reply b>peer to peer 1-2"),
  )

  expect events([above, reply])[2] == expected
}

test "a reply to a machine answers its last message, whatever was waited for" {
  lines = ["a sends 1 to b", "a sends 2 to b, takes 5", "b waits for 1", "b replies to a"]
  expect events(lines)[2] == "reply b>a 5-6"
}

test "a reply that can't go to the machine that it names is flagged" {
  (reply, flag) = each(
    ("server answers key with no to bob", "No line above sends key from bob to server."),
    ("server replies to server", "No line above sends anything from server to server."),
    ("server replies to carol", "No line above sends carol to server."),
    ("server replies to alice with no to bob", "A reply can't go to both alice and bob."),
  )

  expect flags([two_locks, reply]) is [(2, why)] and why.starts_with(flag)
  expect flags(["a sends x to b, lost", "c sends y to b", "b replies to a"])
    == [(2, "b waits for x (line 1), which is lost, with no timeout.")]
}

// The rest checks the same against a model that works from generated values and parses nothing.

// Any of these may be a machine, a label, both or neither.
type Word = a | b | c | reply

table Verb | before_a_name: Str | alone: Str {
  replies  | "replies to"       | "replies"
  answers  | "answers"          | "answers"
}

// As in "MACHINE answers NAME with LABEL to CLOSING".
data Reply { machine: Word, verb: Verb, name: Word?, label: Word, closing: Word?, is_quoted: Bool }

type Line = send(from: Word, label: Word, to: Word, takes: Short) | reply(Reply)

data Sent { from: Word, to: Word, label: Text, answered: Size? = none }

fn Reply.whole_label(self) -> Text {
  if @closing is some(word) { "{@label.name} to {word.name}" } else { @label.name }
}

fn Line.text(self) -> Text {
  match self {
    :send(from, label, to, takes) => "{from.name} sends {label.name} to {to.name}, takes {takes}"
    :reply(reply) => {
      verb = reply.verb
      head = if reply.name is some(name) { "{verb.before_a_name} {name.name}" } else { verb.alone }
      quote = if reply.is_quoted { "\"" } else { "" }
      "{reply.machine.name} {head} with {quote}{reply.whole_label()}{quote}"
    }
  }
}

fn Sent.has_name(self, name: Word) -> Bool {
  @label == name.name or (name is :reply and @answered is not none)
}

// Returns none if the reply should be flagged.
fn expected_reply(reply: Reply, above: [Sent], machines: [Word]) -> Sent? {
  var label = reply.whole_label(), recipients = List<Word>(), message: Word? = none
  if reply.closing is some(word) and machines.has(word) and not reply.is_quoted {
    label = reply.label.name
    recipients.push(word)
  }

  if reply.name is some(name) {
    if above.any(sent => sent.to == reply.machine and sent.has_name(name)) {
      message = name
    } else {
      recipients.push(name)
    }
  }

  answered = try above.find_last_where(sent => {
    sent.to == reply.machine
      and recipients.all(recipient => recipient == sent.from)
      and (if message is some(name) { sent.has_name(name) } else { true })
  })

  Sent { from: reply.machine, to: above[answered].from, label, answered }
}

test "a reply goes to the machine that it names, after that machine's message, or is flagged" (
  listed: Word,
  lines: [Line; 24],
) {
  diagram = Diagram.new("machines {listed.name}\n{lines.map(line => line.text()).join("\n")}")
  var above = List<Sent>(), machines: List<Word> = [listed]
  for at, line in lines {
    expected: Sent? = match line {
      :send(from, label, to, _) => if from == to {
        none
      } else {
        Sent { from, to, label: label.name }
      }
      :reply(reply) => expected_reply(reply, above, machines)
    }

    expect diagram.flags.has(at + 1) == (expected is none)
    sent = expected else continue
    arrow = diagram.arrows[CopyId { step: above.size }]
    expect diagram.script.machines[arrow.to] == sent.to.name
    expect diagram.captions[arrow.first_row].text == sent.label
    if sent.answered is some(answered) {
      expect diagram.script.steps[above.size].trigger is :arrivals([first, ..])
        and first == answered
      expect diagram.arrows[CopyId { step: answered }].last_row < arrow.first_row
    }

    machines += [sent.from, sent.to]
    above.push(sent)
  }
}
