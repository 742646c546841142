// Checks where replies go, against a model that works from generated values and parses nothing.
import ./diagram { Diagram }
import ./stories { Short }
import ./timeline { CopyId }

// Any of these may be a machine, a label, both or neither.
type Word = a | b | c | reply

table Verb | before_a_name: Str | alone: Str {
  replies  | "replies to"       | "replies"
  answers  | "answers"          | "answers"
}

// As in "MACHINE answers NAME with LABEL to CLOSING".
data Reply { machine: Word, verb: Verb, name: Word?, label: Word, closing: Word?, is_quoted: Bool }

type Line = send(from: Word, label: Word, to: Word, takes: Short) | reply(Reply)

data Sent { from: Word, to: Word, label: Text, answered: Size? = none }

fn Reply.whole_label(self) -> Text {
  if @closing is some(word) { "{@label.name} to {word.name}" } else { @label.name }
}

fn Line.text(self) -> Text {
  match self {
    :send(from, label, to, takes) => "{from.name} sends {label.name} to {to.name}, takes {takes}"
    :reply(reply) => {
      verb = reply.verb
      head = if reply.name is some(name) { "{verb.before_a_name} {name.name}" } else { verb.alone }
      quote = if reply.is_quoted { "\"" } else { "" }
      "{reply.machine.name} {head} with {quote}{reply.whole_label()}{quote}"
    }
  }
}

fn Sent.has_name(self, name: Word) -> Bool {
  @label == name.name or (name is :reply and @answered is not none)
}

// Returns none if the reply should be flagged.
fn expected_reply(reply: Reply, above: [Sent], machines: [Word]) -> Sent? {
  var label = reply.whole_label(), recipients = List<Word>(), message: Word? = none
  if reply.closing is some(word) and machines.has(word) and not reply.is_quoted {
    label = reply.label.name
    recipients.push(word)
  }

  if reply.name is some(name) {
    if above.any(sent => sent.to == reply.machine and sent.has_name(name)) {
      message = name
    } else {
      recipients.push(name)
    }
  }

  answered = try above.find_last_where(sent => {
    sent.to == reply.machine
      and recipients.all(recipient => recipient == sent.from)
      and (if message is some(name) { sent.has_name(name) } else { true })
  })

  Sent { from: reply.machine, to: above[answered].from, label, answered }
}

test "a reply goes to the machine that it names, after that machine's message, or is flagged" (
  listed: Word,
  lines: [Line; 24],
) {
  diagram = Diagram.new("machines {listed.name}\n{lines.map(line => line.text()).join("\n")}")
  var above = List<Sent>(), machines: List<Word> = [listed]
  for at, line in lines {
    expected: Sent? = match line {
      :send(from, label, to, _) => if from == to {
        none
      } else {
        Sent { from, to, label: label.name }
      }
      :reply(reply) => expected_reply(reply, above, machines)
    }

    expect diagram.flags.has(at + 1) == (expected is none)
    sent = expected else continue
    arrow = diagram.arrows[CopyId { step: above.size }]
    expect diagram.script.machines[arrow.to] == sent.to.name
    expect diagram.captions[arrow.first_row].text == sent.label
    if sent.answered is some(answered) {
      expect diagram.script.steps[above.size].trigger is :arrivals([first, ..])
        and first == answered
      expect diagram.arrows[CopyId { step: answered }].last_row < arrow.first_row
    }

    machines += [sent.from, sent.to]
    above.push(sent)
  }
}
