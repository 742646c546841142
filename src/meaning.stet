// What it means for a script to say what its sentences do. Only claims use this. It follows
// README.md's words, and looks back over the steps above instead of keeping track as the reader
// does.
import unicode
import ./script { Delay, Mishap, Script, Step }
import ./sentence { NamedMishap, WhichCopies, Wording }

pub spec fn is_reading_of(script: Script, lines: [Str]) -> Bool {
  has_the_lines(script, lines)
    and every step in script.steps { has_its_details(script.machines, step) }
    and every index, step in script.steps { waits_as_it_says(script.steps[..index], step) }
    and has_the_mishaps(script.steps, script.mishaps, lines)
    and every index, step in script.steps {
      every which: WhichCopies {
        has_loss(step, which)
          == (says_lost(step, which) or is_lost_in(script.mishaps, index, which))
      }
    }
    and have_their_delays(script.steps, script.mishaps)
}

pub spec fn have_their_delays(steps: [Step], mishaps: Map<Size, Mishap>) -> Bool {
  opaque
  every index, step in steps {
    every nth: Size {
      if step.message is some(sent) {
        extra_time(sent.delays, nth) == delay_in(mishaps.entry_list(), index, nth)
      }
    }
  }
}

// The total of the delays that name this copy of this message.
pub spec fn delay_in(mishaps: [MapEntry<Size, Mishap>], message: Int, nth: Int) -> Int {
  mishaps.sum(entry => match entry.value.fate {
    :delayed(ticks) if entry.value.message == message and names_copy(entry.value.which, nth) =>
      ticks
    else => 0
  })
}

pub spec fn extra_time(delays: [Delay], nth: Int) -> Int {
  delays.sum(delay => if names_copy(delay.which, nth) { delay.ticks } else { 0 })
}

spec fn names_copy(which: WhichCopies, nth: Int) -> Bool {
  which is :every_copy
    or (which is :first and nth == 0)
    or (which is :numbered(number) and number == nth + 1)
}

pub spec fn has_loss(step: Step, which: WhichCopies) -> Bool {
  step.message is some(sent) and sent.losses.has(which)
}

pub spec fn is_lost_in(mishaps: Map<Size, Mishap>, message: Int, which: WhichCopies) -> Bool {
  any _, mishap in mishaps {
    mishap.fate is :lost and mishap.message == message and mishap.which == which
  }
}

// Each step is what one line says, in order. No line is left out unless it's blank, lists the
// machines or is a mistake.
pub spec fn has_the_lines(script: Script, lines: [Str]) -> Bool {
  Script { steps, mishaps, mistakes, .. } = script
  every step in steps {
    step.line < lines.size
      and sentence.parse(lines[step.line]) returns :action(action)
      and step.said == action
      and not mistakes.has(step.line)
      and not mishaps.has(step.line)
  }
    and every later in 0..steps.size {
      every earlier in 0..later { steps[earlier].line < steps[later].line }
    }
    and every line, content in lines {
      if not (sentence.parse(content) returns :blank | :machines(_)) {
        mistakes.has(line) or mishaps.has(line) or any step in steps { step.line == line }
      }
    }
}

pub spec fn has_the_mishaps(steps: [Step], mishaps: Map<Size, Mishap>, lines: [Str]) -> Bool {
  opaque
  every line, _ in mishaps { line < lines.size } and every line, content in lines {
    is_mishap_on(steps_above(steps, line), mishaps.get(line), content)
  }
}

// A line is a loss or a delay just when it ends like one and names a message above. It's then of
// the last message with that name.
pub spec fn is_mishap_on(above: [Step], found: Mishap?, content: Str) -> Bool {
  if sentence.parse_mishap(content) returns some(named) and names_a_message(above, named) {
    found is some(mishap) and is_mishap_of(above, mishap, named)
  } else {
    found is none
  }
}

pub spec fn names_a_message(above: [Step], named: NamedMishap) -> Bool {
  any message in 0..above.size {
    has_name(above, message, named.name)
      or (named.copies_of is some(copies) and has_name(above, message, copies.name))
  }
}

pub spec fn steps_above(steps: [Step], line: Size) -> [Step] {
  if steps.last() is some(step) and step.line >= line {
    steps_above(steps[..steps.size - 1], line)
  } else {
    steps
  }
}

// A whole name such as "copy 2 of data" comes first, if it means a message above.
pub spec fn is_mishap_of(above: [Step], mishap: Mishap, named: NamedMishap) -> Bool {
  opaque
  if mishap.fate != named.fate { return false }
  if any message in 0..above.size { has_name(above, message, named.name) } {
    mishap.which is :first and is_last_with_name(above, mishap.message, named.name)
  } else {
    named.copies_of is some(copies)
      and mishap.which == copies.which
      and is_last_with_name(above, mishap.message, copies.name)
  }
}

pub spec fn is_last_with_name(above: [Step], message: Int, name: Str) -> Bool {
  has_name(above, message, name)
    and every later in message + 1..above.size { not has_name(above, later, name) }
}

pub spec fn says_lost(step: Step, which: WhichCopies) -> Bool {
  which is :first and step.said.deed is :send(_, packet) | :reply(_, packet, _) and packet.is_lost
}

pub spec fn has_its_details(machines: [Text], step: Step) -> Bool {
  is_called(machines, step.machine, step.said.machine)
    and (if step.message is some(sent) { sent.to < machines.size and sent.to != step.machine })
    and step.pause == step.said.pause
    and match step.said.deed {
      :send(to, packet) =>
        step.message is some(sent) and is_called(machines, sent.to, to) and carries(step, packet)
      // Its label depends on the lines above, so `waits_to_answer` has that.
      :reply(_, packet, _) => step.message?.takes == packet.takes
      :wait => step.message is none
    }
}

pub spec fn is_called(machines: [Text], machine: Size, name: Str) -> Bool {
  machine < machines.size and unicode.name_key(machines[machine]) == unicode.name_key(name)
}

spec fn carries(step: Step, packet: sentence.Packet) -> Bool {
  step.message is some(sent)
    and sent.label == packet.label
    and sent.takes == packet.takes
    and if packet.retry is some(retry) {
      sent.repeats == :retried(retry)
    } else {
      sent.repeats is :once
    }
}

pub spec fn waits_as_it_says(above: [Step], step: Step) -> Bool {
  opaque
  if step.said.deed is :reply(..) { return waits_to_answer(above, step) }
  match step.said.start {
    :meanwhile => step.trigger is :meanwhile
    :at(time) => step.trigger == :at(time)
    :arrival(name) => step.trigger is :arrivals(awaited)
      and awaited.size == 1
      and is_last_named(above, awaited[0], step.machine, name)
    // Whether a wait for a name acts as a bare timer is only tested.
    :timeout(limit, name) => step.trigger is :timeout(its_limit, awaited)
      and its_limit == limit
      and if awaited is some(message) {
        name is some(label) and is_last_named(above, message, step.machine, label)
      }
    :unstated => step.trigger is :arrivals(awaited)
      and are_sent_to(above, awaited, step.machine)
      and every message in 0..above.size {
        awaited.has(message) == follows_from(above, message, step.machine, step.message?.to)
      }
  }
}

// A reply waits with no timeout, for the message that it answers and for what was fetched for it.
pub spec fn waits_to_answer(above: [Step], step: Step) -> Bool {
  step.trigger is :arrivals(awaited)
    and awaited.size > 0
    and are_sent_to(above, awaited, step.machine)
    and answers(above, step, awaited[0])
    and repeats_if_first(above, step, awaited[0])
    and every message in 0..above.size {
      awaited.has(message)
        == (message == awaited[0] or is_fetched(above, message, step.machine, awaited[0]))
    }
}

// The first reply to a retried message is its answering line. Any other reply is sent once.
pub spec fn repeats_if_first(above: [Step], step: Step, answered: Size) -> Bool {
  if is_retried(above, answered) and not has_answering_line(above, answered) {
    is_answering(step, answered)
  } else {
    step.message?.repeats is some(:once)
  }
}

// Each answering line has a retried message above it to itself, and waits for that.
pub spec fn are_paired(steps: [Step]) -> Bool {
  every step in steps { waits_for_its_request(step) } and every index, step in steps {
    if step.request() is some(request) {
      request < index
        and is_retried(steps, request)
        and every earlier in 0..index { not is_answering(steps[earlier], request) }
    }
  }
}

pub spec fn waits_for_its_request(step: Step) -> Bool {
  if step.request() is some(request) { step.trigger is :arrivals(awaited) and awaited.has(request) }
}

pub spec fn is_retried(steps: [Step], message: Int) -> Bool {
  steps.get(message)?.message?.repeats is some(:retried(_))
}

pub spec fn has_answering_line(steps: [Step], request: Int) -> Bool {
  any step in steps { is_answering(step, request) }
}

pub spec fn is_answering(step: Step, request: Int) -> Bool {
  step.message?.repeats is some(:answering(answered)) and answered == request
}

// The last message back from a third machine that this one has sent a request to since `answered`.
pub spec fn is_fetched(above: [Step], message: Int, machine: Size, answered: Int) -> Bool {
  third = above.get(message)?.machine else return false
  third != above.get(answered)?.machine
    and is_last_from(above, message, machine, third)
    and not is_given_up(above, message, machine)
    and any request in answered + 1..message { is_request(above, request, machine, third) }
}

pub spec fn is_last_from(above: [Step], message: Int, machine: Size, sender: Size) -> Bool {
  is_sent(above, message, sender, machine)
    and every later in message + 1..above.size { not is_sent(above, later, sender, machine) }
}

pub spec fn is_request(above: [Step], message: Int, from: Size, to: Size) -> Bool {
  is_sent(above, message, from, to) and not is_reply(above[message])
}

pub spec fn is_sent(above: [Step], message: Int, from: Size, to: Size) -> Bool {
  is_sent_to(above, message, to) and above[message].machine == from
}

// This is the message that the reply's words pick out, and the reply goes back to its sender.
pub spec fn answers(above: [Step], step: Step, message: Int) -> Bool {
  :reply(name, packet, closings) = step.said.deed else return false
  is_sent_to(above, message, step.machine)
    and step.message?.to == above[message].machine
    and any wording: Wording {
      is_wording(above, step.machine, Wording { name, label: packet.label }, closings, wording)
        and is_answered(above, message, step.machine, wording)
        and step.message?.label == wording.label
    }
}

// No closing "to" is passed over if it comes before a machine, unless it's in a message's name.
pub spec fn is_wording(
  above: [Step],
  machine: Size,
  whole: Wording,
  closings: [Wording],
  chosen: Wording,
) -> Bool {
  opaque
  is_message = whole.name is some(name) and has_received(above, machine, name)
  (chosen == whole or closings.has(chosen))
    and (if is_message { chosen.name == whole.name })
    and every at, closing in closings {
      if may_close(above, whole, is_message, closing) {
        any later in at..closings.size { closings[later] == chosen }
      }
    }
}

pub spec fn may_close(above: [Step], whole: Wording, is_message: Bool, closing: Wording) -> Bool {
  closing.recipient is some(recipient)
    and is_machine(above, recipient)
    and if is_message { closing.name == whole.name }
}

// This leaves out a machine that's only on the "machines" line. It has sent nothing to answer.
pub spec fn is_machine(above: [Step], name: Str) -> Bool {
  opaque
  any step in above {
    is_by(step, name)
      or (step.said.deed is :send(to, _) and unicode.name_key(to) == unicode.name_key(name))
  }
}

// The name after "answers" is a machine's, unless it means a message.
pub spec fn is_answered(above: [Step], message: Int, machine: Size, wording: Wording) -> Bool {
  opaque
  if wording.name is some(name) and not has_received(above, machine, name) {
    is_last_by(above, message, machine, name, none)
      and if wording.recipient is some(recipient) { is_by(above[message], recipient) }
  } else if wording.recipient is some(recipient) {
    is_last_by(above, message, machine, recipient, wording.name)
  } else {
    is_last_received(above, message, machine, wording.name)
  }
}

pub spec fn has_received(above: [Step], machine: Size, name: Str) -> Bool {
  any message in 0..above.size {
    is_sent_to(above, message, machine) and has_name(above, message, name)
  }
}

// The last message from `sender` to the machine, or the last with this name if there is one.
pub spec fn is_last_by(
  above: [Step],
  message: Int,
  machine: Size,
  sender: Str,
  name: Text?,
) -> Bool {
  is_sent_by(above, message, machine, sender, name) and every later in message + 1..above.size {
    not is_sent_by(above, later, machine, sender, name)
  }
}

spec fn is_sent_by(above: [Step], message: Int, machine: Size, sender: Str, name: Text?) -> Bool {
  is_sent_to(above, message, machine)
    and is_by(above[message], sender)
    and if name is some(label) { has_name(above, message, label) }
}

pub spec fn is_by(step: Step, machine: Str) -> Bool {
  unicode.name_key(step.said.machine) == unicode.name_key(machine)
}

pub spec fn is_last_received(above: [Step], message: Int, machine: Size, name: Text?) -> Bool {
  if name is some(label) {
    is_last_named(above, message, machine, label)
  } else {
    last_message(above, machine, none) == message
  }
}

pub spec fn is_last_named(above: [Step], message: Int, machine: Size, name: Str) -> Bool {
  is_sent_to(above, message, machine)
    and has_name(above, message, name)
    and every later in message + 1..above.size {
      not (is_sent_to(above, later, machine) and has_name(above, later, name))
    }
}

// What a line that doesn't say when it happens waits for.
pub spec fn follows_from(above: [Step], message: Int, machine: Size, recipient: Size?) -> Bool {
  (last_message(above, machine, none) == message
      or last_message(above, machine, recipient) == message)
    and not is_given_up(above, message, machine)
}

// The last message to a machine, or the last from `sender` if that's given. A wait for a name
// counts as that message coming again.
pub spec fn last_message(above: [Step], machine: Size, sender: Size?) -> Int? {
  step = above.last() else return none
  if step.message?.to == machine and (sender is none or sender == step.machine) {
    return above.size - 1
  }

  if step.machine == machine
      and named_by(step) is some(message)
      and (sender is none or sender == above.get(message)?.machine) {
    return message
  }

  last_message(above[..above.size - 1], machine, sender)
}

// The machine's last word on this message was a timeout, on it or on everything.
pub spec fn is_given_up(above: [Step], message: Int, machine: Size) -> Bool {
  step = above.last() else return false
  if message >= above.size - 1 { return false }
  if step.machine == machine {
    if step.trigger is :timeout(_, none) { return true }
    if named_by(step) == message { return step.trigger is :timeout(..) }
  }

  is_given_up(above[..above.size - 1], message, machine)
}

pub spec fn named_by(step: Step) -> Size? {
  if is_reply(step) or step.said.start is :unstated { return none }
  match step.trigger {
    :arrivals(awaited) => awaited.first()
    :timeout(_, awaited) => awaited
    :meanwhile | :at(_) => none
  }
}

pub spec fn has_name(above: [Step], message: Int, name: Str) -> Bool {
  0 <= message < above.size and goes_by(above[message], unicode.name_key(name))
}

// The word "reply" also stands for a reply with any label.
pub spec fn goes_by(step: Step, key: Str) -> Bool {
  has_label(step, key) or (key == "reply" and is_reply(step))
}

pub spec fn has_label(step: Step, key: Str) -> Bool {
  step.message is some(sent) and unicode.name_key(sent.label) == key
}

pub spec fn is_reply(step: Step) -> Bool { step.said.deed is :reply(..) }

pub spec fn are_sent_to(above: [Step], messages: [Size], machine: Size) -> Bool {
  every message in messages { is_sent_to(above, message, machine) }
}

pub spec fn is_sent_to(above: [Step], message: Int, machine: Size) -> Bool {
  0 <= message < above.size and above[message].message is some(sent) and sent.to == machine
}
