// What the reader's records say about the steps so far, for the proof of `read`.
part of reader

spec fn Reader.is_in_step(self) -> Bool {
  @inboxes.size == @script.machines.size
    and are_machines_of(@machine_by_key, @script.machines)
    and have_their_details(@script.machines, @script.steps)
    and every step in @script.steps { is_lost_as_said(step) and has_no_delays(step) }
    and wait_as_they_say(@script.steps)
    and are_inboxes_of(@inboxes, @script.steps)
    and are_last_messages_of(@last_messages, @script.steps)
    and are_answering_steps_of(@answering_steps, @script.steps)
    and are_requests_of(@last_requests, @script.steps)
    and are_fetches_of(@inboxes, @script.steps)
    and are_names_of(@messages_by_key, @script.steps)
}

spec fn have_their_details(machines: [Text], steps: [Step]) -> Bool {
  every step in steps { meaning.has_its_details(machines, step) }
}

spec fn wait_as_they_say(steps: [Step]) -> Bool {
  every index, step in steps { meaning.waits_as_it_says(steps[..index], step) }
}

spec fn Reader.fits(self, step: Step, action: Action) -> Bool {
  fits(@script.machines, @script.steps, step, action)
}

spec fn Reader.has_just_added(self, action: Action) -> Bool {
  @script.steps.last() is some(step)
    and fits(@script.machines, all_but_last(@script.steps), step, action)
}

spec fn fits(machines: [Text], above: [Step], step: Step, action: Action) -> Bool {
  step.said == action
    and meaning.has_its_details(machines, step)
    and meaning.waits_as_it_says(above, step)
    and is_lost_as_said(step)
    and has_no_delays(step)
}

spec fn Reader.is_stated(self, action: Action, trigger: Trigger?) -> Bool {
  match action.start {
    :unstated => trigger is none
    :meanwhile => trigger is some(:meanwhile)
    :at(time) => trigger is some(:at(its_time)) and its_time == time
    :arrival(name) =>
      trigger is some(:arrivals(awaited)) and awaited.size == 1 and @means(action, name, awaited[0])
    :timeout(limit, name) => trigger is some(:timeout(its_limit, awaited))
      and its_limit == limit
      and if awaited is some(message) { name is some(label) and @means(action, label, message) }
  }
}

spec fn Reader.means(self, action: Action, name: Str, message: Size) -> Bool {
  @machine_called(action.machine) is some(machine)
    and meaning.is_last_named(@script.steps, message, machine, name)
}

spec fn has_no_delays(step: Step) -> Bool {
  if step.message is some(sent) { sent.delays.is_empty() }
}

spec fn is_lost_as_said(step: Step) -> Bool {
  every which: WhichCopies {
    meaning.has_loss(step, which) == meaning.says_lost(step, which)
  }
}

spec fn all_but_last(steps: [Step]) -> [Step] { steps[..max(steps.size - 1, 0)] }

spec fn has_added(before: [Step], after: [Step], line: Size, action: Action) -> Bool {
  after.last() is some(step)
    and after == before + [step]
    and step.line == line
    and step.said == action
}

spec fn are_machines_of(machine_by_key: Map<Text, Size>, machines: [Text]) -> Bool {
  every key, machine in machine_by_key {
    machine < machines.size and unicode.name_key(machines[machine]) == key
  } and every machine, name in machines { machine_by_key.get(unicode.name_key(name)) == machine }
}

spec fn are_names_of(by_key: Map<Text, List<Size>>, steps: [Step]) -> Bool {
  opaque
  every key, messages in by_key {
    is_ascending(messages) and every message in messages {
      message < steps.size and meaning.goes_by(steps[message], key)
    }
  }
    and every index, step in steps {
      every key: Text {
        if meaning.goes_by(step, key) { by_key.get(key) is some(messages) and messages.has(index) }
      }
    }
}

spec fn is_ascending(messages: [Size]) -> Bool {
  every later in 0..messages.size {
    every earlier in 0..later { messages[earlier] < messages[later] }
  }
}

spec fn are_inboxes_of(inboxes: [Inbox], steps: [Step]) -> Bool {
  every machine, inbox in inboxes { is_inbox_of(inbox, steps, machine) }
}

spec fn is_inbox_of(inbox: Inbox, steps: [Step], machine: Size) -> Bool {
  opaque
  inbox.latest == meaning.last_message(steps, machine, none)
    and (if inbox.latest is some(message) {
      meaning.is_sent_to(steps, message, machine)
        and inbox.has_given_up == meaning.is_given_up(steps, message, machine)
    })
    and every sender: Size {
      is_kept_from(inbox.last_from.get(sender), steps, machine, sender)
    }
    and every message in inbox.expected { message < steps.size }
    and every message in 0..steps.size {
      if meaning.is_sent_to(steps, message, machine) {
        inbox.expected.has(message) == not meaning.is_given_up(steps, message, machine)
      }
    }
}

spec fn are_fetches_of(inboxes: [Inbox], steps: [Step]) -> Bool {
  every machine, inbox in inboxes {
    every third: Size {
      is_last_fetch(inbox.fetches.get(third), steps, machine, third)
    }
  }
}

spec fn is_last_fetch(kept: Fetch?, steps: [Step], machine: Size, third: Size) -> Bool {
  opaque
  if kept is some(fetch) {
    meaning.is_last_from(steps, fetch.response, machine, third)
      and is_last_request(fetch.request, steps, fetch.response, machine, third)
  } else {
    every response in 0..steps.size {
      if meaning.is_sent(steps, response, third, machine) {
        is_last_request(none, steps, response, machine, third)
      }
    }
  }
}

spec fn are_last_messages_of(last_messages: Map<(Size, Size), Size>, steps: [Step]) -> Bool {
  opaque
  every (from, to), message in last_messages { meaning.is_last_from(steps, message, to, from) }
}

spec fn are_answering_steps_of(answering_steps: Map<Size, Size>, steps: [Step]) -> Bool {
  opaque
  every request: Size {
    answering_steps.has(request) == meaning.has_answering_line(steps, request)
  }
}

spec fn are_requests_of(last_requests: Map<(Size, Size), Size>, steps: [Step]) -> Bool {
  every from: Size {
    every to: Size {
      is_last_request(last_requests.get((from, to)), steps, steps.size, from, to)
    }
  }
}

// Of the steps before `end`.
spec fn is_last_request(kept: Size?, steps: [Step], end: Int, from: Size, to: Size) -> Bool {
  (if kept is some(request) {
    request < end and meaning.is_request(steps, request, from, to)
  }) and every later in (kept else -1) + 1..end { not meaning.is_request(steps, later, from, to) }
}

spec fn is_kept_from(kept: Size?, steps: [Step], machine: Size, sender: Size) -> Bool {
  message = meaning.last_message(steps, machine, sender) else return kept is none
  meaning.is_sent_to(steps, message, machine)
    and steps[message].machine == sender
    and if meaning.is_given_up(steps, message, machine) { kept is none } else { kept == message }
}

proof fn knows_every_machine(reader: Reader) {
  require reader.is_in_step()
  claim every name: Text {
    if meaning.is_machine(reader.script.steps, name) {
      reader.machine_by_key.has(unicode.name_key(name))
    }
  }
}

proof fn a_line_keeps_the_mishaps(before: Script, after: Script, lines: [Str], line: Size) {
  require line < lines.size and every step in before.steps { step.line < line }
  require meaning.has_the_mishaps(before.steps, before.mishaps, lines[..line])
  require after.steps == before.steps
    or (after.steps.last() is some(step)
      and after.steps == before.steps + [step]
      and step.line == line)
  require every other: Size {
    other == line or after.mishaps.get(other) == before.mishaps.get(other)
  }

  require meaning.is_mishap_on(before.steps, after.mishaps.get(line), lines[line])
  claim meaning.has_the_mishaps(after.steps, after.mishaps, lines[..line + 1])
}

proof fn starts_empty(steps: [Step], machine: Size) {
  require every step in steps { step.machine != machine and step.message?.to != machine }
  claim every sender: Size? { meaning.last_message(steps, machine, sender) is none }
}

spec fn differ_only_in_mishaps(before: [Step], after: [Step]) -> Bool {
  before.size == after.size and every index, step in before {
    after[index] == step
      or (step.message is some(sent)
        and after[index].message is some(now)
        and after[index]
          == Step { ..step, message: Message { ..sent, losses: now.losses, delays: now.delays } })
  }
}

proof fn mishaps_change_no_wait(before: [Step], after: [Step]) {
  require differ_only_in_mishaps(before, after), wait_as_they_say(before)
  claim wait_as_they_say(after)

  prove every index in 0..after.size { meaning.waits_as_it_says(after[..index], after[index]) } by {
    mishaps_change_no_last_message(before[..index], after[..index], after[index].machine)
  }
}

proof fn mishaps_change_no_last_message(before: [Step], after: [Step], machine: Size) {
  require differ_only_in_mishaps(before, after)
  claim every sender: Size? {
    meaning.last_message(before, machine, sender) == meaning.last_message(after, machine, sender)
  }

  claim every message in 0..before.size {
    meaning.is_given_up(before, message, machine) == meaning.is_given_up(after, message, machine)
  }

  if before.size > 0 {
    mishaps_change_no_last_message(all_but_last(before), all_but_last(after), machine)
  }
}

proof fn mishaps_change_no_name(before: [Step], after: Script, lines: [Str]) {
  require differ_only_in_mishaps(before, after.steps)
  require meaning.has_the_mishaps(before, after.mishaps, lines)
  claim meaning.has_the_mishaps(after.steps, after.mishaps, lines)

  prove every line in 0..lines.size {
    differ_only_in_mishaps(
      meaning.steps_above(before, line),
      meaning.steps_above(after.steps, line),
    )
  } by {
    mishaps_move_no_step(before, after.steps, line)
  }
}

proof fn mishaps_move_no_step(before: [Step], after: [Step], line: Size) {
  require differ_only_in_mishaps(before, after)
  claim differ_only_in_mishaps(meaning.steps_above(before, line), meaning.steps_above(after, line))

  if before.size > 0 {
    mishaps_move_no_step(all_but_last(before), all_but_last(after), line)
  }
}
