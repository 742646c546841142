// Looks up the machine or the message that a name means, among the lines above.
part of reader

fn Reader.machine_called(self, name: Str) -> Size? { @machine_by_key.get(unicode.name_key(name)) }

fn Reader.add_machine(edit self, name: Str) -> Size {
  proved require @is_in_step()
  claim @is_in_step() and (old @script.machines).is_prefix_of(@script.machines)
  claim meaning.is_called(@script.machines, result, name)
  claim @machine_by_key.get(unicode.name_key(name)) == result
  claim every key, known in old @machine_by_key { @machine_by_key.get(key) == known }

  key = unicode.name_key(name)
  if @machine_by_key.get(key) is some(known) { return known }
  machine = @script.machines.size
  proof starts_empty(@script.steps, machine)
  @machine_by_key[key] = machine
  @script.machines.push(name)
  @inboxes.push(Inbox {})
  machine
}

fn Reader.messages_named(self, name: Str) -> [Size] {
  proved require are_names_of(@messages_by_key, @script.steps)
  claim is_ascending(result)
  claim every message in result { meaning.has_name(@script.steps, message, name) }
  claim every message in 0..@script.steps.size {
    if meaning.has_name(@script.steps, message, name) { result.has(message) }
  }

  if @messages_by_key.get(unicode.name_key(name)) is some(messages) { messages } else { [] }
}

fn Reader.find_mishap(self, named: NamedMishap) -> Mishap? {
  proved require are_names_of(@messages_by_key, @script.steps)
  claim (result is not none) == meaning.names_a_message(@script.steps, named)
  claim if result is some(mishap) { meaning.is_mishap_of(@script.steps, mishap, named) }

  if @messages_named(named.name).last() is some(message) {
    return Mishap { message, which: :first, fate: named.fate }
  }

  copies = try named.copies_of
  Mishap { message: try @messages_named(copies.name).last(), which: copies.which, fate: named.fate }
}

// Returns the last message to this machine that has this name, or the latest if there's no name.
fn Reader.last_received(self, machine: Size, name: Text?) -> Size? {
  proved require @is_in_step()
  claim if result is some(message) {
    meaning.is_sent_to(@script.steps, message, machine)
      and meaning.is_last_received(@script.steps, message, machine, name)
  } else {
    if name is some(label) { not meaning.has_received(@script.steps, machine, label) }
  }

  label = name else return @inboxes[machine].latest
  @messages_named(label).last_where(index => @script.steps[index].message?.to == machine)
}

fn Reader.has_received(self, machine_name: Str, name: Text) -> Bool {
  proved require @is_in_step()
  claim if @machine_called(machine_name) is some(machine) {
    result == meaning.has_received(@script.steps, machine, name)
  }

  @machine_called(machine_name) is some(machine) and @last_received(machine, name) is not none
}

// Returns the machine and the message.
fn Reader.find_received(self, machine_name: Str, name: Text?) -> (Size, Size) {
  proved require @is_in_step()
  claim if succeeds {
    @machine_by_key.get(unicode.name_key(machine_name)) == result.0
      and meaning.is_sent_to(@script.steps, result.1, result.0)
      and meaning.is_last_received(@script.steps, result.1, result.0, name)
  }

  if @machine_called(machine_name) is some(machine)
      and @last_received(machine, name) is some(index) {
    return (machine, index)
  }

  fail never_received(machine_name, name)
}

fn never_received(machine_name: Str, name: Text?) -> Mistake {
  Mistake { message: "No line above sends {name else "anything"} to {machine_name}." }
}

// Like `find_received`, for one sender's messages. No wait changes which of those is the last.
fn Reader.find_received_from(
  self,
  sender_name: Str,
  machine_name: Str,
  name: Text?,
) -> (Size, Size) {
  proved require @is_in_step()
  claim if succeeds {
    @machine_by_key.get(unicode.name_key(machine_name)) == result.0
      and meaning.is_last_by(@script.steps, result.1, result.0, sender_name, name)
  }

  if @machine_called(sender_name) is some(sender)
      and @machine_called(machine_name) is some(machine) {
    last: Size? = if name is some(label) {
      @messages_named(label).last_where(index => {
        @script.steps[index].machine == sender and @script.steps[index].message?.to == machine
      })
    } else {
      @last_messages.get((sender, machine))
    }

    if last is some(index) { return (machine, index) }
  }

  fail Mistake {
    message: "No line above sends {name else "anything"} from {sender_name} to {machine_name}.",
  }
}

// A closing "to" has to come before a machine, and mustn't cut up the name of a message.
fn Reader.choose_wording(self, machine_name: Str, whole: Wording, closings: [Wording]) -> Wording {
  proved require @is_in_step()
  claim if @machine_called(machine_name) is some(machine) {
    meaning.is_wording(@script.steps, machine, whole, closings, result)
  }

  is_message = whole.name is some(name) and @has_received(machine_name, name)
  proof knows_every_machine(self)
  for at, closing in reverse closings {
    invariant every later in at..closings.size {
      not meaning.may_close(@script.steps, whole, is_message, closings[later])
    }

    if closing.recipient is some(recipient)
        and @machine_called(recipient) is not none
        and (closing.name == whole.name or not is_message) {
      return closing
    }
  }

  whole
}

// Returns the machine and the message.
fn Reader.find_answered(self, machine_name: Str, wording: Wording) -> (Size, Size) {
  proved require @is_in_step()
  claim if succeeds {
    @machine_by_key.get(unicode.name_key(machine_name)) == result.0
      and meaning.is_sent_to(@script.steps, result.1, result.0)
      and meaning.is_answered(@script.steps, result.1, result.0, wording)
  }

  if wording.name is some(name)
      and @machine_called(name) is some(sender)
      and not @has_received(machine_name, name) {
    if wording.recipient is some(other) and @machine_called(other) != sender {
      fail Mistake {
        message: "A reply can't go to both {name} and {other}. A label with 'to' may need quotes.",
      }
    }

    return @find_received_from(name, machine_name, none)
  }

  recipient = wording.recipient else return @find_received(machine_name, wording.name)
  @find_received_from(recipient, machine_name, wording.name)
}

fn Reader.note_name(edit self, action: Action) {
  proved require @has_just_added(action)
  proved require are_names_of(@messages_by_key, all_but_last(@script.steps))
  claim are_names_of(@messages_by_key, @script.steps)

  index = @script.steps.size - 1
  message = @script.steps[index].message else return
  key = unicode.name_key(message.label)
  @messages_by_key.get_or_insert(key, []).push(index)
  if action.deed is :reply(..) and key != sentence.usual_reply_label {
    @messages_by_key.get_or_insert(sentence.usual_reply_label, []).push(index)
  }
}

fn Reader.note_pair(edit self) {
  proved require are_last_messages_of(@last_messages, all_but_last(@script.steps))
  claim are_last_messages_of(@last_messages, @script.steps)

  index = @script.steps.size - 1
  to = @script.steps[index].message?.to else return
  @last_messages[(@script.steps[index].machine, to)] = index
}
