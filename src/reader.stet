// Looks up the names in the sentences, and works out which messages each line waits for.
part proofs/reader

import unicode
import ./meaning
import ./script { Delay, Message, Mishap, Script, Step, Trigger }
import ./sentence { Action, NamedMishap, Packet, WhichCopies, Wording }
import ./timers { Timers }
import ./words { Mistake }

// What the lines so far have sent to one machine.
type Inbox {
  // The message that a bare "replies" answers.
  latest: Size? = none,
  // Set by a timeout, after which a plain line doesn't wait for `latest`.
  has_given_up: Bool = false,
  // The last message from each sender, unless a timeout gave up on it.
  last_from: Map<Size, Size> = Map(),
  // The last message from each sender that this machine had sent a request to.
  fetches: Map<Size, Fetch> = Map(),
  // The messages that no timeout has given up on.
  expected: Set<Size> = Set(),
}

// A message that came back from a machine, and the last request to that machine above it.
data Fetch { request: Size, response: Size }

type Reader {
  script: Script = Script {},
  inboxes: List<Inbox> = [],
  machine_by_key: Map<Text, Size> = Map(),
  // Every reply is also listed under "reply".
  messages_by_key: Map<Text, List<Size>> = Map(),
  // By sender and recipient. A request is any message that isn't a reply.
  last_messages: Map<(Size, Size), Size> = Map(),
  last_requests: Map<(Size, Size), Size> = Map(),
  // By the retried message that each one answers.
  answering_steps: Map<Size, Size> = Map(),
  timers: Timers,
}

// The timers may need the text to be read more than once. Their file says why.
pub fn read(text: Str) -> Script {
  claim meaning.is_reading_of(result, text.lines())

  lines = text.lines()
  var timers = Timers.for_first_reading(lines.size)
  loop {
    reader = read_lines(lines, timers)
    timers = reader.timers.for_next_reading(reader.script.steps) else return reader.script
  }
}

fn read_lines(lines: [Str], take timers: Timers) -> Reader {
  claim meaning.is_reading_of(result.script, lines)

  var reader = Reader { timers }
  for line, content in lines {
    invariant reader.is_in_step()
    invariant every above, _ in reader.script.mistakes { above < line }
    invariant meaning.has_the_lines(reader.script, lines[..line])

    // The lemma below carries this from one line to the next.
    invariant meaning.has_the_mishaps(reader.script.steps, reader.script.mishaps, lines[..line])

    spec before = reader.script
    reader.read_line(line, content) catch e { reader.script.mistakes[line] = e.message }
    proof a_line_keeps_the_mishaps(before, reader.script, lines, line)
  }

  spec untroubled = reader.script.steps
  apply_mishaps(edit reader.script.steps, reader.script.mishaps)
  proof mishaps_change_no_wait(untroubled, reader.script.steps)
  proof mishaps_change_no_name(untroubled, reader.script, lines)
  reader
}

fn apply_mishaps(edit steps: [Step], mishaps: Map<Size, Mishap>) {
  proved require every step in steps { has_no_delays(step) }
  claim differ_only_in_mishaps(old steps, steps) and meaning.have_their_delays(steps, mishaps)
  claim every index, step in steps {
    every which: WhichCopies {
      meaning.has_loss(step, which)
        == (meaning.has_loss((old steps)[index], which)
          or meaning.is_lost_in(mishaps, index, which))
    }
  }

  for line, mishap in mishaps {
    invariant every index in 0..steps.size {
      every which: WhichCopies {
        if meaning.has_loss((old steps)[index], which) {
          meaning.has_loss(steps[index], which)
        } else if meaning.has_loss(steps[index], which) {
          meaning.is_lost_in(mishaps, index, which)
        }
      }
    }

    invariant every other, done in mishaps {
      _rest.has(other)
        or done.fate is not :lost
        or (steps.get(done.message) is some(step) and meaning.has_loss(step, done.which))
    }

    invariant every index, step in steps {
      every nth: Size {
        if step.message is some(sent) {
          meaning.extra_time(sent.delays, nth) + meaning.delay_in(_rest.entry_list(), index, nth)
            == meaning.delay_in(mishaps.entry_list(), index, nth)
        }
      }
    }

    edit message = steps[mishap.message].message else panic("only a step that sends has a name")
    match mishap.fate {
      :lost => _ = message.losses.push_unique(mishap.which)
      :delayed(ticks) => message.delays.push(Delay { line, which: mishap.which, ticks })
    }
  }
}

fn Reader.read_line(edit self, line: Size, content: Str) {
  proved require @is_in_step() and not @script.mishaps.has(line)
  claim @is_in_step() and identical(@script.mistakes, old @script.mistakes)
  claim if succeeds
      and not @script.mishaps.has(line)
      and sentence.parse(content) returns :action(action) {
    has_added(old @script.steps, @script.steps, line, action)
  } else {
    @script.steps == old @script.steps
  }

  claim if succeeds and not @script.mishaps.has(line) {
    sentence.parse(content) returns :blank | :machines(_) | :action(_)
  }

  claim meaning.is_mishap_on(old @script.steps, @script.mishaps.get(line), content)
  claim every other: Size {
    other == line or @script.mishaps.get(other) == (old @script.mishaps).get(other)
  }

  if sentence.parse_mishap(content) is some(named) and @find_mishap(named) is some(mishap) {
    return @add_mishap(line, mishap)
  }

  match sentence.parse(content) {
    :blank => {}
    :machines(names) => @declare(names)
    :mishap(name) => fail Mistake { message: "No line above sends {name}." }
    :action(action) => @act(line, action)
  }
}

fn Reader.declare(edit self, names: [Text]) {
  proved require @is_in_step()
  claim @is_in_step()

  if not @script.machines.is_empty() {
    fail Mistake { message: "List the machines once, above the lines that use them." }
  }

  for name in names { _ = @add_machine(name) }
}

fn Reader.add_mishap(edit self, line: Size, mishap: Mishap) {
  @script.mishaps[line] = mishap
  if mishap.fate is :lost {
    @timers.note_loss(@script.steps, mishap, @answering_steps.get(mishap.message))
  }
}

fn Reader.find_mishap(self, named: NamedMishap) -> Mishap? {
  proved require are_names_of(@messages_by_key, @script.steps)
  claim (result is not none) == meaning.names_a_message(@script.steps, named)
  claim if result is some(mishap) { meaning.is_mishap_of(@script.steps, mishap, named) }

  if @messages_named(named.name).last() is some(message) {
    return Mishap { message, which: :first, fate: named.fate }
  }

  copies = try named.copies_of
  Mishap { message: try @messages_named(copies.name).last(), which: copies.which, fate: named.fate }
}

// Everything that can fail comes before the first change, so a mistake doesn't add a column.
fn Reader.act(edit self, line: Size, action: Action) {
  proved require @is_in_step()
  claim @is_in_step()
  claim if succeeds {
    has_added(old @script.steps, @script.steps, line, action)
  } else {
    @script.steps == old @script.steps
  }

  step = if action.deed is :reply(..) {
    @reply_step(line, action)
  } else {
    @other_step(line, action)
  }

  @add_step(step, action)
}

fn Reader.reply_step(self, line: Size, action: Action) -> Step {
  proved require @is_in_step() and action.deed is :reply(..)
  claim if succeeds { @fits(result, action) and result.line == line }

  :reply(name, packet, closings) = action.deed else panic("only a reply answers")
  wording = @choose_wording(action.machine, Wording { name, label: packet.label }, closings)
  (machine, answered) = @find_answered(action.machine, wording)
  trigger: Trigger = :arrivals([answered] + @fetched_for(machine, answered))
  asking = @script.steps[answered]
  var message = Message.new(Packet { ..packet, label: wording.label, retry: none }, asking.machine)
  if asking.message?.repeats is some(:retried(_)) and not @answering_steps.has(answered) {
    message.repeats = :answering(answered)
  }

  Step { line, machine, trigger, delay: action.delay, message, said: proof_only(action) }
}

// A closing "to" has to come before a machine, and mustn't cut up the name of a message.
fn Reader.choose_wording(self, machine_name: Str, whole: Wording, closings: [Wording]) -> Wording {
  proved require @is_in_step()
  claim if @machine_called(machine_name) is some(machine) {
    meaning.is_wording(@script.steps, machine, whole, closings, result)
  }

  is_message = whole.name is some(name) and @has_received(machine_name, name)
  proof knows_every_machine(self)
  for at, closing in reverse closings {
    invariant every later in at..closings.size {
      not meaning.may_close(@script.steps, whole, is_message, closings[later])
    }

    if closing.recipient is some(recipient)
        and @machine_called(recipient) is not none
        and (closing.name == whole.name or not is_message) {
      return closing
    }
  }

  whole
}

// Returns the machine and the message.
fn Reader.find_answered(self, machine_name: Str, wording: Wording) -> (Size, Size) {
  proved require @is_in_step()
  claim if succeeds {
    @machine_by_key.get(unicode.name_key(machine_name)) == result.0
      and meaning.is_sent_to(@script.steps, result.1, result.0)
      and meaning.is_answered(@script.steps, result.1, result.0, wording)
  }

  if wording.name is some(name)
      and @machine_called(name) is some(sender)
      and not @has_received(machine_name, name) {
    if wording.recipient is some(other) and @machine_called(other) != sender {
      fail Mistake {
        message: "A reply can't go to both {name} and {other}. A label with 'to' may need quotes.",
      }
    }

    return @find_received_from(name, machine_name, none)
  }

  recipient = wording.recipient else return @find_received(machine_name, wording.name)
  @find_received_from(recipient, machine_name, wording.name)
}

fn Reader.other_step(edit self, line: Size, action: Action) -> Step {
  proved require @is_in_step() and action.deed is not :reply(..)
  claim @is_in_step()
  claim if succeeds { @fits(result, action) and result.line == line }

  if action.deed is :send(to, _) and unicode.name_key(to) == unicode.name_key(action.machine) {
    fail Mistake { message: "{action.machine} can't send a message to itself." }
  }

  stated = @stated_trigger(action)
  machine = @add_machine(action.machine)
  message: Message? = if action.deed is :send(to, packet) {
    Message.new(packet, @add_machine(to))
  } else {
    none
  }

  trigger = stated else :arrivals(@implied_waits(machine, message?.to))
  Step { line, machine, trigger, delay: action.delay, message, said: proof_only(action) }
}

fn Reader.stated_trigger(edit self, action: Action) -> Trigger? {
  proved require @is_in_step()

  match action.start {
    :unstated => none
    :meanwhile => :meanwhile
    :at(time) => :at(time)
    :arrival(name) => :arrivals([@find_received(action.machine, name).1])
    :timeout(limit, some(name)) => :timeout(limit, @find_awaited(action, name))
    :timeout(limit, none) => :timeout(limit, none)
  }
}

// Returns the message that a timed wait is for, or none if the wait acts as a timer.
fn Reader.find_awaited(edit self, action: Action, name: Text) -> Size? {
  proved require @is_in_step()

  if @machine_called(action.machine) is some(machine) {
    meant = @last_received(machine, name)
    if @timers.is_timer(@script.steps, machine, meant, sends: action.deed is :send(..)) {
      return none
    }

    if meant is not none { return meant }
  }

  fail never_received(action.machine, name)
}

// A line that doesn't say when it happens follows from the last message to its machine. It may also
// be an answer to the last one from the machine that it writes to, so it waits for both.
fn Reader.implied_waits(self, machine: Size, recipient: Size?) -> List<Size> {
  proved require @is_in_step()
  claim meaning.are_sent_to(@script.steps, result, machine)
  claim every message in 0..@script.steps.size {
    result.has(message) == meaning.follows_from(@script.steps, message, machine, recipient)
  }

  inbox = @inboxes[machine]
  var awaited = List<Size>()
  if recipient is some(to) and inbox.last_from.get(to) is some(index) { awaited.push(index) }
  if not inbox.has_given_up and inbox.latest is some(index) { _ = awaited.push_unique(index) }
  awaited
}

// Returns the last message back from each third machine that this one has sent a request to since
// the message that it's answering.
fn Reader.fetched_for(self, machine: Size, answered: Size) -> List<Size> {
  proved require are_inboxes_of(@inboxes, @script.steps) and are_fetches_of(@inboxes, @script.steps)
  proved require answered < @script.steps.size
  claim meaning.are_sent_to(@script.steps, result, machine)
  claim every message in 0..@script.steps.size {
    result.has(message) == meaning.is_fetched(@script.steps, message, machine, answered)
  }

  inbox = @inboxes[machine]
  var fetched = List<Size>()
  for sender, fetch in inbox.fetches {
    invariant every message in fetched {
      meaning.is_sent_to(@script.steps, message, machine)
        and meaning.is_fetched(@script.steps, message, machine, answered)
    }

    invariant every message in 0..@script.steps.size {
      if meaning.is_fetched(@script.steps, message, machine, answered) {
        fetched.has(message) or _rest.has(@script.steps[message].machine)
      }
    }

    is_third = sender != @script.steps[answered].machine
    if is_third and fetch.request > answered and inbox.expected.has(fetch.response) {
      fetched.push(fetch.response)
    }
  }

  fetched.sort()
  fetched
}

// Steps are only added here, and they don't change until the losses are applied at the end.
fn Reader.add_step(edit self, take step: Step, action: Action) {
  proved require @is_in_step() and @fits(step, action)
  claim @is_in_step() and @script.steps == old @script.steps + [old step]

  @script.steps.push(step)
  @note_in_inboxes(action)
  @note_fetch(action)
  @note_pair()
  @note_answering()
  @note_name(action)
  @timers.note_last_step(@script.steps)
}

// This and the next four methods are about the step that was just added.
fn Reader.note_in_inboxes(edit self, action: Action) {
  proved require @has_just_added(action) and are_inboxes_of(@inboxes, all_but_last(@script.steps))
  claim are_inboxes_of(@inboxes, @script.steps) and @inboxes.size == old @inboxes.size
  claim every machine, inbox in @inboxes {
    identical(inbox.fetches, (old @inboxes)[machine].fetches)
  }

  steps = @script.steps[..]
  index = steps.size - 1
  if action.start is not :unstated and action.deed is not :reply(..) {
    @inboxes[steps[index].machine].note_wait(steps, steps[index].trigger)
  }

  if steps[index].message is some(sent) { @inboxes[sent.to].note_message(steps, index) }
}

fn Reader.note_fetch(edit self, action: Action) {
  proved require @has_just_added(action) and are_inboxes_of(@inboxes, @script.steps)
  proved require are_requests_of(@last_requests, all_but_last(@script.steps))
  proved require are_fetches_of(@inboxes, all_but_last(@script.steps))
  claim are_requests_of(@last_requests, @script.steps) and are_fetches_of(@inboxes, @script.steps)
  claim are_inboxes_of(@inboxes, @script.steps) and @inboxes.size == old @inboxes.size

  index = @script.steps.size - 1
  from = @script.steps[index].machine
  to = @script.steps[index].message?.to else return
  if @last_requests.get((to, from)) is some(request) {
    @inboxes[to].fetches[from] = Fetch { request, response: index }
  }

  if action.deed is :send(..) { @last_requests[(from, to)] = index }
}

fn Reader.note_pair(edit self) {
  proved require are_last_messages_of(@last_messages, all_but_last(@script.steps))
  claim are_last_messages_of(@last_messages, @script.steps)

  index = @script.steps.size - 1
  to = @script.steps[index].message?.to else return
  @last_messages[(@script.steps[index].machine, to)] = index
}

fn Reader.note_answering(edit self) {
  proved require are_answering_steps_of(@answering_steps, all_but_last(@script.steps))
  claim are_answering_steps_of(@answering_steps, @script.steps)

  index = @script.steps.size - 1
  if @script.steps[index].request() is some(request) { @answering_steps[request] = index }
}

fn Reader.note_name(edit self, action: Action) {
  proved require @has_just_added(action)
  proved require are_names_of(@messages_by_key, all_but_last(@script.steps))
  claim are_names_of(@messages_by_key, @script.steps)

  index = @script.steps.size - 1
  message = @script.steps[index].message else return
  key = unicode.name_key(message.label)
  @messages_by_key.get_or_insert(key, []).push(index)
  if action.deed is :reply(..) and key != sentence.usual_reply_label {
    @messages_by_key.get_or_insert(sentence.usual_reply_label, []).push(index)
  }
}

// The lines after a wait follow from the message that it names.
fn Inbox.note_wait(edit self, steps: [Step], trigger: Trigger) {
  match trigger {
    :meanwhile | :at(_) => {}
    :arrivals(awaited) => @note_message(steps, awaited[0])
    :timeout(_, some(index)) => {
      @has_given_up = true
      @latest = index
      _ = @last_from.swap_remove(steps[index].machine)
      @expected.swap_remove(index)
    }
    :timeout(_, none) => {
      @has_given_up = true
      @last_from.clear()
      @expected.clear()
    }
  }
}

fn Inbox.note_message(edit self, steps: [Step], index: Size) {
  @latest = index
  @has_given_up = false
  @last_from[steps[index].machine] = index
  @expected.add(index)
}

fn Reader.machine_called(self, name: Str) -> Size? { @machine_by_key.get(unicode.name_key(name)) }

fn Reader.add_machine(edit self, name: Str) -> Size {
  proved require @is_in_step()
  claim @is_in_step() and (old @script.machines).is_prefix_of(@script.machines)
  claim meaning.is_called(@script.machines, result, name)
  claim @machine_by_key.get(unicode.name_key(name)) == result
  claim every key, known in old @machine_by_key { @machine_by_key.get(key) == known }

  key = unicode.name_key(name)
  if @machine_by_key.get(key) is some(known) { return known }
  machine = @script.machines.size
  proof starts_empty(@script.steps, machine)
  @machine_by_key[key] = machine
  @script.machines.push(name)
  @inboxes.push(Inbox {})
  machine
}

fn Reader.messages_named(self, name: Str) -> [Size] {
  proved require are_names_of(@messages_by_key, @script.steps)
  claim is_ascending(result)
  claim every message in result { meaning.has_name(@script.steps, message, name) }
  claim every message in 0..@script.steps.size {
    if meaning.has_name(@script.steps, message, name) { result.has(message) }
  }

  if @messages_by_key.get(unicode.name_key(name)) is some(messages) { messages } else { [] }
}

// Returns the last message to this machine that has this name, or the latest if there's no name.
fn Reader.last_received(self, machine: Size, name: Text?) -> Size? {
  proved require @is_in_step()
  claim if result is some(message) {
    meaning.is_sent_to(@script.steps, message, machine)
      and meaning.is_last_received(@script.steps, message, machine, name)
  } else {
    if name is some(label) { not meaning.has_received(@script.steps, machine, label) }
  }

  label = name else return @inboxes[machine].latest
  @messages_named(label).last_where(index => @script.steps[index].message?.to == machine)
}

fn Reader.has_received(self, machine_name: Str, name: Text) -> Bool {
  proved require @is_in_step()
  claim if @machine_called(machine_name) is some(machine) {
    result == meaning.has_received(@script.steps, machine, name)
  }

  @machine_called(machine_name) is some(machine) and @last_received(machine, name) is not none
}

// Returns the machine and the message.
fn Reader.find_received(self, machine_name: Str, name: Text?) -> (Size, Size) {
  proved require @is_in_step()
  claim if succeeds {
    @machine_by_key.get(unicode.name_key(machine_name)) == result.0
      and meaning.is_sent_to(@script.steps, result.1, result.0)
      and meaning.is_last_received(@script.steps, result.1, result.0, name)
  }

  if @machine_called(machine_name) is some(machine)
      and @last_received(machine, name) is some(index) {
    return (machine, index)
  }

  fail never_received(machine_name, name)
}

fn never_received(machine_name: Str, name: Text?) -> Mistake {
  Mistake { message: "No line above sends {name else "anything"} to {machine_name}." }
}

// Like `find_received`, for one sender's messages. No wait changes which of those is the last.
fn Reader.find_received_from(
  self,
  sender_name: Str,
  machine_name: Str,
  name: Text?,
) -> (Size, Size) {
  proved require @is_in_step()
  claim if succeeds {
    @machine_by_key.get(unicode.name_key(machine_name)) == result.0
      and meaning.is_last_by(@script.steps, result.1, result.0, sender_name, name)
  }

  if @machine_called(sender_name) is some(sender)
      and @machine_called(machine_name) is some(machine) {
    last: Size? = if name is some(label) {
      @messages_named(label).last_where(index => {
        @script.steps[index].machine == sender and @script.steps[index].message?.to == machine
      })
    } else {
      @last_messages.get((sender, machine))
    }

    if last is some(index) { return (machine, index) }
  }

  fail Mistake {
    message: "No line above sends {name else "anything"} from {sender_name} to {machine_name}.",
  }
}
