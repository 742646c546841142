// Reads a text into a Script, a line at a time. Its parts look up the names, and work out what a
// line waits for without saying so. Whether a timed wait acts as a timer is left to timers.stet.
part names, inboxes, proofs/reader

import unicode
import ./meaning
import ./script { Delay, Message, Mishap, Script, Step, Trigger }
import ./sentence { Action, NamedMishap, Packet, WhichCopies, Wording }
import ./timers { Timers }
import ./words { Mistake }

// The script so far, and records that save looking back over its steps.
type Reader {
  script: Script = Script {},
  // By machine.
  inboxes: List<Inbox> = [],
  machine_by_key: Map<Text, Size> = Map(),
  // Every reply is also listed under "reply".
  messages_by_key: Map<Text, List<Size>> = Map(),
  // By sender and recipient. A request is any message that isn't a reply.
  last_messages: Map<(Size, Size), Size> = Map(),
  last_requests: Map<(Size, Size), Size> = Map(),
  // By the retried message that each one answers.
  answering_steps: Map<Size, Size> = Map(),
  timers: Timers,
}

// The timers may need the text to be read more than once. Their file says why.
pub fn read(text: Str) -> Script {
  claim meaning.is_reading_of(result, text.lines())

  lines = text.lines()
  var timers = Timers.for_first_reading(lines.size)
  loop {
    reader = read_lines(lines, timers)
    timers = reader.timers.for_next_reading(reader.script.steps) else return reader.script
  }
}

fn read_lines(lines: [Str], take timers: Timers) -> Reader {
  claim meaning.is_reading_of(result.script, lines)

  var reader = Reader { timers }
  for line, content in lines {
    invariant reader.is_in_step()
    invariant every above, _ in reader.script.mistakes { above < line }
    invariant meaning.has_the_lines(reader.script, lines[..line])

    // The lemma below carries this from one line to the next.
    invariant meaning.has_the_mishaps(reader.script.steps, reader.script.mishaps, lines[..line])

    spec before = reader.script
    reader.read_line(line, content) catch e { reader.script.mistakes[line] = e.message }
    proof a_line_keeps_the_mishaps(before, reader.script, lines, line)
  }

  spec untroubled = reader.script.steps
  apply_mishaps(edit reader.script.steps, reader.script.mishaps)
  proof mishaps_change_no_wait(untroubled, reader.script.steps)
  proof mishaps_change_no_name(untroubled, reader.script, lines)
  reader
}

fn apply_mishaps(edit steps: [Step], mishaps: Map<Size, Mishap>) {
  proved require every step in steps { has_no_delays(step) }
  claim differ_only_in_mishaps(old steps, steps) and meaning.have_their_delays(steps, mishaps)
  claim every index, step in steps {
    every which: WhichCopies {
      meaning.has_loss(step, which)
        == (meaning.has_loss((old steps)[index], which)
          or meaning.is_lost_in(mishaps, index, which))
    }
  }

  for line, mishap in mishaps {
    invariant every index in 0..steps.size {
      every which: WhichCopies {
        if meaning.has_loss((old steps)[index], which) {
          meaning.has_loss(steps[index], which)
        } else if meaning.has_loss(steps[index], which) {
          meaning.is_lost_in(mishaps, index, which)
        }
      }
    }

    invariant every other, done in mishaps {
      _rest.has(other)
        or done.fate is not :lost
        or (steps.get(done.message) is some(step) and meaning.has_loss(step, done.which))
    }

    invariant every index, step in steps {
      every nth: Size {
        if step.message is some(sent) {
          meaning.extra_time(sent.delays, nth) + meaning.delay_in(_rest.entry_list(), index, nth)
            == meaning.delay_in(mishaps.entry_list(), index, nth)
        }
      }
    }

    edit message = steps[mishap.message].message else panic("only a step that sends has a name")
    match mishap.fate {
      :lost => _ = message.losses.push_unique(mishap.which)
      :delayed(ticks) => message.delays.push(Delay { line, which: mishap.which, ticks })
    }
  }
}

fn Reader.read_line(edit self, line: Size, content: Str) {
  proved require @is_in_step() and not @script.mishaps.has(line)
  claim @is_in_step() and identical(@script.mistakes, old @script.mistakes)
  claim if succeeds
      and not @script.mishaps.has(line)
      and sentence.parse(content) returns :action(action) {
    has_added(old @script.steps, @script.steps, line, action)
  } else {
    @script.steps == old @script.steps
  }

  claim if succeeds and not @script.mishaps.has(line) {
    sentence.parse(content) returns :blank | :machines(_) | :action(_)
  }

  claim meaning.is_mishap_on(old @script.steps, @script.mishaps.get(line), content)
  claim every other: Size {
    other == line or @script.mishaps.get(other) == (old @script.mishaps).get(other)
  }

  if sentence.parse_mishap(content) is some(named) and @find_mishap(named) is some(mishap) {
    return @add_mishap(line, mishap)
  }

  match sentence.parse(content) {
    :blank => {}
    :machines(names) => @declare(names)
    :action(action) => @act(line, action)
  }
}

fn Reader.declare(edit self, names: [Text]) {
  proved require @is_in_step()
  claim @is_in_step()

  if not @script.machines.is_empty() {
    fail Mistake { message: "List the machines once, above the lines that use them." }
  }

  for name in names { _ = @add_machine(name) }
}

fn Reader.add_mishap(edit self, line: Size, mishap: Mishap) {
  @script.mishaps[line] = mishap
  if mishap.fate is :lost {
    @timers.note_loss(@script.steps, mishap, @answering_steps.get(mishap.message))
  }
}

// Everything that can fail comes before the first change, so a mistake doesn't add a column.
fn Reader.act(edit self, line: Size, action: Action) {
  proved require @is_in_step()
  claim @is_in_step()
  claim if succeeds {
    has_added(old @script.steps, @script.steps, line, action)
  } else {
    @script.steps == old @script.steps
  }

  step = if action.deed is :reply(..) {
    @reply_step(line, action)
  } else {
    @other_step(line, action)
  }

  @add_step(step, action)
}

fn Reader.reply_step(self, line: Size, action: Action) -> Step {
  proved require @is_in_step() and action.deed is :reply(..)
  claim if succeeds { @fits(result, action) and result.line == line }

  :reply(name, packet, closings) = action.deed else panic("only a reply answers")
  wording = @choose_wording(action.machine, Wording { name, label: packet.label }, closings)
  (machine, answered) = @find_answered(action.machine, wording)
  trigger: Trigger = :arrivals([answered] + @fetched_for(machine, answered))
  asking = @script.steps[answered]
  var message = Message.new(Packet { ..packet, label: wording.label, retry: none }, asking.machine)
  if asking.message?.repeats is some(:retried(_)) and not @answering_steps.has(answered) {
    message.repeats = :answering(answered)
  }

  Step { line, machine, trigger, pause: action.pause, message, said: proof_only(action) }
}

fn Reader.other_step(edit self, line: Size, action: Action) -> Step {
  proved require @is_in_step() and action.deed is not :reply(..)
  claim @is_in_step()
  claim if succeeds { @fits(result, action) and result.line == line }

  if action.deed is :send(to, _) and unicode.name_key(to) == unicode.name_key(action.machine) {
    fail Mistake { message: "{action.machine} can't send a message to itself." }
  }

  stated = @stated_trigger(action)
  machine = @add_machine(action.machine)
  message: Message? = if action.deed is :send(to, packet) {
    Message.new(packet, @add_machine(to))
  } else {
    none
  }

  trigger = stated else :arrivals(@implied_waits(machine, message?.to))
  Step { line, machine, trigger, pause: action.pause, message, said: proof_only(action) }
}

fn Reader.stated_trigger(edit self, action: Action) -> Trigger? {
  proved require @is_in_step()
  claim @is_in_step()
  claim if succeeds { @is_stated(action, result) }

  match action.start {
    :unstated => none
    :meanwhile => :meanwhile
    :at(time) => :at(time)
    :arrival(name) => :arrivals([@find_received(action.machine, name).1])
    :timeout(limit, some(name)) => :timeout(limit, @find_awaited(action, name))
    :timeout(limit, none) => :timeout(limit, none)
  }
}

// Returns the message that a timed wait is for, or none if the wait acts as a timer.
fn Reader.find_awaited(edit self, action: Action, name: Text) -> Size? {
  proved require @is_in_step()

  if @machine_called(action.machine) is some(machine) {
    meant = @last_received(machine, name)
    if @timers.is_timer(@script.steps, machine, meant, sends: action.deed is :send(..)) {
      return none
    }

    if meant is not none { return meant }
  }

  fail never_received(action.machine, name)
}

// Steps are only added here, and they don't change until the mishaps are applied at the end. Each
// method that this calls brings one record up to date with the new step.
fn Reader.add_step(edit self, take step: Step, action: Action) {
  proved require @is_in_step() and @fits(step, action)
  claim @is_in_step() and @script.steps == old @script.steps + [old step]

  @script.steps.push(step)
  @note_in_inboxes(action)
  @note_fetch(action)
  @note_pair()
  @note_answering()
  @note_name(action)
  @timers.note_last_step(@script.steps)
}

fn Reader.note_answering(edit self) {
  proved require are_answering_steps_of(@answering_steps, all_but_last(@script.steps))
  claim are_answering_steps_of(@answering_steps, @script.steps)

  index = @script.steps.size - 1
  if @script.steps[index].request() is some(request) { @answering_steps[request] = index }
}
