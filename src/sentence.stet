// What one line says, before its names are looked up. README.md lists the forms.
import ./words { Mistake, Ticks, Words }

// A message takes this long if its line doesn't say.
const usual_takes = 1

pub const usual_reply_label = "reply"

// A line with "retry every" has this many tries if it doesn't say.
const usual_tries = 3
const max_tries = 99

pub type CopyNumber = Int where 1 <= it <= max_tries

pub type Sentence = blank | machines(List<Text>) | action(Action)

// Only the lines above can tell whether "copy 2 of data" is a whole name, so this has it both ways.
pub data NamedMishap { name: Text, copies_of: CopiesOf? = none, fate: Fate }

pub data CopiesOf { which: WhichCopies, name: Text }

pub type Fate = lost | delayed(Ticks)

// A plain name means the `first`. Unlike `numbered(1)`, it isn't flagged if that never leaves.
pub type WhichCopies = first | numbered(CopyNumber) | every_copy

// `nth` counts from 0.
pub fn WhichCopies.includes(self, nth: Int) -> Bool {
  match self {
    :first => nth == 0
    :numbered(number) => nth == number - 1
    :every_copy => true
  }
}

// A machine waits for `start`, then for `pause` more, and then does `deed`. The pause is a line's
// "after 2" or "waits 2".
pub data Action { machine: Text, start: Start = :unstated, pause: Ticks = 0, deed: Deed }

pub type Start =
  | unstated
  | meanwhile
  | at(Ticks)
  | arrival(message: Text)
  | timeout(limit: Ticks, message: Text?)

pub type Deed =
  | send(to: Text, Packet)
  // `name` follows "answers" or "replies to", and may be a message or a machine. Only the lines
  // above can tell whether a closing "to" names the recipient, so `closings` has a wording for
  // each.
  | reply(name: Text?, Packet, closings: List<Wording>)
  | wait

// One way to divide a reply's words, as in "answers NAME with LABEL to RECIPIENT".
pub data Wording { name: Text?, label: Text, recipient: Text? = none }

pub data Packet {
  label: Text,
  takes: Ticks = usual_takes,
  is_lost: Bool = false,
  retry: Retry? = none,
}

pub type Interval = Int where it >= 1

pub data Retry { interval: Interval, tries: CopyNumber }

// The phrases around a line's main clause, which may come in any order.
type Details {
  takes: Ticks? = none,
  is_lost: Bool = false,
  pause: Ticks? = none,
  is_meanwhile: Bool = false,
  at: Ticks? = none,
  awaited: Text? = none,
  timeout: Ticks? = none,
  // Set by a timeout that's a wait by itself, and not a limit on the wait for a message.
  is_timer: Bool = false,
  interval: Ticks? = none,
  tries: Int? = none,
}

const verbs: [Str] = ["sends", "resends", "replies", "answers", "waits", "times out"]
const loss_phrases: [Str] = ["is lost", "gets lost"]
const timeout_phrases: [Str] = ["timeout after", "timeout of", "timeout", "times out after"]
const joining_words: [Str] = ["and", "but", "or", "then"]

// A name at the end of a clause stops at one of these, so commas can be left out.
const detail_words: List<Str> = ["takes", "after", "at", "when", "times out", "meanwhile", "lost"]
  + loss_phrases
  + timeout_phrases
  + joining_words

// Reads a line that has no comma and ends like a loss or a delay, whatever words come before that.
// It only is one if those name a message above.
pub fn parse_mishap(line: Str) -> NamedMishap? {
  // This saves splitting most lines twice.
  lower = line.lower_ascii()
  if not lower.contains("lost") and not lower.contains("delayed") { return none }

  words = Words.new(line)
  if words.clause_size() < words.size() { return none }
  (size, fate) = try mishap_ending(words)
  NamedMishap { name: words.name(0, size), copies_of: copies_of(words, size), fate }
}

// If the words end like a loss or a delay, returns how many tokens come before that, and which it
// is.
fn mishap_ending(words: Words) -> (Size, Fate)? {
  end = words.size()
  if end > 2 and words.has_any(end - 2, loss_phrases) { return (end - 2, :lost) }
  if end <= 4 or not words.has(end - 4, "is delayed by") { return none }
  (end - 4, :delayed(try Ticks.of(try words.number(end - 1))))
}

// Reads a line that isn't the loss or delay of a message above.
pub fn parse(line: Str) -> Sentence {
  var words = Words.new(line)
  if words.size() == 0 { return :blank }

  if words.find(verbs) is none {
    if words.accept_any(["machines", "machines:"]) { return :machines(read_machines(edit words)) }
    flag_attempted_mishap(edit words)
  }

  :action(read_action(edit words))
}

// Fails with a more helpful flag if a line with no verb seems meant as a loss or a delay. Otherwise
// it reads nothing. A line with a comma may still be an action, such as "when flight is delayed
// arrives, a sends x to b".
fn flag_attempted_mishap(edit words: Words) {
  if words.clause_size() < words.size() { return }

  // A line such as "x is lost today" gets the usual flag, which shows how to write a loss.
  if words.find(loss_phrases) is some(at) and at + 2 < words.size() { return }
  if mishap_ending(words) is some((size, _)) {
    fail Mistake { message: "No line above sends {words.name(0, size)}." }
  }

  // So if it's a delay, its ending is wrong. With no "by", what comes next isn't a number.
  name_size = words.find_last("is delayed") else return
  _ = words.read_name(name_size)
  _ = words.accept("is delayed by")
  _ = words.read_ticks("is delayed by")
  fail Mistake { message: "A delay ends with its number, as in 'is delayed by 3'." }
}

// Reads the first `size` tokens as "copy 2 of NAME" or "every copy of NAME", if they say that.
fn copies_of(words: Words, size: Size) -> CopiesOf? {
  start = if words.has(0, "the") { 1 } else { 0 }
  if size <= start + 3 or not words.has(start + 2, "of") { return none }

  name = words.name(start + 3, size)
  if words.has(start, "every copy") { return CopiesOf { which: :every_copy, name } }
  if not words.has(start, "copy") { return none }
  CopiesOf { which: :numbered(try CopyNumber.of(try words.number(start + 1))), name }
}

fn read_machines(edit words: Words) -> List<Text> {
  var names = List<Text>()
  loop {
    size = words.find(["and"]) else words.clause_size()
    if size == 0 {
      fail Mistake { message: "List them, as in 'machines client, router, server'." }
    }

    names.push(words.read_name(size))
    if words.size() == 0 { return names }
    _ = words.accept_comma()
    _ = words.accept("and")
  }
}

fn read_action(edit words: Words) -> Action {
  var details = Details {}
  details.read(edit words)
  size = words.find(verbs) else fail Mistake {
    message: "Write a sentence such as 'client sends hello to server' or 'hello is lost'.",
  }

  machine = words.read_name(size)
  var deed = read_deed(edit words, edit details)
  details.read(edit words, is_closing: true)
  if deed is not :wait { check_names(words) }
  if words.size() > 0 {
    extra = words.read_name(words.clause_size())
    fail Mistake { message: "'{extra}' isn't understood here. If it's part of a name, use quotes." }
  }

  start = details.start()
  if deed is :reply(..) and start is not :unstated {
    fail Mistake { message: "A reply leaves when its message arrives. To delay it, add 'after 2'." }
  }

  retry = details.retry(deed)
  match edit deed {
    :send(_, packet) | :reply(_, packet, _) => {
      packet.takes = details.takes else usual_takes
      packet.is_lost = details.is_lost
      packet.retry = retry
    }
    :wait => if details.takes is not none or details.is_lost {
      fail Mistake { message: "Only a message can take time or be lost, and this line sends none." }
    }
  }

  Action { machine, start, pause: details.pause else 0, deed }
}

// A delay or a retry that's out of place would otherwise vanish into a name.
fn check_names(words: Words) {
  phrase = words.find_numbered_in_names(["delayed by", "retry every", "tries"]) else return
  fail Mistake {
    message: "'{phrase}' is inside a name. A delay needs its own line, a retry needs its comma, "
      + "and a name with those words needs quotes.",
  }
}

fn read_deed(edit words: Words, edit details: Details) -> Deed {
  if words.accept_any(["sends", "resends"]) { return read_send(edit words) }
  if words.accept_any(["answers to", "answers", "replies to"]) { return read_answer(edit words) }
  if words.accept("replies") { return read_reply(edit words, none) }

  if words.accept("waits for") {
    if words.accept_any(["a timeout of", "timeout of", "timeout"]) {
      details.read_timer(edit words)
    } else {
      set_once(edit details.awaited, read_last_name(edit words, "what it waits for"), "waits for")
    }
  } else if words.accept("waits") {
    set_once(edit details.pause, words.read_ticks("waits"), "after")
  } else {
    _ = words.accept_any(["times out after", "times out"])
    details.read_timer(edit words)
  }

  :wait
}

fn read_send(edit words: Words) -> Deed {
  size = label_size(words) else fail Mistake {
    message: "Say what goes where, as in 'sends hello to server'. A label with a comma needs quotes.",
  }

  label = words.read_name(size)
  _ = words.accept("to")
  :send(read_last_name(edit words, "who it goes to"), Packet { label })
}

// The last "to" is the one that counts, since a label such as "request to send" may have its own.
// So may the name in a closing "when request to send arrives", and that one doesn't count.
fn label_size(words: Words) -> Size? {
  var last_to: Size? = none, before_wait: Size? = none
  for at in 1..words.clause_size() {
    if words.has(at, "to") { last_to = at }
    if words.has_any(at, ["when", "after"]) { before_wait = last_to }
    if words.has(at, "arrives") and before_wait is not none { return before_wait }
  }

  last_to
}

fn read_answer(edit words: Words) -> Deed {
  if words.has(0, "with") or is_at_detail(words) { return read_reply(edit words, none) }
  if words.find(["with"]) is some(size) {
    name = words.read_name(size)
    return read_reply(edit words, name)
  }

  label = usual_reply_label
  closings = splits_at_to(words).map(((name, recipient)) => Wording { name, label, recipient })
  :reply(read_last_name(edit words, "what it answers"), Packet { label }, closings)
}

fn read_reply(edit words: Words, name: Text?) -> Deed {
  if not words.accept("with") and is_at_detail(words) {
    return :reply(name, Packet { label: usual_reply_label }, [])
  }

  closings = splits_at_to(words).map(((label, recipient)) => {
    Wording { name, label: label else usual_reply_label, recipient }
  })

  :reply(name, Packet { label: read_last_name(edit words, "what it replies with") }, closings)
}

// Returns what's before and after each "to" in the name that ends this clause. A machine's own name
// may have one, so the last isn't the only one that can count.
fn splits_at_to(words: Words) -> List<(Text?, Text)> {
  size = last_name_size(words)
  var splits = List<(Text?, Text)>()
  for at in 0..size - 1 {
    if not words.has(at, "to") { continue }
    splits.push((if at == 0 { none } else { words.name(0, at) }, words.name(at + 1, size)))
  }

  splits
}

fn is_at_detail(words: Words) -> Bool { words.clause_size() == 0 or words.has_any(0, detail_words) }

fn read_last_name(edit words: Words, what: Str) -> Text {
  size = last_name_size(words)
  if size == 0 { fail Mistake { message: "Say {what}." } }
  words.read_name(size)
}

fn last_name_size(words: Words) -> Size { words.find(detail_words) else words.clause_size() }

// Reads as many details as come next.
fn Details.read(edit self, edit words: Words, is_closing: Bool = false) {
  loop {
    // Anywhere else, the words of a retry may be part of a name.
    if skip_separators(edit words) and is_closing and @accept_retry(edit words) { continue }

    if words.accept("takes") {
      set_once(edit @takes, words.read_ticks("takes"), "takes")
    } else if words.accept("lost") or words.accept_any(loss_phrases) {
      @is_lost = true
    } else if words.accept("meanwhile") {
      @is_meanwhile = true
    } else if words.accept_any(["at time", "at"]) {
      set_once(edit @at, words.read_ticks("at"), "at")
    } else if words.accept_any(timeout_phrases) {
      set_once(edit @timeout, words.read_ticks("timeout"), "timeout")
    } else if words.accept_any(["after a timeout of", "after timeout"]) {
      @read_timer(edit words)
    } else if words.accept("when") {
      @read_arrival(edit words)
    } else if words.accept("after") {
      // In "after 2 when x arrives", the last word belongs to the second detail.
      if words.find(["arrives", "when", "after"]) is some(at) and words.has(at, "arrives") {
        @read_arrival(edit words)
      } else {
        set_once(edit @pause, words.read_ticks("after"), "after")
      }
    } else {
      return
    }
  }
}

// Returns true if there was a comma.
fn skip_separators(edit words: Words) -> Bool {
  var has_comma = false
  loop {
    if words.accept_comma() {
      has_comma = true
    } else if not words.accept_any(joining_words) {
      return has_comma
    }
  }
}

fn Details.accept_retry(edit self, edit words: Words) -> Bool {
  if words.accept("retry every") {
    set_once(edit @interval, words.read_ticks("retry every"), "retry every")
  } else if words.accept("tries") {
    set_once(edit @tries, words.read_ticks("tries"), "tries")
  } else {
    return false
  }

  true
}

fn Details.read_timer(edit self, edit words: Words) {
  set_once(edit @timeout, words.read_ticks("timeout"), "timeout")
  @is_timer = true
}

fn Details.read_arrival(edit self, edit words: Words) {
  size = words.find(["arrives"])
    else fail Mistake { message: "Name a message, as in 'when hello arrives'." }

  set_once(edit @awaited, words.read_name(size), "when")
  _ = words.accept("arrives")
}

fn Details.start(self) -> Start {
  is_waiting = @awaited is not none or @timeout is not none
  if [@is_meanwhile, @at is not none, is_waiting].count(is_given => is_given) > 1 {
    fail Mistake { message: "Use only one of 'at', 'meanwhile' and a wait." }
  }

  if @timeout is some(limit) {
    // In "a sends b to c, timeout 8", the timer might be meant to run before the send or after it.
    if @awaited is none and not @is_timer {
      fail Mistake {
        message: "A timeout goes on a wait, as in 'client waits for reply, timeout 8'.",
      }
    }

    return :timeout(limit, @awaited)
  }

  if @awaited is some(message) { return :arrival(message) }
  if @at is some(time) { return :at(time) }
  if @is_meanwhile { :meanwhile } else { :unstated }
}

fn Details.retry(self, deed: Deed) -> Retry? {
  if @interval is none and @tries is none { return none }
  if deed is not :send(..) {
    fail Mistake { message: "Only a line with 'sends' or 'resends' can retry." }
  }

  ticks = @interval else fail Mistake {
    message: "'tries' goes with 'retry every', as in 'retry every 6, tries 3'.",
  }

  interval = Interval.of(ticks) else fail Mistake { message: "'retry every' needs at least 1." }
  tries = CopyNumber.of(@tries else usual_tries)
    else fail Mistake { message: "'tries' needs a number from 1 to {max_tries}." }

  Retry { interval, tries }
}

fn set_once<T: Owned>(edit detail: T?, take value: T, keyword: Str) {
  if detail is not none {
    fail Mistake { message: "A line can have only one '{keyword}'." }
  }

  detail = value
}
