// What a text means once its names have been looked up. The reader makes a Script, and the later
// stages use it.
import ./meaning
import ./sentence { Action, Fate, Packet, Retry, WhichCopies }
import ./words { Ticks }

// A line on which a machine does something. A machine is a position in `Script.machines`, and a
// message is known by the position of the step that sends it, which is always an earlier one.
pub data Step {
  line: Size,
  machine: Size,
  trigger: Trigger,
  pause: Ticks = 0,
  message: Message? = none,
  said: ProofOnly<Action>,
}

pub type Trigger =
  | meanwhile
  | at(Ticks)
  // Waits for all of these messages, with no timeout.
  | arrivals(List<Size>)
  | timeout(limit: Ticks, awaited: Size?)

pub data Message {
  label: Text,
  to: Size,
  takes: Ticks,
  losses: List<WhichCopies>,
  delays: List<Delay> = [],
  repeats: Repeats,
}

// What a line such as "x is delayed by 3" adds to the time that copies travel.
pub data Delay { line: Size, which: WhichCopies, ticks: Ticks }

pub type Repeats =
  | once
  | retried(Retry)
  // The first reply to a retried message is its answering line, and answers each copy that arrives.
  | answering(request: Size)

// Returns the retried message, if this is an answering line.
pub fn Step.request(self) -> Size? {
  if @message?.repeats is some(:answering(request)) { request } else { none }
}

pub fn Message.new(packet: Packet, to: Size) -> Message {
  losses: List<WhichCopies> = if packet.is_lost { [:first] } else { [] }
  repeats: Repeats = if packet.retry is some(retry) { :retried(retry) } else { :once }
  Message { label: packet.label, to, takes: packet.takes, losses, repeats }
}

pub fn Message.loses(self, nth: Int) -> Bool {
  claim result
    == ((nth == 0 and @losses.has(:first))
      or @losses.has(:every_copy)
      or any which in @losses { which is :numbered(number) and number == nth + 1 })

  @losses.any(which => which.includes(nth))
}

// Returns none if that's too large for an Int.
pub fn Message.travel_time(self, nth: Int) -> Ticks? {
  claim if result is some(time) {
    time == @takes + meaning.extra_time(@delays, nth)
  } else {
    @takes + meaning.extra_time(@delays, nth) > Int.max_value()
  }

  var total = @takes
  for delay in @delays {
    if delay.which.includes(nth) { total = try total.checked_add(delay.ticks) }
  }

  total
}

pub data Mishap { message: Size, which: WhichCopies, fate: Fate }

pub data Script {
  machines: List<Text> = [],
  steps: List<Step> = [],
  // For each line such as "reply is lost" or "x is delayed by 3", the copies that it names.
  mishaps: Map<Size, Mishap> = Map(),
  // Why each line that was left out can't be used.
  mistakes: Map<Size, Text> = Map(),
}
