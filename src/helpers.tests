// What the tests of the rules share: ways to sum up a text, and an exchange to start from.
import ./diagram { Diagram }
import ./reader { read }
import ./script { Step, Trigger }
import ./sentence { Action }

// Lists each flag with its line, which counts from 0.
pub fn flags(lines: [Str]) -> List<(Size, Text)> {
  Diagram.new(lines.join("\n")).flags.map((line, flag) => (line, copy flag)).sorted()
}

// Lists what's drawn at each time, as in "x a>b 0-1", "y b>a 1-2 lost" and "a times out 5".
pub fn events(lines: [Str]) -> List<Text> {
  diagram = Diagram.new(lines.join("\n"))
  names = diagram.script.machines
  diagram.rows.filter_map(row => match row.content {
    :event(id, :give_up) => "{names[diagram.script.steps[id.step].machine]} gives up {row.time}"
    :event(id, :timeout | :retry) =>
      "{names[diagram.script.steps[id.step].machine]} times out {row.time}"
    :event(id, :send) => {
      arrow = diagram.arrows[id]
      end = diagram.rows[arrow.last_row]
      label = diagram.captions[arrow.first_row].text
      fate = if end.content is :event(_, :loss) { " lost" } else { "" }
      "{label} {names[arrow.from]}>{names[arrow.to]} {row.time}-{end.time}{fate}"
    }
    else => none
  })
}

pub fn unflagged_events(lines: [Text]) -> List<Text> {
  text = lines.join("\n")
  expect flags([text]).is_empty()
  events([text])
}

pub fn last_trigger(lines: [Str]) -> Trigger {
  script = read(lines.join("\n"))
  expect script.mistakes.is_empty()
  script.steps[script.steps.size - 1].trigger
}

// Returns what each step's line says.
pub fn actions_of(text: Str, steps: [Step]) -> List<Action> {
  lines = text.lines()
  steps.map(step => {
    :action(action) = sentence.parse(lines[step.line]) else panic("only an action is a step")
    action
  })
}

// "reply" also stands for a reply with any label.
pub fn has_name(lines: [Str], step: Step, name: Str) -> Bool {
  step.message?.label == name
    or (name == "reply"
      and sentence.parse(lines[step.line]) is :action(Action { deed: :reply(..), .. }))
}

pub fn retried_exchange(retry: Str = "retry every 6") -> List<Text> {
  [
    "client sends data to server, takes 2, {retry}",
    "server replies with ack, takes 2",
    "client sends next to server",
  ]
}

// The events of that exchange when nothing is lost or late.
pub const untroubled: List<Text> = [
  "data client>server 0-2",
  "ack server>client 2-4",
  "next client>server 4-5",
]
