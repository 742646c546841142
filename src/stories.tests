// Builds documents from generated values, since random text is almost never a sentence. There are
// few machines and labels, so that lines often refer to each other.

pub table Machine | text: Str {
  short           | "a"
  plain           | "server"
  long            | "a very distant name server"
  wide            | "路由器"
}

pub table Name | text: Str {
  short        | "m"
  long         | "GET index of everything"
  wide         | "你好 café"
  reply        | "reply"
}

// Long enough for a stretch of time to be left out of the drawing.
pub type Short = Int where 0 <= it <= 14

pub type Few = Int where 1 <= it <= 4

pub type Opening =
  | plain
  | meanwhile
  | at(Short)
  | on_arrival(Name)
  | on_arrival_or_timeout(Name, Short)
  | after_timeout(Short)

pub type Line =
  | send(Opening, from: Machine, Name, to: Machine, takes: Short)
  | lost_send(from: Machine, Name, to: Machine, takes: Short)
  | reply(Machine, Name, takes: Short, pause: Short)
  | answer(Machine, answered: Name, Name)
  | loss(Name)
  | wait(Machine, Name)
  | wait_with_timeout(Machine, Name, Short)
  | timer(Machine, Short)
  | pause(Machine, Short)
  | retried_send(Opening, from: Machine, Name, to: Machine, takes: Short, interval: Few, tries: Few)
  | copy_loss(Name, number: Few?)
  | delay(Copies, Name, ticks: Short)

pub table Copies | text: Str {
  first          | ""
  second         | "copy 2 of "
  third          | "copy 3 of "
  every_copy     | "every copy of "
}

pub fn text(lines: [Line]) -> Text { lines.map(line => line.text()).join("\n") }

fn Line.text(self) -> Text {
  match self {
    :send(opening, from, name, to, takes) =>
      "{opening.text()}{from.text} sends {name.text} to {to.text}, takes {takes}"
    :lost_send(from, name, to, takes) =>
      "meanwhile {from.text} sends {name.text} to {to.text}, takes {takes}, lost"
    :reply(machine, name, takes, pause) =>
      "{machine.text} replies with {name.text}, takes {takes}, after {pause}"
    :answer(machine, answered, name) => "{machine.text} answers {answered.text} with {name.text}"
    :loss(name) => "{name.text} is lost"
    :wait(machine, name) => "{machine.text} waits for {name.text}"
    :wait_with_timeout(machine, name, limit) =>
      "{machine.text} waits for {name.text}, timeout {limit}"
    :timer(machine, limit) => "{machine.text} times out after {limit}"
    :pause(machine, pause) => "{machine.text} waits {pause}"
    :retried_send(opening, from, name, to, takes, interval, tries) =>
      "{Line.send(opening, from, name, to, takes).text()}, retry every {interval}, tries {tries}"
    :copy_loss(name, number) => copy_loss_text(name.text, number)
    :delay(copies, name, ticks) => "{copies.text}{name.text} is delayed by {ticks}"
  }
}

fn copy_loss_text(name: Str, number: Few?) -> Text {
  if number is some(nth) { "copy {nth} of {name} is lost" } else { "every copy of {name} is lost" }
}

pub fn Opening.text(self) -> Text {
  match self {
    :plain => ""
    :meanwhile => "meanwhile "
    :at(time) => "at {time}, "
    :on_arrival(name) => "when {name.text} arrives, "
    :on_arrival_or_timeout(name, limit) => "when {name.text} arrives or timeout {limit}, "
    :after_timeout(limit) => "after timeout {limit}, "
  }
}

// A table whose cases are whole sentences.
pub trait FixedLine { sentence(self) -> Str }

pub fn fixed_text<T: FixedLine>(lines: [T]) -> Text {
  lines.map(line => line.sentence()).join("\n")
}

// Sentences about one proxy. Its rules need several lines that fit together, which a list of
// `Line`s seldom has.
pub table ProxyLine | text: Str {
  request           | "browser sends GET to proxy"
  fetch             | "proxy sends fetch to origin"
  fetch_again       | "at 50, proxy resends fetch to origin"
  look_up           | "proxy sends query to cache"
  tell_browser      | "proxy sends wait to browser"
  page              | "origin answers fetch with page, takes 3"
  body              | "origin sends body to proxy"
  hit               | "cache sends hit to proxy"
  past_proxy        | "origin sends news to browser"
  answer            | "proxy answers GET with copy"
  answer_origin     | "proxy answers page with thanks"
  reply             | "proxy replies"
  reply_to_browser  | "proxy replies to browser with copy"
  wait              | "proxy waits for page"
  timed_wait        | "proxy waits for page, timeout 6"
  timer             | "proxy times out after 4"
  lose_page         | "page is lost"
  lose_fetch        | "fetch is lost"
  lost_look_up      | "proxy sends query to cache, lost"
  resend            | "when page arrives or timeout 6, proxy resends fetch to origin"
  browser_wait      | "browser waits for copy, timeout 9"
}

pub ProxyLine is FixedLine {
  fn sentence(self) -> Str { @text }
}

// Long enough that most have a request, a fetch, what comes back and an answer, in that order.
pub type ProxyStory = [ProxyLine; 40]

// Sentences in which timers send messages with the names that the losses below them use.
pub table ResendLine | text: Str {
  send_x             | "a sends x to b"
  send_y             | "c sends y to b"
  ack                | "b answers x with ack"
  wait               | "a waits for ack, timeout 7"
  other_wait         | "c waits for ack, timeout 7"
  resend_x           | "when ack arrives or timeout 6, a resends x to b"
  resend_y           | "when ack arrives or timeout 6, c resends y to b"
  ask                | "when done arrives or timeout 6, a sends y to c"
  other_ask          | "when done arrives or timeout 6, c sends x to a"
  answer             | "c answers y with x"
  lose_x             | "x is lost"
  lose_y             | "y is lost"
}

pub ResendLine is FixedLine {
  fn sentence(self) -> Str { @text }
}

pub type ResendStory = [ResendLine; 12]

// Sentences in which an ack comes before, during or after the waits for it, or never.
pub table AckLine | text: Str {
  send            | "a sends x to b"
  lost_send       | "a resends x to b, lost"
  quick_ack       | "b sends ack to a"
  slow_ack        | "b sends ack to a, takes 9"
  news            | "c sends news to a, takes 4"
  short_wait      | "a waits for ack, timeout 2"
  long_wait       | "a waits for ack, timeout 7"
  resend          | "when ack arrives or timeout 3, a resends x to b, lost"
  news_wait       | "a waits for news, timeout 5"
  untimed_wait    | "a waits for ack"
  timer           | "a times out after 3"
  reply           | "a replies"
  lose_x          | "x is lost"
  lose_ack        | "ack is lost"
  lose_news       | "news is lost"
  delay_x         | "x is delayed by 5"
  delay_ack       | "ack is delayed by 4"
  delay_news      | "news is delayed by 1"
}

pub AckLine is FixedLine {
  fn sentence(self) -> Str { @text }
}

pub type AckStory = [AckLine; 28]

// Sentences in which most messages are retried and answered, with times so close that many tie.
pub table Exchange | from: Str | to: Str {
  x                | "a"       | "b"
  y                | "a"       | "b"
  fetch            | "b"       | "c"
}

pub type Brief = Int where 0 <= it <= 3

pub type CopyLine =
  | retried(Exchange, takes: Brief, interval: Few, tries: Few)
  | answer(Exchange, takes: Brief, pause: Brief)
  | lose_request(Exchange, number: Few?)
  | lose_answer(Exchange, number: Few?)
  | lose_first(Exchange, is_answer: Bool)
  | delay_request(Copies, Exchange, ticks: Short)
  | delay_answer(Copies, Exchange, ticks: Short)
  | meanwhile(Exchange)
  | wait(Exchange, timeout: Short?)

// It starts with a window of two packets, so that the later lines have something to name.
pub data CopyStory { takes: Brief, interval: Few, lines: [CopyLine; 20] }

pub fn copy_text(story: CopyStory) -> Text {
  window =
    [Exchange.x, Exchange.y].map(packet => CopyLine.retried(packet, story.takes, story.interval, 4))
  (window + story.lines).map(line => line.text()).join("\n")
}

fn CopyLine.text(self) -> Text {
  match self {
    :retried(its, takes, interval, tries) => "{its.from} sends {its.name} to {its.to}, takes {takes}, retry every {interval}, tries {tries}"
    :answer(its, takes, pause) =>
      "{its.to} answers {its.name} with ack {its.name}, takes {takes}, after {pause}"
    :lose_request(its, number) => copy_loss_text(its.name, number)
    :lose_answer(its, number) => copy_loss_text("ack {its.name}", number)
    :lose_first(its, is_answer) => "{if is_answer { "ack " } else { "" }}{its.name} is lost"
    :delay_request(copies, its, ticks) => "{copies.text}{its.name} is delayed by {ticks}"
    :delay_answer(copies, its, ticks) => "{copies.text}ack {its.name} is delayed by {ticks}"
    :meanwhile(its) => "meanwhile {its.from} sends {its.name} to {its.to}"
    :wait(its, some(limit)) => "{its.from} waits for ack {its.name}, timeout {limit}"
    :wait(its, none) => "{its.from} waits for ack {its.name}"
  }
}

// Sentences that lose copies of one request and of its answers, while both ends wait.
pub table AnswerLine | text: Str {
  lose_x             | "x is lost"
  lose_second_x      | "copy 2 of x is lost"
  lose_third_x       | "copy 3 of x is lost"
  ack                | "b replies with ack"
  lost_ack           | "b replies with ack, lost"
  lose_ack           | "ack is lost"
  lose_second_ack    | "copy 2 of ack is lost"
  wait_for_ack       | "a waits for ack, timeout 9"
  wait_for_x         | "b waits for x, timeout 9"
  wait_for_next      | "b waits for next, timeout 9"
}

pub AnswerLine is FixedLine {
  fn sentence(self) -> Str { @text }
}

pub data AnswerStory { tries: Few, lines: [AnswerLine; 8] }

pub fn answer_text(story: AnswerStory) -> Text {
  rest = fixed_text(story.lines)
  "a sends x to b, retry every 3, tries {story.tries}\n{rest}"
}
