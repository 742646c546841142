// Splits a line into words, and reads names and numbers from them.
import unicode

// A time, or a length of time.
pub type Ticks = Int where it >= 0

// Why a line can't be used, in words for the student.
pub data Mistake { message: Text }

// Text in quotes is one token, and is never taken for a keyword.
type Token = word(Text) | quoted(Text) | comma

// A line, and how much of it has been read.
pub type Words {
  tokens: List<Token>,
  next: Size = 0,
  // Where each name that has been read starts and ends.
  names: List<(Size, Size)> = [],
} where next <= tokens.size

pub fn Words.new(line: Str) -> Words {
  said = without_comment(line)
  if said.char_list().any(char => char != '\t' and char.is_unsafe_to_print()) {
    fail Mistake { message: "This line has a control character, which can't be drawn." }
  }

  var tokens = List<Token>(), rest = unicode.trim(unicode.trim(said).trim_suffix("."))
  while not rest.is_empty() {
    (written, after) = split_token(rest)
    tokens.push(Token.new(written))
    rest = split_spaces(after).1
  }

  Words { tokens }
}

// A comment starts at a "#" that begins the line, or that stands by itself outside quotes.
fn without_comment(line: Str) -> Str {
  if not line.has('#') { return line }
  var rest = split_spaces(line).1
  if rest.starts_with("#") { return "" }

  while not rest.is_empty() {
    (spaces, next) = split_spaces(split_token(rest).1)
    if not spaces.is_empty()
        and next.strip_prefix("#") is some(note)
        and (note.is_empty() or not split_spaces(note).0.is_empty()) {
      return line[..line.size - next.size]
    }

    rest = next
  }

  line
}

// Returns the first token as it's written, and what follows it.
fn split_token(text: Str) -> (Str, Str) {
  size = if text.starts_with(",") {
    1
  } else if text.strip_prefix("\"") is some(opened) {
    text.size - (opened.cut('"').1 else "").size
  } else {
    unicode.split_prefix_where(text, char => char != ',' and not char.is_space()).0.size
  }

  (text[..size], text[size..])
}

fn split_spaces(text: Str) -> (Str, Str) {
  unicode.split_prefix_where(text, char => char.is_space())
}

// Returns true if the words of `phrase` come at this place, in any case.
fn has_phrase(tokens: [Token], first: Int, phrase: Str) -> Bool {
  var place = first
  for keyword in phrase.words() {
    some(:word(word)) = tokens.get(place) else return false
    if not word.equals_no_case_ascii(keyword) { return false }
    place += 1
  }

  true
}

// Looks in the names that have been read for one of these phrases with a whole number after it, and
// returns both.
pub fn Words.find_numbered_in_names(self, phrases: [Str]) -> Text? {
  for (start, end) in @names {
    for place in start + 1..end {
      digits = @tokens[place].digits() else continue
      for phrase in phrases {
        first = place - phrase.words().count()
        if first >= start and has_phrase(@tokens, first, phrase) { return "{phrase} {digits}" }
      }
    }
  }

  none
}

// The number of tokens that are left. The methods below count from the first of those.
pub fn Words.size(self) -> Size { @tokens.size - @next }

pub fn Words.is_comma(self, at: Size) -> Bool { @tokens.get(@next + at) is some(:comma) }

pub fn Words.has(self, at: Size, phrase: Str) -> Bool { has_phrase(@tokens, @next + at, phrase) }

pub fn Words.has_any(self, at: Size, phrases: [Str]) -> Bool {
  phrases.any(phrase => @has(at, phrase))
}

// Returns how many tokens come before the next comma, or before the end.
pub fn Words.clause_size(self) -> Size {
  @tokens[@next..].find_where(token => token is :comma) else @size()
}

// Returns where the first of these phrases is, if it's before the next comma. It doesn't look at
// the first token, which belongs to the name that the phrase ends.
pub fn Words.find(self, phrases: [Str]) -> Size? {
  for at in 1..@clause_size() {
    if @has_any(at, phrases) { return at }
  }

  none
}

// Like `find`, for the last place where one phrase is.
pub fn Words.find_last(self, phrase: Str) -> Size? {
  for at in reverse 1..@clause_size() {
    if @has(at, phrase) { return at }
  }

  none
}

// Reads `phrase` if it's next.
pub fn Words.accept(edit self, phrase: Str) -> Bool {
  if not @has(0, phrase) { return false }
  @next += phrase.words().count()
  true
}

pub fn Words.accept_any(edit self, phrases: [Str]) -> Bool {
  for phrase in phrases {
    if @accept(phrase) { return true }
  }

  false
}

pub fn Words.accept_comma(edit self) -> Bool {
  if not @is_comma(0) { return false }
  @next += 1
  true
}

// Returns these tokens as a name, so that "the web server" is "web server".
pub fn Words.name(self, start: Size, end: Size) -> Text {
  require start <= end <= @size()

  first = if end - start > 1 and @has(start, "the") { start + 1 } else { start }
  @tokens[@next + first..@next + end].map(token => token.text()).join(" ")
}

pub fn Words.read_name(edit self, count: Size) -> Text {
  require count <= @size()

  name = @name(0, count)
  @names.push((@next, @next + count))
  @next += count
  name
}

pub fn Words.number(self, at: Size) -> u64? {
  some(:word(word)) = @tokens.get(@next + at) else return none
  word.to_u64()
}

pub fn Words.read_ticks(edit self, keyword: Str) -> Ticks {
  digits = @tokens.get(@next)?.digits()
    else fail Mistake { message: "'{keyword}' needs a whole number, as in '{keyword} 3'." }

  number = digits.to_int() else fail Mistake { message: "{digits} is too large a number." }
  @next += 1
  Ticks(number)
}

fn Token.new(written: Str) -> Token {
  if written == "," { return :comma }
  opened = written.strip_prefix("\"") else return :word(written)
  inside = opened.strip_suffix("\"") else fail Mistake { message: "A quote isn't closed." }
  text = unicode.words(inside).join(" ")
  if text.is_empty() {
    fail Mistake { message: "There's nothing between the quotes." }
  }

  :quoted(text)
}

// Returns none unless it's a whole number, which may be too large for an Int.
fn Token.digits(self) -> Str? {
  :word(word) = self else return none
  if word.bytes.all(byte => byte.is_digit()) { word } else { none }
}

fn Token.text(self) -> Text {
  match self {
    :word(text) | :quoted(text) => text
    :comma => ","
  }
}

test "names are read without their quotes, extra spaces or 'the'" {
  var words = Words.new("  The  web\u{a0}server \"SYN,  to\" , 42. ")
  expect words.size() == 6 and words.clause_size() == 4
  expect words.read_name(3) == "web server" and words.read_name(1) == "SYN, to"
  expect words.accept_comma() and words.read_ticks("at") == 42 and words.size() == 0
}

test "a keyword matches in any case, but not in quotes" {
  words = Words.new(`ping "is" lost IS Lost`)
  expect words.find(["is lost"]) == 3
}

test "a time is a whole number that fits" {
  var words = Words.new(each("", "-1", "+1", "2.5", "3ms", "soon", "9223372036854775808"))
  expect words.read_ticks("takes") fails Mistake { .. }
}

expect Words.new(each(`"open`, `" "`, "bell\x07", "\u{202e}olleh")) fails Mistake { .. }
