// Splits a file of patterns into words, numbers, quoted text and punctuation.
import scan

type Content = word(Text) | number(Int) | quoted(Text) | mark(Text)

// `start` and `end` are byte offsets in the tokens' text.
data Token { content: Content, start: Size, end: Size }

// The tokens of a file, and how many of them have been read.
pub type Tokens { text: Text, all: List<Token>, next: Size = 0 }

const digits = ascii_set("0123456789")
const word_characters = ascii_set_where(c => c.is_letter() or c.is_digit() or c is '-' | '_')

pub fn Tokens.of(file: Str) -> Tokens {
  // The scanner only ends a line at LF, so a comment would run on past a CR.
  text = file.trim_prefix("\u{feff}").replace("\r\n", "\n").replace("\r", "\n")
  var scanner = scan.new(text, scan.Comments { line: "#" }), all = List<Token>()
  while scanner.skip_to_token() is some(first) {
    start = scanner.offset()
    content = read_content(edit scanner, first)
    all.push(Token { content, start, end: scanner.offset() })
  }

  Tokens { text, all }
}

fn read_content(edit scanner: scan.Scanner, first: u8) -> Content {
  start = scanner.offset()
  if first.is_letter() { return :word(scanner.eat_while(word_characters)) }
  if first.is_digit() {
    number = scanner.eat_while(digits).to_int()
      else fail scanner.error_at(start, "this number is too large")
    return :number(number)
  }

  if scanner.eat(",") or scanner.eat(":") { return :mark(scanner.text_since(start)) }
  if not scanner.eat("\"") {
    fail scanner.error("this character is only allowed inside quotes")
  }

  // A quote inside quotes is written twice, as in CSV.
  var quoted = ""
  loop {
    quoted.add(scanner.eat_until_one_of(ascii_set("\"\n")))
    if not scanner.eat("\"") {
      fail scanner.error_at(start, "this quote isn't closed on its line")
    }

    if not scanner.eat("\"") { return :quoted(quoted) }
    quoted.add("\"")
  }
}

pub fn Tokens.position(self) -> Size { @next }

pub fn Tokens.is_at_end(self) -> Bool { @next >= @all.size }

// Returns whether this word or mark comes next, in capitals or not.
pub fn Tokens.is_next(self, wanted: Str) -> Bool {
  @all.get(@next)?.content is some(:word(text) | :mark(text)) and text.equals_no_case_ascii(wanted)
}

pub fn Tokens.skip(edit self) { @next += 1 }

pub fn Tokens.eat(edit self, wanted: Str) -> Bool {
  is_next = @is_next(wanted)
  if is_next { @skip() }
  is_next
}

pub fn Tokens.need(edit self, wanted: Str) {
  if not @eat(wanted) { fail @expected("\"{wanted}\"") }
}

pub fn Tokens.name(edit self, meaning: Str) -> Text {
  some(:word(name)) = @all.get(@next)?.content else fail @expected(meaning)
  @next += 1
  name
}

pub fn Tokens.eat_number(edit self) -> Int? {
  :number(number) = (try @all.get(@next)).content else return none
  @next += 1
  number
}

pub fn Tokens.eat_quoted(edit self) -> Text? {
  :quoted(text) = (try @all.get(@next)).content else return none
  @next += 1
  text
}

// Returns what has been read since that position, on one line and without comments.
pub fn Tokens.text_since(self, position: Size) -> Text {
  var text = ""
  for index in position..@next {
    token = @all[index]
    if index > position and @all[index - 1].end < token.start { text.add(" ") }
    text.add(@text[token.start..token.end])
  }

  text
}

pub fn Tokens.error_at(self, position: Size, message: Str) -> scan.ParseError {
  scan.new(@text).error_at(@all.get(position)?.start else @text.size, message)
}

pub fn Tokens.error_at_last(self, message: Str) -> scan.ParseError { @error_at(@next - 1, message) }

pub fn Tokens.expected(self, wanted: Str) -> scan.ParseError {
  found = if @all.get(@next) is some(token) {
    @text[token.start..token.end]
  } else {
    "the end of the file"
  }

  @error_at(@next, "expected {wanted}, but found {found}")
}
