// Splits a tree file or a timeline into words and punctuation, one token at a time.
import scan
import ./source { Place, Problem, Source }

const word_bytes = ascii_set_where(c => c is 'a'..='z' | 'A'..='Z' | '0'..='9' | '_')
const visible_but_hash_or_brace = ascii_set_where(c => c is '!'..='~' and c is not '#' | '{' | '}')
const quote_or_line_end = ascii_set("\"\n\r")

const keywords: List<Text> = [
  "action", "and", "choice", "do", "fact", "interruptible", "kind", "not", "or", "otherwise",
  "sequence", "step", "tree", "until", "use", "wait", "when",
]

pub data Name { text: Text, place: Place }

// Makes a message that begins with the name, and points at it.
pub fn Name.problem(self, complaint: Str) -> Problem {
  Problem { place: @place, message: "`{@text}` {complaint}" }
}

// A name with its arguments, such as `throw(keeper)`.
pub data Call { name: Name, arguments: List<Name> }

// `counted` is the place of the byte at `counted_offset`, so that no text is counted twice.
pub type Tokens { scanner: scan.Scanner, counted: Place, counted_offset: Size = 0 }

pub fn Tokens.new(source: Source) -> Tokens {
  text = source.text.trim_prefix("\u{feff}")
  Tokens { scanner: scan.new(text), counted: Place { file: source.name, line: 1, column: 1 } }
}

// Skips spaces and comments. The scanner's own comments won't do, since only an LF ends them.
fn Tokens.skip_gap(edit self) {
  while @scanner.skip_to_token() == '#' {
    // Only some editors break a line at the last two, so those are left to be refused.
    _ = @scanner.eat_chars_while(c => c is not '\n' | '\r' | '\u{2028}' | '\u{2029}')
  }
}

pub fn Tokens.is_at_end(edit self) -> Bool {
  @skip_gap()
  @scanner.is_at_end()
}

// Returns where the next token starts.
pub fn Tokens.place(edit self) -> Place {
  @skip_gap()
  @scanner_place()
}

// Returns the place of the very next character, even if it begins a gap.
fn Tokens.scanner_place(edit self) -> Place {
  var is_after_cr = false
  for c in @scanner.text_since(@counted_offset).chars {
    match c {
      '\n' if is_after_cr => {}
      '\n' | '\r' => {
        @counted.line += 1
        @counted.column = 1
      }
      else => @counted.column += 1
    }

    is_after_cr = c == '\r'
  }

  @counted_offset = @scanner.offset()
  @counted
}

// Consumes a whole word if it comes next.
pub fn Tokens.eat_word(edit self, word: Str) -> Bool {
  @skip_gap()
  @scanner.eat_keyword(word, word_bytes)
}

// Consumes a punctuation mark if it comes next.
pub fn Tokens.eat(edit self, mark: Str) -> Bool {
  @skip_gap()
  @scanner.eat(mark)
}

pub fn Tokens.expect_word(edit self, word: Str) {
  if not @eat_word(word) { fail @expected("`{word}`") }
}

pub fn Tokens.expect_mark(edit self, mark: Str) {
  if not @eat(mark) { fail @expected("`{mark}`") }
}

// Describes the next token as a mistake, given what should have been there.
pub fn Tokens.expected(edit self, wanted: Str) -> Problem {
  place = @place()
  word = @next_word()
  found = match @scanner.peek() {
    none => "the end of the file"
    some(_) if keywords.has(word) => "the keyword `{word}`"
    some(_) if not word.is_empty() => "`{word}`"
    some(c) if c is '!'..='~' => "`{c}`"
    some(c) => "the character U+{Int(c).hex(4).upper_ascii()}"
  }

  Problem { place, message: "expected {wanted}, but found {found}" }
}

fn Tokens.next_word(self) -> Text {
  var ahead = copy @scanner
  ahead.eat_word(word_bytes)
}

// `wanted` says what the name is for, in case it's missing.
pub fn Tokens.name(edit self, wanted: Str) -> Name {
  place = @place()
  word = @next_word()
  if word.is_empty() or keywords.has(word) { fail @expected(wanted) }
  @expect_word(word)
  Name { text: word, place }
}

// Reads a number in digits. Whatever is joined to it is part of it, so `1,000` isn't taken for 1.
pub fn Tokens.number(edit self, low: Int, high: Int) -> Int {
  claim if succeeds { low <= result <= high }

  place = @place()
  wanted = "a number from {low} to {high}"
  written: Text = @scanner.eat_while(visible_but_hash_or_brace)
  if written.is_empty() or @scanner.peek_byte() is some(128..=255) {
    fail Problem { ..@expected(wanted), place }
  }

  if written.parse_digits(10) is some(number) and low <= number <= high { return number }
  fail Problem { place, message: "expected {wanted}, but found `{written}`" }
}

// Reads a step's title, if a quote comes next. It ends at the next quote, which has to be on the
// same line, and can't be followed directly by a `#`.
pub fn Tokens.title(edit self) -> Text? {
  place = @place()
  if not @eat("\"") { return none }
  text: Text = @scanner.eat_until_one_of(quote_or_line_end)
  if not @scanner.eat("\"") {
    fail Problem { place, message: "this quote isn't closed on its line" }
  }

  // In `"Ball "#2" is hit"`, taking the `#` for a comment would hide the rest of the line.
  if @scanner.peek_byte() == '#' {
    fail Problem {
      place: @scanner_place(),
      message: "a title can't hold a quote, and a comment needs a space before it here",
    }
  }

  text
}

// Reads items between parentheses, with commas between them. The parentheses may be left out if
// there are no items.
pub fn Tokens.parenthesized<T>(edit self, item: fn(edit Tokens) -> T fails Problem) -> List<T> {
  var items = List<T>()
  if not @eat("(") or @eat(")") { return items }
  loop {
    items.push(item(edit self))
    if @eat(")") { return items }
    if not @eat(",") { fail @expected("`,` or `)`") }
  }
}

pub fn Tokens.call(edit self, wanted: Str) -> Call {
  name = @name(wanted)
  Call { name, arguments: @parenthesized(tokens => tokens.name("an argument")) }
}

// Writes a call in its one standard spelling, so that equal calls have equal text.
pub fn spell_call(name: Str, arguments: [Text]) -> Text {
  claim result.bytes == spelling(name, arguments)

  if arguments.is_empty() { name } else { "{name}({arguments.join(", ")})" }
}

pub spec fn spelling(name: Str, arguments: [Text]) -> [u8] {
  if arguments.is_empty() { name.bytes } else { name.bytes + "(" + arguments.join(", ") + ")" }
}

pub fn Call.spelled(self) -> Text {
  spell_call(@name.text, @arguments.map(argument => argument.text))
}
