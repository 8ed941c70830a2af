// Splits a line into tokens. This is where spacing settles what a hyphen or a slash means.
import scan { Scanner }
import ./literal { after_blanks, blanks, has_moved, is_worth, problem_since, skip_blanks }
import ./problem { Span }
import ./roof { Function }
import ./spacing { Meaning, Word, name_size, setting_of, word_at, words_from, words_of }
import ./value { Operator, Value }

pub type Symbol =
  | literal(Value)
  | name(Text)
  | operator(Operator)
  | minus_sign
  | open(Function?)  // An opening parenthesis, along with any function's name before it.
  | comma
  | close

pub data Token { symbol: Symbol, span: Span }

// The start of a line that sets a name. `end` is just past the =.
pub data Target { name: Str, end: Size }

const name_bytes = ascii_set_where(c => c is 'a'..='z' | 'A'..='Z' | '0'..='9' | '_')

// Whether there's a space, a tab or an end of the line on both sides of the span.
pub spec fn stands_apart(line: [u8], span: Span) -> Bool {
  (line.get(span.start - 1) is none | some(' ' | '\t'))
    and (line.get(span.end) is none | some(' ' | '\t'))
}

pub spec fn means(symbol: Symbol, meaning: Meaning) -> Bool {
  match symbol {
    :literal(value) => meaning is :literal(spelled) and is_worth(value, spelled)
    :name(name) => meaning is :name(spelled) and spelled == name.bytes
    :operator(operator) => meaning == :operator(operator)
    :minus_sign => meaning is :minus_sign
    :open(function) => meaning == :open(function)
    :comma => meaning is :comma
    :close => meaning is :close
  }
}

pub spec fn are_words(tokens: [Token], words: [Word]) -> Bool {
  tokens.size == words.size and every i, token in tokens {
    token.span.start == words[i].start
      and token.span.end == words[i].end
      and means(token.symbol, words[i].meaning)
  }
}

spec fn is_scanning(input: Scanner, line: [u8]) -> Bool {
  input.text == line and input.rest == line[input.offset()..]
}

// Returns none unless the line starts with a name and an =. What follows them doesn't matter.
pub fn find_target(line: Str) -> Target? {
  claim match result {
    some(target) => setting_of(line) is some(setting)
      and setting.name == target.name.bytes
      and setting.start == target.end
    none => setting_of(line) is none
  }

  var input = scan.new(line)
  skip_blanks(edit input)
  name = eat_name(edit input)
  skip_blanks(edit input)
  if name.is_empty() or not input.eat("=") { return none }
  Target { name, end: input.offset() }
}

// Stops at the end of the line, or at a comment.
pub fn tokenize(line: Str) -> List<Token> {
  // A hyphen or a slash that touches anything, as in 3-1/2, never subtracts or divides.
  claim if succeeds {
    every token in result {
      if token.symbol is :operator(:subtract | :divide) { stands_apart(line, token.span) }
    }
  }

  // A tolerance, as in 8' +-1/8", is never taken for an addition.
  claim if succeeds {
    every token in result {
      if token.symbol is :operator(:add) { line.get(token.span.end) != '-' }
    }
  }

  // A line is refused only if the rules say so, and otherwise each token is the word that they
  // give.
  claim succeeds == (words_of(line) is not none)
  claim if succeeds { words_of(line) is some(words) and are_words(result, words) }

  var input = scan.new(line), tokens = List<Token>()
  spec var done: [Word] = []
  loop {
    invariant is_scanning(input, line) and are_words(tokens, done)

    invariant match words_from(
      line,
      input.offset(),
      done.last()?.meaning is some(:literal(_) | :name(_) | :close),
    ) {
      some(rest) => words_of(line) == done + rest
      none => words_of(line) is none
    }

    skip_blanks(edit input)
    if input.is_at_end() or input.rest.starts_with("#") { return tokens }

    start = input.offset()
    follows_value = tokens.last()?.symbol is some(:literal(_) | :name(_) | :close)
    symbol = read_symbol(edit input, follows_value)
    span = Span { start, end: input.offset() }
    tokens.push(Token { symbol, span })
    spec done += if word_at(line, start, follows_value) is some(word) { [word] } else { [] }
  }
}

fn read_symbol(edit input: Scanner, follows_value: Bool) -> Symbol {
  spec line = (old input).text.bytes
  spec spelled = word_at(line, (old input).offset(), follows_value)
  proved require is_scanning(input, input.text) and not input.is_at_end()
  claim succeeds == (spelled is not none)
  claim if succeeds {
    is_scanning(input, line)
      and spelled is some(expected)
      and input.offset() == expected.end
      and means(result, expected.meaning)
  }

  if literal.starts_literal(input.rest) { return :literal(literal.read(edit input)) }

  start = input.offset()
  name = eat_name(edit input)
  if not name.is_empty() {
    function = Function.from_name(name.lower_ascii()) else return :name(name)
    if not after_blanks(input.rest).starts_with("(") { return :name(name) }
    skip_blanks(edit input)
    _ = input.eat("(")
    return :open(function)
  }

  character = input.next() else panic("the caller has checked for the end of the line")
  is_spaced = is_gap(input.text, start - 1) and is_gap(input.text, input.offset())
  match character {
    '(' => :open(none)
    ',' => :comma
    ')' => :close
    '+' if not input.rest.starts_with("-") => :operator(:add)
    '*' => :operator(:multiply)
    '-' if is_spaced => :operator(:subtract)
    '/' if is_spaced => :operator(:divide)
    '-' if not follows_value => :minus_sign
    else => fail problem_since(input, start, complaint_about(character))
  }
}

// Returns an empty text if no name comes next.
fn eat_name(edit input: Scanner) -> Str {
  from input
  spec count = name_size((old input).rest)
  claim has_moved(old input, input, count) and result == (old input).rest.bytes[..count]

  if input.peek_byte() is not some('a'..='z' | 'A'..='Z') { return "" }
  input.eat_while(name_bytes)
}

fn is_gap(line: Str, at: Int) -> Bool {
  byte = line.get(at) else return true
  blanks.has(byte)
}

fn complaint_about(character: Char) -> Text {
  match character {
    '-' => "this hyphen is ambiguous: put a space on each side to subtract, or write a mixed number like 3-1/2"
    '/' =>
      "this slash is ambiguous: put a space on each side to divide, or write a fraction like 3/4"
    '+' => `+- reads as a tolerance: leave it out, or add a negative value as in 8' + -1/8"`
    '=' => "an = only goes after one name at the start of a line, as in run = 12'"
    ':' => "a pitch is written with no spaces or marks, like 6:12"
    _ if literal.is_unit_mark("{character}") =>
      "a foot or inch mark goes right after its number, as in 8' 3\""
    '!'..='~' => "unexpected character {character}"
    else => "unexpected character U+{Int(character).hex(4).upper_ascii()}"
  }
}
