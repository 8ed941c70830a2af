// Splits a line into tokens. This is where spacing settles what a hyphen or a slash means.
import scan { Scanner }
import ./literal { blanks, has_moved, is_worth, problem_since, skip_blanks }
import ./problem { Span }
import ./roof { Function }
import ./spacing { Meaning, Word, letter_count, word_at, words_from, words_of }
import ./value { Operator, Value }

pub type Symbol =
  | literal(Value)
  | operator(Operator)
  | minus_sign
  | open(Function?)  // An opening parenthesis, along with any function's name before it.
  | comma
  | close

pub data Token { symbol: Symbol, span: Span }

const letters = ascii_set_where(c => c is 'a'..='z' | 'A'..='Z')

const unknown_word =
  `unknown word: write lengths like 8' 3" and pitches like 6:12, or use rise or slope`

// Whether there's a space, a tab or an end of the line on both sides of the span.
pub spec fn stands_apart(line: [u8], span: Span) -> Bool {
  (line.get(span.start - 1) is none | some(' ' | '\t'))
    and (line.get(span.end) is none | some(' ' | '\t'))
}

pub spec fn means(symbol: Symbol, meaning: Meaning) -> Bool {
  match symbol {
    :literal(value) => meaning is :literal(spelled) and is_worth(value, spelled)
    :operator(operator) => meaning == :operator(operator)
    :minus_sign => meaning is :minus_sign
    :open(function) => meaning == :open(function)
    :comma => meaning is :comma
    :close => meaning is :close
  }
}

pub spec fn are_words(tokens: [Token], words: [Word]) -> Bool {
  tokens.size == words.size and every i, token in tokens {
    token.span.start == words[i].start
      and token.span.end == words[i].end
      and means(token.symbol, words[i].meaning)
  }
}

spec fn is_scanning(input: Scanner, line: [u8]) -> Bool {
  input.text == line and input.rest == line[input.offset()..]
}

// Stops at the end of the line, or at a comment.
pub fn tokenize(line: Str) -> List<Token> {
  // A hyphen or a slash that touches anything, as in 3-1/2, never subtracts or divides.
  claim if succeeds {
    every token in result {
      if token.symbol is :operator(:subtract | :divide) { stands_apart(line, token.span) }
    }
  }

  // A tolerance, as in 8' +-1/8", is never taken for an addition.
  claim if succeeds {
    every token in result {
      if token.symbol is :operator(:add) { line.get(token.span.end) != '-' }
    }
  }

  // A line is refused only if the rules say so, and otherwise each token is the word that they
  // give.
  claim succeeds == (words_of(line) is not none)
  claim if succeeds { words_of(line) is some(words) and are_words(result, words) }

  var input = scan.new(line), tokens = List<Token>()
  spec var done: [Word] = []
  loop {
    invariant is_scanning(input, line) and are_words(tokens, done)

    invariant match words_from(
      line,
      input.offset(),
      done.last()?.meaning is some(:literal(_) | :close),
    ) {
      some(rest) => words_of(line) == done + rest
      none => words_of(line) is none
    }

    skip_blanks(edit input)
    if input.is_at_end() or input.rest.starts_with("#") { return tokens }

    start = input.offset()
    follows_value = tokens.last()?.symbol is some(:literal(_) | :close)
    symbol = read_symbol(edit input, follows_value)
    span = Span { start, end: input.offset() }
    tokens.push(Token { symbol, span })
    spec done += if word_at(line, start, follows_value) is some(word) { [word] } else { [] }
  }
}

fn read_symbol(edit input: Scanner, follows_value: Bool) -> Symbol {
  spec line = (old input).text.bytes
  spec spelled = word_at(line, (old input).offset(), follows_value)
  proved require is_scanning(input, input.text) and not input.is_at_end()
  claim succeeds == (spelled is not none)
  claim if succeeds {
    is_scanning(input, line)
      and spelled is some(expected)
      and input.offset() == expected.end
      and means(result, expected.meaning)
  }

  if literal.starts_literal(input.rest) { return :literal(literal.read(edit input)) }

  start = input.offset()
  word = eat_letters(edit input)
  if not word.is_empty() {
    function = Function.from_name(word) else fail problem_since(input, start, unknown_word)
    missing_parenthesis = problem_since(input, start, function.usage())
    skip_blanks(edit input)
    if not input.eat("(") { fail missing_parenthesis }
    return :open(function)
  }

  character = input.next() else panic("the caller has checked for the end of the line")
  is_spaced = is_gap(input.text, start - 1) and is_gap(input.text, input.offset())
  match character {
    '(' => :open(none)
    ',' => :comma
    ')' => :close
    '+' if not input.rest.starts_with("-") => :operator(:add)
    '*' => :operator(:multiply)
    '-' if is_spaced => :operator(:subtract)
    '/' if is_spaced => :operator(:divide)
    '-' if not follows_value => :minus_sign
    else => fail problem_since(input, start, complaint_about(character))
  }
}

fn eat_letters(edit input: Scanner) -> Str {
  from input
  spec count = letter_count((old input).rest)
  claim has_moved(old input, input, count) and result == (old input).rest.bytes[..count]

  input.eat_while(letters)
}

fn is_gap(line: Str, at: Int) -> Bool {
  byte = line.get(at) else return true
  blanks.has(byte)
}

fn complaint_about(character: Char) -> Text {
  match character {
    '-' => "this hyphen is ambiguous: put a space on each side to subtract, or write a mixed number like 3-1/2"
    '/' =>
      "this slash is ambiguous: put a space on each side to divide, or write a fraction like 3/4"
    '+' => `+- reads as a tolerance: leave it out, or add a negative value as in 8' + -1/8"`
    ':' => "a pitch is written with no spaces or marks, like 6:12"
    _ if literal.is_unit_mark("{character}") =>
      "a foot or inch mark goes right after its number, as in 8' 3\""
    '!'..='~' => "unexpected character {character}"
    else => "unexpected character U+{Int(character).hex(4).upper_ascii()}"
  }
}
