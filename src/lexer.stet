// Splits a line into tokens. This is where spacing settles what a hyphen or a slash means.
import scan { Scanner }
import ./literal { blanks, problem_since }
import ./problem { Span }
import ./roof { Function }
import ./value { Operator, Value }

pub type Symbol =
  | literal(Value)
  | operator(Operator)
  | minus_sign
  | open(Function?)  // An opening parenthesis, along with any function's name before it.
  | comma
  | close

pub data Token { symbol: Symbol, span: Span }

const letters = ascii_set_where(c => c is 'a'..='z' | 'A'..='Z')

const unknown_word =
  `unknown word: write lengths like 8' 3" and pitches like 6:12, or use rise or slope`

// Whether there's a space, a tab or an end of the line on both sides of the span.
pub spec fn stands_apart(line: [u8], span: Span) -> Bool {
  (line.get(span.start - 1) is none | some(' ' | '\t'))
    and (line.get(span.end) is none | some(' ' | '\t'))
}

// Stops at the end of the line, or at a comment.
pub fn tokenize(line: Str) -> List<Token> {
  // A hyphen or a slash that touches anything, as in 3-1/2, never subtracts or divides.
  claim if succeeds {
    every token in result {
      if token.symbol is :operator(:subtract | :divide) { stands_apart(line, token.span) }
    }
  }

  var input = scan.new(line), tokens = List<Token>()
  loop {
    input.skip_while(blanks)
    if input.is_at_end() or input.rest.starts_with("#") { return tokens }

    start = input.offset()
    follows_value = tokens.last()?.symbol is some(:literal(_) | :close)
    symbol = read_symbol(edit input, follows_value)
    span = Span { start, end: input.offset() }
    tokens.push(Token { symbol, span })
  }
}

fn read_symbol(edit input: Scanner, follows_value: Bool) -> Symbol {
  if literal.starts_literal(input.rest) { return :literal(literal.read(edit input)) }

  start = input.offset()
  word = input.eat_while(letters)
  if not word.is_empty() {
    function = Function.from_name(word) else fail problem_since(input, start, unknown_word)
    missing_parenthesis = problem_since(input, start, function.usage())
    input.skip_while(blanks)
    if not input.eat("(") { fail missing_parenthesis }
    return :open(function)
  }

  character = input.next() else panic("the caller has checked for the end of the line")
  is_spaced = is_gap(input.text, start - 1) and is_gap(input.text, input.offset())
  match character {
    '(' => :open(none)
    ',' => :comma
    ')' => :close
    '+' => :operator(:add)
    '*' => :operator(:multiply)
    '-' if is_spaced => :operator(:subtract)
    '/' if is_spaced => :operator(:divide)
    '-' if not follows_value => :minus_sign
    else => fail problem_since(input, start, complaint_about(character))
  }
}

fn is_gap(line: Str, at: Int) -> Bool {
  byte = line.get(at) else return true
  blanks.has(byte)
}

fn complaint_about(character: Char) -> Text {
  match character {
    '-' => "this hyphen is ambiguous: put a space on each side to subtract, or write a mixed number like 3-1/2"
    '/' =>
      "this slash is ambiguous: put a space on each side to divide, or write a fraction like 3/4"
    ':' => "a pitch is written with no spaces or marks, like 6:12"
    _ if literal.is_unit_mark("{character}") =>
      "a foot or inch mark goes right after its number, as in 8' 3\""
    '!'..='~' => "unexpected character {character}"
    else => "unexpected character U+{Int(character).hex(4).upper_ascii()}"
  }
}
