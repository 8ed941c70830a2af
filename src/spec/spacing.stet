// How a line splits into words, for claims to hold the lexer to. Like spelling.stet, this shares no
// code with what it describes, and never runs.
import ../lexer { Position }
import ../roof { Function }
import ../value { Kind, Operator }
import ./exact { Fraction }
import ./spelling { Literal, blank_count, is_ambiguous_divisor_at, is_number_at, literal_at }

pub spec type Meaning =
  | literal(Literal)
  | name([u8])
  | operator(Operator)
  | minus_sign
  | open(Function?)
  | comma
  | close

pub spec data Word { meaning: Meaning, start: Int, end: Int }

spec fn is_blank_at(line: [u8], at: Int) -> Bool { line.get(at) is none | some(' ' | '\t') }

// The size of the name that the text starts with, or 0 if there's none.
pub spec fn name_size(text: [u8]) -> Int {
  claim 0 <= result <= text.size

  if text.get(0) is not some('a'..='z' | 'A'..='Z') { return 0 }
  text.find_where(c => c is not 'a'..='z' | 'A'..='Z' | '0'..='9' | '_') else text.size
}

// Whether a name, a function or a ( comes next, after any blanks.
pub spec fn is_name_or_group_at(line: [u8], at: Int) -> Bool {
  if at < 0 or at > line.size { return false }
  next = line[at + blank_count(line[at..])..]
  name_size(next) > 0 or next.get(0) == '('
}

spec fn has_blanks_beside(line: [u8], at: Int) -> Bool {
  is_blank_at(line, at - 1) and is_blank_at(line, at + 1)
}

pub spec fn position_after(line: [u8], word: Word, before: Position) -> Position {
  match word.meaning {
    :name(_) | :close => :after_other_value
    :literal(literal) if literal.kind == :length => :after_other_value
    :literal(_) => :after_number_or_pitch
    :operator(:divide) if not has_blanks_beside(line, word.start) => :after_tight_slash
    :minus_sign => before
    else => :before_value
  }
}

spec fn sign_at(line: [u8], at: Int, position: Position) -> Meaning? {
  has_both_blanks = has_blanks_beside(line, at)
  match line.get(at) {
    some('(') => :open(none)
    some(',') => :comma
    some(')') => :close
    some('+') if line.get(at + 1) != '-' => :operator(:add)
    some('*') => :operator(:multiply)
    some('-') if has_both_blanks => :operator(:subtract)
    some('/') if has_both_blanks or position == :after_other_value => :operator(:divide)
    some('/') if is_name_or_group_at(line, at + 1) => :operator(:divide)
    some('-') if line.get(at - 1) == '/' and is_blank_at(line, at + 1) => none
    some('-') if position is :before_value | :after_tight_slash => :minus_sign
    else => none
  }
}

// Returns none for what has to be refused.
pub spec fn word_at(line: [u8], start: Int, position: Position) -> Word? {
  claim if result is some(word) { word.start == start and start < word.end <= line.size }

  if start < 0 or start >= line.size { return none }
  text = line[start..]
  if is_number_at(text) {
    if position == :after_tight_slash and is_ambiguous_divisor_at(text) { return none }
    literal = try literal_at(text)
    return Word { meaning: :literal(literal), start, end: start + literal.size }
  }

  name = text[..name_size(text)]
  if name.size == 0 {
    return Word { meaning: try sign_at(line, start, position), start, end: start + 1 }
  }

  small = name.lower_ascii()
  parenthesis = name.size + blank_count(text[name.size..])
  if (small != "rise" and small != "slope") or text.get(parenthesis) != '(' {
    return Word { meaning: :name(name), start, end: start + name.size }
  }

  function: Function = if small == "rise" { :rise } else { :slope }
  Word { meaning: :open(function), start, end: start + parenthesis + 1 }
}

// The words from `at` to the end of the line or a comment, or none if any has to be refused. Past
// the first word, so does a comment that starts with a digit.
pub spec fn words_from(line: [u8], at: Int, position: Position) -> [Word]? {
  decreases line.size - at

  if at < 0 or at > line.size { return none }
  start = at + blank_count(line[at..])
  if at > 0 and line.get(start) == '#' and line.get(start + 1) is some('0'..='9') { return none }
  if line.get(start) is none | some('#') { return [] }
  word = try word_at(line, start, position)
  [word] + try words_from(line, word.end, position_after(line, word, position))
}

pub spec fn words_of(line: [u8]) -> [Word]? { words_from(line, 0, :before_value) }

pub spec fn is_literal(word: Word, kind: Kind, value: Fraction) -> Bool {
  word.meaning is :literal(literal) and literal.kind == kind and literal.value == value
}
