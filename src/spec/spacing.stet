// How a line splits into words, for claims to hold the lexer to. Like spelling.stet, this shares no
// code with what it describes, and never runs.
import ./exact { Fraction }
import ../lexer { Position }
import ../roof { Function }
import ./spelling {
  Amount, Literal, blank_count, blanks_end, feet_join_inches, inch_mark_size, is_blanks, is_digits,
  is_foot_mark, loose_hyphen_is_refused, starts_few_inches, is_number_at, literal_at,
  fraction_is_one_number, mixed_number_is_one_number, whole_is_one_number, is_ambiguous_divisor_at,
}
import ../value { Kind, Operator }

pub spec type Meaning =
  | literal(Literal)
  | name([u8])
  | operator(Operator)
  | minus_sign
  | open(Function?)
  | comma
  | close

pub spec data Word { meaning: Meaning, start: Int, end: Int }

spec fn is_blank_at(line: [u8], at: Int) -> Bool { line.get(at) is none | some(' ' | '\t') }

// The size of the name that the text starts with, or 0 if there's none.
pub spec fn name_size(text: [u8]) -> Int {
  claim 0 <= result <= text.size

  if text.get(0) is not some('a'..='z' | 'A'..='Z') { return 0 }
  text.find_where(c => c is not 'a'..='z' | 'A'..='Z' | '0'..='9' | '_') else text.size
}

// Whether a name, a function or a ( comes next, after any blanks.
pub spec fn is_name_or_group_at(line: [u8], at: Int) -> Bool {
  if at < 0 or at > line.size { return false }
  next = line[at + blank_count(line[at..])..]
  name_size(next) > 0 or next.get(0) == '('
}

spec fn is_spaced_at(line: [u8], at: Int) -> Bool {
  is_blank_at(line, at - 1) and is_blank_at(line, at + 1)
}

pub spec fn position_after(line: [u8], word: Word, before: Position) -> Position {
  match word.meaning {
    :name(_) | :close => :after_other_value
    :literal(literal) => if literal.kind == :length { :after_other_value } else { :after_digits }
    :operator(:divide) if not is_spaced_at(line, word.start) => :after_tight_slash
    :minus_sign => before
    else => :before_value
  }
}

spec fn sign_at(line: [u8], at: Int, position: Position) -> Meaning? {
  is_spaced = is_spaced_at(line, at)
  match line.get(at) {
    some('(') => :open(none)
    some(',') => :comma
    some(')') => :close
    some('+') if line.get(at + 1) != '-' => :operator(:add)
    some('*') => :operator(:multiply)
    some('-') if is_spaced => :operator(:subtract)
    some('/') if is_spaced or position == :after_other_value => :operator(:divide)
    some('/') if is_name_or_group_at(line, at + 1) => :operator(:divide)
    some('-') if line.get(at - 1) == '/' and is_blank_at(line, at + 1) => none
    some('-') if position is :before_value | :after_tight_slash => :minus_sign
    else => none
  }
}

// Returns none for what has to be refused.
pub spec fn word_at(line: [u8], start: Int, position: Position) -> Word? {
  claim if result is some(word) { word.start == start and start < word.end <= line.size }

  if start < 0 or start >= line.size { return none }
  text = line[start..]
  if is_number_at(text) {
    if position == :after_tight_slash and is_ambiguous_divisor_at(text) { return none }
    literal = try literal_at(text)
    return Word { meaning: :literal(literal), start, end: start + literal.size }
  }

  name = text[..name_size(text)]
  if name.size == 0 {
    return Word { meaning: try sign_at(line, start, position), start, end: start + 1 }
  }

  small = name.lower_ascii()
  parenthesis = name.size + blank_count(text[name.size..])
  if (small != "rise" and small != "slope") or text.get(parenthesis) != '(' {
    return Word { meaning: :name(name), start, end: start + name.size }
  }

  function: Function = if small == "rise" { :rise } else { :slope }
  Word { meaning: :open(function), start, end: start + parenthesis + 1 }
}

// The words from `at` to the end of the line or a comment, or none if any has to be refused. Past
// the first word, so does a comment that starts with a digit.
pub spec fn words_from(line: [u8], at: Int, position: Position) -> [Word]? {
  decreases line.size - at

  if at < 0 or at > line.size { return none }
  start = at + blank_count(line[at..])
  if at > 0 and line.get(start) == '#' and line.get(start + 1) is some('0'..='9') { return none }
  if line.get(start) is none | some('#') { return [] }
  word = try word_at(line, start, position)
  [word] + try words_from(line, word.end, position_after(line, word, position))
}

pub spec fn words_of(line: [u8]) -> [Word]? { words_from(line, 0, :before_value) }

// The name that a line sets, and where its expression starts.
pub spec data Setting { name: [u8], start: Int }

// Returns none unless the line starts with a name and an =, with any blanks before either.
pub spec fn setting_of(line: [u8]) -> Setting? {
  claim if result is some(setting) { 0 < setting.start <= line.size }

  text = line[blank_count(line)..]
  size = name_size(text)
  gap = blank_count(text[size..])
  if size == 0 or text.get(size + gap) != '=' { return none }
  Setting { name: text[..size], start: blank_count(line) + size + gap + 1 }
}

spec fn is_plain(byte: u8) -> Bool { byte == '\t' or 32 <= byte <= 126 }

// The line with every character left out but tabs and printable ASCII.
pub spec fn plain_part(line: [u8]) -> [u8] { line.filter(c => is_plain(c)) }

// Whether the line's first # comes after more than blanks, and touches a digit, as in 8' #2.
pub spec fn has_grade(line: [u8]) -> Bool {
  line.find('#') is some(at) and blank_count(line) < at and line.get(at + 1) is some('0'..='9')
}

// The first rule in so many words: whatever its digits are, a line like 3-1/2" is accepted as one
// length, of three and a half inches.
pub proof fn hyphen_is_not_subtraction(whole: [u8], top: [u8], bottom: [u8]) {
  spec line = whole + "-" + top + "/" + bottom + "\""
  spec parts = value_of_digits(bottom, 10)
  spec count = value_of_digits(whole, 10) * parts + value_of_digits(top, 10)

  require is_digits(whole), is_digits(top), is_digits(bottom), value_of_digits(top, 10) < parts

  claim words_of(line) is some([word])
    and is_literal(word, :length, Fraction { top: count, bottom: parts })

  mixed_number_is_one_number(whole, '-', top, bottom, "\"")
  prove line[line.size - 1..] == "\""
  prove word_at(line, 0, :before_value) is some(word) and word.end == line.size
  prove words_from(line, line.size, :after_other_value) == some([])
}

// And a line like 12" / 3/4 is accepted as one division, by three quarters.
pub proof fn bar_is_not_division(inches: [u8], top: [u8], bottom: [u8]) {
  spec line = inches + "\" / " + top + "/" + bottom
  spec divisor = Fraction { top: value_of_digits(top, 10), bottom: value_of_digits(bottom, 10) }

  require is_digits(inches), is_digits(top), is_digits(bottom), divisor.bottom > 0

  claim words_of(line) is some([left, sign, right])
    and is_literal(left, :length, Fraction { top: value_of_digits(inches, 10) })
    and sign.meaning == :operator(:divide)
    and is_literal(right, :number, divisor)

  at = inches.size
  rest = "\" / " + top + "/" + bottom
  prove line == inches + rest and line[at..] == rest and line[at + 4..] == top + "/" + bottom + []
  whole_is_one_number(inches, rest)
  fraction_is_one_number(top, bottom, [])
  prove words_from(line, line.size, :after_digits) == some([])
  prove words_from(line, at + 3, :before_value) is some([word])
      and is_literal(word, :number, divisor) by {
    prove blank_count(line[at + 3..]) == 1
    prove word_at(line, at + 4, :before_value) is some(last) and last.end == line.size
  }

  prove words_from(line, at + 1, :after_other_value) is some([slash, word])
      and slash.meaning == :operator(:divide)
      and is_literal(word, :number, divisor) by {
    prove blank_count(line[at + 1..]) == 1
    prove word_at(line, at + 2, :after_other_value)
      == Word { meaning: :operator(:divide), start: at + 2, end: at + 3 }
  }

  spec length = Fraction { top: value_of_digits(inches, 10) }
  prove literal_at(line) == Literal { kind: :length, value: length, size: at + 1 }
  prove blank_count(line) == 0 and line[0..] == line
  prove word_at(line, 0, :before_value) is some(word)
    and word.end == at + 1
    and is_literal(word, :length, length)
}

// But span/3/4 is refused. If /3/4 ends a line, after a name, a length or a ), it has no reading.
pub proof fn bar_after_slash_is_refused(line: [u8], at: Int, top: [u8], bottom: [u8]) {
  require is_digits(top), is_digits(bottom), value_of_digits(bottom, 10) > 0
  require line.get(at) == '/', line[at + 1..] == top + "/" + bottom

  claim words_from(line, at, :after_other_value) is none

  prove is_ambiguous_divisor_at(top + "/" + bottom)
}

// A dimension is never taken for a subtraction. Wherever it starts on a line, and however its
// hyphen is spaced, either the word there takes in its inches too, or the line is refused.
pub proof fn dimension_is_not_subtraction(
  line: [u8],
  start: Int,
  position: Position,
  feet: [u8],
  mark: [u8],
  before: [u8],
  after: [u8],
  rest: [u8],
  inches: Amount,
) {
  spec length = Fraction { top: value_of_digits(feet, 10) * 12 }.plus(inches.value)

  require is_digits(feet), is_foot_mark(mark), is_blanks(before), is_blanks(after)
  require starts_few_inches(rest, inches)
  require 0 <= start <= line.size, line[start..] == feet + mark + before + "-" + after + rest

  claim if before.size + after.size == 0 {
    word_at(line, start, position) is some(word)
      and is_literal(word, :length, length)
      and line.size - word.end == rest.size - inches.size - inch_mark_size(rest[inches.size..])
  } else {
    word_at(line, start, position) is none
  }

  if before.size + after.size == 0 {
    feet_join_inches(feet, mark, '-', rest, inches)
  } else {
    loose_hyphen_is_refused(feet, mark, before, after, rest, inches)
  }
}

// Whatever follows the =, and however malformed it is, a line that starts this way sets the name.
pub proof fn any_rest_sets_name(before: [u8], name: [u8], after: [u8], rest: [u8]) {
  require is_blanks(before), is_blanks(after), name.get(0) is some('a'..='z' | 'A'..='Z')
  require every c in name { c is 'a'..='z' | 'A'..='Z' | '0'..='9' | '_' }

  claim setting_of(before + name + after + "=" + rest)
    == Setting { name, start: before.size + name.size + after.size + 1 }

  tail = after + ("=" + rest)
  blanks_end(before, name + tail)
  blanks_end(after, "=" + rest)
  prove name_size(name + tail) == name.size
}

// A line that's accepted sets just what it would with all but its plain part left out.
pub proof fn hidden_setting_is_refused(line: [u8]) {
  claim setting_of(plain_part(line)) == setting_of(line)
    or (setting_of(line) is none and words_of(line) is none)

  start = blank_count(line)
  end = start + name_size(line[start..])
  next = end + blank_count(line[end..])
  if next == line.size { return }

  // All is plain up to where an = would be. Either that byte is too, or the line is refused there.
  if is_plain(line[next]) {
    filter_all(line[..next + 1], c => is_plain(c))
    filter_join(line[..next + 1], line[next + 1..], c => is_plain(c))
    prove plain_part(line)[..next + 1] == line[..next + 1]
  } else {
    prove words_of(line) is none
  }
}

spec fn is_literal(word: Word, kind: Kind, value: Fraction) -> Bool {
  word.meaning is :literal(literal) and literal.kind == kind and literal.value == value
}
