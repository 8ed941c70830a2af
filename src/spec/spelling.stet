// What the bytes of a number, a length or a pitch are worth, for claims to hold the reader to. This
// follows README.md and NOTES.md, shares no code with the reader, and never runs.
import ./exact { Fraction }
import ../value { Kind }

// The first `size` bytes of some text, which are worth `value`.
pub spec data Amount { value: Fraction, size: Int }

pub spec fn digit_count(text: [u8]) -> Int {
  claim 0 <= result <= text.size

  text.find_where(c => c < '0' or c > '9') else text.size
}

pub spec fn blank_count(text: [u8]) -> Int {
  claim 0 <= result <= text.size

  text.find_where(c => c != ' ' and c != '\t') else text.size
}

// The value of the digits that the text starts with.
spec fn whole_at(text: [u8]) -> Int { value_of_digits(text[..digit_count(text)], 10) }

// Whether the text starts with this byte, and then a digit.
spec fn has_digits_after(text: [u8], byte: u8) -> Bool {
  text.size > 0 and text[0] == byte and digit_count(text[1..]) > 0
}

pub spec fn is_number_at(text: [u8]) -> Bool {
  digit_count(text) > 0 or has_digits_after(text, '.')
}

pub spec fn is_fraction_at(text: [u8]) -> Bool {
  digit_count(text) > 0 and has_digits_after(text[digit_count(text)..], '/')
}

// Returns none for anything but a fraction such as 3/4, and so for 3/0 and 3/4.5.
pub spec fn fraction_at(text: [u8]) -> Amount? {
  claim if result is some(amount) { 0 < amount.size <= text.size and amount.value.bottom > 0 }

  if not is_fraction_at(text) { return none }
  below = text[digit_count(text) + 1..]
  if whole_at(below) == 0 or below.get(digit_count(below)) == '.' { return none }
  Amount {
    value: Fraction { top: whole_at(text), bottom: whole_at(below) },
    size: digit_count(text) + 1 + digit_count(below),
  }
}

// Reads 3, 3.5, .5, 1/2, 3-1/2 or 3 1/2, and returns none for what has to be refused.
pub spec fn amount_at(text: [u8]) -> Amount? {
  claim if result is some(amount) { 0 < amount.size <= text.size and amount.value.bottom > 0 }

  if not is_number_at(text) { return none }
  if is_fraction_at(text) { return fraction_at(text) }

  whole = Amount { value: Fraction { top: whole_at(text) }, size: digit_count(text) }
  rest = text[whole.size..]
  if has_digits_after(rest, '.') {
    places = digit_count(rest[1..])
    decimals = Fraction { top: whole_at(rest[1..]), bottom: 10.power(places) }
    return Amount { value: whole.value.plus(decimals), size: whole.size + 1 + places }
  }

  gap = if rest.get(0) == '-' { 1 } else { blank_count(rest) }
  if not is_fraction_at(rest[gap..]) { return whole }
  part = try fraction_at(rest[gap..])
  if part.value.top >= part.value.bottom { return none }
  Amount { value: whole.value.plus(part.value), size: whole.size + gap + part.size }
}

// These two return the size of the mark that the text starts with, or 0 if there's none.
pub spec fn foot_mark_size(text: [u8]) -> Int {
  claim 0 <= result <= text.size

  if text.starts_with("'") {
    1
  } else if text.starts_with("’") or text.starts_with("′") {
    3
  } else {
    0
  }
}

pub spec fn inch_mark_size(text: [u8]) -> Int {
  claim 0 <= result <= text.size

  if text.starts_with("\"") {
    1
  } else if text.starts_with("”") or text.starts_with("\u{2033}") {
    3
  } else {
    0
  }
}

// Inches and their mark, as they may be written after feet. A fraction by itself is less than 1.
pub spec fn marked_inches_at(text: [u8]) -> Amount? {
  claim if result is some(amount) { 0 < amount.size <= text.size and amount.value.bottom > 0 }

  inches = try amount_at(text)
  mark = inch_mark_size(text[inches.size..])
  if mark == 0 { return none }
  if is_fraction_at(text) and inches.value.top >= inches.value.bottom { return none }
  Amount { value: inches.value, size: inches.size + mark }
}

// The same, if a hyphen can join them to feet.
pub spec fn joinable_inches_at(text: [u8]) -> Amount? {
  inches = try marked_inches_at(text)
  if inches.value.top < 12 * inches.value.bottom { inches } else { none }
}

// Whether the text starts with a hyphen and inches that it could join, once any blanks on either
// side of it were taken out.
pub spec fn could_join_at(text: [u8]) -> Bool {
  hyphen = blank_count(text)
  if text.get(hyphen) != '-' { return false }
  rest = text[hyphen + 1..]
  joinable_inches_at(rest[blank_count(rest)..]) is not none
}

// The inches that follow a foot mark, which are worth 0 if none do.
pub spec fn inches_at(text: [u8]) -> Amount? {
  claim if result is some(amount) { 0 <= amount.size <= text.size and amount.value.bottom > 0 }

  if text.get(0) == '-' and is_number_at(text[1..]) {
    joined = try joinable_inches_at(text[1..])
    return Amount { value: joined.value, size: 1 + joined.size }
  }

  gap = blank_count(text)
  if not is_number_at(text[gap..]) { return Amount { value: Fraction { top: 0 }, size: 0 } }
  inches = try marked_inches_at(text[gap..])
  Amount { value: inches.value, size: gap + inches.size }
}

// A length is worth its inches, and a pitch its rise.
pub spec data Literal { kind: Kind, value: Fraction, size: Int }

pub spec fn literal_at(text: [u8]) -> Literal? {
  claim if result is some(literal) { 0 < literal.size <= text.size }

  first = try amount_at(text)
  rest = text[first.size..]
  twelve = Fraction { top: 12 }
  if rest.get(0) == ':' {
    run = try amount_at(rest[1..])
    if not run.value.equals(twelve) { return none }
    return Literal { kind: :pitch, value: first.value, size: first.size + 1 + run.size }
  }

  if inch_mark_size(rest) > 0 {
    return Literal { kind: :length, value: first.value, size: first.size + inch_mark_size(rest) }
  }

  mark = foot_mark_size(rest)
  if mark == 0 {
    return Literal { kind: :number, value: first.value, size: first.size }
  }

  inches = try inches_at(rest[mark..])
  is_whole = first.value.top % first.value.bottom == 0
  if inches.size > 0 and not is_whole { return none }
  if inches.size == 0 and is_whole and could_join_at(rest[mark..]) { return none }
  Literal {
    kind: :length,
    value: first.value.times(twelve).plus(inches.value),
    size: first.size + mark + inches.size,
  }
}

// Whether the text starts with a fraction or a hyphenated mixed number, and isn't a pitch.
pub spec fn is_ambiguous_divisor_at(text: [u8]) -> Bool {
  whole = digit_count(text)
  part = if whole > 0 and text.get(whole) == '-' { text[whole + 1..] } else { text }
  if not is_fraction_at(part) { return false }
  below = part[digit_count(part) + 1..]
  below.get(digit_count(below)) != ':'
}

// The lemmas below come at the first rule from the other side. They start from the digits that
// someone writes, and say that the rules above accept them whole, at their schoolbook value.

pub spec fn is_digits(text: [u8]) -> Bool {
  text.size > 0 and every c in text { '0' <= c <= '9' }
}

// Whether a number can end before this text.
spec fn ends_number(rest: [u8]) -> Bool { rest.get(0) is not some('0'..='9' | '.') }

pub proof fn whole_is_one_number(whole: [u8], rest: [u8]) {
  require is_digits(whole), rest.get(0) is none | some('"') or foot_mark_size(rest) > 0
  claim not is_fraction_at(whole + rest)
  claim amount_at(whole + rest)
    == Amount { value: Fraction { top: value_of_digits(whole, 10) }, size: whole.size }
}

pub proof fn fraction_is_one_number(top: [u8], bottom: [u8], rest: [u8]) {
  require is_digits(top), is_digits(bottom), value_of_digits(bottom, 10) > 0, ends_number(rest)
  claim is_fraction_at(top + "/" + bottom + rest)
  claim amount_at(top + "/" + bottom + rest) == Amount {
    value: Fraction { top: value_of_digits(top, 10), bottom: value_of_digits(bottom, 10) },
    size: top.size + 1 + bottom.size,
  }
}

pub proof fn mixed_number_is_one_number(
  whole: [u8],
  joint: u8,
  top: [u8],
  bottom: [u8],
  rest: [u8],
) {
  require is_digits(whole), joint == '-' or joint == ' ', is_digits(top), is_digits(bottom)
  require value_of_digits(top, 10) < value_of_digits(bottom, 10), ends_number(rest)

  spec parts = value_of_digits(bottom, 10)
  claim not is_fraction_at(whole + [joint] + top + "/" + bottom + rest)
  claim amount_at(whole + [joint] + top + "/" + bottom + rest) == Amount {
    value: Fraction {
      top: value_of_digits(whole, 10) * parts + value_of_digits(top, 10),
      bottom: parts,
    },
    size: whole.size + 1 + top.size + 1 + bottom.size,
  }

  part = top + "/" + bottom + rest
  text = whole + [joint] + top + "/" + bottom + rest
  prove text == whole + ([joint] + part)
  digits_end(whole, [joint] + part)
  fraction_is_one_number(top, bottom, rest)
  prove text[whole.size..] == [joint] + part and text[whole.size..][1..] == part
  prove if joint == ' ' { blank_count([joint] + part) == 1 }
}

proof fn digits_end(digits: [u8], rest: [u8]) {
  require is_digits(digits), rest.get(0) is not some('0'..='9')
  claim digit_count(digits + rest) == digits.size
  claim whole_at(digits + rest) == value_of_digits(digits, 10)
}

pub spec fn is_blanks(text: [u8]) -> Bool {
  every c in text { c == ' ' or c == '\t' }
}

pub spec fn is_foot_mark(text: [u8]) -> Bool { text == "'" or text == "’" or text == "′" }

// Whether the text starts with the inches of a dimension, such as 3", 3.5", 3 1/2" or 1/2", which
// are worth `inches`.
pub spec fn starts_few_inches(text: [u8], inches: Amount) -> Bool {
  limit = if is_fraction_at(text) { 1 } else { 12 }
  amount_at(text) == inches
    and inch_mark_size(text[inches.size..]) > 0
    and inches.value.top < limit * inches.value.bottom
}

// Whatever follows it, 8'-3 1/2" is one length, of the same worth and extent as 8' 3 1/2".
pub proof fn feet_join_inches(feet: [u8], mark: [u8], joint: u8, rest: [u8], inches: Amount) {
  require is_digits(feet), is_foot_mark(mark), joint == '-' or joint == ' '
  require starts_few_inches(rest, inches)

  claim literal_at(feet + mark + [joint] + rest) == Literal {
    kind: :length,
    value: Fraction { top: value_of_digits(feet, 10) * 12 }.plus(inches.value),
    size: feet.size + mark.size + 1 + inches.size + inch_mark_size(rest[inches.size..]),
  }

  tail = [joint] + rest
  feet_are_read(feet, mark, tail)
  prove tail[1..] == rest
  blanks_end([], rest)
  prove if joint == ' ' { blank_count(tail) == 1 }
  prove inches_at(tail)
    == Amount { value: inches.value, size: 1 + inches.size + inch_mark_size(rest[inches.size..]) }
}

// And with any blanks beside its hyphen, as in 8' - 3 1/2", it's refused.
pub proof fn loose_hyphen_is_refused(
  feet: [u8],
  mark: [u8],
  before: [u8],
  after: [u8],
  rest: [u8],
  inches: Amount,
) {
  require is_digits(feet), is_foot_mark(mark), is_blanks(before), is_blanks(after)
  require before.size + after.size > 0, starts_few_inches(rest, inches)

  claim literal_at(feet + mark + before + "-" + after + rest) is none

  tail = before + ("-" + (after + rest))
  prove feet + mark + before + "-" + after + rest == feet + (mark + tail)
  feet_are_read(feet, mark, tail)
  blanks_end(before, "-" + (after + rest))
  blanks_end(after, rest)
  prove tail[before.size + 1..] == after + rest
  prove could_join_at(tail)
  prove inches_at(tail) is some(amount) and amount.size == 0
}

proof fn feet_are_read(feet: [u8], mark: [u8], tail: [u8]) {
  spec text = feet + (mark + tail)

  require is_digits(feet), is_foot_mark(mark)

  claim amount_at(text)
    == Amount { value: Fraction { top: value_of_digits(feet, 10) }, size: feet.size }
  claim text[feet.size..] == mark + tail and (mark + tail)[mark.size..] == tail
  claim foot_mark_size(mark + tail) == mark.size and inch_mark_size(mark + tail) == 0
  claim (mark + tail).get(0) != ':'

  whole_is_one_number(feet, mark + tail)
}

pub proof fn blanks_end(blanks: [u8], rest: [u8]) {
  require is_blanks(blanks), rest.get(0) is not some(' ' | '\t')
  claim blank_count(blanks + rest) == blanks.size and (blanks + rest)[blanks.size..] == rest
}
