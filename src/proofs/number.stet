// Lemmas that start from the digits that someone writes, and say that the rules accept them whole,
// at their schoolbook value.
import ../spec/exact { Fraction }
import ../spec/spacing { Word, is_literal, word_at, words_from, words_of }
import ../spec/spelling {
  Amount, Literal, amount_at, blank_count, digit_count, foot_mark_size, is_ambiguous_divisor_at,
  is_fraction_at, literal_at, whole_at,
}

pub spec fn is_digits(text: [u8]) -> Bool {
  text.size > 0 and every c in text { '0' <= c <= '9' }
}

// Whether a number can end before this text.
spec fn ends_number(rest: [u8]) -> Bool { rest.get(0) is not some('0'..='9' | '.') }

pub proof fn whole_is_one_number(whole: [u8], rest: [u8]) {
  require is_digits(whole), rest.get(0) is none | some('"') or foot_mark_size(rest) > 0
  claim not is_fraction_at(whole + rest)
  claim amount_at(whole + rest)
    == Amount { value: Fraction { top: value_of_digits(whole, 10) }, size: whole.size }
}

pub proof fn fraction_is_one_number(top: [u8], bottom: [u8], rest: [u8]) {
  require is_digits(top), is_digits(bottom), value_of_digits(bottom, 10) > 0, ends_number(rest)
  claim is_fraction_at(top + "/" + bottom + rest)
  claim amount_at(top + "/" + bottom + rest) == Amount {
    value: Fraction { top: value_of_digits(top, 10), bottom: value_of_digits(bottom, 10) },
    size: top.size + 1 + bottom.size,
  }
}

pub proof fn mixed_number_is_one_number(
  whole: [u8],
  joint: u8,
  top: [u8],
  bottom: [u8],
  rest: [u8],
) {
  require is_digits(whole), joint == '-' or joint == ' ', is_digits(top), is_digits(bottom)
  require value_of_digits(top, 10) < value_of_digits(bottom, 10), ends_number(rest)

  spec parts = value_of_digits(bottom, 10)
  claim not is_fraction_at(whole + [joint] + top + "/" + bottom + rest)
  claim amount_at(whole + [joint] + top + "/" + bottom + rest) == Amount {
    value: Fraction {
      top: value_of_digits(whole, 10) * parts + value_of_digits(top, 10),
      bottom: parts,
    },
    size: whole.size + 1 + top.size + 1 + bottom.size,
  }

  part = top + "/" + bottom + rest
  text = whole + [joint] + top + "/" + bottom + rest
  prove text == whole + ([joint] + part)
  digits_end(whole, [joint] + part)
  fraction_is_one_number(top, bottom, rest)
  prove text[whole.size..] == [joint] + part and text[whole.size..][1..] == part
  prove if joint == ' ' { blank_count([joint] + part) == 1 }
}

proof fn digits_end(digits: [u8], rest: [u8]) {
  require is_digits(digits), rest.get(0) is not some('0'..='9')
  claim digit_count(digits + rest) == digits.size
  claim whole_at(digits + rest) == value_of_digits(digits, 10)
}

// Whatever its digits are, a line like 3-1/2" is one length, of three and a half inches.
pub proof fn hyphen_is_not_subtraction(whole: [u8], top: [u8], bottom: [u8]) {
  spec line = whole + "-" + top + "/" + bottom + "\""
  spec parts = value_of_digits(bottom, 10)
  spec count = value_of_digits(whole, 10) * parts + value_of_digits(top, 10)

  require is_digits(whole), is_digits(top), is_digits(bottom), value_of_digits(top, 10) < parts

  claim words_of(line) is some([word])
    and is_literal(word, :length, Fraction { top: count, bottom: parts })

  mixed_number_is_one_number(whole, '-', top, bottom, "\"")
  prove line[line.size - 1..] == "\""
  prove word_at(line, 0, :before_value) is some(word) and word.end == line.size
  prove words_from(line, line.size, :after_other_value) == some([])
}

// And a line like 12" / 3/4 is accepted as one division, by three quarters.
pub proof fn bar_is_not_division(inches: [u8], top: [u8], bottom: [u8]) {
  spec line = inches + "\" / " + top + "/" + bottom
  spec divisor = Fraction { top: value_of_digits(top, 10), bottom: value_of_digits(bottom, 10) }

  require is_digits(inches), is_digits(top), is_digits(bottom), divisor.bottom > 0

  claim words_of(line) is some([left, sign, right])
    and is_literal(left, :length, Fraction { top: value_of_digits(inches, 10) })
    and sign.meaning == :operator(:divide)
    and is_literal(right, :number, divisor)

  at = inches.size
  rest = "\" / " + top + "/" + bottom
  prove line == inches + rest and line[at..] == rest and line[at + 4..] == top + "/" + bottom + []
  whole_is_one_number(inches, rest)
  fraction_is_one_number(top, bottom, [])
  prove words_from(line, line.size, :after_number_or_pitch) == some([])
  prove words_from(line, at + 3, :before_value) is some([word])
      and is_literal(word, :number, divisor) by {
    prove blank_count(line[at + 3..]) == 1
    prove word_at(line, at + 4, :before_value) is some(last) and last.end == line.size
  }

  prove words_from(line, at + 1, :after_other_value) is some([slash, word])
      and slash.meaning == :operator(:divide)
      and is_literal(word, :number, divisor) by {
    prove blank_count(line[at + 1..]) == 1
    prove word_at(line, at + 2, :after_other_value)
      == Word { meaning: :operator(:divide), start: at + 2, end: at + 3 }
  }

  spec length = Fraction { top: value_of_digits(inches, 10) }
  prove literal_at(line) == Literal { kind: :length, value: length, size: at + 1 }
  prove blank_count(line) == 0 and line[0..] == line
  prove word_at(line, 0, :before_value) is some(word)
    and word.end == at + 1
    and is_literal(word, :length, length)
}

// But span/3/4 is refused. If /3/4 ends a line, after a name, a length or a ), it has no reading.
pub proof fn bar_after_slash_is_refused(line: [u8], at: Int, top: [u8], bottom: [u8]) {
  require is_digits(top), is_digits(bottom), value_of_digits(bottom, 10) > 0
  require line.get(at) == '/', line[at + 1..] == top + "/" + bottom

  claim words_from(line, at, :after_other_value) is none

  prove is_ambiguous_divisor_at(top + "/" + bottom)
}
