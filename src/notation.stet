// Writes numbers and lengths the way that a carpenter does.
part proofs/notation

import big { Integer, Nat }
import ./proofs/algebra { equal_below_one, equal_sum }
import ./proofs/number {
  fraction_is_one_number, is_digits, mixed_number_is_one_number, whole_is_one_number,
}
import ./ratio { Parts, Ratio }
import ./real { Real }
import ./spec/exact { Fraction }
import ./spec/spelling { amount_at, blank_count, inches_at, is_fraction_at, literal_at }

pub const inches_per_foot = 12

const decimal_places = 6

// A length as it's read off a tape. `marks` counts the marks past the last whole inch.
data Reading { is_negative: Bool, feet: Nat, inches: Nat, marks: Nat }

fn read_tape(marks: Integer, per_inch: Parts) -> Reading {
  spec size = (result.feet.value() * 12 + result.inches.value()) * per_inch + result.marks.value()
  claim marks.value() == if result.is_negative { -size } else { size }
  claim result.inches.value() < 12 and result.marks.value() < per_inch
  claim result.is_negative == (marks.value() < 0)

  proof marks.magnitude.equals_by_value(Nat.zero())
  inches = marks.magnitude.div_rem(Nat.from_u64(u64(per_inch))) else panic("Parts is never zero")
  feet = inches.quotient.div_rem(Nat.from_u64(inches_per_foot)) else panic("a foot isn't zero")
  Reading {
    is_negative: marks.negative,
    feet: feet.quotient,
    inches: feet.remainder,
    marks: inches.remainder,
  }
}

// Whether all of the text is one length of this many inches, by the rules that input is read by.
spec fn is_length(text: [u8], inches: Fraction) -> Bool {
  literal_at(text) is some(literal)
    and literal.kind == :length
    and literal.size == text.size
    and literal.value.equals(inches)
}

// The same, with a minus sign first if the length is below zero.
pub spec fn spells_length(text: [u8], marks: Int, per_inch: Int) -> Bool {
  size = Fraction { top: marks.abs(), bottom: per_inch }
  if marks < 0 { text.get(0) == '-' and is_length(text[1..], size) } else { is_length(text, size) }
}

// Writes a length of `marks / per_inch` inches, such as 8' 3-1/2".
pub fn length_text(marks: Integer, per_inch: Parts) -> Text {
  claim spells_length(result, marks.value(), per_inch)

  reading = read_tape(marks, per_inch)
  spec whole_reading = reading
  sign = if reading.is_negative { "-" } else { "" }
  fraction = Ratio(reading.marks.to_integer(), Integer.from_int(per_inch))
  proof whole_reading.reads_back(fraction, marks.value().abs(), per_inch)
  if reading.feet.is_zero() { return "{sign}{mixed_text(reading.inches, fraction)}\"" }

  // After feet, a 0 stands in for missing inches, so that 8' 1/2" isn't misread as 8-1/2'.
  zero = if reading.inches.is_zero() and not fraction.is_zero() { "0-" } else { "" }
  "{sign}{reading.feet}' {zero}{mixed_text(reading.inches, fraction)}\""
}

// Writes a number exactly, such as 2-2/3. One that no fraction equals is marked as an estimate.
pub fn number_text(number: Real) -> Text {
  if number is :rational(ratio) { return ratio_text(ratio) }

  sign = if number.sign() < 0 { "-" } else { "" }
  digits = number.round(10.pow(decimal_places)).abs().decimal().pad_start(decimal_places + 1, '0')
  point = digits.size - decimal_places
  "about {sign}{digits[..point]}.{digits[point..]}"
}

fn ratio_text(number: Ratio) -> Text {
  sign = if number.sign() < 0 { "-" } else { "" }
  size = number.numerator.abs()
  whole = size.div_rem_floor(number.denominator) else panic("a denominator is never zero")
  "{sign}{mixed_text(whole.quotient.magnitude, Ratio(whole.remainder, number.denominator))}"
}

fn mixed_text(whole: Nat, fraction: Ratio) -> Text {
  claim if fraction.top() >= 0 {
    result == mixed_bytes(whole.value(), fraction.value(), false)
  }

  if fraction.is_zero() { return "{whole}" }
  fraction_text = "{fraction.numerator}/{fraction.denominator}"
  if whole.is_zero() { fraction_text } else { "{whole}-{fraction_text}" }
}
