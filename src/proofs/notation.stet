// The lemmas behind notation.stet's claims.
part of notation

// A whole number and a fraction as they're printed. `shows_zero` keeps a 0 before a fraction.
spec fn mixed_bytes(whole: Int, part: Fraction, shows_zero: Bool) -> [u8] {
  if whole < 0 or part.top < 0 or part.bottom < 0 { return [] }
  if part.top == 0 { return decimal(whole) }
  fraction = decimal(part.top) + "/" + decimal(part.bottom)
  if whole == 0 and not shows_zero { fraction } else { decimal(whole) + "-" + fraction }
}

proof fn digits_read_back(number: Int) {
  require number >= 0
  claim is_digits(decimal(number)) and value_of_digits(decimal(number), 10) == number
}

proof fn inches_read_back(whole: Int, part: Fraction, shows_zero: Bool) {
  spec text = mixed_bytes(whole, part, shows_zero)

  require whole >= 0, 0 <= part.top < part.bottom

  claim amount_at(text + "\"") is some(amount)
    and amount.size == text.size
    and amount.value.equals(Fraction { top: whole }.plus(part))
  claim if shows_zero { not is_fraction_at(text + "\"") }

  if part.top == 0 {
    // This step is kept so that each of the three spellings shows its reason.
    whole_is_one_number(decimal(whole), "\"")
  } else if whole == 0 and not shows_zero {
    fraction_is_one_number(decimal(part.top), decimal(part.bottom), "\"")
  } else {
    mixed_number_is_one_number(decimal(whole), '-', decimal(part.top), decimal(part.bottom), "\"")
  }
}

proof fn feet_and_inches(feet: Int, inches: [u8], value: Fraction) {
  require feet >= 0, not is_fraction_at(inches + "\"")
  require amount_at(inches + "\"") is some(amount)
    and amount.size == inches.size
    and amount.value.equals(value)
  claim is_length(decimal(feet) + "' " + inches + "\"", Fraction { top: feet * 12 }.plus(value))

  rest = "' " + inches + "\""
  text = decimal(feet) + "' " + inches + "\""
  digits_read_back(feet)
  whole_is_one_number(decimal(feet), rest)
  prove text == decimal(feet) + rest and text[decimal(feet).size..] == rest
  prove blank_count(rest[1..]) == 1
    and rest[1..][1..] == inches + "\""
    and rest[1..][1 + inches.size..] == "\""
  if amount_at(inches + "\"") is some(amount) {
    prove inches_at(rest[1..]) is some(after)
      and after.value == amount.value
      and after.size == inches.size + 2
    whole = Fraction { top: feet * 12 }
    equal_sum(whole.plus(amount.value), whole, amount.value, whole, value)
  }
}

proof fn same_length(text: [u8], inches: Fraction, same: Fraction) {
  require is_length(text, inches), inches.equals(same)
  claim is_length(text, same)
}

proof fn Reading.reads_back(self, fraction: Ratio, size: Int, per_inch: Int) {
  spec (feet, inches, part) = (@feet.value(), @inches.value(), fraction.value())
  spec total = Fraction { top: size, bottom: per_inch }

  require @marks.value() < per_inch, fraction.is_exactly(@marks.value(), per_inch)
  require size == (feet * 12 + inches) * per_inch + @marks.value()

  claim 0 <= part.top
  claim if feet == 0 { is_length(mixed_bytes(inches, part, false) + "\"", total) }
  claim is_length(decimal(feet) + "' " + mixed_bytes(inches, part, true) + "\"", total)

  equal_below_one(part, Fraction { top: @marks.value(), bottom: per_inch })
  value = Fraction { top: inches }.plus(part)
  inches_read_back(inches, part, false)
  inches_read_back(inches, part, true)
  feet_and_inches(feet, mixed_bytes(inches, part, true), value)
  if feet == 0 {
    same_length(mixed_bytes(inches, part, false) + "\"", value, total)
  }

  same_length(
    decimal(feet) + "' " + mixed_bytes(inches, part, true) + "\"",
    Fraction { top: feet * 12 }.plus(value),
    total,
  )
}
