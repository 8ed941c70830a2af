// The lemmas behind literal.stet's claims.
part of literal

proof fn joined_digits(first: [u8], second: [u8]) {
  decreases second.size
  claim power(10, second.size) == 10.power(second.size)
  claim value_of_digits(first + second, 10)
    == value_of_digits(first, 10) * 10.power(second.size) + value_of_digits(second, 10)

  if second.size > 0 { joined_digits(first, second[..second.size - 1]) }
}
