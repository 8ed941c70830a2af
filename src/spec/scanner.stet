// The terms in which claims say how far a scanner has read.
import scan { Scanner }
import ../ratio { Ratio }
import ./spelling { Amount }

pub spec fn is_scanning(input: Scanner, line: [u8]) -> Bool {
  input.text == line and input.rest == line[input.offset()..]
}

// Whether the scanner has moved on by just this many bytes.
pub spec fn has_moved(before: Scanner, after: Scanner, size: Int) -> Bool {
  0 <= size <= before.rest.size
    and after.text == before.text
    and after.rest == before.rest.bytes[size..]
}

// Whether just the bytes of `amount` were read, and their exact value was given.
pub spec fn has_read(before: Scanner, after: Scanner, amount: Amount?, given: Ratio) -> Bool {
  amount is some(spelled)
    and has_moved(before, after, spelled.size)
    and given.value().equals(spelled.value)
}
