// The lemma that the rules find the end of any run of blanks.
import ../spec/spelling { blank_count }

pub spec fn is_blanks(text: [u8]) -> Bool {
  every c in text { c == ' ' or c == '\t' }
}

pub proof fn blanks_end(blanks: [u8], rest: [u8]) {
  require is_blanks(blanks), rest.get(0) is not some(' ' | '\t')
  claim blank_count(blanks + rest) == blanks.size and (blanks + rest)[blanks.size..] == rest
}
