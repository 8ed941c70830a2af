// The two things that a comment may not hide: a lumber grade, and a line break.
import ./spelling { blank_count }

// Whether the line's first # comes after more than blanks, and touches a digit, as in 8' #2.
pub spec fn has_grade(line: [u8]) -> Bool {
  line.find('#') is some(at) and blank_count(line) < at and line.get(at + 1) is some('0'..='9')
}

// Whether a reader could see more than one line in the text. These are Unicode's mandatory breaks.
pub spec fn spans_lines(text: Str) -> Bool {
  any c in text.chars { c is '\n'..='\r' | '\u{85}' | '\u{2028}' | '\u{2029}' }
}
