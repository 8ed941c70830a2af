// The proof that a line's first # is where its words end, so that a grade there is refused. Like
// slash.stet, it follows the rules from lengths up to lines, and never runs.
import ../lexer { Position }
import ../spec/comment { has_grade }
import ../spec/setting { setting_of }
import ../spec/spacing { position_after, word_at, words_from, words_of }
import ../spec/spelling { amount_at, blank_count, foot_mark_size, inches_at, literal_at }

// What follows a name's = is refused too, unless it has no words at all.
pub proof fn grade_is_refused(line: [u8]) {
  require has_grade(line)
  claim words_of(line) is none
  claim if setting_of(line) is some(setting) { words_of(line[setting.start..]) is none | some([]) }

  if line.find('#') is some(hash) {
    words_reach_grade(line, hash, 0, :before_value)
    if setting_of(line) is some(setting) {
      words_reach_grade(line[setting.start..], hash - setting.start, 0, :before_value)
    }
  }
}

// Nothing that's read takes in a #.
proof fn inches_stop(text: [u8], hash: Int) {
  require text.get(hash) == '#'
  claim if inches_at(text) is some(inches) { inches.size <= hash }
}

proof fn literal_stops(text: [u8], hash: Int) {
  require text.get(hash) == '#'
  claim if literal_at(text) is some(literal) { literal.size <= hash }

  if amount_at(text) is some(first) {
    rest = text[first.size..]
    mark = foot_mark_size(rest)
    inches_stop(rest[mark..], hash - first.size - mark)
  }
}

proof fn word_stops(line: [u8], hash: Int, start: Int, position: Position) {
  require line.get(hash) == '#', 0 <= start <= hash
  claim if word_at(line, start, position) is some(word) { word.end <= hash }

  literal_stops(line[start..], hash - start)
}

proof fn words_reach_grade(line: [u8], hash: Int, from: Int, position: Position) {
  decreases hash - from
  require line.get(hash) == '#', line.get(hash + 1) is some('0'..='9'), 0 <= from <= hash
  require every at in 0..hash { line[at] != '#' }
  claim if words_from(line, from, position) is some(words) {
    words.size == 0 and from == 0 and blank_count(line) == hash
  }

  start = from + blank_count(line[from..])
  word_stops(line, hash, start, position)
  if word_at(line, start, position) is some(word) {
    words_reach_grade(line, hash, word.end, position_after(line, word, position))
  }
}
