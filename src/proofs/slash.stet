// The proof that putting blanks around a slash that divides changes none of a line's words. It
// follows the rules in spelling.stet and spacing.stet from digits up to lines, and never runs.
import ../lexer { Position }
import ../spec/spacing { Word, name_size, position_after, word_at, words_from, words_of }
import ../spec/spelling {
  amount_at, blank_count, could_join_at, digit_count, foot_mark_size, fraction_at, inch_mark_size,
  inches_at, is_fraction_at, is_number_at, literal_at, marked_inches_at, is_ambiguous_divisor_at,
}

// If a line's slash is a word by itself, the line has the same words with a blank on each side of
// it. A slash that touches a hyphen on its left is left out, since it has no value to divide.
pub proof fn blanks_change_no_word(before: [u8], after: [u8], words: [Word]) {
  require words_of(before + "/" + after) == words, has_word_at(words, before.size)
  require before.last() != '-'

  claim words_of(before + " / " + after) is some(spaced) and mean_the_same(words, spaced)

  same_words(before + "/" + after, before + " / " + after, before.size, 0, :before_value)
}

spec fn has_word_at(words: [Word], at: Int) -> Bool {
  any word in words { word.start == at }
}

spec fn mean_the_same(words: [Word], others: [Word]) -> Bool {
  words.size == others.size and every i, word in words { word.meaning == others[i].meaning }
}

// Whether `loose` is `tight` with a blank on each side of its slash at `at`.
spec fn is_spread(tight: [u8], loose: [u8], at: Int) -> Bool {
  0 <= at < tight.size and tight[at] == '/' and loose == tight[..at] + " / " + tight[at + 1..]
}

proof fn still_spread(tight: [u8], loose: [u8], at: Int, skipped: Int) {
  require is_spread(tight, loose, at), 0 <= skipped <= at
  claim is_spread(tight[skipped..], loose[skipped..], at - skipped)
}

// Digits, marks and names stop at a slash just as they do at a blank.
proof fn same_start(tight: [u8], loose: [u8], at: Int) {
  spec digits = digit_count(tight)
  spec blanks = blank_count(tight)

  require is_spread(tight, loose, at)

  claim digit_count(loose) == digits and digits <= at and loose[..digits] == tight[..digits]
  claim blanks <= at and blank_count(loose) == if blanks == at { at + 1 } else { blanks }
  claim is_number_at(loose) == is_number_at(tight)
  claim foot_mark_size(loose) == foot_mark_size(tight) and foot_mark_size(tight) <= at
  claim inch_mark_size(loose) == inch_mark_size(tight) and inch_mark_size(tight) <= at
  claim name_size(loose) == name_size(tight) and name_size(tight) <= at
}

proof fn same_fraction(tight: [u8], loose: [u8], at: Int) {
  spec bar = digit_count(tight)

  require is_spread(tight, loose, at)

  claim is_fraction_at(loose) == (is_fraction_at(tight) and bar < at)
  claim if bar < at { fraction_at(loose) == fraction_at(tight) }
  claim if fraction_at(tight) is some(part) { (part.size <= at) == (bar < at) }

  same_start(tight, loose, at)
  if bar < at { same_start(tight[bar + 1..], loose[bar + 1..], at - bar - 1) }
}

// An amount only differs if the slash was its fraction bar, and then what's left of it has no mark.
proof fn same_amount(tight: [u8], loose: [u8], at: Int) {
  require is_spread(tight, loose, at)

  claim if amount_at(tight) is some(amount) and amount.size <= at { amount_at(loose) == amount }
  claim if amount_at(loose) is some(amount) and inch_mark_size(loose[amount.size..]) > 0 {
    amount.size <= at and amount_at(tight) == amount
  }

  same_start(tight, loose, at)
  same_fraction(tight, loose, at)
  whole = digit_count(tight)
  still_spread(tight, loose, at, whole)
  same_start(tight[whole..], loose[whole..], at - whole)
  gap = if tight[whole] is '-' | '.' { 1 } else { blank_count(tight[whole..]) }
  still_spread(tight[whole..], loose[whole..], at - whole, gap)
  same_start(tight[whole..][gap..], loose[whole..][gap..], at - whole - gap)
  same_fraction(tight[whole..][gap..], loose[whole..][gap..], at - whole - gap)
}

proof fn same_marked_inches(tight: [u8], loose: [u8], at: Int) {
  require is_spread(tight, loose, at)

  claim if marked_inches_at(tight) is some(inches) and inches.size <= at {
    marked_inches_at(loose) == inches
  }

  claim if marked_inches_at(loose) is some(inches) { marked_inches_at(tight) == inches }

  same_amount(tight, loose, at)
  same_fraction(tight, loose, at)
  if amount_at(tight) is some(amount) and amount.size <= at {
    still_spread(tight, loose, at, amount.size)
  }
}

// The blanks can't make a subtraction look like a dimension.
proof fn no_new_dimension(tight: [u8], loose: [u8], at: Int) {
  require is_spread(tight, loose, at)
  claim if could_join_at(loose) { could_join_at(tight) }

  same_start(tight, loose, at)
  next = blank_count(tight) + 1
  if next <= at {
    still_spread(tight, loose, at, next)
    same_start(tight[next..], loose[next..], at - next)
    gap = blank_count(tight[next..])
    still_spread(tight[next..], loose[next..], at - next, gap)
    same_marked_inches(tight[next..][gap..], loose[next..][gap..], at - next - gap)
  }
}

proof fn same_inches(tight: [u8], loose: [u8], at: Int) {
  require is_spread(tight, loose, at)
  claim if inches_at(tight) is some(inches) and inches.size <= at { inches_at(loose) == inches }

  same_start(tight, loose, at)
  if tight[0] == '-' {
    still_spread(tight, loose, at, 1)
    same_start(tight[1..], loose[1..], at - 1)
    same_marked_inches(tight[1..], loose[1..], at - 1)
  } else {
    gap = blank_count(tight)
    still_spread(tight, loose, at, gap)
    same_start(tight[gap..], loose[gap..], at - gap)
    same_marked_inches(tight[gap..], loose[gap..], at - gap)
  }
}

proof fn same_literal(tight: [u8], loose: [u8], at: Int) {
  require is_spread(tight, loose, at)
  claim if literal_at(tight) is some(literal) and literal.size <= at {
    literal_at(loose) == literal
  }

  same_amount(tight, loose, at)
  if amount_at(tight) is some(first) and first.size <= at {
    (rest, loose_rest, left) = (tight[first.size..], loose[first.size..], at - first.size)
    still_spread(tight, loose, at, first.size)
    same_start(rest, loose_rest, left)
    if rest[0] == ':' {
      still_spread(rest, loose_rest, left, 1)
      same_amount(rest[1..], loose_rest[1..], left - 1)
    } else {
      mark = foot_mark_size(rest)
      still_spread(rest, loose_rest, left, mark)
      same_inches(rest[mark..], loose_rest[mark..], left - mark)
      no_new_dimension(rest[mark..], loose_rest[mark..], left - mark)
    }
  }
}

// The blanks can't make an earlier slash's divisor ambiguous.
proof fn no_new_ambiguity(tight: [u8], loose: [u8], at: Int) {
  require is_spread(tight, loose, at)
  claim if is_ambiguous_divisor_at(loose) { is_ambiguous_divisor_at(tight) }

  same_start(tight, loose, at)
  whole = digit_count(tight)
  top = if whole > 0 and tight[whole] == '-' { whole + 1 } else { 0 }
  (part, loose_part, left) = (tight[top..], loose[top..], at - top)
  still_spread(tight, loose, at, top)
  same_start(part, loose_part, left)
  same_fraction(part, loose_part, left)
  bar = digit_count(part)
  if bar < left {
    same_start(part[bar + 1..], loose_part[bar + 1..], left - bar - 1)
  }
}

proof fn same_word_before(tight: [u8], loose: [u8], at: Int, start: Int, position: Position) {
  require is_spread(tight, loose, at), tight.get(at - 1) != '-', 0 <= start < at
  claim if word_at(tight, start, position) is some(word) and word.end <= at {
    word_at(loose, start, position) == word
  }

  still_spread(tight, loose, at, start)
  same_start(tight[start..], loose[start..], at - start)
  size = name_size(tight[start..])
  if is_number_at(tight[start..]) {
    same_literal(tight[start..], loose[start..], at - start)
    no_new_ambiguity(tight[start..], loose[start..], at - start)
  } else if size > 0 {
    prove loose[start..][..size] == tight[start..][..size]
    still_spread(tight[start..], loose[start..], at - start, size)
    same_start(tight[start..][size..], loose[start..][size..], at - start - size)
  } else {
    still_spread(tight, loose, at, start + 1)
    same_start(tight[start + 1..], loose[start + 1..], at - start - 1)
  }
}

// Past the slash, `loose` differs only in that its divisor may start in any way.
spec fn is_eased(position: Position, eased: Position) -> Bool {
  eased == position or (position == :after_tight_slash and eased == :before_value)
}

proof fn same_word_after(
  tight: [u8],
  loose: [u8],
  at: Int,
  start: Int,
  position: Position,
  eased: Position,
) {
  require is_spread(tight, loose, at), at < start <= tight.size, is_eased(position, eased)
  claim loose[start + 2..] == tight[start..]
  claim if word_at(tight, start, position) is some(word) {
    moved = Word { meaning: word.meaning, start: start + 2, end: word.end + 2 }
    word_at(loose, start + 2, eased) == moved
      and is_eased(position_after(tight, word, position), position_after(loose, moved, eased))
  }
}

proof fn same_words_after(
  tight: [u8],
  loose: [u8],
  at: Int,
  from: Int,
  position: Position,
  eased: Position,
) {
  decreases tight.size - from
  require is_spread(tight, loose, at), at < from <= tight.size, is_eased(position, eased)
  claim if words_from(tight, from, position) is some(words) {
    words_from(loose, from + 2, eased) is some(spaced) and mean_the_same(words, spaced)
  }

  start = from + blank_count(tight[from..])
  same_word_after(tight, loose, at, start, position, eased)
  if word_at(tight, start, position) is some(word)
      and word_at(loose, start + 2, eased) is some(moved) {
    next = position_after(tight, word, position)
    same_words_after(tight, loose, at, word.end, next, position_after(loose, moved, eased))
  }
}

proof fn no_word_behind(line: [u8], at: Int, from: Int, position: Position) {
  decreases line.size - from
  require 0 <= at < from <= line.size
  claim if words_from(line, from, position) is some(words) { not has_word_at(words, at) }

  if word_at(line, from + blank_count(line[from..]), position) is some(word) {
    no_word_behind(line, at, word.end, position_after(line, word, position))
  }
}

proof fn same_words(tight: [u8], loose: [u8], at: Int, from: Int, position: Position) {
  decreases at - from
  require is_spread(tight, loose, at), tight.get(at - 1) != '-', 0 <= from <= at
  claim if words_from(tight, from, position) is some(words) and has_word_at(words, at) {
    words_from(loose, from, position) is some(spaced) and mean_the_same(words, spaced)
  }

  still_spread(tight, loose, at, from)
  same_start(tight[from..], loose[from..], at - from)
  start = from + blank_count(tight[from..])
  if start == at {
    prove word_at(loose, at + 1, position)
      == Word { meaning: :operator(:divide), start: at + 1, end: at + 2 }
    slash = Word { meaning: :operator(:divide), start: at, end: at + 1 }
    same_words_after(
      tight,
      loose,
      at,
      at + 1,
      position_after(tight, slash, position),
      :before_value,
    )
    prove blank_count(loose[at + 2..]) == 1 + blank_count(loose[at + 3..])
    prove words_from(loose, at + 2, :before_value) == words_from(loose, at + 3, :before_value)
  } else if word_at(tight, start, position) is some(word) {
    if word.end <= at {
      same_word_before(tight, loose, at, start, position)
      same_words(tight, loose, at, word.end, position_after(tight, word, position))
    } else {
      no_word_behind(tight, at, word.end, position_after(tight, word, position))
    }
  }
}
