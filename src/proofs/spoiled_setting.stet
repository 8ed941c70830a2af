// The proofs that a line counts as setting its name, whatever follows its = or is hidden before it.
import ../spec/setting { Setting, is_plain, plain_part, setting_of }
import ../spec/spacing { name_size, words_of }
import ../spec/spelling { blank_count }
import ./blanks { blanks_end, is_blanks }

// Whatever follows the =, and however malformed it is, a line that starts this way sets the name.
pub proof fn any_rest_sets_name(before: [u8], name: [u8], after: [u8], rest: [u8]) {
  require is_blanks(before), is_blanks(after), name.get(0) is some('a'..='z' | 'A'..='Z')
  require every c in name { c is 'a'..='z' | 'A'..='Z' | '0'..='9' | '_' }

  claim setting_of(before + name + after + "=" + rest)
    == Setting { name, start: before.size + name.size + after.size + 1 }

  tail = after + ("=" + rest)
  blanks_end(before, name + tail)
  blanks_end(after, "=" + rest)
  prove name_size(name + tail) == name.size
}

// A line that's accepted sets just what it would with all but its plain part left out.
pub proof fn hidden_setting_is_refused(line: [u8]) {
  claim setting_of(plain_part(line)) == setting_of(line)
    or (setting_of(line) is none and words_of(line) is none)

  start = blank_count(line)
  end = start + name_size(line[start..])
  next = end + blank_count(line[end..])
  if next == line.size { return }

  // All is plain up to where an = would be. Either that byte is too, or the line is refused there.
  if is_plain(line[next]) {
    filter_all(line[..next + 1], c => is_plain(c))
    filter_join(line[..next + 1], line[next + 1..], c => is_plain(c))
    prove plain_part(line)[..next + 1] == line[..next + 1]
  } else {
    prove words_of(line) is none
  }
}
