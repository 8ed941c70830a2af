// Finds the name that a line changes, which is the one before its =.
import scan
import ./scanning { eat_name, skip_blanks }
import ./spec/setting { plain_part, setting_of }

// The start of a line that sets a name. `end` is just past the =.
pub data Target { name: Str, end: Size }

// Returns none unless the line starts with a name and an =. What follows them doesn't matter.
pub fn find_name_to_set(line: Str) -> Target? {
  claim match result {
    some(target) => setting_of(line) is some(setting)
      and setting.name == target.name.bytes
      and setting.start == target.end
    none => setting_of(line) is none
  }

  var input = scan.new(line)
  skip_blanks(edit input)
  name = eat_name(edit input)
  skip_blanks(edit input)
  if name.is_empty() or not input.eat("=") { return none }
  Target { name, end: input.offset() }
}

// Finds the name that loses its value when this line fails. It looks past hidden characters, so
// that a setting which they've spoiled doesn't leave the older value in use.
pub fn find_name_to_take_away(line: Str) -> Text? {
  plain = plain_text(line)
  (try find_name_to_set(plain)).name
}

// Leaves out all but tabs and printable ASCII, and so whatever pasting, joining files or saving as
// UTF-16 may have hidden in the line.
fn plain_text(line: Str) -> Text {
  claim result == plain_part(line)

  line.bytes.filter(c => c is '\t' | ' '..='~').into_text() else panic("ASCII is always UTF-8")
}
