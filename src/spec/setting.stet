// Which name a line sets or tries to set, and which names it uses.
import ./spacing { name_size, words_of }
import ./spelling { blank_count }

// The name that a line sets, and where its expression starts.
pub spec data Setting { name: [u8], start: Int }

// Returns none unless the line starts with a name and an =, with any blanks before either.
pub spec fn setting_of(line: [u8]) -> Setting? {
  claim if result is some(setting) { 0 < setting.start <= line.size }

  text = line[blank_count(line)..]
  size = name_size(text)
  gap = blank_count(text[size..])
  if size == 0 or text.get(size + gap) != '=' { return none }
  Setting { name: text[..size], start: blank_count(line) + size + gap + 1 }
}

pub spec fn is_plain(byte: u8) -> Bool { byte == '\t' or 32 <= byte <= 126 }

// The line with every character left out but tabs and printable ASCII.
pub spec fn plain_part(line: [u8]) -> [u8] { line.filter(c => is_plain(c)) }

// Whether the line sets this name or tries to, in whatever capitals.
pub spec fn sets(line: Str, name: Str) -> Bool {
  setting_of(plain_part(line)) is some(setting)
    and setting.name.lower_ascii() == name.lower_ascii().bytes
}

// The part of the line that's worked out.
pub spec fn expression_in(line: [u8]) -> [u8] { line[(setting_of(line)?.start else 0)..] }

pub spec fn mentions(expression: [u8], name: [u8]) -> Bool {
  words_of(expression) is some(words) and any word in words { word.meaning == :name(name) }
}
