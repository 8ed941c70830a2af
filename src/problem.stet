// What's wrong with a line, and where.
import printf
import unicode

// A stretch of a line, in bytes.
pub data Span { start: Size, end: Size }

pub data Problem { span: Span, message: Text }

// A line of a file, counting from 1.
pub data Place { file: Text, line: Int }

pub fn Place.text(self) -> Text { "{@file}:{@line}" }

// Turns a problem with the part of a line from `start` on into one with the whole line.
pub fn Problem.moved_by(self, start: Size) -> Problem {
  Problem { span: Span { start: start + @span.start, end: start + @span.end }, message: @message }
}

// Returns the column where the problem starts, counting characters from 1.
pub fn Problem.column(self, line: Str) -> Int {
  require @span.start <= line.size

  line[..@span.start].char_count() + 1
}

// Returns the line, and below it a row of carets under the problem.
pub fn Problem.underline(self, line: Str) -> Text {
  require @span.start <= @span.end <= line.size

  indent = unicode.display_width(printable(line[..@span.start]))

  // Something that's missing or invisible still gets a caret.
  width = max(unicode.display_width(printable(line[@span.start..@span.end])), 1)
  "  {printable(line)}\n  {" ".repeat(indent)}{"^".repeat(width)}"
}

// A tab becomes one space, so that the carets line up whatever the terminal's tab stops are.
fn printable(text: Str) -> Text { printf.replace_control_chars(text.replace("\t", " ")) }
