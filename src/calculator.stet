// Works out one line, from its text to its printed answer.
import ./lexer
import ./names { Names }
import ./notation { spells_length }
import ./parser
import ./problem { Place, Problem, Span }
import ./proofs/grade { grade_is_refused }
import ./proofs/spoiled_setting { hidden_setting_is_refused }
import ./ratio { Parts, Ratio }
import ./real { Real }
import ./spec/comment { has_grade, spans_lines }
import ./spec/setting { expression_in, mentions, plain_part, sets, setting_of }
import ./stack_machine
import ./value { Value, pitch_run }

const stray_line_break = "unexpected line break: a line has to end with LF or CR LF"

// Returns none for a line that's blank or only a comment. A length is rounded to 1/per_inch.
pub fn answer(line: Str, place: Place, edit names: Names, per_inch: Parts) -> Text? {
  // One answer never stands for several lines, so no calculation goes missing without an error.
  claim if spans_lines(line) { fails }

  // A lumber grade or a rebar size never cuts a calculation short.
  claim if has_grade(line) { fails }

  // A line that sets a name and fails, for any reason, leaves its place instead of a value.
  claim every name: Text {
    if sets(line, name) and fails { names.entry(name) is some(:failed(at)) and at == place }
  }

  // One that succeeds has nothing hidden before its =, and leaves just what its expression is worth
  // as a line by itself.
  claim every name: Text {
    if sets(line, name) and succeeds {
      setting_of(line) is some(setting)
        and names.entry(name) is some(:value(value))
        and value_of(line[setting.start..], old names) == value
    }
  }

  // No other name changes.
  claim every name: Text {
    if not sets(line, name) { names.entry(name) == (old names).entry(name) }
  }

  // No answer comes from a name that has no value.
  claim every name: Text {
    if mentions(expression_in(line), name) and not (old names).has_value(name) { fails }
  }

  proof {
    if has_grade(line) { grade_is_refused(line) }
  }

  proof hidden_setting_is_refused(line)
  work_out(line, edit names, per_inch) catch problem {
    plain = plain_text(line)
    if lexer.find_target(plain) is some(target) { names.set(target.name, :failed(place)) }
    fail problem
  }
}

// Changes no name if it fails.
fn work_out(line: Str, edit names: Names, per_inch: Parts) -> Text? {
  target = lexer.find_target(line) else {
    refuse_line_break(line)
    return answer_text(try value_of(line, names), per_inch)
  }

  value = value_after(line, target.end, names)
  text = "{target.name} = {answer_text(value, per_inch)}"
  names.set(target.name, :value(value))
  text
}

// Leaves out all but tabs and printable ASCII, and so whatever pasting, joining files or saving as
// UTF-16 may have hidden in the line.
fn plain_text(line: Str) -> Text {
  claim result == plain_part(line)

  line.bytes.filter(c => c is '\t' | ' '..='~').into_text() else panic("ASCII is always UTF-8")
}

// Works out what follows a name's =, which ends at `start`, as if it were a line by itself.
fn value_after(line: Str, start: Size, names: Names) -> Value {
  refuse_line_break(line)
  lexer.refuse_grade(line, start)
  value = value_of(line[start..], names) catch problem { fail problem.moved_by(start) }
  value else fail Problem { span: Span { start, end: start }, message: parser.ends_early }
}

// Returns none if the text is blank or only a comment.
fn value_of(expression: Str, names: Names) -> Value? {
  claim every name: Text {
    if mentions(expression, name) and not names.has_value(name) { fails }
  }

  // Rounding is left for answer_text.
  claim Ratio.round never called
  claim Real.round never called

  tokens = lexer.tokenize(expression)
  if tokens.is_empty() { return none }

  stack_machine.run(parser.parse(tokens, names))
}

fn refuse_line_break(line: Str) {
  if find_line_break(line) is some(span) { fail Problem { span, message: stray_line_break } }
}

fn find_line_break(text: Str) -> Span? {
  claim (result is not none) == spans_lines(text)

  var start = 0
  for c in text.chars {
    invariant spans_lines(text) == spans_lines(_rest)

    end = start + c.utf8_size()
    if c is '\n' | '\u{b}' | '\u{c}' | '\r' | '\u{85}' | '\u{2028}' | '\u{2029}' {
      return Span { start, end }
    }

    start = end
  }

  none
}

fn answer_text(value: Value, per_inch: Parts) -> Text {
  // What's printed is the rounded length, and reads back as that.
  claim if value.kind == :length {
    spells_length(result, value.amount.round(per_inch).value(), per_inch)
  }

  match value.kind {
    :length => notation.length_text(value.amount.round(per_inch), per_inch)
    :number => notation.number_text(value.amount)
    :pitch => "{notation.number_text(value.amount)}:{pitch_run}"
  }
}
