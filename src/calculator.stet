// Works out one line, from its text to its printed answer.
import ./lexer
import ./names { Names }
import ./notation { spells_length }
import ./parser
import ./problem { Place, Problem, Span }
import ./proofs/grade { grade_is_refused }
import ./proofs/spoiled_setting { hidden_setting_is_refused }
import ./ratio { Parts, Ratio }
import ./real { Real }
import ./spec/comment { has_grade, spans_lines }
import ./spec/setting { expression_in, mentions, sets, setting_of }
import ./stack_machine
import ./target { Target, find_name_to_set, find_name_to_take_away }
import ./value { Value, pitch_run }

const stray_line_break = "unexpected line break: a line has to end with LF or CR LF"

// Returns none for a line that's blank or only a comment. A length is rounded to 1/per_inch.
pub fn answer(line: Str, place: Place, edit names: Names, per_inch: Parts) -> Text? {
  // One answer never stands for several lines, so no calculation goes missing without an error.
  claim if spans_lines(line) { fails }

  // A lumber grade or a rebar size never cuts a calculation short.
  claim if has_grade(line) { fails }

  // A line that sets a name and fails, for any reason, leaves its place instead of a value.
  claim every name: Text {
    if sets(line, name) and fails { names.entry(name) is some(:failed(at)) and at == place }
  }

  // One that succeeds has nothing hidden before its =, and leaves just what its expression is worth
  // as a line by itself.
  claim every name: Text {
    if sets(line, name) and succeeds {
      setting_of(line) is some(setting)
        and names.entry(name) is some(:value(value))
        and evaluate(line[setting.start..], old names) == value
    }
  }

  // No other name changes.
  claim every name: Text {
    if not sets(line, name) { names.entry(name) == (old names).entry(name) }
  }

  // No answer comes from a name that has no value.
  claim every name: Text {
    if mentions(expression_in(line), name) and not (old names).has_value(name) { fails }
  }

  proof {
    if has_grade(line) { grade_is_refused(line) }
  }

  proof hidden_setting_is_refused(line)
  {
    refuse_line_break(line)
    match find_name_to_set(line) {
      some(target) => set_name(line, target, edit names, per_inch)
      none => format_value(try evaluate(line, names), per_inch)
    }
  } catch problem {
    if find_name_to_take_away(line) is some(name) { names.set(name, :failed(place)) }
    fail problem
  }
}

// Sets the name to what follows its =, which is read as if it were a line by itself. Returns the
// text to print, and changes no name if it fails.
fn set_name(line: Str, target: Target, edit names: Names, per_inch: Parts) -> Text {
  start = target.end
  found = evaluate(line[start..], names) catch problem { fail problem.moved_by(start) }
  value = found else {
    // In x = #2 the lexer was only given the #2, and took it for a comment alone on its line.
    lexer.refuse_grade(line, start)
    fail Problem { span: Span { start, end: start }, message: parser.ends_early }
  }

  text = "{target.name} = {format_value(value, per_inch)}"
  names.set(target.name, :value(value))
  text
}

// Returns none if the text is blank or only a comment.
fn evaluate(expression: Str, names: Names) -> Value? {
  claim every name: Text {
    if mentions(expression, name) and not names.has_value(name) { fails }
  }

  // Rounding is left for format_value.
  claim Ratio.round never called
  claim Real.round never called

  tokens = lexer.tokenize(expression)
  if tokens.is_empty() { return none }

  stack_machine.run(parser.parse(tokens, names))
}

fn refuse_line_break(line: Str) {
  if find_line_break(line) is some(span) { fail Problem { span, message: stray_line_break } }
}

fn find_line_break(text: Str) -> Span? {
  claim (result is not none) == spans_lines(text)

  var start = 0
  for c in text.chars {
    invariant spans_lines(text) == spans_lines(_rest)

    end = start + c.utf8_size()
    if c is '\n' | '\u{b}' | '\u{c}' | '\r' | '\u{85}' | '\u{2028}' | '\u{2029}' {
      return Span { start, end }
    }

    start = end
  }

  none
}

fn format_value(value: Value, per_inch: Parts) -> Text {
  // What's printed is the rounded length, and reads back as that.
  claim if value.kind == :length {
    spells_length(result, value.amount.round(per_inch).value(), per_inch)
  }

  match value.kind {
    :length => notation.length_text(value.amount.round(per_inch), per_inch)
    :number => notation.number_text(value.amount)
    :pitch => "{notation.number_text(value.amount)}:{pitch_run}"
  }
}
