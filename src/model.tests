// Compares the calculator with a plain model, which shares no code with it. Each generated
// expression is built twice: as text, and as a value in machine numbers.
import ./calculator

type Small = Int where 0 <= it <= 15
type Denominator = Int where 1 <= it <= 16

data Amount { whole: Small, top: Small, bottom: Denominator, has_hyphen: Bool }
data Length { feet: Small, inches: Amount }

type Step =
  | add(Length)
  | subtract(Length)
  | subtract_from(Length)
  | multiply(Amount)
  | divide(Amount)
  | negate
  | rise(Amount)
  | slope(Amount)

// Any more steps could overflow the model's i128s.
type Steps = List<Step> where it.size <= 7

// A value is top / bottom until a root goes into it. After that only its estimate is kept up.
data Number { top: i128, bottom: i128, estimate: F64, is_exact: Bool = true }

fn exact(top: Int, bottom: Int) -> Number {
  Number { top, bottom, estimate: F64(top) / F64(bottom) }
}

fn plus(a: Number, b: Number) -> Number {
  Number {
    top: a.top * b.bottom + b.top * a.bottom,
    bottom: a.bottom * b.bottom,
    estimate: a.estimate + b.estimate,
    is_exact: a.is_exact and b.is_exact,
  }
}

fn times(a: Number, b: Number) -> Number {
  Number {
    top: a.top * b.top,
    bottom: a.bottom * b.bottom,
    estimate: a.estimate * b.estimate,
    is_exact: a.is_exact and b.is_exact,
  }
}

fn minus(a: Number) -> Number { times(a, exact(-1, 1)) }

fn Amount.parts(self) -> Int { @whole * @bottom + @top % @bottom }
fn Amount.value(self) -> Number { exact(@parts(), @bottom) }
fn Length.value(self) -> Number { plus(exact(@feet * 12, 1), @inches.value()) }

fn Amount.written(self) -> Text {
  top = @top % @bottom
  if top == 0 { return "{@whole}" }
  if @whole == 0 { return "{top}/{@bottom}" }
  "{@whole}{if @has_hyphen { "-" } else { " " }}{top}/{@bottom}"
}

fn Length.written(self) -> Text {
  if @feet == 0 { "{@inches.written()}\"" } else { "{@feet}' {@inches.written()}\"" }
}

// Parentheses are only written where precedence needs them, which is around a sum.
data Expression { text: Text, value: Number, is_sum: Bool = false }

fn Expression.operand(self) -> Text {
  if @is_sum { "({@text})" } else { @text }
}

// Returns none for a step that would divide by zero, or whose run might be negative.
fn Expression.after(self, step: Step) -> Expression? {
  match step {
    :add(length) => Expression {
      text: "{@text} + {length.written()}",
      value: plus(@value, length.value()),
      is_sum: true,
    }
    :subtract(length) => Expression {
      text: "{@text} - {length.written()}",
      value: plus(@value, minus(length.value())),
      is_sum: true,
    }
    :subtract_from(length) => Expression {
      text: "{length.written()} - {@operand()}",
      value: plus(length.value(), minus(@value)),
      is_sum: true,
    }
    :multiply(amount) => Expression {
      text: "{amount.written()} * {@operand()}",
      value: times(@value, amount.value()),
    }
    :divide(amount) if amount.parts() > 0 => Expression {
      text: "{@operand()} / {amount.written()}",
      value: times(@value, exact(amount.bottom, amount.parts())),
    }
    :negate => Expression { text: "-{@operand()}", value: minus(@value) }
    :rise(pitch) if @value.estimate > 1e-6 => Expression {
      text: "rise({pitch.written()}:12, {@text})",
      value: times(@value, exact(pitch.parts(), 12 * pitch.bottom)),
    }
    :slope(pitch) if @value.estimate > 1e-6 => {
      estimate = @value.estimate * pitch.value().estimate.hypot(12.0) / 12.0
      Expression {
        text: "slope({pitch.written()}:12, {@text})",
        value: Number { ..@value, estimate, is_exact: false },
      }
    }
    :divide(_) | :rise(_) | :slope(_) => none
  }
}

// Returns none where floating point is too near a tie to say.
fn nearest_mark(inches: Number, per_inch: Int) -> Int? {
  if inches.is_exact {
    size = Int((2 * max(inches.top, -inches.top) * per_inch + inches.bottom) / (2 * inches.bottom))
    return if inches.top < 0 { -size } else { size }
  }

  marks = inches.estimate * F64(per_inch)
  if (marks - marks.round()).abs() > 0.499 { none } else { marks.round().to_int() }
}

fn tape_reading(marks: Int, per_inch: Int) -> Text {
  if marks < 0 { return "-{tape_reading(-marks, per_inch)}" }

  feet = marks / per_inch / 12
  inches = marks / per_inch % 12
  rest = marks % per_inch
  common = rest.gcd(per_inch)
  var text = if feet > 0 { "{feet}' " } else { "" }
  if feet > 0 or inches > 0 or rest == 0 {
    text += if rest > 0 { "{inches}-" } else { "{inches}" }
  }

  if rest > 0 { text += "{rest / common}/{per_inch / common}" }
  text + "\""
}

test "every answer agrees with the model" (first: Length, steps: Steps, per_inch: Denominator) {
  var expression = Expression { text: first.written(), value: first.value() }
  for step in steps {
    expression = expression.after(step) else continue
    marks = nearest_mark(expression.value, per_inch) else continue
    expected = tape_reading(marks, per_inch)
    expect calculator.answer(expression.text, per_inch) == expected

    // An answer can be typed back in.
    expect calculator.answer(expected, per_inch) == expected
  }
}
