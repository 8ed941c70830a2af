// Compares the calculator with a plain model, which shares no code with it. Each generated
// expression is built twice: as text, and as a long decimal.
import big { Integer }
import ./calculator
import ./long_decimal { Number }
import ./problem { Problem }

type Small = Int where 0 <= it <= 15
type Denominator = Int where 1 <= it <= 16

// How tightly an expression holds together, from the loosest.
type Binding = sum | product | whole

data Expression { text: Text, value: Number, binding: Binding = :whole }

data Amount { whole: Small, top: Small, bottom: Denominator, has_hyphen: Bool }
data Length { feet: Small, inches: Amount }

fn Amount.written(self) -> Expression {
  top = @top % @bottom
  text = if top == 0 {
    "{@whole}"
  } else if @whole == 0 {
    "{top}/{@bottom}"
  } else {
    "{@whole}{if @has_hyphen { "-" } else { " " }}{top}/{@bottom}"
  }

  Expression { text, value: Number(@whole * @bottom + top, @bottom) }
}

fn feet_and_inches(feet: Int, inches: Expression) -> Expression {
  text = if feet == 0 { "{inches.text}\"" } else { "{feet}' {inches.text}\"" }
  Expression { text, value: Number(feet * 12).plus(inches.value) }
}

fn Length.written(self) -> Expression { feet_and_inches(@feet, @inches.written()) }

// Parentheses are only written where precedence needs them.
fn Expression.operand(self, needed: Binding) -> Text {
  if Int(@binding) < Int(needed) { "({@text})" } else { @text }
}

fn Expression.plus(self, other: Expression) -> Expression {
  text = "{@text} + {other.operand(:product)}"
  Expression { text, value: @value.plus(other.value), binding: :sum }
}

fn Expression.minus(self, other: Expression) -> Expression {
  text = "{@text} - {other.operand(:product)}"
  Expression { text, value: @value.minus(other.value), binding: :sum }
}

fn Expression.times(self, other: Expression) -> Expression {
  text = "{@operand(:product)} * {other.operand(:whole)}"
  Expression { text, value: @value.times(other.value), binding: :product }
}

fn Expression.negated(self) -> Expression {
  Expression { text: "-{@operand(:whole)}", value: @value.negated() }
}

// If the divisor is zero, this expects the calculator to say so, and returns none.
fn Expression.over(self, divisor: Expression) -> Expression? {
  text = "{@operand(:product)} / {divisor.operand(:whole)}"
  if divisor.value.sign() == 0 {
    expect calculator.answer(text, 1) fails Problem { message: "can't divide by zero", .. }
    return none
  }

  Expression { text, value: @value.over(divisor.value), binding: :product }
}

type Side = rise | slope

// If the run is negative, this expects the calculator to say so, and returns none.
fn Side.of(self, pitch: Expression, run: Expression) -> Expression? {
  text = "{@name}({pitch.text}:12, {run.text})"
  if run.value.sign() < 0 {
    expect calculator.answer(text, 1) fails Problem { message: "a run can't be negative", .. }
    return none
  }

  rise = run.value.times(pitch.value).over(Number(12))
  Expression { text, value: if self == :rise { rise } else { rise.hypotenuse(run.value) } }
}

fn tape_reading(marks: Integer, per_inch: Int) -> Text {
  if marks.negative { return "-{tape_reading(marks.neg(), per_inch)}" }

  feet = marks.div_rem_floor(Integer.from_int(12 * per_inch)) else panic("a foot has marks")
  past_feet = feet.remainder.to_int() else panic("less than a foot is left")
  has_feet = not feet.quotient.is_zero()
  inches = past_feet / per_inch
  rest = past_feet % per_inch
  common = rest.gcd(per_inch)
  var text = if has_feet { "{feet.quotient}' " } else { "" }
  if has_feet or inches > 0 or rest == 0 {
    text += if rest > 0 { "{inches}-" } else { "{inches}" }
  }

  if rest > 0 { text += "{rest / common}/{per_inch / common}" }
  text + "\""
}

fn expect_length(length: Expression, per_inch: Int) {
  expected = tape_reading(length.value.nearest(per_inch), per_inch)
  answer = calculator.answer(length.text, per_inch) else "no answer"
  expect "{length.text} = {answer}" == "{length.text} = {expected}"

  // An answer can be typed back in.
  expect calculator.answer(expected, per_inch) == expected
}

type Step =
  | add(Length)
  | subtract(Length)
  | subtract_from(Length)
  | multiply(Amount)
  | divide(Amount)
  | negate
  | rise(Amount)
  | slope(Amount)

type Steps = List<Step> where it.size <= 7

fn Expression.after(self, step: Step) -> Expression? {
  match step {
    :add(length) => @plus(length.written())
    :subtract(length) => @minus(length.written())
    :subtract_from(length) => length.written().minus(self)
    :multiply(amount) => amount.written().times(self)
    :divide(amount) => @over(amount.written())
    :negate => @negated()
    :rise(pitch) => Side.rise.of(pitch.written(), self)
    :slope(pitch) => Side.slope.of(pitch.written(), self)
  }
}

test "every answer agrees with the model" (first: Length, steps: Steps, per_inch: Denominator) {
  var expression = first.written()
  for step in steps {
    expression = expression.after(step) else continue
    expect_length(expression, per_inch)
  }
}
