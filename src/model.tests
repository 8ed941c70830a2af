// Compares the calculator with a plain model, which shares no code with it. Each generated
// expression is built twice: as text, and as a long decimal.
import big { Integer }
import random { Rng }
import ./helpers { answer_alone }
import ./long_decimal { Number }
import ./problem { Problem, Span }

type Small = Int where 0 <= it <= 15
type Denominator = Int where 1 <= it <= 16

// How tightly an expression holds together, from the loosest.
type Binding = sum | product | whole

data Expression {
  text: Text,
  value: Number,
  binding: Binding = :whole,
  // A hyphen between these two would read as a dimension, such as 8' - 3".
  ends_with_whole_feet: Bool = false,
  starts_with_few_inches: Bool = false,
}

data Amount { whole: Small, top: Small, bottom: Denominator, has_hyphen: Bool }
data Length { feet: Small, inches: Amount, has_hyphen: Bool }

fn Amount.written(self) -> Expression {
  top = @top % @bottom
  text = if top == 0 {
    "{@whole}"
  } else if @whole == 0 {
    "{top}/{@bottom}"
  } else {
    "{@whole}{if @has_hyphen { "-" } else { " " }}{top}/{@bottom}"
  }

  Expression { text, value: Number(@whole * @bottom + top, @bottom) }
}

fn is_under_a_foot(inches: Number) -> Bool { inches.minus(Number(12)).sign() < 0 }

// A hyphen is only written where it can join the two.
fn feet_and_inches(feet: Int, inches: Expression, has_hyphen: Bool = false) -> Expression {
  joint = if has_hyphen and is_under_a_foot(inches.value) { "-" } else { " " }
  text = if feet == 0 { "{inches.text}\"" } else { "{feet}'{joint}{inches.text}\"" }
  Expression {
    text,
    value: Number(feet * 12).plus(inches.value),
    starts_with_few_inches: feet == 0 and is_under_a_foot(inches.value),
  }
}

fn only_feet(feet: Expression) -> Expression {
  Expression {
    text: "{feet.text}'",
    value: feet.value.times(Number(12)),
    ends_with_whole_feet: feet.value.minus(Number.whole(feet.value.nearest(1))).sign() == 0,
  }
}

fn Length.written(self) -> Expression { feet_and_inches(@feet, @inches.written(), @has_hyphen) }

// Parentheses are only written where precedence needs them.
fn Expression.operand(self, needed: Binding) -> Expression {
  if Int(@binding) < Int(needed) { Expression { text: "({@text})", value: @value } } else { self }
}

fn operation(left: Expression, sign: Str, right: Expression, value: Number) -> Expression {
  Expression {
    text: "{left.text} {sign} {right.text}",
    value,
    binding: if sign is "+" | "-" { :sum } else { :product },
    ends_with_whole_feet: right.ends_with_whole_feet,
    starts_with_few_inches: left.starts_with_few_inches,
  }
}

fn Expression.plus(self, other: Expression) -> Expression {
  operation(self, "+", other.operand(:product), @value.plus(other.value))
}

// If this would read as a dimension, it expects an error at the hyphen, and takes its advice.
fn Expression.minus(self, other: Expression) -> Expression {
  right = other.operand(:product)
  difference = operation(self, "-", right, @value.minus(other.value))
  if not (@ends_with_whole_feet and right.starts_with_few_inches) { return difference }

  hyphen = Span { start: @text.size + 1, end: @text.size + 2 }
  expect answer_alone(difference.text, 1) fails Problem { span, .. } and span == hyphen
  Expression { ..difference, text: "{@text} 0\" - {right.text}" }
}

fn Expression.times(self, other: Expression) -> Expression {
  operation(@operand(:product), "*", other.operand(:whole), @value.times(other.value))
}

fn Expression.negated(self) -> Expression {
  size = @operand(:whole)
  Expression {
    text: "-{size.text}",
    value: @value.negated(),
    ends_with_whole_feet: size.ends_with_whole_feet,
  }
}

// If the divisor is zero, this expects the calculator to say so, and returns none.
fn Expression.over(self, divisor: Expression) -> Expression? {
  (left, right) = (@operand(:product), divisor.operand(:whole))
  if divisor.value.sign() == 0 {
    expect answer_alone("{left.text} / {right.text}", 1) fails Problem {
      message: "can't divide by zero",
      ..,
    }

    return none
  }

  operation(left, "/", right, @value.over(divisor.value))
}

type Side = rise | slope

// If the run is negative, this expects the calculator to say so, and returns none.
fn Side.of(self, pitch: Expression, run: Expression) -> Expression? {
  text = "{@name}({pitch.text}:12, {run.text})"
  if run.value.sign() < 0 {
    expect answer_alone(text, 1) fails Problem { message: "a run can't be negative", .. }
    return none
  }

  rise = run.value.times(pitch.value).over(Number(12))
  Expression { text, value: if self == :rise { rise } else { rise.hypotenuse(run.value) } }
}

fn tape_reading(marks: Integer, per_inch: Int) -> Text {
  if marks.negative { return "-{tape_reading(marks.neg(), per_inch)}" }

  feet = marks.div_rem_floor(Integer.from_int(12 * per_inch)) else panic("a foot has marks")
  past_feet = feet.remainder.to_int() else panic("less than a foot is left")
  has_feet = not feet.quotient.is_zero()
  inches = past_feet / per_inch
  rest = past_feet % per_inch
  common = rest.gcd(per_inch)
  var text = if has_feet { "{feet.quotient}' " } else { "" }
  if has_feet or inches > 0 or rest == 0 {
    text += if rest > 0 { "{inches}-" } else { "{inches}" }
  }

  if rest > 0 { text += "{rest / common}/{per_inch / common}" }
  text + "\""
}

fn expect_length(length: Expression, per_inch: Int) {
  expected = tape_reading(length.value.nearest(per_inch), per_inch)
  answer = answer_alone(length.text, per_inch) else "no answer"
  expect "{length.text} = {answer}" == "{length.text} = {expected}"

  // An answer can be typed back in.
  expect answer_alone(expected, per_inch) == expected
}

type Step =
  | add(Length)
  | subtract(Length)
  | subtract_from(Length)
  | multiply(Amount)
  | divide(Amount)
  | negate
  | rise(Amount)
  | slope(Amount)

type Steps = List<Step> where it.size <= 7

fn Expression.after(self, step: Step) -> Expression? {
  match step {
    :add(length) => @plus(length.written())
    :subtract(length) => @minus(length.written())
    :subtract_from(length) => length.written().minus(self)
    :multiply(amount) => amount.written().times(self)
    :divide(amount) => @over(amount.written())
    :negate => @negated()
    :rise(pitch) => Side.rise.of(pitch.written(), self)
    :slope(pitch) => Side.slope.of(pitch.written(), self)
  }
}

test "every answer agrees with the model" (first: Length, steps: Steps, per_inch: Denominator) {
  var expression = first.written()
  for step in steps {
    expression = expression.after(step) else continue
    expect_length(expression, per_inch)
  }
}

test "feet less inches is refused just where it reads as a dimension" (
  feet: Amount,
  inches: Amount,
  factor: Amount,
) {
  left = only_feet(feet.written())
  right = feet_and_inches(0, inches.written())
  times = factor.written()
  for first in [left, left.negated(), times.times(left), left.times(times), right.minus(left)] {
    for second in [right, right.negated(), times.times(right), right.times(times)] {
      expect_length(first.minus(second), 16)
    }
  }
}

// Builds expressions in which both sides of an operator may be compound, and checks each part of
// them as it goes. It uses some parts again, so that roots cancel and quotients share a bottom.
type Builder {
  rng: Rng,
  per_inch: Int,
  lengths: List<Expression> = [],
  numbers: List<Expression> = [],
}

const deepest = 4

// 6:12 and 24:12 have the same root in their slopes, and 5:12 has none.
const common_pitches = [4, 5, 6, 7, 8, 12, 24]

// Writes digits / 10^places.
fn decimal_text(digits: Integer, places: Size) -> Text {
  padded = digits.decimal().pad_start(places + 1, '0')
  "{padded[..padded.size - places]}.{padded[padded.size - places..]}"
}

fn decimal(digits: Integer, places: Size) -> Expression {
  Expression {
    text: decimal_text(digits, places),
    value: Number.whole(digits).over(ten_to(places)),
  }
}

fn ten_to(power: Size) -> Number { Number.whole(Integer.from_int(10).pow(power)) }

fn Builder.amount(edit self) -> Expression {
  if @rng.chance(0.3) {
    number = decimal(Integer.from_int(@rng.below(2000)), @rng.between(1, 4))
    if @rng.chance(0.5) { return number }
    return Expression { ..number, text: number.text.trim_prefix("0") }
  }

  Amount {
    whole: @rng.below(16),
    top: @rng.below(16),
    bottom: @rng.between(1, 16),
    has_hyphen: @rng.chance(0.5),
  }.written()
}

fn Builder.pitch(edit self) -> Expression {
  if @rng.chance(0.2) { return @amount() }
  rise = common_pitches[@rng.below(common_pitches.size)]
  Expression { text: "{rise}", value: Number(rise) }
}

fn Builder.plain_length(edit self) -> Expression {
  amount = @amount()
  if @rng.chance(0.8) {
    return feet_and_inches(@rng.below(16), amount, @rng.chance(0.5))
  }

  only_feet(amount)
}

fn Builder.length(edit self, depth: Int) -> Expression {
  if @rng.chance(0.15) and @rng.choice(@lengths) is some(earlier) { return earlier }

  below = depth - 1
  built: Expression? = match if depth == 0 { @rng.below(2) } else { @rng.between(2, 11) } {
    0 => @plain_length()
    1 => Side.slope.of(@pitch(), @plain_length())
    2 | 3 => @length(below).plus(@length(below))
    4 => @length(below).minus(@length(below))
    5 => @length(below).times(@number(below))
    6 => @number(below).times(@length(below))
    7 | 8 => @length(below).over(@number(below))
    9 => @length(below).negated()
    10 => Side.rise.of(@pitch(), @length(below))
    else => Side.slope.of(@pitch(), @length(below))
  }

  length = built else @plain_length()
  expect_length(length, @per_inch)
  if depth < deepest - 1 { @lengths.push(length) }
  length
}

fn Builder.number(edit self, depth: Int) -> Expression {
  if @rng.chance(0.15) and @rng.choice(@numbers) is some(earlier) { return earlier }

  below = depth - 1
  built: Expression? = match if depth == 0 { 0 } else { @rng.between(1, 9) } {
    0 => @amount()
    1 => @number(below).plus(@number(below))
    2 => @number(below).minus(@number(below))
    3 => @number(below).times(@number(below))
    4 => @number(below).over(@number(below))
    5 => @number(below).negated()
    else => @length(below).over(@length(below))
  }

  number = built else @amount()
  expect_number(number)
  if depth < deepest - 1 { @numbers.push(number) }
  number
}

// A number prints exactly, or else to six places after "about", which takes a root.
fn expect_number(number: Expression) {
  answer = answer_alone(number.text, 1) else "no answer"
  sign = if number.value.sign() < 0 { "-" } else { "" }
  if answer.starts_with("about") {
    expected = "about {sign}{decimal_text(number.value.nearest(1_000_000).abs(), 6)}"
    expect "{number.text} = {answer}" == "{number.text} = {expected}"
    expect number.text.contains("slope")
  } else {
    expect (number.text, answer, mixed_value(answer).minus(number.value).sign())
      == (number.text, answer, 0)
  }
}

// Reads 2, 2/3 or -2-2/3.
fn mixed_value(text: Str) -> Number {
  if text.strip_prefix("-") is some(size) { return mixed_value(size).negated() }
  if text.cut('-') is (whole, some(part)) { return mixed_value(whole).plus(mixed_value(part)) }
  if text.cut('/') is (top, some(bottom)) { return mixed_value(top).over(mixed_value(bottom)) }
  Number.whole(Integer.parse_decimal(text) else panic("expected digits"))
}

test "every part of a branching expression agrees with the model" (
  seed: u64,
  per_inch: Denominator,
) {
  var builder = Builder { rng: random.new(seed), per_inch }
  for depth in 1..=deepest {
    _ = builder.length(depth)
    _ = builder.number(depth)
  }
}

// Adds the decimals of this many places that bring a length nearest to a tie, on either side.
fn expect_beside_tie(length: Expression, per_inch: Int, places: Size) {
  tie = Number.whole(length.value.nearest(per_inch)).plus(Number(3, 2)).over(Number(per_inch))
  nearest = tie.minus(length.value).times(ten_to(places)).nearest(1)
  for digits in [nearest.sub_int(1), nearest, nearest.add_int(1)] {
    nudged = length.plus(feet_and_inches(0, decimal(digits, places)))
    expect_length(nudged, per_inch)
    expect_length(nudged.negated(), per_inch)
  }
}

fn Builder.check_ties(edit self, length: Expression) {
  // The calculator's first three estimates have about 19, 38 and 77 places.
  expect_beside_tie(length, @per_inch, @rng.between(2, 80))
  expect_beside_tie(length, @per_inch, @rng.between(18, 26))
}

test "a length beside a tie rounds to its own side" (seed: u64, per_inch: Denominator) {
  var builder = Builder { rng: random.new(seed), per_inch }
  for depth in 0..deepest { builder.check_ties(builder.length(depth)) }
}

// Returns a sum of one to three slopes, which may be negative.
fn Builder.slopes(edit self) -> Expression {
  var total = @plain_length()
  for _ in 0..@rng.between(1, 3) {
    slope = Side.slope.of(@pitch(), @plain_length()) else panic("a plain length isn't negative")
    total = if @rng.chance(0.7) { total.plus(slope) } else { total.minus(slope) }
  }

  total
}

// Only a sum keeps its roots below the bar, and the bounds on both halves then matter.
test "quotients of sums of slopes round to their own side of a tie" (
  seed: u64,
  per_inch: Denominator,
) {
  var builder = Builder { rng: random.new(seed), per_inch }
  bottom = builder.slopes().over(builder.plain_length()) else return
  first = builder.slopes().over(bottom) else return
  second = builder.slopes().over(bottom) else return
  for length in [first, second, first.plus(second), first.minus(second), bottom.times(first)] {
    builder.check_ties(length)
  }
}

// These bottoms have some of their factors in common, in any order and at any scale.
test "quotients that share sums of slopes agree with the model" (seed: u64) {
  var builder = Builder { rng: random.new(seed), per_inch: 1_000_000_000_000 }
  pitches = [builder.pitch(), builder.pitch()]
  var sums = List<Expression>(), shares = List<Expression>()
  for at in 0..3 {
    slope = Side.slope.of(pitches[at % 2], builder.plain_length()) else return
    sums.push(slope.plus(builder.plain_length()))
  }

  for _ in 0..3 {
    var share = builder.plain_length()
    for _ in 0..builder.rng.between(1, 3) {
      side: Side = if builder.rng.chance(0.5) { :rise } else { :slope }
      scaled = side.of(pitches[0], sums[builder.rng.below(3)]) else return
      share = share.times(builder.plain_length().over(scaled) else return)
    }

    shares.push(share)
  }

  total = shares[0].plus(shares[1]).minus(shares[2])
  expect_length(total, builder.per_inch)
  for share in shares {
    if sums[0].over(sums[1]) is some(scale) { expect_length(share.times(scale), builder.per_inch) }
    if share.over(total) is some(part) { expect_number(part) }
    if shares[0].over(share) is some(part) { expect_number(part) }
  }
}

test "a run beside zero is refused only if it's negative" (seed: u64) {
  var builder = Builder { rng: random.new(seed), per_inch: 16 }
  for depth in 0..deepest {
    length = builder.length(depth)
    size = if length.value.sign() < 0 { length.negated() } else { length }
    places = builder.rng.between(2, 80)
    digits = size.value.times(ten_to(places)).nearest(1)
    run = size.minus(feet_and_inches(0, decimal(digits, places)))
    if Side.slope.of(builder.pitch(), run) is some(slope) { expect_length(slope, 16) }
  }
}

test "roots that cancel leave an exact tie, and an exact number" (seed: u64) {
  var builder = Builder { rng: random.new(seed), per_inch: 1 }
  a = builder.length(2)
  b = builder.length(2)
  n = builder.number(2)
  half = Expression { text: `1/2"`, value: Number(1, 2) }
  zero = a.plus(b).times(n).minus(n.times(b)).minus(a.times(n))
  expect answer_alone(half.plus(zero).text, 1) == `1"`
  expect answer_alone(zero.minus(half).text, 1) == `-1"`
  expect a.over(zero) is none
  if a.times(n).over(n.times(a).plus(a.times(n))) is some(ratio) {
    expect answer_alone(ratio.text, 1) == "1/2"
  }
}
