// What an expression can stand for, and which arithmetic on it means something.
import ./ratio { Ratio }
import ./real { Real }

pub type Kind = number | length | pitch

// A pitch is inches of rise for this many inches of run.
pub const pitch_run = 12

// A length's amount is in inches, and a pitch's is its rise.
pub data Value { kind: Kind, amount: Real }

pub type Operator = add | subtract | multiply | divide

// Why a calculation has no meaning.
pub type Refusal = mismatch(Operator, Kind, Kind) | division_by_zero | negative_pitch

table result_kind(operator: Operator, left: Kind, right: Kind) -> Kind? {
  _                 | :number | :number => :number
  :add or :subtract | :length | :length => :length
  :multiply         | :number | :length => :length
  :multiply         | :length | :number => :length
  :divide           | :length | :number => :length
  :divide           | :length | :length => :number
  _                 | _       | _       => none
}

// The power of an inch that a kind is measured in.
spec fn dimension(kind: Kind) -> Int {
  if kind == :length { 1 } else { 0 }
}

// Whether the units work out to `answer`, by dimensional analysis and without the table above.
// A pitch takes no part in arithmetic.
spec fn units_agree(operator: Operator, left: Kind, right: Kind, answer: Kind) -> Bool {
  if left == :pitch or right == :pitch or answer == :pitch { return false }
  match operator {
    :add | :subtract => left == right and answer == left
    :multiply => dimension(answer) == dimension(left) + dimension(right)
    :divide => dimension(answer) == dimension(left) - dimension(right)
  }
}

// Whether `answer` is what the rules for fractions give, with nothing rounded.
spec fn is_exact(operator: Operator, a: Ratio, b: Ratio, answer: Ratio) -> Bool {
  match operator {
    :add => answer.is_exactly(a.top() * b.bottom() + b.top() * a.bottom(), a.bottom() * b.bottom())
    :subtract =>
      answer.is_exactly(a.top() * b.bottom() - b.top() * a.bottom(), a.bottom() * b.bottom())
    :multiply => answer.is_exactly(a.top() * b.top(), a.bottom() * b.bottom())
    :divide => answer.is_exactly(a.top() * b.bottom(), a.bottom() * b.top())
  }
}

pub fn Operator.apply(self, left: Value, right: Value) -> Value {
  spec has_units = units_agree(self, left.kind, right.kind, :number)
    or units_agree(self, left.kind, right.kind, :length)
  spec divides_by_zero =
    self == :divide and right.amount is :rational(divisor) and divisor.top() == 0
  claim succeeds == (has_units and not divides_by_zero)
  claim if succeeds { units_agree(self, left.kind, right.kind, result.kind) }
  claim if succeeds and left.amount is :rational(a) and right.amount is :rational(b) {
    result.amount is :rational(answer) and is_exact(self, a, b, answer)
  }

  kind =
    result_kind(self, left.kind, right.kind) else fail Refusal.mismatch(self, left.kind, right.kind)
  if self == :divide and right.amount.is_zero() { fail Refusal.division_by_zero }
  amount = match self {
    :add => left.amount.add(right.amount)
    :subtract => left.amount.add(right.amount.neg())
    :multiply => left.amount.mul(right.amount)
    :divide => left.amount.div(right.amount)
  }

  Value { kind, amount }
}

pub fn Value.negate(self) -> Value {
  claim fails == (@kind == :pitch)
  claim if succeeds { result.kind == @kind }
  claim if succeeds and @amount is :rational(ratio) {
    result.amount is :rational(negated) and negated.is_exactly(-ratio.top(), ratio.bottom())
  }

  if @kind == :pitch { fail Refusal.negative_pitch }
  Value { kind: @kind, amount: @amount.neg() }
}

pub fn Refusal.message(self) -> Text {
  match self {
    :mismatch(:add, left, right) => "can't add a {right.name} to a {left.name}"
    :mismatch(:subtract, left, right) => "can't subtract a {right.name} from a {left.name}"
    :mismatch(operator, left, right) => "can't {operator.name} a {left.name} by a {right.name}"
    :division_by_zero => "can't divide by zero"
    :negative_pitch => "a pitch can't be negative"
  }
}
