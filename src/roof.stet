// What a pitch and a run give.
part proofs/roof

import ./proofs/algebra { equal_product, equal_sum, equal_through, square_of_product }
import ./ratio { Ratio }
import ./real { Real }
import ./spec/exact { Fraction }
import ./value { Kind, Value, pitch_run }

pub type Function = rise | slope

// Why a function's arguments have no meaning.
pub type BadArgument = not_a_pitch(Kind) | not_a_run(Kind) | negative_run

// The rise for each inch of run, which is the pitch's rise over twelve.
spec fn gradient_of(pitch: Ratio) -> Fraction { pitch.value().over(Fraction { top: 12 }) }

// The square of one side of the triangle, given the square of its run.
spec fn Function.square(self, pitch: Ratio, run_square: Fraction) -> Fraction {
  gradient = gradient_of(pitch)
  match self {
    :rise => run_square.times(gradient.signed_square())
    :slope => run_square.plus(run_square.times(gradient.times(gradient)))
  }
}

pub fn Function.call(self, pitch: Value, run: Value) -> Value {
  claim succeeds == (pitch.kind == :pitch and run.kind == :length and run.amount.sign() >= 0)
  claim if succeeds { result.kind == :length }

  // The rise over a run that's a fraction is exactly run * pitch / 12.
  claim if succeeds
      and self == :rise
      and pitch.amount is :rational(p)
      and run.amount is :rational(r) {
    result.amount is :rational(answer) and answer.value().equals(r.value().times(gradient_of(p)))
  }

  // The square of the slope is the sum of the squares of the run and the rise. The squares keep
  // their signs, so the negative root won't do.
  claim if succeeds and pitch.amount is :rational(p) and run.amount.is_single() {
    result.amount.has_square(@square(p, run.amount.square()))
  }

  if pitch.kind != :pitch { fail BadArgument.not_a_pitch(pitch.kind) }
  if run.kind != :length { fail BadArgument.not_a_run(run.kind) }
  if run.amount.sign() < 0 { fail BadArgument.negative_run }

  :rational(rise) = pitch.amount else panic("a pitch only comes from a literal")
  per_inch = @per_inch_of_run(rise)
  amount = run.amount.mul(per_inch)

  prove if run.amount.is_single() { amount.has_square(@square(rise, run.amount.square())) } by {
    @scales_with_run(rise, run.amount.square(), per_inch.square(), amount.square())
  }

  Value { kind: :length, amount }
}

fn Function.per_inch_of_run(self, pitch: Ratio) -> Real {
  claim if self == :rise {
    result is :rational(ratio) and ratio.value().equals(gradient_of(pitch))
  }

  claim result.has_square(@square(pitch, Fraction { top: 1 }))

  gradient = pitch.div(Ratio.from_int(pitch_run))
  spec exact = gradient_of(pitch)
  spec one = Fraction { top: 1 }
  match self {
    :rise => {
      proof square_of_product(gradient.value(), exact, one)
      :rational(gradient)
    }
    :slope => {
      rise_square = gradient.mul(gradient)
      square = rise_square.add(Ratio.from_int(1))
      slope = Real.sqrt(square)
      proof equal_product(rise_square.value(), gradient.value(), gradient.value(), exact, exact)
      proof equal_sum(square.value(), rise_square.value(), one, exact.times(exact), one)
      proof equal_through(slope.square(), square.value(), exact.times(exact).plus(one))
      slope
    }
  }
}

pub fn Function.usage(self) -> Text { "{@name} takes a pitch and a run, as in {@name}(6:12, 10')" }

pub fn BadArgument.message(self) -> Text {
  match self {
    :not_a_pitch(kind) => "expected a pitch like 6:12, but this is a {kind.name}"
    :not_a_run(kind) => "expected a run like 10', but this is a {kind.name}"
    :negative_run => "a run can't be negative"
  }
}
