// What a pitch and a run give.
import ./ratio { Ratio }
import ./real { Real }
import ./value { Kind, Value, pitch_run }

pub type Function = rise | slope

// Why a function's arguments have no meaning.
pub type BadArgument = not_a_pitch(Kind) | not_a_run(Kind) | negative_run

pub fn Function.call(self, pitch: Value, run: Value) -> Value {
  claim succeeds == (pitch.kind == :pitch and run.kind == :length and run.amount.sign() >= 0)
  claim if succeeds { result.kind == :length }

  if pitch.kind != :pitch { fail BadArgument.not_a_pitch(pitch.kind) }
  if run.kind != :length { fail BadArgument.not_a_run(run.kind) }
  if run.amount.sign() < 0 { fail BadArgument.negative_run }

  :rational(rise) = pitch.amount else panic("a pitch only comes from a literal")
  gradient = rise.div(Ratio.from_int(pitch_run))
  per_inch_of_run = match self {
    :rise => Real.rational(gradient)
    :slope => Real.sqrt(gradient.mul(gradient).add(Ratio.from_int(1)))
  }

  Value { kind: :length, amount: run.amount.mul(per_inch_of_run) }
}

pub fn Function.usage(self) -> Text { "{@name} takes a pitch and a run, as in {@name}(6:12, 10')" }

pub fn BadArgument.message(self) -> Text {
  match self {
    :not_a_pitch(kind) => "expected a pitch like 6:12, but this is a {kind.name}"
    :not_a_run(kind) => "expected a run like 10', but this is a {kind.name}"
    :negative_run => "a run can't be negative"
  }
}
