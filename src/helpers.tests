// Helpers that several modules' tests share.
import big { Integer }
import ./calculator
import ./names { Names }
import ./problem { Place }
import ./ratio { Parts, Ratio }

pub fn fraction(top: Int, bottom: Int) -> Ratio {
  Ratio(Integer.from_int(top), Integer.from_int(bottom))
}

// Answers the first line of a sheet, where no name has been set.
pub fn answer_alone(line: Str, per_inch: Parts) -> Text? {
  var names = Names()
  calculator.answer(line, Place { file: "sheet", line: 1 }, edit names, per_inch)
}
