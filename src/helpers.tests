// Helpers that several modules' tests share.
import big { Integer }
import ./calculator
import ./names { Names }
import ./problem { Place, Problem }
import ./ratio { Parts, Ratio }

pub fn fraction(top: Int, bottom: Int) -> Ratio {
  Ratio(Integer.from_int(top), Integer.from_int(bottom))
}

// Answers the first line of a sheet, where no name has been set.
pub fn answer_alone(line: Str, per_inch: Parts) -> Text? {
  var names = Names()
  calculator.answer(line, Place { file: "sheet", line: 1 }, edit names, per_inch)
}

// Writes the part of the line that was refused in brackets, and then why.
pub fn spot_and_message(line: Str, problem: Problem) -> Text {
  "[{line[problem.span.start..problem.span.end]}] {problem.message}"
}

// Works out a sheet, and returns each line's answer, or else its spot and message.
pub fn outcomes(lines: [Text], per_inch: Parts = 16) -> List<Text> {
  var names = Names(), place = Place { file: "sheet", line: 0 }
  lines.map(line => {
    place.line += 1
    text = calculator.answer(line, place, edit names, per_inch) catch problem {
      return spot_and_message(line, problem)
    }

    text else "no answer"
  })
}

// Returns the outcome of a line by itself.
pub fn outcome(line: Str, per_inch: Parts = 16) -> Text { outcomes([line], per_inch)[0] }

// Returns the outcome of a line that comes after these four.
pub fn outcome_with_names(line: Str) -> Text {
  outcomes(["wall = 8'", `plate = 3"`, "n = 2", "ft = 1'", line])[4]
}
