// The framecalc command, which prints an answer for each line of its input.
import cli
import io
import printf
import ./calculator
import ./names { Names }
import ./precision { Precision }
import ./problem { Place }

const exit_refused_line: u8 = 1
const exit_unreadable_input: u8 = 2

// Calculates exactly with feet, fractional inches and roof pitches, one expression to a line:
//   8' 3-1/2" - 2 * 3/4"     (to subtract, - needs a space on each side)
//   12'/2 * 7.5 / 3          (to divide, / needs them between plain numbers)
//   12' / 3/4 + 7' / 3-1/2   (and before a fraction or a hyphenated mixed number)
//   rise(6:12, 10')          (the rise of a 6 in 12 pitch over a run of 10 feet)
//   slope(6:12, 10')         (its sloping length)
//   run = 24' 4-1/2"/2       (sets a name to the exact value)
//   slope(6:12, run)         (uses it, on any later line or in any later file)
data Options {
  files: List<cli.FileOrDash>,  // the files to read in order, where - or none is standard input
  // the fraction of an inch that lengths print to
  round_to: Precision = Precision { per_inch: 16 },
}

Options is cli.Cli { files as "FILE", round_to as "-r --round-to FRACTION" }

// Returns false if any line was refused.
fn answer_files(options: Options) -> Bool {
  var names = Names()
  if options.files.is_empty() { return answer_lines(none, edit names, options.round_to) }

  var all_answered = true
  for file in options.files {
    if not answer_lines(file.file(), edit names, options.round_to) { all_answered = false }
  }

  all_answered
}

// Reads standard input if there's no file. Returns false if any line was refused.
fn answer_lines(file: cli.File?, edit names: Names, round_to: Precision) -> Bool {
  source = if file is some(named) { printf.replace_control_chars(named.text()) } else { "<stdin>" }

  var place = Place { file: source, line: 0 }, all_answered = true
  io.reader_or_stdin(file?.path()).each_line(bytes => {
    place.line += 1

    // A byte that isn't UTF-8 becomes U+FFFD, which is refused anywhere but in a comment.
    line = bytes.utf8_lossy()
    answer = calculator.answer(line, place, edit names, round_to.per_inch) catch problem {
      spot = "{place.text()}:{problem.column(line)}"
      io.print_error("{spot}: {problem.message}\n{problem.underline(line)}")
      all_answered = false
      return
    }

    if answer is some(text) { Console.print(text) }
  })

  all_answered
}

fn main() -> u8 {
  options = cli.read<Options>("framecalc") catch e { return cli.report(e) }
  all_answered = answer_files(options) catch e {
    return io.report(exit_unreadable_input, "framecalc: {e}")
  }

  if all_answered { 0 } else { exit_refused_line }
}
