# Notes

## Open questions about the spec
- **Is `8'-3"` one length?** Drawings use it for 8' 3", but it's also how someone would type 8' less 3". The spec wants an error for anything ambiguous, so it's refused, and the error shows both spellings.
- **Should `8' - 3"` be refused too?** Some drawings space the hyphen, and mean 8' 3". Here a spaced hyphen always subtracts, so a dimension that's copied from one gives 7' 9", with no warning. Refusing it would mean typing `8' 0" - 3"` to subtract.
- **Should `8' 31/2"` be refused?** It's read as 31 halves, and gives 9' 3-1/2", though it's likelier to be `8' 3 1/2"` with its space lost. The alternative is to refuse a fraction of 1 or more after feet.
- **Should `8' +- 1/8"` be refused?** It may be meant as a tolerance, but it adds a negative eighth. Making a minus sign touch its value would refuse it, and `(- 3)` too, though not `8' +-1/8"`.
- **Does a line with many sums of slopes need to be quick?** README.md gives the times, and nothing limits them. Estimating first, and working exactly only beside a tie, would cure most cases, at the price of a second way to work out every line.
- **How should a plain number with a square root in it print?** The spec rounds only the final length, but such a number has no exact fraction. It prints to six decimal places, after the word "about".
- **Which way does an exact tie round?** The spec doesn't say. It goes away from zero, so a board comes out long and not short.

## Rules that must always hold
1. The hyphen in my mixed number is never taken for subtraction, and my fraction bar is never taken for division.
2. If what I wrote is ambiguous or meaningless, I get an error that points to the spot, and never an answer.
3. My fractions stay exact. Nothing is rounded until the answer is printed.
4. The length that I'm given is the mark nearest to the true answer, at the fraction that I picked, even when square roots went into it.
5. The feet, inches and fraction that are printed add up to that length, and I can type them back in.
6. Each calculation that I wrote gets an answer or is shown in an error. None goes missing silently.

## Other rules
- Curly quotes and primes (’ ” ′ ″) count as foot and inch marks. Words such as `ft` and characters such as ½ are refused.
- Inches after feet need their mark, and the feet have to be whole. They may come to 12 or more, so `8' 14"` is 9' 2".
- The fraction in a mixed number has to be less than 1. A fraction by itself needn't be.
- A hyphen with a space or an end of the line on each side is never a minus sign, so `- 3` and `2 * - 3` are refused, though `(- 3)` is -3.
- A pitch's run has to come to 12, as in `6:12`, `6:12.0` or `6:24/2`. Neither a pitch nor a run can be negative, but either can be zero.
- A plain number prints exactly, as a mixed number, whatever fraction was picked. One with a root in it keeps its sign however small it is, as in `about -0.000000`. A pitch by itself prints as a pitch.
- A length under a foot prints with no feet. A longer one always shows its whole inches, as in `8' 0"` and `8' 0-1/2"`. One that rounds to zero has no minus sign.
- Answers go to standard output and errors to standard error. Only one error is reported for a line, and a blank line or a comment prints nothing.
- A bare CR, a vertical tab, a form feed, U+0085, U+2028 or U+2029 is refused as a stray line break, even in a comment, and ahead of any other error on its line.
- A FILE of `-` is standard input.
