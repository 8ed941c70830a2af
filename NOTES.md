# Notes

## Open questions about the spec
None.

## Rules that must always hold
1. The hyphen in my mixed number is never taken for subtraction, and my fraction bar is never taken for division.
2. If what I wrote is ambiguous or meaningless, I get an error that points to the spot, and never an answer.
3. Nothing is rounded until the answer is printed. My fractions stay exact, and a name is worth exactly what its expression was, roots and all, so splitting a calculation into named steps never changes its answer.
4. The length that I'm given is the mark nearest to the true answer, at the fraction that I picked, even when square roots went into it.
5. The feet, inches and fraction that are printed add up to that length, and I can type them back in.
6. Each calculation that I wrote gets an answer or is shown in an error. None goes missing silently.
7. A dimension such as `8'-3 1/2"` is never taken for a subtraction, wherever it stands on the line and however its hyphen is spaced. I get exactly what `8' 3 1/2"` is worth, or an error if the hyphen has a blank beside it.
8. Once a line that sets a name has failed, I get no answer from that name until I set it again, and never one from its older value. A line counts if it starts with the name and an `=` once everything but tabs and printable ASCII is left out.
9. A slash that I may write without blanks never gives me a different answer from the one that I'd get with a blank on each side of it.

## Other rules
- Curly quotes and primes (’ ” ′ ″) count as foot and inch marks. Units in words, as in `8 ft`, and characters such as ½ are refused.
- Inches after feet need their mark, and the feet have to be whole. Whole goes by value, so `8.0'` and `16/2'` count. Unless a hyphen joins them, the inches may come to 12 or more, so `8' 14"` is 9' 2".
- `8' - 3"`, `8' -3"` and `8'- 3"` get the same error. It points to the hyphen, and shows `8'-3"` and `8' 0" - 3"` whatever the numbers were.
- The fraction in a mixed number has to be less than 1. Its error points to the fraction, as does the one for `8' 31/2"` or `8'-31/2"`.
- Any `+` with a `-` touching it on its right is refused outside a comment, even in `3+-2`.
- No error or example advises a spelling that's refused.
- A hyphen with a space or an end of the line on each side is never a minus sign, so `- 3` and `2 * - 3` are refused, though `(- 3)` is -3. `span/- 2` is refused at its hyphen, as `span / - 2` is.
- The errors for `span/2/2` and `span/2-3/4"` show both meanings with `12'`, whatever the numbers were. They come ahead of any other fault in that divisor, as in `span/2/0` or `span/2-5/4"`. A pitch is no number or length, so `span/4-1/2:12` is refused at its first slash, for its units.
- A minus sign isn't part of a name, a function or a `(`, so the slashes in `1/-bays` and `1/-(2)` still need their blanks.
- A pitch's run has to come to 12, as in `6:12`, `6:12.0` or `6:24/2`. Neither a pitch nor a run can be negative, but either can be zero.
- A plain number prints exactly, as a mixed number, whatever fraction was picked. One with a root in it prints to six decimal places after the word "about", and keeps its sign however small it is, as in `about -0.000000`. A pitch by itself prints as a pitch.
- A length under a foot prints with no feet. A longer one always shows its whole inches, as in `8' 0"` and `8' 0-1/2"`. One that rounds to zero has no minus sign.
- Answers go to standard output and errors to standard error. A blank line or a comment prints nothing.
- A bare CR, a vertical tab, a form feed, U+0085, U+2028 or U+2029 is refused as a stray line break, even in a comment.
- What follows a name's `=` is read as if it were a line by itself, so `x =- 3` is refused as `- 3` is. But the comment in `x = #2` follows the name, so that error points to the `#`.
- The digits that a comment's `#` may not touch are 0 to 9, so `8' #½` and `8' #.5` are 8' and a comment.
- Only one error is reported for a line. A stray line break comes first, then the line's spelling, then its names and its grammar from left to right, and then its arithmetic. So `wall-2` points to the hyphen even if `wall` hasn't been set, and `8' + 3 + wall` points to `wall`.
- If setting a name has failed more than once, using it gives the latest of those lines.
- Standard input is called `<stdin>` in errors. A second `-` reads on from where the first ended, and counts its lines from 1 again.
