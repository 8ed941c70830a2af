# Notes

## Open questions about the spec
- **Is `8'-3"` one length?** Drawings use it for 8' 3", but it's also how someone would type 8' less 3". The spec wants an error for anything ambiguous, so it's refused, and the error shows both spellings.
- **How should a plain number with a square root in it print?** The spec rounds only the final length, but such a number has no exact fraction. It prints to six decimal places, after the word "about".
- **Which way does an exact tie round?** The spec doesn't say. It goes away from zero, so a board comes out long and not short.

## Rules that must always hold
1. The hyphen in my mixed number is never taken for subtraction, and my fraction bar is never taken for division.
2. If what I wrote is ambiguous or meaningless, I get an error that points to the spot, and never an answer.
3. My fractions stay exact. Nothing is rounded until the answer is printed.
4. The length that I'm given is the mark nearest to the true answer, at the fraction that I picked, even when square roots went into it.
5. The feet, inches and fraction that are printed add up to that length, and I can type them back in.
