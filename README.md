# framecalc

A calculator for carpenters. It works exactly with feet, fractional inches and roof pitches, and rounds only the final length.

Build it with `stet build -o framecalc`. Then give it a file, or type at it, with one expression to a line:

    $ cat wall.txt
    8' 1-1/8" - 3 * 1-1/2"        # a stud, less three plates
    12' / 3/4                     # divided by three quarters
    rise(6:12, 10')
    slope(6:12, 10') + 1' 4"      # a rafter and its tail
    $ ./framecalc wall.txt
    7' 8-5/8"
    16' 0"
    5' 0"
    12' 6-3/16"
    $ echo "8' / 7" | ./framecalc --round-to 1/32
    1' 1-23/32"
    $ echo "8' + 6:12" | ./framecalc
    <stdin>:1:4: can't add a pitch to a length
      8' + 6:12
         ^

Lengths print to the nearest 1/16". `--round-to` (or `-r`) takes any other 1/N, or 1 for whole inches. A line with an error gets no answer, and the lines after it are still worked out. The exit code is 1 if any line had an error, and 2 for a wrong option or input that can't be read.

## The language

| To write | Type |
|-|-|
| a number | `3`, `3.5`, `3/4`, `3-1/2` or `3 1/2` |
| a length | `8'`, `3-1/2"`, `8' 3-1/2"` or `8'3 1/2"` |
| a pitch | `6:12` or `4-1/2:12`, which is inches of rise in 12 of run |
| the rise over a run | `rise(6:12, 10')` |
| the sloping length over a run | `slope(6:12, 10')` |
| arithmetic | `+`, `-`, `*`, `/` and parentheses. `*` and `/` go first, and otherwise it's left to right |
| a negative value | `-8' 3"`, where the sign covers the whole length |
| a comment | `#` and the rest of the line |

**To subtract or divide, put a space on each side of the `-` or `/`.** Without spaces they're part of a number.

| This | Means |
|-|-|
| `3-1/2` | three and a half |
| `3 - 1/2` | three less a half |
| `12' / 3/4` | 12' divided by three quarters |
| `12' / 3 / 4` | 12' divided by 3, and then by 4 |
| `3 -1/2`, `3-1`, `8'-3"`, `12'/3/4`, `8'/2` | an error that points to the hyphen or the slash |

Lengths add to and subtract from lengths, and numbers from numbers. A length can be multiplied or divided by a number, and a length divided by a length is a number. Anything else, such as `8' + 3`, `2' * 4'` or arithmetic on a pitch, is an error. `6/12` is a fraction and never a pitch.

Square roots are held exactly, and at the end they're worked out to as many places as it takes to settle the rounding. Long sums of them are quick. But if one line multiplies or divides by many *sums* of slopes, each with its own pitch, the work multiplies with each: twelve take under a second, and eighteen take ten seconds or more.

## What's proved, and what's tested

Proved, for every input:
- When a line is split into tokens, a hyphen or a slash only becomes subtraction or division if it has a space, a tab or an end of the line on each side.
- An operator is refused exactly when its units don't work out, it's given a pitch, or it divides by zero. `rise` and `slope` take only a pitch and a length.
- Adding, subtracting, multiplying and dividing two fractions gives the exact result.
- A fraction rounds to the nearest mark, and a tie goes away from zero.
- A rounded length is split into feet, inches under 12 and marks under an inch that add up to it.
- The bounds that are worked out for a single square root enclose it.

Those proofs rest on two things that are checked on every call: that reducing a fraction leaves no remainder, and that a whole-number square root is right.

Only tested: reading the value of a number or a length, precedence, where errors point, the formulas for rise and slope, arithmetic, signs, zeros and rounding once there's a square root in a value, and the printed text. The tests include generated expressions, whose answers are compared with a separate model's and then typed back in.
