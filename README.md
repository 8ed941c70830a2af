# framecalc

A calculator for carpenters. It works exactly with feet, fractional inches and roof pitches, and rounds only the final length.

Build it with `stet build -o framecalc`. Then give it files, or type at it, with one expression to a line:

    $ cat wall.txt
    8' 1-1/8" - 3 * 1-1/2"        # a stud, less three plates
    12' / 3/4                     # divided by three quarters
    rise(6:12, 10')
    slope(6:12, 10') + 1' 4"      # a rafter and its tail
    $ ./framecalc wall.txt
    7' 8-5/8"
    16' 0"
    5' 0"
    12' 6-3/16"
    $ echo "8' / 7" | ./framecalc --round-to 1/32
    1' 1-23/32"
    $ echo "8' + 6:12" | ./framecalc
    <stdin>:1:4: can't add a pitch to a length
      8' + 6:12
         ^

Lengths print to the nearest 1/16". `--round-to` (or `-r`) takes any other 1/N, or 1 for whole inches. If you give it more than once, the last one covers every file. A line with an error gets no answer, and the lines after it are still worked out. The exit code is 1 if any line had an error, 2 for a wrong option or input that can't be read, and 101 if the answers can't be written, as on a full disk.

## The language

| To write | Type |
|-|-|
| a number | `3`, `3.5`, `3/4`, `3-1/2` or `3 1/2` |
| a length | `8'`, `3-1/2"`, `8' 3-1/2"` or `8'3 1/2"` |
| a dimension from a drawing | `8'-3"`, `8'-3 1/2"` or `8'-1/2"`, where the feet are whole and the inches come to less than 12 |
| a pitch | `6:12` or `4-1/2:12`, which is inches of rise in 12 of run |
| the rise over a run | `rise(6:12, 10')` |
| the sloping length over a run | `slope(6:12, 10')` |
| arithmetic | `+`, `-`, `*`, `/` and parentheses. `*` and `/` go first, and otherwise it's left to right |
| a negative value | `-8' 3"`, where the sign covers the whole length |
| a name | `run = 12' 1-1/2"` to set it, and then `run` |
| a comment | `#` and the rest of the line |

**To subtract, put a space on each side of the `-`.** Without spaces it's part of a number or a length.

**To divide one plain number by another, put a space on each side of the `/`.** Without spaces it's a fraction bar. A slash needs none after a name, a length or a `)`, or before a name, a function or a `(`. So `span/2`, `8'/2`, `wall/16"`, `span/-2`, `1/bays` and `3/(bays + 1)` all divide.

**To divide by a fraction or a hyphenated mixed number, put a space on each side of the `/` too.** Otherwise `span/2/2` could be a quarter of the span or all of it, and `span/2-3/4"` could be a subtraction. So unless a slash has both spaces, the number or length after it, past any minus signs, may not begin with either. `span/(3/4)`, `span/2 3/4"` and `span/1'-4 1/2"` are fine.

| This | Means |
|-|-|
| `3-1/2` | three and a half |
| `3 - 1/2` | three less a half |
| `8' 3"/2`, `8'-3"/2` | half of the whole 8' 3" |
| `12' / 3/4`, `12'/(3/4)` | 12' divided by three quarters |
| `12' / 3 / 4`, `12'/3 / 4` | 12' divided by 3, and then by 4 |
| `12' / 3/n` | 12' divided by 3, and then by `n`, since a name is never part of a fraction |
| `12'/3/4`, `12'/ -3/4`, `12'/2-3/4"` | an error that points to the fraction's bar or the mixed number's hyphen |
| `3 -1/2`, `3-1`, `8'-14"`, `7.5/2`, `3 /4`, `1/-bays` | an error that points to the hyphen or the slash |
| `8' + -1/8"` | 8' plus a negative eighth |
| `8' +- 1/8"`, `8' +-1/8"` | an error that points to the `+`, since it reads as a tolerance |

**`8' - 3"` is refused,** since it may be a dimension or a subtraction. Write `8'-3"` for the one, and `8' 0" - 3"` or `8' - (3")` for the other. That goes for just those hyphens that would make a dimension if their blanks were taken out, whatever else is on the line. So `8' - 14"`, `8' - 1' 3"`, `8.5' - 3"`, `8' - 3 * 1-1/2"` and `8' - 5/4"` all subtract.

`8' 31/2"` is refused, since it's almost surely `8' 3 1/2"` with its space lost: a fraction that's all of the inches after feet has to be less than 1. That check has two limits. With no feet in front, `31/2"` is 31 halves, because `5/4"` is a real board thickness. And nobody can tell `8' 11/16"` from `8' 1 1/16"` with its space lost, so it's eleven sixteenths.

**`8' #2` is refused,** since the `#2` may be a lumber grade, as in `3 * 8' #2 + 2 * 10' #1`. A comment that follows anything but blanks on its line can't have a digit right after its opening `#`. Write `8' # #2 fir`. `#2 rafters` alone on a line is a comment.

Lengths add to and subtract from lengths, and numbers from numbers. A length can be multiplied or divided by a number, and a length divided by a length is a number. Anything else, such as `8' + 3`, `2' * 4'` or arithmetic on a pitch, is an error. `6/12` is a fraction and never a pitch.

Square roots are held exactly, and at the end they're worked out to as many places as it takes to settle the rounding.

## Names

A line such as `run = (span - ridge)/2` gives a name to a length, a number or a pitch. Here's a whole gable:

    $ cat house.txt
    # The house's gable
    span = 24'-4 1/2"
    ridge = 1-1/2"
    pitch = 7:12
    run = (span - ridge)/2   # = to the ridge's face
    rise = rise(pitch, run)
    rafter = slope(pitch, run)
    tail = slope(pitch, 1'-4")
    rafter + tail
    rise
    $ ./framecalc house.txt
    span = 24' 4-1/2"
    ridge = 1-1/2"
    pitch = 7:12
    run = 12' 1-1/2"
    rise = 7' 0-7/8"
    rafter = 14' 0-7/16"
    tail = 1' 6-1/2"
    15' 7"
    7' 0-7/8"

- **A name holds the exact value,** roots and all, however it printed. After `riser = 8' 11" / 14`, `14 * riser` is 8' 11".
- **It's an ASCII letter, and then any such letters, digits and underscores.** Capitals don't matter. `rise` and `slope` are functions where a `(` follows, and otherwise ordinary names.
- **It stands wherever a value in parentheses could,** and is never part of a number, a length or a pitch. So `wall - 3"` and `8' - plate` subtract, `wall/bays/2` divides twice, and `2n`, `n"`, `n:12`, `8' plate` and `wall-2` are errors. So are a name that hasn't been set, and an `=` anywhere else outside a comment.
- **It can be set again,** as in `total = total + stud`. Names that were worked out from it earlier don't change.
- **If a line that starts with a name and an `=` gets any error, that name has no value** until it's set again. Using it is an error that gives the file and line where setting it failed. A line counts if it starts that way once every character but tabs and printable ASCII is left out. So `span = 20'` with a no-break space or a byte order mark before its `=`, or saved as UTF-16, is refused and takes the older `span` away. Only a UTF-8 byte order mark at the very start of a file is skipped.
- **Other failed lines change no name,** so later lines are answered from its older value. That includes `span += 1'`, `span 20'`, and `span = 20'` typed after an arrow key, which leaves printable characters such as `[A` in front of it.

Several files are read in order as one sheet, and names carry over, so `framecalc house.txt gable.txt garage.txt gable.txt` works one sheet out for two buildings. Any of them may be `-` for standard input, so `framecalc house.txt -` lets you go on typing with its names. A file that can't be read stops the run there, with exit code 2.

## How long it takes

A sheet of 100,000 names, each worked out from the one before, takes under a second if its fractions stay short, and 100,000 slopes take a second or two. Adding up, halving and scaling lengths that were divided by a few sums of slopes is quick too, and a layout of 5,000 such marks takes a fraction of a second.

But nothing is rounded along the way, so **a value can grow until the run won't finish or memory runs out.** There's no limit and no warning. These times are rough, and were up to twice as long on some runs as on others.

**Fractions that gain digits on every line** keep all of them. Multiplying a long fraction by a short one is fairly quick. Adding two long ones is slow, and so is printing one, as a plain number always prints in full.

| From | Repeating | Takes |
|-|-|-|
| `x = 8'` | `x = x * 2/3` | 3 seconds for 100,000 lines, and 2 GB of memory if each sets a new name |
| `x = 8'` | `x = x * 99/100` | a tenth of a second for 10,000 lines. 100,000 take 15 seconds, and 8 GB if each sets a new name |
| `x = 8'` | `x = x - x/100` | 10 to 20 seconds for 10,000 lines, and minutes for 20,000 |
| `x = 1` | `x = x * 2/3` | 2 seconds for 10,000 lines, and 10 for 20,000. 100,000 were stopped after 150 seconds |
| `x = 3/2` | `x = x * x` | 3 seconds for 20 lines, and four times as long for each one more, so forty won't finish |

**Multiplying or dividing by many *sums* of slopes** takes up to four times as long with each new pitch, on one line or over several. So does adding up lengths that were each divided by a different one. With a rafter and its tail at 4.5:12, 5.5:12 and so on, a product of ten takes half a second, twelve take 3 to 8 seconds and thirteen half a minute. Eighteen were stopped after 150 seconds, and at that rate would take hours. Eighty that share eight pitches can take over ten seconds.

**Just adding slopes** takes under a second for 1,000 different pitches, and 3 seconds for 3,000.

## What's proved, and what's tested

Reading each number and sign, arithmetic on fractions and rounding are each proved. Putting those steps together in the right order is only tested, and so is arithmetic on a slope, as in `slope(6:12, 10') + 1' 4"`. Below, a blank means a space or a tab.

Proved, for every input:

*Reading a line*
- A line that holds a stray line break, such as a bare CR, gets an error, so a comment can't hide what comes after one.
- So does a line whose first `#` follows anything but blanks and has a digit touching it on the right.
- A line is split into numbers, lengths, pitches, names and signs by the spelling rules above, and nothing but blanks and a comment is skipped. Its spelling is refused exactly when it breaks those rules. They're set out in full in src/spec/.
- Each number, length and pitch is read at its exact value. `3-1/2"` is accepted as one length of three and a half inches, and `12" / 3/4` as one division by three quarters. The same goes for any other digits, as long as a mixed number's fraction is less than 1 and there's no 0 below a bar.
- A hyphen only becomes subtraction if it has a blank or an end of the line on each side. A slash only becomes division if it has the same, or comes after a name, a length or a `)`, or before a name, a function or a `(`.
- If a line's spelling is accepted, putting a blank on each side of a slash that divides doesn't change how it's split. That leaves out `-/`, where there's no value to divide.
- After a slash that divides without both its blanks, and any minus signs, no number or length is accepted that has a bar or a hyphen right after its first digits. So `span/3/4` and `span/2-3/4"` are refused, whatever their digits.
- A dimension such as `8'-3"` or `8'-3 1/2"` is never taken for a subtraction, wherever it starts on the line. It's one length, worth exactly what it would be with a space for the hyphen, and it's refused if the hyphen has any blanks beside it.
- A `+` with a `-` touching it on its right is never taken for addition.

*Working it out*
- An operator is refused exactly when its units don't work out, it's given a pitch, or it divides by zero. Seeing that roots have cancelled to zero is only tested. `rise` and `slope` take only a pitch and a length that isn't negative.
- Adding, subtracting, multiplying, dividing and negating fractions gives the exact result.
- A rise is exactly its run times its pitch over 12. A slope isn't negative, and its square is exactly the sum of the squares of the run and the rise. Both are proved for a run that's a fraction or a single root, such as another slope. A run that's a sum of roots, or is divided by one, is only tested.
- The program's rounding is never used while a line is being worked out.

*Names*
- A line that starts with a name and an `=`, with any blanks before either, counts as setting that name, whatever follows and in whatever capitals. So does one that only starts that way once all but its tabs and printable ASCII is left out, and that one always gets an error.
- If a line that sets a name gets an answer, the name holds exactly the unrounded value that its expression has as a line by itself. If it gets any error, the name loses its value, and remembers which line failed.
- No line changes any name but the one that it sets.
- A line that uses a name with no value, whether it failed or was never set, gets an error.
- A line that uses a name looks up its exact value. That the value goes into the right place in the calculation is only tested.

*Giving the answer*
- A fraction rounds to the nearest mark, and a tie goes away from zero.
- Once a value with roots in it has been worked out, it rounds to the nearest mark too, and its sign is right. The proof puts bounds on its roots, and shows that the mark is nearest to every fraction that those bounds allow.
- A printed length, after any minus sign, reads back by the same spelling rules as one length of exactly the rounded size. It has the minus sign just when the rounded length is below zero.
- If `--round-to 1/N` is accepted, it's read as N marks to the inch.

The proofs don't show that the program never crashes, or that it finishes, let alone quickly. They rest on two things that are checked on every call: that reducing a fraction leaves no remainder, and that a whole-number square root is right.

Only tested:
- **Arithmetic on values with roots,** such as adding to a slope or doubling it, and noticing when roots cancel to a fraction. Generated expressions are compared with a separate model that works to 200 decimal places. They branch on both sides of an operator, have decimals, divide by lengths and by sums of roots, and are steered onto a tie, or to within as little as 1e-80 of one.
- **Precedence, parentheses, what may follow what on a line, and where an error points.** Every line of up to seven pieces, from a set of thirteen, is compared with a separate parser as far as its first misplaced piece, and so are longer generated ones. Where a spelling error points is tested by examples, and so is the advice that it gives.
- **That splitting a calculation into named steps leaves its answer alone.** Generated sheets, in which names are set again and fail, are compared line by line with the same expressions written out in full. That also checks the line that an error gives for a failed name.
- **That a line prints the same answer with and without blanks around its slash,** where it may go without. The proof stops at how the line is split. The answers are compared for any two of fifteen scraps of text on each side of a slash, and on longer generated lines.
- **Joining the proved steps together:** that a good line gets an answer at all, that each operator and function is handed the right values, and that what's printed is that line's value, rounded to the fraction that you picked.
- **That ordinary sheets are quick.** test/large.sh times four of them, and generated running totals are checked for growth. The times above were taken by hand.
- **How a plain number or a pitch prints,** and that printed fractions are in lowest terms.
- **The command itself:** its files, options and exit codes, carrying names from line to line and from file to file, and splitting the input into lines and decoding them, as when it's UTF-16. The exit code for a full disk was only tried by hand.
- **That a line which had an answer before dimensions were accepted keeps it, or gets an error.** Beyond the examples in the tests, that was only tried by hand, on 300,000 generated lines through both versions. So were the rules that neither names nor slashes without blanks took any line's answer away, and that refusing `span/2/2` and `8' #2` took away no others.
