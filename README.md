# framecalc

framecalc is a calculator for carpenters. You write lengths such as `8' 3-1/2"` and roof pitches such as `7:12`, and it calculates with them exactly. It rounds only the answer that it prints.

## Working out a sheet

Build it with `stet build -o framecalc`. Then write a sheet, which is a text file with one calculation to a line. A line can name its result for later lines to use, and a `#` starts a comment. This sheet works out the rafters for a gable:

    $ cat house.txt
    # The house's gable
    span = 24'-4 1/2"
    ridge = 1-1/2"
    pitch = 7:12
    run = (span - ridge)/2   # = to the ridge's face
    rise = rise(pitch, run)
    rafter = slope(pitch, run)
    tail = slope(pitch, 1'-4")
    rafter + tail
    rise
    $ ./framecalc house.txt
    span = 24' 4-1/2"
    ridge = 1-1/2"
    pitch = 7:12
    run = 12' 1-1/2"
    rise = 7' 0-7/8"
    rafter = 14' 0-7/16"
    tail = 1' 6-1/2"
    15' 7"
    7' 0-7/8"

Lengths print to the nearest 1/16". A tie rounds away from zero, so a board comes out long and not short. `--round-to` (or `-r`) picks any other 1/N, or 1 for whole inches. If you give it more than once, the last one covers every file. With no file, framecalc reads what you type or pipe in:

    $ echo "8' / 7" | ./framecalc --round-to 1/32
    1' 1-23/32"

A line that's ambiguous or meaningless gets an error in place of an answer, and the lines after it are still worked out:

    $ echo "8' + 6:12" | ./framecalc
    <stdin>:1:4: can't add a pitch to a length
      8' + 6:12
         ^

Several files are read in order as one sheet, so names carry over from one to the next. Any of them may be `-` for standard input, so `./framecalc house.txt -` lets you go on typing with the house's names. A file that can't be read stops the run there.

The exit code is 1 if any line had an error, 2 for a wrong option or input that can't be read, and 101 if the answers can't be written, as on a full disk.

## What you can write

| To write | Type |
|-|-|
| a number | `3`, `3.5`, `3/4`, `3-1/2` or `3 1/2` |
| a length | `8'`, `3-1/2"`, `8' 3-1/2"` or `8'3 1/2"` |
| a dimension from a drawing | `8'-3"`, `8'-3 1/2"` or `8'-1/2"`, where the feet are whole and the inches come to less than 12 |
| a pitch | `6:12` or `4-1/2:12`, which is inches of rise in 12 of run. `6/12` is a fraction, and never a pitch |
| the rise over a run | `rise(6:12, 10')` |
| the sloping length over a run | `slope(6:12, 10')` |
| arithmetic | `+`, `-`, `*`, `/` and parentheses. `*` and `/` go first, and otherwise it's left to right |
| a negative value | `-8' 3"`, where the sign covers the whole length |

**To subtract or divide, put a space on each side of the `-` or the `/`.** So `3 - 1/2` is three less a half, while `3-1/2` is three and a half. Likewise `12' / 3 / 4` divides by 3 and then by 4, while `12' / 3/4` divides by three quarters.

Lengths add to and subtract from lengths, and numbers from numbers. A length or a number can be multiplied or divided by a number, and a length divided by a length is a number. Anything else, such as `8' + 3`, `2' * 4'` or arithmetic on a pitch, is an error.

## Fine points

From here on, a blank means a space or a tab.

### Names
- **A name holds the exact value,** square roots and all, however it printed. After `riser = 8' 11" / 14`, `14 * riser` is 8' 11".
- **It's an ASCII letter, and then any such letters, digits and underscores.** Capitals don't matter. `rise` and `slope` are functions where a `(` follows, and otherwise ordinary names.
- **It stands wherever a value in parentheses could,** and is never part of a number, a length or a pitch. So `8' - plate` subtracts, `wall/bays/2` and `12' / 3/n` each divide twice, and `2n`, `n"`, `n:12`, `8' plate` and `wall-2` are errors. So are a name that hasn't been set, and any `=` outside a comment but the one that sets a name.
- **It can be set again,** as in `total = total + stud`. Names that were worked out from it earlier don't change.
- **If a line that starts with a name and an `=` gets any error, that name has no value** until it's set again. Using it is an error that gives the file and line where setting it failed. A line counts if it starts that way once every character but tabs and printable ASCII is left out. So `span = 20'` with a no-break space or a byte order mark before its `=`, or saved as UTF-16, is refused and takes the older `span` away. Only a UTF-8 byte order mark at the very start of a file is skipped.
- **Other failed lines change no name.** That includes `span += 1'`, `span 20'`, and `span = 20'` typed after an arrow key, which leaves printable characters such as `[A` in front of it.

### Slashes
- **A slash needs no blanks after a name, a length or a `)`, or before a name, a function or a `(`.** So `span/2`, `wall/16"`, `span/-2`, `1/bays` and `3/(bays + 1)` all divide, and `8' 3"/2` is half of the whole 8' 3". But `7.5/2`, `3 /4` and `1/-bays` are refused at the slash.
- **It always needs both before a fraction or a hyphenated mixed number,** with or without minus signs. `span/2/2` could be a quarter of the span or all of it, and `span/2-3/4"` could be a subtraction, so they're refused at the fraction's bar and at the hyphen. `span/(3/4)`, `span/2 3/4"` and `span/1'-4 1/2"` are fine.

### Likely slips
- **`3 -1/2`, `3-1` and `8'-14"` are refused** at the hyphen, which neither makes a number or a dimension nor has the blanks to subtract.
- **`8' - 3"` is refused,** since it may be a dimension or a subtraction. Write `8'-3"` for the one, and `8' 0" - 3"` or `8' - (3")` for the other. That goes for just those hyphens that would make a dimension if their blanks were taken out, whatever else is on the line. So `8' - 14"`, `8' - 1' 3"`, `8.5' - 3"`, `8' - 3 * 1-1/2"` and `8' - 5/4"` all subtract.
- **`8' +- 1/8"` is refused** at the `+`, since it reads as a tolerance. `8' + -1/8"` adds a negative eighth.
- **`8' 31/2"` is refused,** since it's almost surely `8' 3 1/2"` with its space lost. A fraction that's all of the inches after feet has to be less than 1. That check has two limits. With no feet in front, `31/2"` is 31 halves, because `5/4"` is a real board thickness. And nobody can tell `8' 11/16"` from `8' 1 1/16"` with its space lost, so it's eleven sixteenths.
- **`8' #2` is refused,** since the `#2` may be a lumber grade, as in `3 * 8' #2 + 2 * 10' #1`. A comment that follows anything but blanks on its line can't have a digit right after its opening `#`. Write `8' # #2 fir`.

## How long it takes

A sheet of 100,000 names, each worked out from the one before, takes under a second if its fractions stay short, and 100,000 slopes take a second or two. A sheet that adds up, halves and scales lengths that were divided by a few sums of slopes takes under a second for 5,000 lines.

But nothing is rounded along the way, so **a value can grow until the run won't finish or memory runs out.** There's no limit and no warning. These times are rough, and were up to twice as long on some runs as on others.

**Fractions that gain digits on every line** keep all of them. Multiplying a long fraction by a short one is fairly quick. Adding two long ones is slow, and so is printing one, as a plain number always prints in full.

| From | Repeating | Takes |
|-|-|-|
| `x = 8'` | `x = x * 2/3` | 3 seconds for 100,000 lines, and 2 GB of memory if each sets a new name |
| `x = 8'` | `x = x * 99/100` | a tenth of a second for 10,000 lines. 100,000 take 15 seconds, and 8 GB if each sets a new name |
| `x = 8'` | `x = x - x/100` | 10 to 20 seconds for 10,000 lines, and minutes for 20,000 |
| `x = 1` | `x = x * 2/3` | 2 seconds for 10,000 lines, and 10 for 20,000. 100,000 were stopped after 150 seconds |
| `x = 3/2` | `x = x * x` | 3 seconds for 20 lines, and four times as long for each one more, so forty won't finish |

**Multiplying or dividing by many *sums* of slopes** takes up to four times as long with each new pitch, on one line or over several. So does adding up lengths that were each divided by a different one. With a rafter and its tail at 4.5:12, 5.5:12 and so on, a product of ten takes half a second, twelve take 3 to 8 seconds and thirteen half a minute. Eighteen were stopped after 150 seconds, and at that rate would take hours. Eighty that share eight pitches can take over ten seconds.

**Just adding slopes** takes under a second for 1,000 different pitches, and 3 seconds for 3,000.

## What's proved

These hold for every input. The proofs don't show that the program never crashes, or that it finishes. They rest on two things that are checked on every call: that reducing a fraction leaves no remainder, and that a whole-number square root is right.

**Reading a line**
- A line is split into numbers, lengths, pitches, names and signs by the spelling rules, and its spelling is refused exactly when it breaks them. Each value is read exactly, and nothing but blanks and a comment is skipped. The rules are set out in full in src/spec/spelling.stet and src/spec/spacing.stet.
- A hyphen only subtracts, and a slash only divides, where it has the blanks that this page asks for or an end of the line in their place. A mixed number's hyphen and a fraction's bar are never taken for either.
- A dimension is one length, worth exactly what it would be with a space for its hyphen. It's refused if the hyphen has a blank beside it.
- A tolerance is never taken for an addition, nor a lumber grade for a comment. A line that holds a stray line break, such as a bare CR, gets an error.
- If a line's spelling is accepted, putting blanks around a slash that divides doesn't change how it's split. That leaves out `-/`, where there's no value to divide.

**Working it out**
- An operator is refused exactly when its units don't work out, it's given a pitch, or it divides by zero. `rise` and `slope` take only a pitch and a length that isn't negative.
- Arithmetic on fractions is exact, and the program's rounding is never used while a line is being worked out.
- A rise is exactly its run times its pitch over 12. A slope isn't negative, and its square is exactly the sum of the squares of the run and the rise. Both are proved for a run that's a fraction or a single root, such as another slope.
- A line that sets a name gives it exactly the value of its expression. If the line gets an error, the name loses its value and remembers which line failed. No other name changes.
- A line that uses a name looks up its exact value, and gets an error if it has none.

**Giving the answer**
- A fraction rounds to the nearest mark, and a tie goes away from zero. Once a value with roots in it has been worked out, it rounds to the nearest mark too, and its sign is right. That proof puts bounds on the roots, and shows that the mark is nearest to every fraction that those bounds allow.
- A printed length, after any minus sign, reads back as one length of exactly the rounded size. It has the minus sign just when the rounded length is below zero.
- If `--round-to 1/N` is accepted, it's read as N marks to the inch.

## What's only tested

- **Arithmetic on values with roots** is compared with a separate model that works to 200 decimal places, on generated expressions that come within as little as 1e-80 of a tie. That covers adding to a slope or scaling it, a rise or a slope whose run has a sum of roots in it, and noticing when roots cancel to a fraction or to zero.
- **Precedence, parentheses, what may follow what, and where an error points** are compared with a separate parser, on every line of up to seven pieces from a set of thirteen and on longer generated ones. A spelling error's spot and advice are tested by examples.
- **Splitting a calculation into named steps** is compared with writing it out in full, on generated sheets in which names are set again and fail.
- **A line's answer with and without blanks around its slash** is compared on generated lines, since the proof stops at how the line is split.
- **Joining the proved steps together** is only tested: that a good line gets an answer at all, that each operator and function is handed the right values, and that what's printed is that line's value, rounded to the fraction that you picked.
- **How a plain number or a pitch prints** is only tested, and so is that printed fractions are in lowest terms.
- **The command** is tested by examples of its files, options and exit codes, of carrying names along, and of splitting the input into lines and decoding them. The exit code for a full disk was only tried by hand.
- **Speed** is tested by timing four ordinary sheets, and by checking generated running totals for growth. The times above were taken by hand.

## Finding your way in the code

The code that runs is in the .stet files directly in src/. Start at calculator.stet, which takes a line through the lexer, the parser and the stack machine. src/spec/ states the rules that claims hold the code to, and src/proofs/ has the lemmas. Nothing in those two folders runs. Each .tests file is named for the rule or the module that it tests, and the scripts in test/ try the built program.

To check a change, run `stet prove --thorough` and then `stet test --thorough --scripts`.
