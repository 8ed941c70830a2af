# Reviews

## 2027-01-06, at 035f2fb
I found two bugs. Both are minutes of work where seconds would do. I saw no wrong answer and no panic.

### Bugs
**1. A short sheet with one slope in it takes minutes.** Start with the first line, and repeat the second 18 times, as when each gap is to be a tenth less than the last:

    gap = 16" * (12'/(slope(6:12, 10') + 1'-4"))
    gap = gap - gap/10

- **Right:** the last line is `gap = 2-5/16"`, at once. With `gap = gap * 9/10` for the second line, which is worth the same, the program gives that in a fraction of a second. README.md's warning doesn't cover this. It's about one line with many sums of slopes, whose work grows with each new pitch, and here there's one sum and one pitch.
- **Seen:** 14 repeats took 2 to 3 seconds and 16 took 44, with right answers. I stopped 18 after 8 minutes and 20 after 9. Neither had written any answer to its output file, not even the first line's.

**2. A long chain of names in plain fractions takes many minutes.** Start with `x = 8'`, and repeat `x = x - x/100` 100,000 times.

- **Right:** it ends with `x = 0"` in seconds. The ticket for names (369090e) says that 100,000 names in plain fractions "should take seconds at most", and README.md gives about 16 seconds for taking 99/100. Written as `x = x * 99/100`, it took 11.
- **Seen:** 5,000 repeats took 3 seconds, 10,000 took 19, and 20,000 took 144. I stopped 100,000 after 400 seconds, at about line 28,000.
- README.md's 5 seconds for taking 2/3 also holds only for a length. From `x = 1`, 100,000 of `x = x * 2/3` hadn't ended after 400 seconds, though by then it had printed 3 GB of exact answers.

### For the owner to decide
Each of these follows the rules as they're written, but could hurt. `span` is 24'.

- **Two slashes in a row can make a fraction, with no warning.** This is NOTES.md's open question, and it reaches lengths too. `span/2/16"` looks like the number of 16" bays in half the span, which is 9, but it gives 2304, since it divides by 2/16". `span/2/1'-4"` gives 10-2/7, and `span/2/2` gives 24' 0". Should they be refused?
- **A hyphen after the divisor can make a mixed number.** `span/2-3/4"` looks like half the span less 3/4", which is 11' 11-1/4". It gives 104-8/11, since it divides by 2-3/4". Should that be refused too?
- **A failed line can leave the last job's value in a name.** After `span += 1'`, `span 20'` or `span: 20'`, `span/2` is still 12' 0", as README.md says. The same happens when the line looks right: with a no-break space before `span = 20'` or before its `=`, as pasted text may have, or in a file that's saved as UTF-16. So `house.txt garage.txt gable.txt` prints the house's rafter for the garage. There's an error for the bad line, and the exit code is 1, but the later answers look normal. Should such a line take the name's value away?
- **A lost space or a miscopied dimension can still get an answer.** `31/2"` is 1' 3-1/2", `8' 11/16"` is 8' 0-11/16", and `8' - 14"` is 6' 10". An earlier ticket settled these, and README.md gives them.

### What I tried
- 200,000 generated lines against a separate model that works to 400 digits. They had names that are set again and fail, slashes with and without blanks, every spelling of a length, roots that cancel, and fractions to round to from 1 to 1/1000000007. Every answer agreed, and so did which lines were refused.
- 500,000 jumbled lines, some with control characters, wide characters or bytes that aren't UTF-8. None panicked.
- About a hundred lines by hand, where a slash meets a fraction, a dimension, a pitch, a minus sign or a comment, and the edges of `--round-to`.
- Several files, with a byte-order mark, CR LF, bare CRs, a last line cut short, a link and a pipe. Also a sheet's answers fed back in or appended to the sheet itself, closed input, and a full disk.
- Chains of up to 100,000 names, with fractions, roots and sums of roots, and products of up to sixteen sums of slopes.

## 2027-01-06, a second review, at fdd619f
I looked where the review above didn't, and found two more sheets that take minutes where seconds would do. I saw no miscalculation and no panic. The code hasn't changed, so bugs 1 and 2 are still open. These two resemble bug 1, but neither uses a name twice on a line, and a single `/2` is enough.

### Bugs
**3. Adding up shares takes minutes if one of them is halved.** This 30-line sheet shares 100' among fourteen rafters by their lengths, and adds up the shares with the first one halved:

    {
      for i in $(seq 14); do echo "r$i = slope($i:12, 10')"; done
      echo "all = $(seq -f 'r%g' -s ' + ' 14)"
      for i in $(seq 14); do echo "s$i = 100' * (r$i/all)"; done
      echo "s1/2 + $(seq -f 's%g' -s ' + ' 2 14)"
    } | ./framecalc

- **Right:** it ends with `97' 0-9/16"`, at once. With `s1 * 1/2` for `s1/2`, the program gives that in under a hundredth of a second. README.md's warning is about one line that multiplies or divides by many sums of slopes. This sheet has one such sum, and its last line only halves and adds.
- **Seen:** 10 rafters took 5 seconds, 12 took 32 and 14 took 202, with right answers. I stopped 16 after 400 seconds.

**4. A long layout that starts at half a step takes minutes.** Start with the first two lines, and repeat the third 5,000 times:

    step = 16" * (12'/(slope(6:12, 10') + 1'-4"))
    mark = step/2
    mark = mark + step

- **Right:** it ends with `mark = 6393' 7-3/4"`, at once. From `mark = step * 1/2`, the program gives that in 0.05 seconds.
- **Seen:** 1,000 repeats took 2.5 seconds, 3,000 took 45 and 5,000 took 183, and gave that answer. A few hundred take under a second.

### For the owner to decide
- **Joining good files with `cat` can give the last job's rafter.** house.txt holds `span = 24'` and `pitch = 6:12`, and gable.txt holds `slope(pitch, span/2)`. garage.txt holds `span = 20'`, saved with a byte-order mark, as some editors do. `framecalc house.txt garage.txt gable.txt` gives the garage's 11' 2-3/16". `cat house.txt garage.txt gable.txt | framecalc` gives an error for the invisible U+FEFF, and then the house's 13' 5", with exit code 1. Pressing an arrow key at a terminal before typing `span = …` leaves the older value too. Both follow README.md, and are easier ways into the first review's third question.
- **A lumber grade or a rebar size cuts a calculation short.** `16 #4 * 20'` prints 16 with no error, since `#` starts a comment. Should a `#` that touches a digit be refused?
- **A second `-r` silently replaces the first, for every file.** `framecalc -r 1/2 rough.txt -r 1/64 trim.txt` prints both files to 1/64". Should a repeated `-r` be refused?
- **Many sums of slopes can be much slower than README.md says.** It gives under a second for twelve, and up to a couple of minutes for eighteen. Multiply `1'` by `((slope(4.5:12, 10') + 1'-4")/12')`, and by the same for 5.5:12, 6.5:12 and so on. Twelve took 5 seconds, and I stopped eighteen after 7 minutes. An earlier ticket says that such lines needn't be quicker, so perhaps only the figures should change.
- **A very long sheet that's overwritten during a run is answered partly from each version,** with exit code 0. I saw that with 200,000 lines, while the output was held up as by a pager. A sheet that was renamed over or deleted was read whole, and one that was emptied gave exit code 2.

### What I tried
- Typing at a terminal: after a file, with `-` twice, through `tee`, and with Ctrl-D and Ctrl-C. Also feeding it a line at a time from another program, a non-blocking pipe, and input that pauses inside a character or a CR LF. Each answer came as soon as its line was complete.
- Odd file names, `--`, options between files, 20,000 files with only 64 allowed open, and a full or closed standard error.
- 72,000 lines of big numbers against Python's exact fractions, with many values next to a power of 2 or 10, lines of up to 190,000 characters, and fractions to round to down to 1/9223372036854775807. They covered plain numbers, pitches and slopes, including slopes that come out as fractions. Every answer agreed, and printed the same when it was fed back in.
- 50,000 lines with one of nineteen slips planted in each, among tabs, curly marks, names and comments. Every error gave the right file, line and column, and its carets started there.
- About a hundred lines by hand, mostly with notation that a carpenter might bring, such as `3''`, dashes, `+/-`, `1,200"` and `2 x 4`.
- Running totals and averages of up to 100,000 lines, a total of 1,000 pitches, and 100,000 names that fail in turn. Most of the times above were taken with three or four runs going at once, on four cores.
