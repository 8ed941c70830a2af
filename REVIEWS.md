# Reviews

## 2027-01-06, at 035f2fb
I found two bugs. Both are minutes of work where seconds would do. I saw no wrong answer and no panic.

### Bugs
**1. A short sheet with one slope in it takes minutes.** Start with the first line, and repeat the second 18 times, as when each gap is to be a tenth less than the last:

    gap = 16" * (12'/(slope(6:12, 10') + 1'-4"))
    gap = gap - gap/10

- **Right:** the last line is `gap = 2-5/16"`, at once. With `gap = gap * 9/10` for the second line, which is worth the same, the program gives that in a fraction of a second. README.md's warning doesn't cover this. It's about one line with many sums of slopes, whose work grows with each new pitch, and here there's one sum and one pitch.
- **Seen:** 14 repeats took 2 to 3 seconds and 16 took 44, with right answers. I stopped 18 after 8 minutes and 20 after 9. Neither had written any answer to its output file, not even the first line's.

**2. A long chain of names in plain fractions takes many minutes.** Start with `x = 8'`, and repeat `x = x - x/100` 100,000 times.

- **Right:** it ends with `x = 0"` in seconds. The ticket for names (369090e) says that 100,000 names in plain fractions "should take seconds at most", and README.md gives about 16 seconds for taking 99/100. Written as `x = x * 99/100`, it took 11.
- **Seen:** 5,000 repeats took 3 seconds, 10,000 took 19, and 20,000 took 144. I stopped 100,000 after 400 seconds, at about line 28,000.
- README.md's 5 seconds for taking 2/3 also holds only for a length. From `x = 1`, 100,000 of `x = x * 2/3` hadn't ended after 400 seconds, though by then it had printed 3 GB of exact answers.

### For the owner to decide
Each of these follows the rules as they're written, but could hurt. `span` is 24'.

- **Two slashes in a row can make a fraction, with no warning.** This is NOTES.md's open question, and it reaches lengths too. `span/2/16"` looks like the number of 16" bays in half the span, which is 9, but it gives 2304, since it divides by 2/16". `span/2/1'-4"` gives 10-2/7, and `span/2/2` gives 24' 0". Should they be refused?
- **A hyphen after the divisor can make a mixed number.** `span/2-3/4"` looks like half the span less 3/4", which is 11' 11-1/4". It gives 104-8/11, since it divides by 2-3/4". Should that be refused too?
- **A failed line can leave the last job's value in a name.** After `span += 1'`, `span 20'` or `span: 20'`, `span/2` is still 12' 0", as README.md says. The same happens when the line looks right: with a no-break space before `span = 20'` or before its `=`, as pasted text may have, or in a file that's saved as UTF-16. So `house.txt garage.txt gable.txt` prints the house's rafter for the garage. There's an error for the bad line, and the exit code is 1, but the later answers look normal. Should such a line take the name's value away?
- **A lost space or a miscopied dimension can still get an answer.** `31/2"` is 1' 3-1/2", `8' 11/16"` is 8' 0-11/16", and `8' - 14"` is 6' 10". An earlier ticket settled these, and README.md gives them.

### What I tried
- 200,000 generated lines against a separate model that works to 400 digits. They had names that are set again and fail, slashes with and without blanks, every spelling of a length, roots that cancel, and fractions to round to from 1 to 1/1000000007. Every answer agreed, and so did which lines were refused.
- 500,000 jumbled lines, some with control characters, wide characters or bytes that aren't UTF-8. None panicked.
- About a hundred lines by hand, where a slash meets a fraction, a dimension, a pitch, a minus sign or a comment, and the edges of `--round-to`.
- Several files, with a byte-order mark, CR LF, bare CRs, a last line cut short, a link and a pipe. Also a sheet's answers fed back in or appended to the sheet itself, closed input, and a full disk.
- Chains of up to 100,000 names, with fractions, roots and sums of roots, and products of up to sixteen sums of slopes.
