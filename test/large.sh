#!/bin/sh
# Runs large inputs through the built program, $PROGRAM.
set -e
set -u

# Prints some text a number of times.
repeat() { yes "$1" | head -n "$2" | tr -d '\n'; }

expect_answer() {
  answer=$("$PROGRAM" in)
  [ "$answer" = "$2" ] || { echo "$1: expected $2, but got $answer" | cut -c 1-200; exit 1; }
}

{ repeat '1/3" + ' 300000; echo '0"'; } > in
expect_answer "a long sum" "8333' 4\""

{ repeat "8'-3 1/2\" + " 300000; echo '0"'; } > in
expect_answer "many dimensions" "2487500' 0\""

# Each of these hyphens has to be looked past, to see whether it could make a dimension.
{ printf "300001'"; repeat " - 1'" 300000; } > in
expect_answer "many feet subtracted" "1' 0\""

{ printf "1'"; repeat "/1' * 2/ (2) * 1'" 150000; } > in
expect_answer "many slashes without blanks" "1' 0\""

{ repeat '(' 500000; printf '1"'; repeat ')' 500000; } > in
expect_answer "deep parentheses" '1"'

{ repeat 9 100000; echo "' / 3"; } > in
expect_answer "a long number" "$(repeat 3 100000)' 0\""

# Three hundred different roots cancel, and leave an exact tie.
{
  printf '1/32"'
  for pitch in $(seq 1 300); do printf " + slope(%s:12, 10')" "$pitch"; done
  for pitch in $(seq 1 300); do printf " - 2 * slope(%s:12, 5')" "$pitch"; done
} > in
expect_answer "many pitches" '1/16"'

yes "slope(6:12, 10') - 3/4\"" | head -n 100000 > in
"$PROGRAM" in > out
yes "11' 1-7/16\"" | head -n 100000 | cmp - out

# Writes a sheet that starts at 1', and works each name out from the one before by a formula.
chain() {
  { echo "n0 = 1'"; seq 1 "$1" | awk -v formula="$2" '{ print "n" $1 " = n" $1 - 1 " " formula }'; } > in
}

expect_last_line_of_out() {
  answer=$(tail -n 1 out)
  [ "$answer" = "$2" ] || { echo "$1: expected $2, but got $answer"; exit 1; }
}

expect_last_answer() {
  "$PROGRAM" in > out
  expect_last_line_of_out "$1" "$2"
}

chain 100000 '+ 1/3"'
expect_last_answer "many names" "n100000 = 2778' 9-5/16\""

# These fractions grow on every line. Reducing each one whole would take minutes.
chain 20000 '* 99/100 + 1"'
expect_last_answer "ever longer fractions" "n20000 = 8' 4\""

# These sheets should take a second at most. The limit leaves room for a slow or busy machine.
expect_quick_answer() {
  timeout 10 "$PROGRAM" in > out || { echo "$1: failed, or took over ten seconds"; exit 1; }
  expect_last_line_of_out "$1" "$2"
}

gap="gap = 16\" * (12'/(slope(6:12, 10') + 1'-4\"))"

{ echo "$gap"; yes 'gap = gap - gap/10' | head -n 18; } > in
expect_quick_answer "each gap a tenth less" 'gap = 2-5/16"'

{ echo "$gap"; echo 'mark = gap/2'; yes 'mark = mark + gap' | head -n 5000; } > in
expect_quick_answer "a layout from half a gap" "mark = 6393' 7-3/4\""

{ echo "$gap"; yes 'gap = gap * (16"/(gap + 1"))' | head -n 40; } > in
expect_quick_answer "a gap that's scaled by its own size" "gap = 1' 3\""

{
  for i in $(seq 14); do echo "r$i = slope($i:12, 10')"; done
  echo "all = $(seq -f 'r%g' -s ' + ' 14)"
  for i in $(seq 14); do echo "s$i = 100' * (r$i/all)"; done
  echo "s1/2 + $(seq -f 's%g' -s ' + ' 2 14)"
} > in
expect_quick_answer "shares with one halved" "97' 0-9/16\""
