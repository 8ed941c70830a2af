#!/bin/sh
# Tests the output and exit codes of the built program, $PROGRAM. It runs in an empty folder.
set -e
set -u

# Runs a command, saves what it prints in the files out and err, and checks its exit code.
expect_exit() {
  expected_code=$1
  shift
  code=0
  "$@" > out 2> err || code=$?
  if [ "$code" != "$expected_code" ]; then
    echo "$*: expected exit code $expected_code, but got $code: $(cat err)"
    exit 1
  fi
}

expect_text() {
  grep -qF -- "$2" "$1" || { echo "expected '$2' in $1, but got: $(cat "$1")"; exit 1; }
}

cat > in <<'END'
12' / 3/4
8' + 3
8' 3-1/2" * 2
END
cat > expected <<'END'
16' 0"
in:2:4: can't add a number to a length
  8' + 3
     ^
16' 7"
END
# Answers and errors come out in the order of their lines.
expect_exit 1 sh -c '"$PROGRAM" in 2>&1'
diff expected out

expect_exit 2 "$PROGRAM" missing
expect_text err 'no such file or folder'

# A file that can't be read stops the run, after the answers before it.
echo 1 > one
mkdir folder
for unreadable in missing missing/file one/file folder; do
  expect_exit 2 "$PROGRAM" one "$unreadable" one
  diff one out
  expect_text err "$unreadable"
done

# Standard input is only read once, whether it's a file or a pipe.
echo 2 > two
printf '2\n1\n' > expected
expect_exit 0 "$PROGRAM" - one - < two
diff expected out
expect_exit 0 sh -c 'echo 2 | "$PROGRAM" - one -'
diff expected out

expect_exit 0 "$PROGRAM" --help
expect_text out usage
expect_text out 'run = '
expect_text out 'between plain numbers'
expect_text out 'before a fraction or a hyphenated mixed number'
