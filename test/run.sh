#!/bin/sh
# Tests the output and exit codes of the built program, $PROGRAM. It runs in an empty folder.
set -eu

# Runs a command, saves what it prints in the files out and err, and checks its exit code.
expect_exit() {
  expected_code=$1
  shift
  code=0
  "$@" > out 2> err || code=$?
  if [ "$code" != "$expected_code" ]; then
    echo "$*: expected exit code $expected_code, but got $code: $(cat err)"
    exit 1
  fi
}

expect_text() {
  grep -qF -- "$2" "$1" || { echo "expected '$2' in $1, but got: $(cat "$1")"; exit 1; }
}

cat > model <<END
crews 1
part a b
  life exponential mean 1000h
  repair exponential mean 10h
system needs any of a b
END

# The exact availability is 99.9804%.
expect_exit 0 "$PROGRAM" model --runs 10000
expect_text out 'Availability  99.980'

# The report is the same each time, however the runs fall on the cores.
mv out first
expect_exit 0 "$PROGRAM" - --runs 10000 < model
diff first out
if command -v taskset > /dev/null; then
  one_core=$(taskset -pc $$ | sed 's/.*: *//; s/[^0-9].*//')
  expect_exit 0 taskset -c "$one_core" "$PROGRAM" model --runs 10000
  diff first out
fi

if [ -w /dev/full ]; then
  expect_exit 3 sh -c '"$PROGRAM" model > /dev/full'
  expect_text err 'the report is incomplete'
fi

expect_exit 2 "$PROGRAM" missing
expect_text err 'no such file or folder'

expect_exit 0 "$PROGRAM" --help
expect_text out usage
