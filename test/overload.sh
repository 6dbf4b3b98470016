#!/bin/sh
# Runs a model that blames a new set of 201 parts at nearly every step through the built program,
# $PROGRAM. It runs in an empty folder.
set -eu

parts=$(seq -f 'p%g' -s ' ' 1000)
cat > model <<END
crews 5
part $parts
  life exponential mean 1y
  repair 3d
system needs 800 of $parts
END

expect_refused() {
  code=0
  timeout 100 "$PROGRAM" model "$@" > out 2> err || code=$?
  if [ "$code" != 2 ] || [ -s out ] || ! grep -qF 'use fewer --runs or --years' err; then
    echo "$*: expected a refusal, but got exit code $code: $(cat err)"
    exit 1
  fi
}

"$PROGRAM" model --runs 15 > out
grep -qF '(84,935 other sets)' out
expect_refused --runs 20

# On any number of cores, 17 runs name 19,323,537 parts, and 18 name 20,464,413.
for STET_CORES in 1 4; do
  export STET_CORES
  "$PROGRAM" model --runs 17 > out
  expect_refused --runs 18
done

# It's stopped as soon as a ledger is full, even in the middle of a run.
expect_refused --runs 1 --years 100000000
expect_refused --runs 10000000
