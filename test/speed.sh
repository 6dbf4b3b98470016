#!/bin/sh
# Checks that a job costs the built program, $PROGRAM, little more in a large plant than in a small
# one. It compares processor times, so it doesn't matter how fast or busy the machine is. It runs in
# an empty folder.
set -eu

# Prints the processor time of a study of the file `model`, in milliseconds.
cost() {
  ("$PROGRAM" model "$@" > out && times) | awk -F '[ms ]+' 'NR == 2 {
    print int(1000 * (60 * $1 + $2 + 60 * $3 + $4))
  }'
}

# Takes a function that prints a model of a given size, a small and a large size, and the number of
# runs for the large one. The small one gets more runs, so that both have as many jobs.
expect_to_scale() {
  "$1" "$2" > model
  small=$(cost --runs $(($4 * $3 / $2)))
  "$1" "$3" > model
  large=$(cost --runs "$4")
  echo "$1: $small ms at size $2, and $large ms at size $3"
  [ "$large" -le $((7 * small)) ] || status=1
}

status=0

monthly='life weibull shape 2 scale 5y
repair 1d
maintenance every 30d takes uniform 2h to 6h'

names() { seq -f "$1%g" -s ' ' "$2"; }

pairs() {
  echo 'crews 10'
  for i in $(seq "$1"); do
    printf '%s\n' "part a$i b$i" "$monthly" "group g$i needs any of a$i standby b$i"
  done
  echo "system needs all of $(names g "$1")"
}

# Each of a site's trains has a whole train standing by, which may fail to start.
trains() {
  printf '%s\n' 'crews 20' 'interrupt for outages'
  for i in $(seq "$1"); do
    printf '%s\n' "part a$i b$i c$i d$i" "$monthly grace 2d" 'start fails 1%' "priority $((i % 9 + 1))"
    printf '%s\n' "group duty$i needs all of a$i b$i" "group spare$i needs all of c$i d$i"
    echo "group g$i needs any of duty$i standby spare$i"
  done
  echo "system needs all of $(names g "$1")"
}

# It has enough spares that its maintenance keeps up.
bank() {
  spares=$(names spare $(($1 / 50 + 2)))
  printf '%s\n' 'crews 20' "part $(names a "$1") $spares" "$monthly"
  echo "system needs all of $(names a "$1") standby $spares"
}

# Two branches rely on one bank.
branches() {
  printf '%s\n' 'crews 20' "part $(names a "$1") l r" "$monthly"
  echo "group bank needs $(($1 / 2)) of $(names a "$1")"
  printf '%s\n' 'group left needs all of bank l' 'group right needs all of bank r'
  echo 'system needs any of left right'
}

# Each failure is an outage, and the maintenance can never start.
series() {
  printf '%s\n' 'crews 20' "part $(names a "$1")" 'life exponential mean 30d' 'repair 1min'
  printf '%s\n' 'maintenance every 10d takes 1h' "system needs all of $(names a "$1")"
}

expect_to_scale pairs 1 200 20
expect_to_scale trains 2 200 10
expect_to_scale bank 20 400 20
expect_to_scale branches 10 500 20
expect_to_scale series 10 500 20

exit $status
