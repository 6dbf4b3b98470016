#!/bin/sh
# Runs large models through the built program, $PROGRAM. It runs in an empty folder.
set -eu

# Prints a model of 500 duty and standby pairs, with this many crews and this repair time.
pairs() {
  awk -v crews="$1" -v repair="$2" 'BEGIN {
    print "crews", crews
    for (i = 0; i < 500; i++) {
      print "part a" i, "b" i
      print "life weibull shape 2 scale 1y\nrepair", repair
      print "start fails 2%\nmaintenance every 1y takes 4h"
      print "group pair" i, "needs any of a" i, "standby b" i
      members = members " pair" i
    }
    print "system needs all of" members
  }'
}

pairs 5 8h | "$PROGRAM" - --runs 4 > out
grep -q '^Availability  99\.[2-6]' out

# One crew can't keep up, so hundreds of parts wait and the last outage never ends.
pairs 1 3d | "$PROGRAM" - --runs 4 > out
grep -q '^4 outages were cut short' out

# It falls as far behind with priorities, while it drops one job after another for the outages.
{
  echo 'interrupt for outages'
  pairs 1 3d | awk '{ print } /^part/ { print "priority", NR % 9 + 1 }'
} | "$PROGRAM" - --runs 1 > out
grep -q 'Mean crew wait  Interrupted$' out

# Groups nest 100,000 deep around a part that's down for 1 hour in 1,001.
awk 'BEGIN {
  print "crews 1\npart g0\nlife 1000h\nrepair 1h\nsystem needs all of g100000"
  for (i = 100000; i > 0; i--) print "group g" i, "needs all of g" (i - 1)
}' | "$PROGRAM" - --runs 1 > out
grep -q '^Outages       8.70 a year (87 in all)' out

# Prints the names from PREFIX1 to PREFIX4000.
names() { seq -f "$1%g" -s ' ' 4000; }

# Simulates the model on standard input, in which thousands of parts are overdue for maintenance
# while a crew is free. That takes a second or two, unless each is tried again at every event.
expect_quick() {
  timeout 20 "$PROGRAM" - --runs 1 > out || { echo "$1: too slow, or refused"; exit 1; }
}

overdue='life weibull shape 2 scale 20y
repair 2d
maintenance every 90d takes 1d'

expect_quick 'a bank with one part to spare' <<END
crews 2
part $(names a)
$overdue
system needs 3999 of $(names a)
END

expect_quick 'a bank of trains, with one standing by' <<END
crews 2
part $(names a) spare
$overdue
$(seq 4000 | sed 's/.*/group train& needs all of a&/')
system needs all of $(names train) standby spare
END

expect_quick 'a bank that two groups need' <<END
crews 2
part $(names a)
$overdue
group bank needs 3999 of $(names a)
group left needs all of bank
group right needs all of bank
system needs all of left right
END

expect_quick 'a system that stays down' <<END
crews 10
part $(names a)
$overdue
part valve
life 1d
repair 10y
group bank needs any of $(names a)
system needs all of bank valve
END

# The crew comes free thousands of times while the whole bank is late, but has no part to spare.
expect_quick 'a late bank whose spare waits behind other repairs' <<END
crews 1
part $(names a)
life 20y
repair 2d
maintenance every 90d takes 1d grace 7d
part spare
life 30d
repair 2d
priority 9
part fan1 fan2 fan3
life 1h
repair 1d
part fan4
life 20y
repair 1d
group bank needs 4000 of $(names a) spare
group fans needs any of fan1 fan2 fan3 fan4
system needs all of bank fans
END
grep -q '^a4000  *0  *0  *0  *0.100 ' out

# The fans always have a repair waiting, so it takes a grace to get the pumps maintained.
busy_site() {
  cat <<END
crews 1
part $(names pump)
life 20y
repair 2d
maintenance every 1y takes 1h $1
part fan1 fan2 fan3
life 1h
repair 1d
part fan4
life 20y
repair 1d
group pumps needs 3999 of $(names pump)
group fans needs any of fan1 fan2 fan3 fan4
system needs all of pumps fans
END
}

busy_site '' | timeout 20 "$PROGRAM" - --runs 1 --years 2 > out
grep -q '^pump4000  *0  *0  *0  *0.500 ' out
busy_site 'grace 7d' | timeout 20 "$PROGRAM" - --runs 1 --years 2 > out
grep -q '^pump4000  *0  *0  *0.500  *0.500 ' out

# Three times a year, each of 2,000 crews is taken off a fan, so the pumps are back in an hour.
timeout 20 "$PROGRAM" - --runs 1 --years 1 > out <<END
crews 2000
interrupt for outages
part $(names fan)
life 2400h
repair 1y
priority 1
part spare
life 2y
repair 1h
part $(seq -f 'pump%g' -s ' ' 2000)
life 2401h
repair 1h
group fans needs any of $(names fan) spare
group pumps needs any of $(seq -f 'pump%g' -s ' ' 2000)
system needs all of fans pumps
END
grep -q '^Downtime      3.00 h a year' out
grep -q '^fan2000 .* 3.00$' out
grep -q '^fan2001 .* 0$' out
