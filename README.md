# uptime

`uptime` is a command for reliability engineers. It estimates how much of the time a system will be
up, and says which combinations of failures cost the most downtime.

Redundancy on paper can disappoint when two pumps wait for the same mechanic. So you describe your
parts, their standbys and your repair crews in a text file, which is called a model, and the command
simulates years of failures, repairs and planned maintenance.

## A first run

This model is in examples/pumps.uptime. It says how long each part lasts and takes to repair, and
that the system needs the valve and either pump.

```text
# One pump runs while another stands by. They share a valve and a mechanic.
crews 1

part pump_a pump_b
  life weibull shape 2 scale 3000h
  repair uniform 2d to 6d
  start fails 3%

part valve
  life exponential mean 5y
  repair 6h

group pumps needs any of pump_a standby pump_b
system needs all of pumps valve
```

From the top of this project, build the command and give it the model:

    stet build
    tmp/main examples/pumps.uptime

It prints this report:

```text
Simulated 1,000 runs of 10 years with 1 crew (seed 1).

Availability  99.843% (95% confidence: 99.836% to 99.850%)
Downtime      13.8 h a year
Outages       0.361 a year (3,609 in all)
Crew load     3.61%

Outage lengths
  Mean  Median  90% within  99% within  Longest
38.1 h  6.00 h      4.68 d      5.87 d   9.69 d

Costliest sets of failed parts
Share  Down a year  Outages  Crew wait  Parts
66.1%       9.10 h      943       100%  pump_a + pump_b (failed to start)
22.3%       3.06 h      591       100%  pump_a + pump_b
11.6%       1.60 h    2,075        22%  valve

Parts (counts are per year)
Part    Failures  Failed starts  Maintained  Postponed  Mean crew wait
pump_a      3.14              0           -          -          7.70 s
pump_b    0.0592         0.0942           -          -          79.3 h
valve      0.208              0           -          -          1.72 h
```

The system is down for about 14 hours a year. Two thirds of that comes from the standby pump failing
to start while the other pump is being repaired.

You can then ask other questions. The first of these commands shows that a second mechanic would
save about 2 hours a year. The second runs a larger study with other random numbers, and prints JSON.

    tmp/main examples/pumps.uptime --crews 2
    tmp/main examples/pumps.uptime --years 30 --runs 10000 --seed 7 --json

A larger model, of a plant's cooling water, is up 99.9673% of the time. This lists its five costliest
sets of failed parts:

    tmp/main examples/cooling.uptime --top 5

## Describing a system

This model, which is in examples/plant.uptime, has every kind of line.

```text
crews 1
interrupt for outages               # optional

part pump_a pump_b                  # two parts that are alike
  life weibull shape 2 scale 6000h  # running time until it fails
  repair lognormal median 36h sigma 0.6
  start fails 3%                    # optional, for a standby
  maintenance every 120d takes 8h   # optional, and may end with a grace, as in `grace 7d`

part valve
  life exponential mean 15y
  repair uniform 2h to 6h
  priority 1                        # optional, from 1 (most urgent) to 9, and otherwise 5

group pumps needs any of pump_a standby pump_b
system needs all of pumps valve
```

A group, and the system, needs `all`, `any` or a number of its members, as in `needs 2 of`. Members
are parts or other groups, defined in any order. Those after `standby` fill in for the others, so
`all of a b standby c` needs two of the three. Every part and group has to be in the system.

A diesel can back up several groups at once, so name it after `standby` in each. A spare pump that
can replace only one of two goes in a single group with both, as in
`group pumps needs all of a b standby spare`.

A name has letters, the digits 0 to 9, `_`, `-` and `.`. A comment begins with `#`. On a `part`,
`group` or `system` line that needs a space on each side, so `pump#1` and `pump #1` are refused.

A time is a number with `s`, `min`, `h`, `d`, `w` or `y` (365 days). A life, a repair or the time that
maintenance takes is a fixed time, or one of the four distributions above. `sigma` is the standard
deviation of the time's natural logarithm. The interval of maintenance, and its grace, are fixed
times. Every time must be above zero, once it's rounded to the nearest millisecond.

## How it behaves

- **Parts.** A part has one state, however many groups name it. It wears only while it runs. Parts
  on duty keep running while the system is down. Repair and maintenance leave a part as good as new.
- **Standbys** are called on in the order that they're named, and stop when they're no longer
  needed. Each start may fail, and then the part needs a repair and the next standby is tried. A
  standby that two groups name can cover for both at once, and the text report ends with a line that
  says so.
- **Crews.** A job is a repair, or maintenance that has begun. Jobs rank by their part's priority,
  and then by which part went out first. A free crew takes the best-ranked job that's waiting, so
  while the crews can't keep up, one of low priority may never get its turn. Priority alone never
  takes a crew off a job.
- **Interruptions.** With `interrupt for outages`, the jobs on the set that's being blamed for an
  outage are urgent, and get crews first, in order of rank. If none is free, each takes the crew of
  the worst-ranked job that isn't urgent, whatever its priority. That job keeps its rank and the work
  done so far, and any crew may resume it. Resumed maintenance counts neither as a new start nor as
  postponed. When the outage ends, the crews stay with the jobs that they have.
- **Maintenance** comes due a fixed calendar time after the part was last as good as new. Whatever
  its priority, it needs a crew that no waiting job wants, unless its grace has run out. It always
  waits until the system is up and can run without the part. The standbys that cover for it are
  started first. A part with no backup is never maintained, and the report says so.
- **Grace** counts from when the maintenance came due. From the instant that it runs out, the
  maintenance takes the next free crew, ahead of every waiting job and of other maintenance, but never
  takes a crew off a job. Of several such parts, the one that came due first goes first. Once begun,
  it's a job like any other, with no advantage if it's interrupted. If there's more late maintenance
  than the crews can do, repairs wait until it runs out of backups or the system goes down.
- **An outage** lasts from when the system goes down until it's up again. It's blamed on a minimal
  cut set: parts that are enough to stop the system, with none to spare. If one of them comes back
  and the system stays down, the rest of the downtime goes to the set that's then to blame.

## Reading the report

A study is made of many runs, each of which starts with new parts. The figures are over all the runs.

The confidence interval covers only the luck of the draw, and is given once 30 runs have had an
outage. If a few long outages make up much of the downtime, it's too narrow and too hopeful, so use
more `--runs`. The percentiles of the outages' lengths may be up to 0.1% high.

In the table of sets, **Outages** counts the outages that the set began. **Crew wait** is the share of
the set's downtime in which one of its parts had no crew, whether for a repair or for maintenance
that was interrupted. To see what another crew would save, use `--crews`.

In the table of parts, **Postponed** counts maintenance that didn't start when it came due, whether
for the system's sake or for want of a crew. **Mean crew wait** includes the pauses in the part's
repairs, but not those in its maintenance. If the model has `interrupt for outages`, a column called
**Interrupted** says how often a crew was taken off the part's job.

If a part's mean crew wait is over 90 days, its repairs may be waiting until their runs end, so the
figures may depend on `--years`. A line under **Crew load** then names the part with the longest
wait, or the first in the model if they tie.

## Options and exit codes

- `--years` sets the length of each run, which is otherwise 10 years.
- `--runs` sets the number of runs, which is otherwise 1,000.
- `--seed` chooses the random numbers. The same model, options and seed give the same report.
- `--crews` sets the number of crews, whatever the model says.
- `--top` sets how many sets of failed parts are listed, which is otherwise 10.
- `--json` prints JSON, which lists every set and has its times in hours. It calls **Interrupted**
  `interruptions_per_year`. It leaves out any figure that doesn't apply, and the lines about a starved
  repair or a shared standby.
- `--first-come` gives the report of the model without its `priority` and `interrupt` lines. Mistakes
  in them are still refused, and any grace stays in force.

To see what a model's priorities and interruptions save, compare these two reports:

    tmp/main examples/plant.uptime
    tmp/main examples/plant.uptime --first-come

A model named `-` is read from standard input.

The command exits with 1 for a mistake in the model. It exits with 2 for a wrong option, a file that
can't be read or a study that's refused, and with 3 if the report couldn't be written.

## Limits

Every set that's blamed is kept, so a study is refused if the different sets name more than
20,000,000 parts between them, counting a part once for each set that it's in. It then prints no
report, and you need fewer `--runs` or `--years`.

On four cores, the default study takes about 2 seconds for 1,000 parts that each fail yearly, and 10
seconds for 200 duty and standby pairs that are serviced monthly. The time grows mostly with the
number of jobs, and with the backlog. It's slower if maintenance backs up in a large group that
redundant branches share: 300 such parts took 15 seconds. It's also slower when interruptions keep
passing the blame on in a long backlog: 400 parts that one crew couldn't keep up with took 3 times as
long as with `--first-come`.

Memory grows with the number of different sets that are blamed. A group that needs 800 of 1,000
unreliable parts took 1.4 GB just under the limit, and was refused within 1.5 GB above it. `--json`
took three times as much as the text report.

## What's proved, and what's only tested

The compiler proves the simulator's main rules for every model. For example, jobs in progress never
outnumber the crews, starting maintenance never takes the system down, and overlapping failures
count as one outage. Reading the model, drawing random times and turning the totals into a report
are only tested. These commands run the proofs and the tests:

    stet prove --thorough
    stet test --thorough --scripts

### Proved

These rules hold for every model, whatever times are drawn. A run goes in steps, from one instant at
which something happens to the next. The proofs begin with a model that has been read, and end with
the study's totals in milliseconds. They don't say that a study finishes, or that it isn't refused.

The rules rely on three things that are only tested. Lives and jobs have to start out with the
model's times. Maintenance has to come due at the right time, which is also when its grace begins.
And the events within one instant have to come in the right order, which decides such things as
which of two parts goes out first.

- **Crews.** Jobs in progress never outnumber the crews, and no time passes with a crew idle while a
  job waits. Without `interrupt for outages`, maintenance that has begun always has a crew.
- **Rank.** No waiting job gets a crew ahead of a better-ranked one, unless it's urgent and that one
  isn't.
- **Interruptions.** With `interrupt for outages`, no time passes with a job on a blamed part waiting
  while a crew works outside that set. A job only loses its crew in such a model, during an outage,
  when no crew is free. Urgent jobs keep theirs, and of the others the worst-ranked lose theirs first.
- **Work.** A job advances by just the time for which it has a crew, however often the crews move. It
  ends when no work is left, and neither before nor after.
- **Parts and groups.** A part is either sound or has exactly one job on it. The system counts as up
  exactly when its groups have the members that they need. It never counts on a standby that isn't
  running. Which standbys are chosen is only tested.
- **Maintenance** starts only with a free crew, and only if the system works on the other parts that
  are already running. Starting it never takes the system down, even if standbys fail to start, and
  none starts while the system is down. Whenever due maintenance is tried, it's only postponed for
  want of a crew or of a backup. That it's tried at every step is proved once its grace has run out,
  and otherwise only tested.
- **Grace.** Until its grace runs out, or if it has none, maintenance only starts if that leaves a
  crew for every job that there is by then. A standby that fails to start later in the same instant
  may still have to wait. Once the grace has run out, no free crew goes to a waiting job while the
  system could do without the part. Starting maintenance never takes a crew off a job. Which part's
  maintenance goes first, with or without a grace, is only tested.
- **Time.** Each step moves time on, but never past the end of a life, of a job or of the run, or
  past maintenance coming due. A step wears only the parts that are running.
- **Outages.** A run's downtime is all the time for which its running parts weren't enough, and each
  unbroken stretch of that is one outage. The sets' downtimes and outages add up to the totals. The
  lengths of single outages are only tested.
- **Blame.** Each step of downtime is charged to one set. Its parts are all out during that step, for
  the reasons that it gives, are enough to stop the system, and have none to spare. They're never all
  in maintenance. A set keeps the blame while all its parts are out, and the step counts as a crew
  wait exactly if one of them has no crew. Which set is chosen, when several would do, is only tested.
- **A whole study,** like each run, has no more downtime than the time that it covers, and no more
  work than its crews could do in that time. Every set that it blames is enough to stop the system,
  with no part to spare. That its totals are exactly the sums over its runs is only tested.
- **The limit on blamed sets.** The sets that are kept for a run, a batch of runs or a study never
  name more parts than their limit, and only a new set that would pass it is turned away. That the
  limit is 20,000,000, and that a study is refused just if its sets together pass it, is only tested.
- **No line's words crash the parser.** That doesn't cover splitting the file into words, or
  building the model from its lines.

The compiler also checks that parsing, summarizing and laying out the report use no clock, file or
other outside input. It holds a whole study to the same, apart from running tasks on the cores, and
that includes adding up the runs.

### Only tested

Besides what's named above, it's only tested that a model is read as it was meant, with each name
matched to one part, and that a seed repeats its report. The distributions, every figure that's
worked out from the totals, the report and its warnings, `--first-come` and the speed are only
tested. So are the crew load and the table of parts: it's proved that work, crew waits and
interruptions are counted as they happen, but not that those counts reach the report unchanged.

The tests make five kinds of comparison:

- Whole histories are compared with those of a separate simulator that goes an hour at a time. That's
  done for 2,000 random systems, and for each again with priorities, with and without interruptions,
  and with graces. It's also done for 500 with milliseconds for hours, and for 100 of up to 50 parts.
- Estimates are compared with the exact answers for Markov chains and renewal processes.
- Each figure of the summary is compared with a study that was worked out by hand.
- The cost of a job in a large plant is compared with its cost in a small one, for five shapes of
  plant.
- The built program's report on one core is compared with its report on all of them.

### Checked at run time

Indexes, arithmetic and preconditions that aren't proved safe are checked as the program runs. So
is the shape of the groups that are built from a model: each comes after its members, and needs no
more of them than it has. The proof about a whole study also relies on a check that the batches
that were added up are all of that study, and have its number of runs between them.

## Finding your way in the code

src/main.stet is the command. It has the model read by parser.stet, the runs made by study.stet, the
figures worked out by summary.stet and the text laid out by report.stet. To learn the simulator,
begin at the top of src/simulation.stet, which says how its types fit together and what their words
mean.

A module's tests are beside it. The tests of whole reports are in src/command/, those of random
systems are in src/histories.tests, and the scripts in test/ try the built program. NOTES.md has the
rules that must always hold, and the finer ones that this page leaves out.
