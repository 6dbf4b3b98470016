# uptime

Estimates a system's availability from wearing parts, standby units and a limited number of repair
crews, and says which combinations of failures cost the most downtime.

Build it with `stet build`, which writes tmp/main. Then:

    tmp/main examples/cooling.uptime --top 5
    tmp/main examples/cooling.uptime --crews 2     # Would a second mechanic help?
    tmp/main plant.uptime --first-come             # What do its priorities and interruptions save?
    tmp/main examples/cooling.uptime --years 30 --runs 10000 --seed 7 --json

The first of those prints this, and then a table of each part's failures, maintenance and waits:

```text
Simulated 1,000 runs of 10 years with 1 crew (seed 1).

Availability  99.9673% (95% confidence: 99.9648% to 99.9699%)
Downtime      2.86 h a year
Outages       0.121 a year (1,213 in all)
Crew load     3.04%

Outage lengths
  Mean  Median  90% within  99% within  Longest
23.6 h  12.6 h      59.3 h      4.07 d   8.00 d

Costliest sets of failed parts
Share  Down a year  Outages  Crew wait  Parts
32.6%     56.1 min      217       100%  pump_a + pump_b (failed to start)
20.4%     35.0 min      165       100%  fan_1 + fan_2
20.2%     34.6 min      165       100%  fan_1 + fan_3
14.7%     25.3 min      126       100%  fan_2 + fan_3
 5.8%     10.0 min      236        15%  header_valve
 6.3%     10.7 min      304             (4 other sets)
```

- Each run starts with new parts and lasts `--years`. The figures are over all `--runs`.
- **Outages** in the last table counts those that the set began. **Crew wait** is the share of the
  set's downtime in which one of its parts had no crew. To see what another crew would save, use
  `--crews`.
- **Postponed** counts maintenance that didn't start when it came due, whether for the system's sake
  or for want of a crew.
- A part's **Mean crew wait** includes the pauses in its repairs, but not those in its maintenance. A
  set's crew wait includes both. If a part's is over 90 days, its repairs may be waiting until their
  runs end, so the figures may depend on `--years`. A line under **Crew load** then names the part
  with the longest, or the first in the model if they tie.
- **Interrupted**, or `interruptions_per_year` in JSON, is how often a crew was taken off the part's
  job. It's only there if the model has `interrupt for outages`.
- `--first-come` gives the report of the model without its `priority` and `interrupt` lines. Mistakes
  in them are still refused, and any grace stays in force.
- The confidence interval covers only the luck of the draw. It's given once 30 runs have had an
  outage. If a few long outages make up much of the downtime, it's too narrow and too hopeful, so
  use more `--runs`. Percentiles may be up to 0.1% high.
- `--json` lists every set, with times in hours. It leaves out any figure that doesn't apply, and
  the lines about a starved repair or a shared standby.
- Every set that's blamed is kept, so a study is refused if the different sets name more than
  20,000,000 parts between them, counting a part once for each set that it's in. It then prints no
  report. Use fewer `--runs` or `--years`.
- It exits with 1 for a mistake in the model, 2 for a wrong option, a file that can't be read or a
  study that's refused, and 3 if the report couldn't be written. A model named `-` is read from
  standard input.

## Describing a system

```text
crews 1
interrupt for outages               # optional

part pump_a pump_b                  # two parts that are alike
  life weibull shape 2 scale 6000h  # running time until it fails
  repair lognormal median 36h sigma 0.6
  start fails 3%                    # optional, for a standby
  maintenance every 120d takes 8h   # optional, and may end with a grace, as in `grace 7d`

part valve
  life exponential mean 15y
  repair uniform 2h to 6h
  priority 1                        # optional, from 1 (most urgent) to 9, and otherwise 5

group pumps needs any of pump_a standby pump_b
system needs all of pumps valve
```

A group, and the system, needs `all`, `any` or a number of its members, as in `needs 2 of`. Members
are parts or other groups, defined in any order. Those after `standby` fill in for the others, so
`all of a b standby c` needs two of the three. Every part and group has to be in the system.

A diesel can back up several groups at once, so name it after `standby` in each. A spare pump that
can replace only one of two goes in a single group with both:

```text
group pumps needs all of a b standby spare
```

A name has letters, the digits 0 to 9, `_`, `-` and `.`. A comment begins with `#`. On a `part`,
`group` or `system` line that needs a space on each side, so `pump#1` and `pump #1` are refused.

A time is a number with `s`, `min`, `h`, `d`, `w` or `y` (365 days). A life, a repair or the time that
maintenance takes is a fixed time, or one of the four distributions above. `sigma` is the standard
deviation of the time's natural logarithm. The interval of maintenance, and its grace, are fixed
times. Every time must be above zero, once it's rounded to the nearest millisecond.

## How it behaves

- **Parts.** A part has one state, however many groups name it. It wears only while it runs. Parts
  on duty keep running while the system is down. Repair and maintenance leave a part as good as new.
- **Standbys** are called on in the order that they're named, and stop when they're no longer
  needed. Each start may fail, and then the part needs a repair and the next standby is tried. A
  standby that two groups name can cover for both at once, and the text report ends with a line that
  says so.
- **Crews.** A job is a repair, or maintenance that has begun. Jobs rank by their part's priority,
  and then by which part went out first. A free crew takes the best-ranked job that's waiting, so
  while the crews can't keep up, one of low priority may never get its turn. Priority alone never
  takes a crew off a job.
- **Interruptions.** With `interrupt for outages`, the jobs on the set that's being blamed for an
  outage are urgent, and get crews first, in order of rank. If none is free, each takes the crew of
  the worst-ranked job that isn't urgent, whatever its priority. That job keeps its rank and the work
  done so far, and any crew may resume it. Resumed maintenance counts neither as a new start nor as
  postponed. When the outage ends, the crews stay with the jobs that they have.
- **Maintenance** comes due a fixed calendar time after the part was last as good as new. Whatever its
  priority, it needs a crew that no waiting job wants, unless its grace has run out. It always waits
  until the system can run without the part. The standbys that cover for it are started first. A part
  with no backup is never maintained, and the report says so.
- **Grace** counts from when the maintenance came due. From the instant that it runs out, the
  maintenance takes the next free crew, ahead of every waiting job and of other maintenance, but never
  takes a crew off a job. Of several such parts, the one that came due first goes first. Once begun,
  it's a job like any other, with no advantage if it's interrupted. If there's more late maintenance
  than the crews can do, repairs wait until it runs out of backups or the system goes down.
- **An outage** lasts from when the system goes down until it's up again. It's blamed on a minimal
  cut set: parts that are enough to stop the system, with none to spare. If one of them comes back
  and the system stays down, the rest of the downtime goes to the set that's then to blame.

On four cores, the default study takes about 2 seconds for 1,000 parts that each fail yearly, and 10
seconds for 200 duty and standby pairs that are serviced monthly. The time grows mostly with the
number of jobs, and with the backlog. It's slower if maintenance backs up in a large group that
redundant branches share: 300 such parts took 15 seconds. It's also slower when interruptions keep
passing the blame on in a long backlog: 400 parts that one crew couldn't keep up with took 3 times as
long as with `--first-come`.

Memory grows with the number of different sets that are blamed. A group that needs 800 of 1,000
unreliable parts took 1.4 GB just under the limit, and was refused within 1.5 GB above it. `--json`
took three times as much as the text report.

## What's proved, and what's only tested

### Proved

These hold for every model, whatever times are drawn. A run goes in steps, from one instant at which
something happens to the next. The proofs begin with a model that has been read, and end with the
study's totals in milliseconds. They don't say that a study finishes, or that it isn't refused.

The rules below rely on three things that are only tested:

- that lives and jobs start out with the model's times
- that maintenance comes due at the right time, which is also when its grace begins
- the order of events within one instant, such as which of two parts goes out first.

The rules are:

- **Crews.** Jobs in progress never outnumber the crews, and no time passes with a crew idle while a
  job waits. Without `interrupt for outages`, maintenance that has begun always has a crew.
- **Rank.** No waiting job gets a crew ahead of a better-ranked one, unless it's urgent and that one
  isn't.
- **Interruptions.** With `interrupt for outages`, no time passes with a job on a blamed part waiting
  while a crew works outside that set. A job only loses its crew in such a model, during an outage,
  when no crew is free. Urgent jobs keep theirs, and of the others the worst-ranked lose theirs first.
- **Work.** A job advances by just the time for which it has a crew, however often the crews move. It
  ends when no work is left, and neither before nor after.
- **Parts and groups.** A part is either sound or has exactly one job on it. The system counts as up
  exactly when its groups have the members that they need. It never counts on a standby that isn't
  running. Which standbys are chosen is only tested.
- **Maintenance** starts only with a free crew, and only if the system works on the other parts that
  are already running. Starting it never takes the system down, even if standbys fail to start, and
  none starts while the system is down. Whenever due maintenance is tried, it's only postponed for
  want of a crew or of a backup. That it's tried at every step is proved once its grace has run out,
  and otherwise only tested.
- **Grace.** Until its grace runs out, or if it has none, maintenance only starts if that leaves a
  crew for every job that there is by then. A standby that fails to start later in the same instant
  may still have to wait. Once the grace has run out, no free crew goes to a waiting job while the
  system could do without the part. Starting maintenance never takes a crew off a job. Which part's
  maintenance goes first, with or without a grace, is only tested.
- **Time.** Each step moves time on, but never past the end of a life, of a job or of the run, or
  past maintenance coming due. A step wears only the parts that are running.
- **Outages.** A run's downtime is all the time for which its running parts weren't enough, and each
  unbroken stretch of that is one outage. The sets' downtimes and outages add up to the totals. The
  lengths of single outages are only tested.
- **Blame.** Each step of downtime is charged to one set. Its parts are all out during that step, for
  the reasons that it gives, are enough to stop the system, and have none to spare. They're never all
  in maintenance. A set keeps the blame while all its parts are out, and the step counts as a crew
  wait exactly if one of them has no crew. Which set is chosen, when several would do, is only tested.
- **A whole study,** like each run, has no more downtime than the time that it covers, and no more
  work than its crews could do in that time. Every set that it blames is enough to stop the system,
  with no part to spare. That its totals are exactly the sums over its runs is only tested.
- **The limit on blamed sets.** The sets that are kept for a run, a batch of runs or a study never
  name more parts than their limit, and only a new set that would pass it is turned away. That the
  limit is 20,000,000, and that a study is refused just if its sets together pass it, is only tested.
- **No line's words crash the parser.** That doesn't cover splitting the file into words, or
  building the model from its lines.

The compiler also checks that parsing, simulating the runs, summarizing and laying out the report use
no clock, file or other outside input.

### Only tested

Besides what's named above: that a model is read as it was meant, with each name matched to one
part, the distributions, every figure that's worked out from the totals, the report and its
warnings, `--first-come`, the speed, and that a seed repeats its report. The crew load and the table
of parts are only tested too: it's proved that work, crew waits and interruptions are counted as they
happen, but not that those counts reach the report unchanged.

The tests compare:

- whole histories with a separate hour-by-hour simulator's, on 2,000 random systems, on each again
  with priorities, with and without interruptions, and with graces, on 500 with milliseconds for
  hours, and on 100 of up to 50 parts
- estimates with the exact answers for Markov chains and renewal processes
- each figure of the summary with a study that was worked out by hand
- the cost of a job in a large plant with its cost in a small one, for five shapes of plant
- the built program's report on one core with its report on all of them.

### Checked at run time

Indexes, arithmetic and preconditions that aren't proved safe are checked as the program runs. So
is the shape of the groups that are built from a model: each comes after its members, and needs no
more of them than it has. The proof about a whole study also relies on a check that the batches
that were added up are all of that study, and have its number of runs between them.
