# Reviews

## 2027-01-07, after the grace period (0451d64)

**No bug found.**

### Tried
- 6,000 random systems with shared members, standbys, priorities, interruptions and graces, against
  a new day-by-day simulator. The sets blamed, outage lengths, waits and counts all agreed.
- Each distribution against an exact availability, and at extreme parameters, with times and runs of
  up to 100,000,000 years.
- Over 30 ways to write or misplace a `grace`, and the options at their limits.
- The example cut short at every byte, given twice, in UTF-16, through a link and a pipe, and under
  a name that isn't UTF-8. Also a report piped back in as a model.
- Models of 100 to 5,000 parts, for speed, most of them with and without a grace.

### Known gaps that could hurt a user, for the owner to decide
README.md or NOTES.md names each of these. Below, `a1 … a100` stands for the names written out.

1. **A grace can starve urgent repairs.** With this model, the feeds wait 297 days for a crew despite
   `priority 1`, and the system is down 32.7 h a year. Without the grace it's 12 hours and 0.98 h a
   year. That's the ticket's rule, but the report blames `l + r`, and doesn't say that there's more
   maintenance than one crew can do. Should it warn, or should some repairs still go first?
   ```text
   crews 1
   part a1 … a100
     life weibull shape 2 scale 20y
     repair 2d
     maintenance every 90d takes 1d grace 7d
   part l r
     life exponential mean 1y
     repair 1d
     priority 1
   group bank needs 99 of a1 … a100
   group feeds needs any of l r
   system needs all of bank feeds
   ```
2. **Memory can be ten times what README.md's example suggests.** Take 5 crews and 1,000 parts with
   `life exponential mean 1y` and `repair 3d`, of which the system needs 800. `--runs 100` took 8.3 GB
   and 39 s. At that rate the default study needs about 80 GB, so I didn't run it. Should the rarest
   sets be lumped together, or such a study be stopped with a message?
3. **The 95% interval can be too hopeful, and the report doesn't warn.** For one part with
   `life exponential mean 5y`, `repair lognormal median 4h sigma 2` and `--runs 40`, 493 of 500 seeds
   gave an interval. Only 374 (76%) held the true answer, and every miss was too hopeful.
4. **One spare pump covers two duty pumps at once.** With 3 crews, `life exponential mean 1000h` and
   `repair 50h`, a system that needs both `any of a standby s` and `any of b standby s` is down 21 h
   a year. As `all of a b standby s`, where the spare replaces just one, it's 41 h. The first is a
   natural way to write it, and gets no warning.
5. **A pair on one maintenance plan hardly ever has to start its standby.** NOTES.md says that it's
   spared "some starts", but it's nearly all of them. Take 1 crew and `any of a standby b`, both with
   `life weibull shape 2 scale 5y`, `repair 2d`, `start fails 10%` and
   `maintenance every 30d takes 8h`. `a` is maintained 12 times a year, yet `b` fails to start 0.10
   times a year under `part a b`, and 0.003 times under `part b a`. With `b` on 31 days it's the
   expected 1.19. Downtime hardly changed here.
6. **A large group that two branches share is slow.** Give the model in 1 two crews, no grace or
   priority, and 400 parts of which the bank needs 399. The default study took 11 s. Written as
   `any of left right`, which need `all of bank l` and `all of bank r`, the same system took 96 s. With
   1,000 parts, 16 runs took 14 s, so the default would take about 15 minutes, with no progress shown.

## 2027-01-07, a second look (2ac55a7)

**One bug, of speed. No wrong answer found.**

### Bug: routine maintenance makes a 400-part plant take four minutes
Input: `pairs 200 | tmp/main -`, which is 200 duty and standby pairs that are serviced monthly. They
share no part, and the crews are busy 22% of the time.
```sh
pairs() {
  echo "crews 10"
  for i in $(seq $1); do
    echo "part a$i b$i"
    echo "life weibull shape 2 scale 5y"
    echo "repair 1d"
    echo "maintenance every 30d takes uniform 2h to 6h"
    echo "group g$i needs any of a$i standby b$i"
  done
  echo "system needs all of $(seq -f g%g -s ' ' $1)"
}
```
- **Right answer:** the report in seconds. `pairs 1 | tmp/main - --runs 200000` simulates as many jobs,
  48 million, in 7 s.
- **What it did:** 230 s on four cores, and 252 s on another try, with no progress shown. Without the
  `maintenance` lines it takes 0.9 s. With 200 crews, so that no job waits for one, it's no faster.
  For 1,000 parts that are serviced quarterly, 32 runs took 16 s, so the default would take 8 minutes.
- README.md does show that time grows faster than the number of parts. But it gives 80 s for 1,000,
  and only warns of maintenance that backs up in a shared group. The build from before the grace
  ticket is as slow.

### Tried
- 250 random systems of 2 to 4 parts, with standbys that fail by chance, priorities and
  interruptions, against the exact Markov chain of each. That covered each set's downtime and crew
  wait, and each part's failures, waits and interruptions. Five of 3,579 figures were over 5 standard
  errors out, and agreed when rerun ten times as long. I wrote the chains after reading the code.
- 500 random models of up to 60 parts, rewritten in ways that mustn't change the report: lines
  shuffled, members wrapped in groups, other units, `--crews`, `--first-come`, and a grace that never
  runs out. Their text and JSON reports agreed too.
- The same models without their graces on the build from before that ticket, which gave the same
  reports. On three other models it was as fast.
- The order of 300 parts that come due in three ties, half of them with a grace.
- The 95% interval for an ordinary part, which held the exact answer for 944 of 1,000 seeds.
- About 60 odd names, numbers and groups, closed standard input and output, and 100,000,000 runs.
- Chains, rings and ladders of groups, and one spare for 400 parts, for speed.

### More known gaps that could hurt a user, for the owner to decide
README.md or NOTES.md names each of these.

1. **A grace doesn't help a pump whose spare is waiting for repair.** Here `duty` is due six times a
   year, but is maintained 2.45 times, since one pump's repair waits behind the fans and the other
   then has no backup. That's close to the ticket's own complaint. With `--first-come` it's 5.10
   times. Should a repair that holds up late maintenance go first too?
   ```text
   crews 1
   part f1 f2 f3 f4 f5 f6 f7 f8
     life exponential mean 10d
     repair 4d
   part duty spare
     life weibull shape 2 scale 1y
     repair 1d
     priority 9
     maintenance every 60d takes 8h grace 7d
   group fans needs any of f1 f2 f3 f4 f5 f6 f7 f8
   group pumps needs any of duty standby spare
   system needs all of fans pumps
   ```
2. **If a job never gets its turn, the figures depend on `--years`.** The same model gives 53.4%
   (51.5% to 55.3%) and a mean crew wait of 5.93 y for `duty`. With `--years 30` it's 22.3% and 20.3 y.
   The report says that outages were cut short, but not that waits were. Should it count the repairs
   that never began?
3. **Starting with new parts flatters an old plant.** One valve with `life weibull shape 3 scale 30y`
   and `repair 2d` is down 11 minutes a year with `--runs 2000`, and 1.77 h with `--years 1000` as
   well. The report doesn't say that parts start new. Should there be a starting age, or a warm-up?
