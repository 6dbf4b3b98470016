# Reviews

## 2027-01-07, after the grace period (0451d64)

**No bug found.**

### Tried
- 6,000 random systems with shared members, standbys, priorities, interruptions and graces, against
  a new day-by-day simulator. The sets blamed, outage lengths, waits and counts all agreed.
- Each distribution against an exact availability, and at extreme parameters, with times and runs of
  up to 100,000,000 years.
- Over 30 ways to write or misplace a `grace`, and the options at their limits.
- The example cut short at every byte, given twice, in UTF-16, through a link and a pipe, and under
  a name that isn't UTF-8. Also a report piped back in as a model.
- Models of 100 to 5,000 parts, for speed, most of them with and without a grace.

### Known gaps that could hurt a user, for the owner to decide
README.md or NOTES.md names each of these. Below, `a1 … a100` stands for the names written out.

1. **A grace can starve urgent repairs.** With this model, the feeds wait 297 days for a crew despite
   `priority 1`, and the system is down 32.7 h a year. Without the grace it's 12 hours and 0.98 h a
   year. That's the ticket's rule, but the report blames `l + r`, and doesn't say that there's more
   maintenance than one crew can do. Should it warn, or should some repairs still go first?
   ```text
   crews 1
   part a1 … a100
     life weibull shape 2 scale 20y
     repair 2d
     maintenance every 90d takes 1d grace 7d
   part l r
     life exponential mean 1y
     repair 1d
     priority 1
   group bank needs 99 of a1 … a100
   group feeds needs any of l r
   system needs all of bank feeds
   ```
2. **Memory can be ten times what README.md's example suggests.** Take 5 crews and 1,000 parts with
   `life exponential mean 1y` and `repair 3d`, of which the system needs 800. `--runs 100` took 8.3 GB
   and 39 s. At that rate the default study needs about 80 GB, so I didn't run it. Should the rarest
   sets be lumped together, or such a study be stopped with a message?
3. **The 95% interval can be too hopeful, and the report doesn't warn.** For one part with
   `life exponential mean 5y`, `repair lognormal median 4h sigma 2` and `--runs 40`, 493 of 500 seeds
   gave an interval. Only 374 (76%) held the true answer, and every miss was too hopeful.
4. **One spare pump covers two duty pumps at once.** With 3 crews, `life exponential mean 1000h` and
   `repair 50h`, a system that needs both `any of a standby s` and `any of b standby s` is down 21 h
   a year. As `all of a b standby s`, where the spare replaces just one, it's 41 h. The first is a
   natural way to write it, and gets no warning.
5. **A pair on one maintenance plan hardly ever has to start its standby.** NOTES.md says that it's
   spared "some starts", but it's nearly all of them. Take 1 crew and `any of a standby b`, both with
   `life weibull shape 2 scale 5y`, `repair 2d`, `start fails 10%` and
   `maintenance every 30d takes 8h`. `a` is maintained 12 times a year, yet `b` fails to start 0.10
   times a year under `part a b`, and 0.003 times under `part b a`. With `b` on 31 days it's the
   expected 1.19. Downtime hardly changed here.
6. **A large group that two branches share is slow.** Give the model in 1 two crews, no grace or
   priority, and 400 parts of which the bank needs 399. The default study took 11 s. Written as
   `any of left right`, which need `all of bank l` and `all of bank r`, the same system took 96 s. With
   1,000 parts, 16 runs took 14 s, so the default would take about 15 minutes, with no progress shown.
