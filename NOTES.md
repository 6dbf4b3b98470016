# Notes

## Rules that must always hold
1. Jobs in progress, both repairs and maintenance, never outnumber the crews, and no crew is idle
   while any job waits.
2. Starting planned maintenance never takes the system down.
3. Maintenance never takes a crew off a job. Until its grace runs out, or if it has none, it never
   starts with a crew that a waiting job wants either.
4. A part named in several groups is one part with one state, and the system is up exactly when its
   groups have the members that they need.
5. Overlapping failures count as a single outage, which is counted for the set that began it. Every
   moment of downtime is charged to exactly one set of parts.
6. A set that's blamed really does take the system down, and has no bystander in it.
7. With `interrupt for outages`, no job on a blamed part waits while a crew works on a part outside
   that set.
8. However often a job is interrupted, it ends after exactly its own length of work: none is lost,
   and none is done twice.
9. The same model, options and seed always give the same report.
10. A study is refused just if the different sets that it blames name more than 20,000,000 parts
    between them. That never depends on the number of cores.

## Other rules

### Time
- Time is in whole milliseconds, and every life and job takes at least one.
- At one instant, jobs end first, then parts wear out, then standbys start, and then maintenance
  does: first that whose grace has run out, and then the rest, each with the longest overdue first.
  Ties go by the parts' order in the model. Only the state after all that counts, so no outage, and no
  gap between outages, has a length of zero.
- Waiting jobs get crews last of all, once the instant's blame is settled. So a job never gains a
  crew and loses it in one instant. Parts of one priority that went out together rank in the order
  above.

### Maintenance and standbys
- Maintenance whose grace has run out goes ahead of even an interrupted job, or the repair of a
  standby that has just failed to start for it. While it waits for a backup, or for the system to be
  up, no crew is held for it.
- If a standby that has to cover for maintenance fails to start, the part stays in service, and its
  maintenance is postponed until it has other cover. Maintenance that began earlier in that instant
  keeps its crew, whatever the standby's priority, and the repairs compete for the other crews.
- A failure cancels the part's overdue maintenance, since the repair renews it.
- A standby that's wanted just as its own repair or maintenance ends can't fail to start, as the crew
  hands it back running. So if a pair comes due together, naming the standby first on its `part`
  line spares it some starts.

### The report
- If several sets could be blamed, it's the one that has been complete for longest, whatever the
  priorities.
- A part that failed, failed to start or is in maintenance makes three different sets.
- An outage that's going on when its run ends is counted, with its length so far. It's reported as
  cut short unless it would have ended at that very instant.
- The lines about shared standbys are for each part or group that's named after `standby` in two or
  more groups, counting the system as one, in the order that they're defined. A part that's only
  shared by being inside two standby groups gets none.
- For the warning of a starved repair, mean crew waits are compared exactly, and not as they're
  printed. So a wait that's shown as 90.0 d may get one.
- The 95% interval assumes that the mean of the runs is normal, and isn't widened or withheld when a
  few runs have most of the downtime. With about 40 outages in all and lognormal repairs, it held the
  true answer 93% of the time for sigma 1, 84% for 1.5 and 69% for 2, and was too hopeful in nearly
  every miss.

### What's refused
- A model is refused if a group names a member twice or contains itself, or if `start fails` is
  under a `part` line none of whose parts ever stands by.
- `interrupt for outages` ends a part's settings, as `crews` does, so a setting after it is refused,
  even with `--first-come`.
- A `0` with no unit isn't a time, so its refusal shows the forms of a time, as a negative one's does.
- A priority is written in digits alone, so `priority +1` is refused.
- A name can't have combining marks, or digits other than 0 to 9. That rules out many words in Hindi,
  Tamil and Thai.
- A line of a model ends with LF, CR LF or CR.
- No time may be over 100,000,000 years, and nor may `--years` times `--runs`.
- A study that blames too many sets is only refused once it has found them.
- A study that will take hours isn't refused, and shows no progress.
