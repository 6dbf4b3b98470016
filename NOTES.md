# Notes

## Open questions about the spec
- **May maintenance start while the system is already down?** It wouldn't take the system down, but
  it could keep it down. It's postponed, so a part that has no backup is never maintained.
- **What if the standby that has to cover for maintenance fails to start?** The standby is started
  first. If it fails, the part stays in service and its maintenance is postponed.
- **Who gets the blame when the failures behind one outage change as it goes on?** The outage is
  counted once, for the set that began it. That set is charged the downtime until one of its parts
  is back, and the rest goes to the set that then keeps the system down.
- **Does maintenance need a crew?** Yes, one of the same crews that make repairs.
- **Can one standby cover for two groups at once?** Yes, which suits a diesel, but flatters a spare
  pump that can only replace one. In one trial it gave 21 hours of downtime a year, against 41 for
  `all of a b standby spare`. The alternative is for the first group that calls on it to keep it.
- **Can a standby fail to start when it's wanted just as its own repair or maintenance ends?** No,
  the crew hands it back running. So if a pair comes due together, naming the standby first on its
  `part` line spares it some starts: 0.10 failed starts a year in one trial, against 0.17.
- **How far must the 95% interval be trusted?** It assumes that the mean of the runs is normal. With
  about 40 outages in all and lognormal repairs, it held the true answer 93% of the time for sigma 1,
  84% for 1.5 and 69% for 2, and nearly every miss was too hopeful. It could be withheld or widened
  when a few runs have most of the downtime.
- **Must every blamed set be counted exactly?** It is, so a large group that's usually down takes
  gigabytes. Keeping only the costliest sets would bound that, but make their figures approximate.
- **Should a study that will take hours be refused, or show its progress?** It does neither.
- **May a name have combining marks, or digits other than 0 to 9?** It's refused, which rules out
  many words in Hindi, Tamil and Thai. Allowing marks would need a rule for names that look alike.

## Rules that must always hold
1. Repairs in progress never outnumber the crews, even with maintenance counted among them.
2. No crew stands idle while a failed part waits.
3. Starting planned maintenance never takes the system down.
4. A part named in several groups is one part with one state, and the system is up exactly when its
   groups have the members that they need.
5. Overlapping failures count as a single outage, and every moment of downtime is charged to exactly
   one set of parts.
6. A set that's blamed really does take the system down, and has no bystander in it.
7. The same model, options and seed always give the same report.

## Other rules
- Time is in whole milliseconds, and every life and job takes at least one.
- At one instant, jobs end first, then parts wear out, then standbys start, and then maintenance
  does, the longest overdue first. Ties go by the parts' order in the model. Only the state after all
  that counts, so no outage, and no gap between outages, has a length of zero.
- A failure cancels the part's overdue maintenance, since the repair renews it.
- If several sets could be blamed, it's the one that has been complete for longest.
- A part that failed, failed to start or is in maintenance makes three different sets in the report.
- An outage that's going on when its run ends is counted, with its length so far. It's reported as
  cut short unless it would have ended at that very instant.
- A model is refused if a group names a member twice or contains itself, or if `start fails` is
  under a `part` line none of whose parts ever stands by.
- A line of a model ends with LF, CR LF or CR.
- No time may be over 100,000,000 years, and nor may `--years` times `--runs`.
