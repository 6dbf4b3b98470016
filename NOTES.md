# Notes

## Open questions about the spec
- **May maintenance start while the system is already down?** It wouldn't take the system down, but
  it could keep it down. It's postponed, so a part that has no backup is never maintained.
- **What if the standby that has to cover for maintenance fails to start?** The standby is started
  first. If it fails, the part stays in service and its maintenance is postponed.
- **Who gets the blame when the failures behind one outage change as it goes on?** The outage is
  counted once, for the set that began it. That set is charged the downtime until one of its parts
  is back, and the rest goes to the set that then keeps the system down.
- **Does maintenance need a crew?** Yes, one of the same crews that make repairs.

## Rules that must always hold
1. Repairs in progress never outnumber the crews, even with maintenance counted among them.
2. No crew stands idle while a failed part waits.
3. Starting planned maintenance never takes the system down.
4. A part named in several groups is one part with one state, and the system is up exactly when its
   groups have the members that they need.
5. Overlapping failures count as a single outage, and every moment of downtime is charged to exactly
   one set of parts.
6. A set that's blamed really does take the system down, and has no bystander in it.
7. The same model, options and seed always give the same report.
