# Notes

## Open questions about the spec
None.

## Rules that must always hold
1. Every point on a road has exactly one current condition.
2. A spot is the same spot, whether it's measured from one end, from the other or from a creek.
3. A report changes the stretch that it names, and nothing else. Repairing part of a closure never opens the rest.
4. A property counts as connected if one vehicle class can travel the whole way to town, and only then.
5. With every booked metre taken as open, a listed repair reconnects exactly the properties that it names, needs every one of its stretches for that, and isn't listed above one that reconnects more per day. With no loop on the map, its properties couldn't all be reconnected in fewer days.
6. A report, `undo`, `take` or `drop` that got its `OK` is never lost, and one that was refused changes nothing.
7. Only `open`, `repaired` or `set` ever lets a vehicle through a metre that stopped it, and a class that a report stops is stopped on every metre of it.
8. Neither `undo` nor a plain damage report lowers the work on any metre, unless the report has `days` and lies wholly within one stretch.
9. An `open` or `repaired` report followed at once by its `undo` leaves every metre's condition and work exactly as they were.
10. A booked metre is in just one job, even when graders book at once. It stays there until it's reported open or the job is dropped, and `next` never offers it. No job number is reused.
11. Booking or dropping changes no road's condition or work, and nobody's access.
12. Finishing the jobs due by a property's day reconnects it for the vehicles shown, and no earlier due day would reconnect it.
13. The desk never starts once a damaged road has lost its name, ends or length, or a mark that it had at its latest saved report or `undo`. Only a road last saved by a build that didn't keep marks may lose one.

## Other rules
### Reports and work
- A road is open until someone reports otherwise, and a condition never expires.
- Distances are in whole metres, and a finer one is refused. A condition belongs to the metres between two distances, so a gate right at the edge of a closure can be reached from the open side.
- A report that runs off the road, has no length or doesn't say which way from a mark is refused, and not trimmed or guessed at.
- `open` and `repaired` take no `days`, and mean the same with `set` as without.
- Each metre's share of an estimate is rounded up to a billionth of a day. Neighbouring stretches are joined if they have the same condition and the same work per metre.
- A plain damage report settles each metre's work by the first of these that fits:
  - If the report has `days`, and the metre ends up in the reported condition, it gets the greater of its share and the work that it had. But if the report lies wholly within one stretch, it gets just its share.
  - If its condition doesn't change, its work doesn't either.
  - Otherwise it gets the greatest of the work that it had, its new condition's usual pace and its share of any `days`.
- A report that gets `OK no change` isn't saved. So it isn't the one to undo, makes no list stale and protects no marks.

### Undo
- `undo` works on its report's road, and leaves the selection alone. No refused report or other command takes that report's place.
- Where it makes a closure of light-only and hauler-only, that takes at least a closure's usual pace.
- An `undo` that finds nothing left to change still gets `OK undone`, is used up and makes lists stale.

### Listed repairs
- For each spot where a vehicle from town is stopped, `next` weighs the repair that reconnects the most per day from there. For each cut-off district, it also weighs one that reconnects everyone in it, perhaps by several ways in, and the part of that with the best rate.
- Plain `next` clears each piece of road for whichever classes make the least work, even if that means starting nearer town, where only the other class is stopped.
- A listed repair opens its stretches to all vehicles, and is judged as if no other listed repair were done. Of two that reconnect the same properties, only the quicker is listed. At the same rate, the one with more properties comes first.
- Repairs are chosen by exact work, but days are shown and ranked to the nearest hundredth, and nothing takes less than 0.01. So one that was passed over might have shown a better rate. Driving to the site isn't counted.
- Needless stretches, cut at gates and junctions, are taken out before the repairs are ranked. Where either of two could go, but not both, the one with more work does. If a district has more than ten repairs for one class, that's only done to the ten that were best beforehand, and the rest are passed over.
- The last line of `next` and `jobs` counts the properties that are stranded now, and then any of those that are due.

### Jobs
- A grader is any valid name.
- A job's work follows the record, and a job with no metres left is gone. Later damage where it was repaired is unbooked.
- A grader's work is summed and then rounded. Due days count from now, with no clock and no driving time. They're compared as shown, and a job counts only once it's all done.
- An `also needs` line has the earliest due day that's enough for all of the repair's properties, and doesn't affect its rank.
- A readback has a job's line if the report or `undo` changed the condition or the work of any of its metres, even if the job's days come out the same.
- A call's latest `next` list is the last that it was sent, of any form. A refused `next` doesn't replace it, and nor does `jobs`. A change makes it stale even if it's the caller's own, or is undone.
- The N of `take repair N` and `drop N` is digits alone. Anything else is a usage error, and 0 or a huge number is an unknown repair or job.
- A `take` is checked for its form, then for its names and distances, then for what's on the road, and last for room.

### Calls
- A refused `road` leaves no road selected. So does `roads` with a word after it, which may have been meant as `road`.
- `set` with no condition after it is a usage error, and leaves the road selected.
- Capitals don't matter, a blank line gets no reply, and properties are listed in order of name.
- Even if there's a report to undo, the desk hangs up after a line over 512 bytes, a report, `undo`, `take` or `drop` that it couldn't save, or an hour of silence.
- A line counts only once its line ending has arrived. If the caller drops out before that, it changes nothing, and if it takes five minutes, the desk hangs up.

### The map and the data
- A map may have 5,000 marks in 1 MiB, and a road may be 2,000 km. The desk doesn't start if a road has a name twice among its marks, or if a property has no road to town.
- The limit of 10,000 stretches is for all damaged roads together, and counts their open stretches too.
- A mark of a damaged road may change its kind. One that's added at km 0 or at the far end goes on the inner side of that end's own line.
- Data from any older build opens, but an older build may refuse data that this one has changed.
