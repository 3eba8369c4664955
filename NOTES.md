# Notes

## Open questions about the spec
None.

## Rules that must always hold
1. Every point on a road has exactly one current condition.
2. A spot is the same spot, whether it's measured from one end, from the other or from a creek.
3. A report changes the stretch that it names, and nothing else. Repairing part of a closure never opens the rest.
4. A property counts as connected if one vehicle class can travel the whole way to town, and only then.
5. With every booked metre taken as open, a listed repair reconnects exactly the properties that it names, needs every one of its stretches for that, and isn't listed above one that reconnects more per day. With no loop on the map, its properties couldn't all be reconnected in fewer days.
6. A report, `undo`, `take` or `drop` that got its `OK` is never lost, and one that was refused changes nothing.
7. Only `open`, `repaired` or `set` ever lets a vehicle through a metre that stopped it, and a class that a report stops is stopped on every metre of it.
8. Neither `undo` nor a plain damage report lowers the work on any metre, unless the report has `days` and lies wholly within one stretch.
9. An `open` or `repaired` report followed at once by its `undo` leaves every metre's condition and work exactly as they were.
10. A booked metre is in just one job, even when graders book at once. It stays there until it's reported open or the job is dropped, and `next` never offers it. No job number is reused.
11. Booking or dropping changes no road's condition or work, and nobody's access.
12. Finishing the jobs due by a property's day reconnects it for the vehicles shown, and no earlier due day would reconnect it.
13. The desk never starts once a damaged road has lost its name, ends or length, or a mark that it had at its latest saved report or `undo`. Only a road last saved by a build that didn't keep marks may lose one.

## Other rules
- A road is open until someone reports otherwise, and a condition never expires.
- Distances are in whole metres, and a finer one is refused. A condition belongs to the metres between two distances, so a gate right at the edge of a closure can be reached from the open side.
- A report that runs off the road, has no length or doesn't say which way from a mark is refused, and not trimmed or guessed at.
- A repaired stretch takes no `days`.
- An estimate is spread evenly along its stretch, with each metre's share rounded up to a billionth of a day. Neighbouring stretches are joined if they have the same condition and the same work per metre.
- Days are shown and ranked to the nearest hundredth, and nothing takes less than 0.01. Driving to the site isn't counted.
- A listed repair opens its stretches to all vehicles. Of two that reconnect the same properties, only the quicker is listed.
- Where a repair could do without either of two stretches, but not both, the piece of road between gates or junctions that has more work is left out.
- A report that gets `OK no change` doesn't make a `next` list stale. Any other does, even if it's undone, and so does the caller's own `take` or `drop`.
- An `undo` that finds nothing left to change still gets `OK undone`, is used up and makes lists stale.
- A call's latest `next` list is the last that it was sent, of any form. A refused `next` doesn't replace it, and nor does `jobs`.
- The N of `take repair N` and `drop N` is digits alone. Anything else is a usage error, and 0 or a huge number is an unknown repair or job.
- A `take` is checked for its form, then for its names and distances, then for what's on the road, and last for room.
- A readback has a job's line if the report or `undo` changed the condition or the work of any of its metres, even if the job's days come out the same.
- A refused `road` leaves no road selected. So does `roads` with a word after it, which may have been meant as `road`.
- `set` with no condition after it is a usage error, and leaves the road selected.
- Capitals don't matter, and a blank line gets no reply.
- Even if there's a report to undo, the desk hangs up after a line over 512 bytes, a report, `undo`, `take` or `drop` that it couldn't save, or an hour of silence.
- A line counts only once its line ending has arrived. If the caller drops out before that, it changes nothing, and if it takes five minutes, the desk hangs up.
- A map may have 5,000 marks in 1 MiB, and a road may be 2,000 km. Damaged roads may have 10,000 stretches in all, counting their open ones, and a report that would make more is refused.
- The map is read at startup. The desk doesn't start if a property has no road to town.
- A mark of a damaged road may change its kind. One that's added at km 0 or at the far end goes on the inner side of that end's own line. A report that gets `OK no change` isn't saved, so it protects no marks.
