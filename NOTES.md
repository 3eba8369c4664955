# Notes

## Open questions about the spec
- **Is "the most stranded properties" the same ranking as "per day of work"?** The desk has one ranking, by properties per day. A tie goes to the repair that reconnects more.
- **May a damage report improve a road?** The latest report wins, so `light-only` over a closure lets light trucks through it. The readback shows what each part was before, so that the operator can put it right.
- **Are there more vehicle classes?** There are the two that the spec names. Neither can go everywhere that the other can, since a hauler can ford water that stops a light truck.
- **Where do days of work come from?** From the operator's estimate, or else from a usual pace for each condition. The paces are guesses, which the council should check.
- **Who may report?** The spec has no sign-in, so anyone who can reach the port may.

## Rules that must always hold
1. Every point on a road has exactly one current condition.
2. A spot is the same spot, whether I measure it from one end, from the other or from a creek.
3. A report changes the stretch that I named, and nothing else. Repairing part of a closure never opens the rest.
4. A property counts as connected if one vehicle class can travel the whole way to town, and only then.
5. A listed repair reconnects exactly the properties that it names, and none is listed above one that reconnects more per day.
6. A report that was read back is never lost, and one that was refused changes nothing.
