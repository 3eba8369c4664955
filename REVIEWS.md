# Reviews

## 2027-01-09, of 49a29ff
**No bug found.** Five things that could hurt a user are below, for the owner to decide.

### What I tried
All of it was on the built program.
- 8,000 random shires with three callers, against a model written for this review: reports from any mark, `set`, `undo`, `take`, `drop`, stale lists, `jobs`, all three forms of `next`, and kills. Access, due days, and each repair's properties, days and need for every stretch all agreed.
- The first repair against every set of stretches, on about 90,000 lists. It fell short on 65, by 5% at most.
- Odd numbers and words, lines of 511 to 513 bytes, half a line, a batch sent without waiting, an HTTP request, and a caller who reads nothing for 40 s.
- 30 callers racing for one repair, and 40 kills and stops while 20 callers reported and undid. One caller won each race, and nothing that got its `OK` was lost.
- Data files that were cut short, missing, corrupted, linked, in use, replaced while in use, or from the build before jobs. Maps with CRLF or a byte order mark, and ones that were doubled, cut short or remeasured.
- Eight maps near the limits, built to be slow. `next` took under a second on each. 200 callers who each held an `undo` on a road of 10,000 stretches took 52 MB in all.

### For the owner to decide
The first three use example.map, with `road tank` selected by callers A and B. Distances are `from tank-turnoff`.

1. **`undo` overwrites another caller's newer report, and can change a due day.** A sends `closed 14 to 17 … days 7` and `repaired all`. B sends `closed 14 to 17 … days 30` and `take all for bob`, so glenroy is due in 30 days. After A's `undo` it's due in 7. A's readback shows the change, but B isn't told. The ticket asks for the old work back, but also says that no job changes. B's `set light-only` there goes back to closed in the same way. Should the newer report win? NOTES.md asks this too.
2. **`undo` can leave a large estimate wiped, and not say so.** A sends `light-only 2 to 6 … days 40` and `repaired all`. B sends `closed 2 to 6 …` with no days. A's `undo` gets `OK undone` and `now … closed, 4 days`, and the 40 days are gone. Without the mistaken `repaired`, B's report would have left `closed, 40 days`. README.md says that the newer damage is kept, though where light-only meets hauler-only it keeps the greater work. Should it here too?
3. **An `undo` on a full desk gets advice that can forfeit it.** A wipes a closure, and B then reports 10,000 stretches on river. A's `undo` gets `ERR full … Report a longer one, which joins some.` A does that, and its next `undo` gets `ERR no-undo`, with the closure still shown as open. Should that refusal have its own words?
4. **On loops, `next` can miss a much better repair.** README.md allows this, and an earlier ticket accepted it for loops. These two maps were built to show how much it can cost. Each road is closed from end to end unless it says otherwise.
   - Town to x takes 1 day, and x to a junction takes 10. Each of four properties is 19 days from x and 10 from the junction. The only repair listed takes 77 days, where going by the junction takes 51.
   - Town to property h takes 3 days. From h, one road to property b is hauler-only (8 days), and one to property c is light-only (7 days). From b to c takes 1 day. Twelve more properties are each 1.25 days from town and 300 from h. All ten repairs listed reconnect 0.8 a day, and the road to h, at 1 a day, isn't among them. With three such properties in place of twelve, it's first.
5. **Two mishaps with the data folder lose reports that got their `OK`,** against rule 6. Both come from the store library, and need someone to disturb the files.
   - After a kill, I cut state.1 halfway through its contents, as a broken copy might. The desk started with 4 of 10 closures and no job. Its log said only that 110 bytes weren't complete lines. After a clean stop, the same cut is refused.
   - I moved the folder away while the desk ran, and put a copy in its place. A report sent at once got `OK saved`, and wasn't there after a restart. One sent 0.3 s later got `ERR down`, as it should.
