# Reviews

## 2027-01-09, of 49a29ff
**No bug found.** Five things that could hurt a user are below, for the owner to decide.

### What I tried
All of it was on the built program.
- 8,000 random shires with three callers, against a model written for this review: reports from any mark, `set`, `undo`, `take`, `drop`, stale lists, `jobs`, all three forms of `next`, and kills. Access, due days, and each repair's properties, days and need for every stretch all agreed.
- The first repair against every set of stretches, on about 90,000 lists. It fell short on 65, by 5% at most.
- Odd numbers and words, lines of 511 to 513 bytes, half a line, a batch sent without waiting, an HTTP request, and a caller who reads nothing for 40 s.
- 30 callers racing for one repair, and 40 kills and stops while 20 callers reported and undid. One caller won each race, and nothing that got its `OK` was lost.
- Data files that were cut short, missing, corrupted, linked, in use, replaced while in use, or from the build before jobs. Maps with CRLF or a byte order mark, and ones that were doubled, cut short or remeasured.
- Eight maps near the limits, built to be slow. `next` took under a second on each. 200 callers who each held an `undo` on a road of 10,000 stretches took 52 MB in all.

### For the owner to decide
The first three use example.map, with `road tank` selected by callers A and B. Distances are `from tank-turnoff`.

1. **`undo` overwrites another caller's newer report, and can change a due day.** A sends `closed 14 to 17 … days 7` and `repaired all`. B sends `closed 14 to 17 … days 30` and `take all for bob`, so glenroy is due in 30 days. After A's `undo` it's due in 7. A's readback shows the change, but B isn't told. The ticket asks for the old work back, but also says that no job changes. B's `set light-only` there goes back to closed in the same way. Should the newer report win? NOTES.md asks this too.
2. **`undo` can leave a large estimate wiped, and not say so.** A sends `light-only 2 to 6 … days 40` and `repaired all`. B sends `closed 2 to 6 …` with no days. A's `undo` gets `OK undone` and `now … closed, 4 days`, and the 40 days are gone. Without the mistaken `repaired`, B's report would have left `closed, 40 days`. README.md says that the newer damage is kept, though where light-only meets hauler-only it keeps the greater work. Should it here too?
3. **An `undo` on a full desk gets advice that can forfeit it.** A wipes a closure, and B then reports 10,000 stretches on river. A's `undo` gets `ERR full … Report a longer one, which joins some.` A does that, and its next `undo` gets `ERR no-undo`, with the closure still shown as open. Should that refusal have its own words?
4. **On loops, `next` can miss a much better repair.** README.md allows this, and an earlier ticket accepted it for loops. These two maps were built to show how much it can cost. Each road is closed from end to end unless it says otherwise.
   - Town to x takes 1 day, and x to a junction takes 10. Each of four properties is 19 days from x and 10 from the junction. The only repair listed takes 77 days, where going by the junction takes 51.
   - Town to property h takes 3 days. From h, one road to property b is hauler-only (8 days), and one to property c is light-only (7 days). From b to c takes 1 day. Twelve more properties are each 1.25 days from town and 300 from h. All ten repairs listed reconnect 0.8 a day, and the road to h, at 1 a day, isn't among them. With three such properties in place of twelve, it's first.
5. **Two mishaps with the data folder lose reports that got their `OK`,** against rule 6. Both come from the store library, and need someone to disturb the files.
   - After a kill, I cut state.1 halfway through its contents, as a broken copy might. The desk started with 4 of 10 closures and no job. Its log said only that 110 bytes weren't complete lines. After a clean stop, the same cut is refused.
   - I moved the folder away while the desk ran, and put a copy in its place. A report sent at once got `OK saved`, and wasn't there after a restart. One sent 0.3 s later got `ERR down`, as it should.

## 2027-01-09, of e2a6612
**No bug found.** The code is the same as in the review above, so I looked where that one didn't. Six more things for the owner to decide are below.

### What I tried
All of it was on the built program.
- Every listed repair, and not just the first, on 2,500 random shires of 15 to 70 places, some with jobs and many ways in. On 38,000 lists, the properties, vehicles, days and need for each stretch agreed with a model of my own. Where there was no loop, the first repair always had the best rate, and `next light` and `next hauler` never listed a slower repair than needed. Plain `next` did (item 6).
- All of the limits on one road at once: 5,000 marks, 10,000 stretches, 9,999 jobs and 40-letter names. Then 600 `jobs` in one batch, 100 callers sending `next`, and a kill. Nothing was lost, and the desk took 43 MB at most.
- Ten maps with about 2,400 ways into one district of 2,400 properties. The slowest `next` took 7 s, though no real shire would look like that. With twelve of those running, a report was saved at once and made their lists stale. A stop during one gave `ERR busy`.
- A write that fails while the desk runs. It gave `ERR down`, kept every confirmed report, and recovered without a restart. A handover to a second process lost nothing either.
- Batches from a caller who hangs up at once, half closes, or mistypes a line in the middle. Telnet's control bytes, backspaces and odd spaces. The desk's own replies, sent back to it, changed nothing.
- Maps that were corrected between two runs, with damage and a job on record.

### For the owner to decide
The numbers go on from the review above. All but the first use example.map.

6. **With no loop at all, plain `next` can list 45 days for a property that 6 would reconnect.** README.md's account of `next` warns of missed repairs only on loops, but its list of tests makes an exception for this case, so I haven't called it a bug. On about 290 random shires without loops, 371 repairs were slower than needed, and 60 of those took over twice as long. Should `next` find the quicker one, or README.md warn of it?
   - Road main has `0 town town`, `10 place fork` and `20 property glen`. Road side has `0 place fork`, `10 property hill` and `20 property far`.
   - On main, from town: `light-only 1 to 2 … days 1`, `hauler-only 14 to 15 … days 40` and `closed 16 to 17 … days 5`. On side, from fork: `closed 4 to 5 … days 1` and `closed 14 to 15 … days 300`.
   - Repair 2 reconnects glen alone in 45 days, and the only other repair for glen takes 307. Booking main 1 to 2 and 16 to 17 by hand gives `due glen: haulers only in 6 days`. No form of `next` lists that.
7. **Correcting a gate's distance on the map can show a stranded property as connected.** On tank, `closed 0 to 0.5 from emu-plains toward tank-turnoff` strands emu-plains. Change its gate from km 12 to 11.5, and restart. The closure stays at 11.5 to 12, which is now past the gate, so `access` says `emu-plains: all vehicles`, with no warning. The check at startup covers only a road's name, ends and length, as NOTES.md says. Should it cover the other marks of a damaged road too?
8. **A slow job hides a much quicker repair.** On stock-route, send `closed 60 to 90 from mulga` and `take all for ann`. On river, send `closed 31 to 32 from mulga days 0.5`. Five properties are due in 30 days, and `next` lists nothing, though half a day on river would reconnect them all. The ticket for jobs asks for this. Should `next` still offer a repair that beats a property's due day?
9. **A report with `days` can lose a large estimate, in two ways.** Both follow the ticket's rules for work. The readback shows the result, and `undo` takes back neither.
   - On river, `closed 31 to 32 from mulga days 20` and then `closed 25 to 40 from mulga days 3` leave the 20-day washout at 0.2 days. Should a wider report lower it without `set`?
   - On tank, `hauler-only 2 to 6 from tank-turnoff` and then `light-only 2 to 6 from tank-turnoff days 40` give `closed, 4 days`, which `next` then uses. Nothing says that the 40 was ignored. Should the closure take the greater work?
10. **Mistyping `undo` forfeits it.** After a mistaken `repaired all` on tank, `udno` gets `ERR not-a-command` and the desk hangs up. On the new call, `undo` gets `ERR no-undo`, and glenroy still shows as connected. Should a call that has something to undo stay open?
11. **`undo` can close a stretch that was really repaired.** On tank, A sends `closed 14 to 17 from tank-turnoff days 7` and a mistaken `repaired all`. B finishes the work, sends `repaired 14 to 17 from tank-turnoff`, and gets `OK no change`. A's `undo` then strands glenroy again, and B isn't told. It errs on the safe side, and belongs with item 1.
