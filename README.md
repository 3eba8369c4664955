# Outback Road Reopening Desk

A TCP dialogue in which grader operators report damaged and repaired stretches of road. The desk reads back each change, works out who has access to town, and ranks the next repairs by properties reconnected per day of work. Graders book those as jobs, and the desk says when each stranded property is due to be reconnected.

    stet build
    tmp/main --listen 127.0.0.1:7070 --map example.map

Reports and jobs are saved in ./data, or in the folder that `--data` names. There's no sign-in, so listen only where the operators alone can connect.

## A call
Connect with any line-based client, such as telnet. The lines marked `>` are the operator's.

    OK Road desk here. Send `help` for the commands.
    > road tank
    place tank-turnoff at km 0
    property emu-plains at km 12
    creek gidgee-creek at km 20
    property glenroy at km 26
    0 to 26 from tank-turnoff (0 to 26 from glenroy): open
    OK tank, 26 km from tank-turnoff to glenroy
    > closed 10 to 14 from tank-turnoff
    changed 10 to 14 from tank-turnoff (12 to 16 from glenroy): open -> closed, 4 days
    now 10 to 14 from tank-turnoff (12 to 16 from glenroy): closed, 4 days
    access emu-plains: all vehicles -> stranded
    access glenroy: all vehicles -> stranded
    OK saved for tank
    > closed 4 to 7 from gidgee-creek toward tank-turnoff
    changed 14 to 16 from tank-turnoff (10 to 12 from glenroy): open -> closed, 2 days
    now 10 to 16 from tank-turnoff (10 to 16 from glenroy): closed, 6 days
    OK saved for tank
    > repaired 13 to 13.5 from glenroy
    changed 12.5 to 13 from tank-turnoff (13 to 13.5 from glenroy): closed, 0.5 days -> open
    now 10 to 12.5 from tank-turnoff (13.5 to 16 from glenroy): closed, 2.5 days
    now 13 to 16 from tank-turnoff (10 to 13 from glenroy): closed, 3 days
    OK saved for tank
    > next
    repair 1: 1 property in 2 days, 0.5 a day
      fix tank 10 to 12 from tank-turnoff (14 to 16 from glenroy)
      reconnects emu-plains: all vehicles
    repair 2: 2 properties in 5.5 days, 0.364 a day
      fix tank 10 to 12.5 from tank-turnoff (13.5 to 16 from glenroy)
      fix tank 13 to 16 from tank-turnoff (10 to 13 from glenroy)
      reconnects emu-plains: all vehicles
      reconnects glenroy: all vehicles
    OK 2 of 7 properties stranded
    > take repair 1 for ann
    job 1 for ann: 2 days left, due in 2 days
      fix tank 10 to 12 from tank-turnoff (14 to 16 from glenroy)
    OK booked job 1
    > next
    repair 1: 1 property in 3.5 days, 0.286 a day
      fix tank 12 to 12.5 from tank-turnoff (13.5 to 14 from glenroy)
      fix tank 13 to 16 from tank-turnoff (10 to 13 from glenroy)
      reconnects glenroy: all vehicles
      also needs jobs due in 2 days
    OK 2 of 7 properties stranded, 1 due
    > jobs
    job 1 for ann: 2 days left, due in 2 days
      fix tank 10 to 12 from tank-turnoff (14 to 16 from glenroy)
    due emu-plains: all vehicles in 2 days
    OK 2 of 7 properties stranded, 1 due
    > quit
    OK Hooroo.

| Command | What it does |
|-|-|
| `roads` | Lists the roads, each with its condition for a trip from end to end |
| `road NAME` | Selects a road, and shows its marks and stretches |
| `CONDITION KM to KM from MARK [toward MARK] [days N]` | Reports a stretch. `toward` is needed unless the mark is an end, and a negative distance is behind the mark |
| `CONDITION all [days N]` | Reports the whole road |
| `set CONDITION …` | Either kind of report, which replaces the condition and the work on record |
| `undo` | Takes back this call's latest saved report, if that was `open` or `repaired` |
| `access` | Lists the vehicles that can get from each property to town |
| `next [light\|hauler]` | Ranks the best ten repairs for the properties that no vehicle can reach, or that this one can't. It takes booked metres as open |
| `take repair N for NAME` | Books a repair from this call's latest `next` list, for the grader NAME |
| `take KM to KM from MARK [toward MARK] for NAME`, `take all for NAME` | Books the damaged metres in a stretch of the selected road, or in all of it |
| `drop N` | Frees what's left of job N, whoever has it |
| `jobs [light\|hauler]` | Lists the jobs, and when they'll reconnect each property that the same form of `next` counts as stranded |
| `help`, `quit` | Lists the commands, or hangs up |

A reply's last line begins with `OK`, or with `ERR` and a code. `days` is the operator's estimate for repairing the stretch, from 0.01 to 365.

| Condition | Who gets through | Repaired in a day, if there's no estimate |
|-|-|-|
| `open`, or `repaired` | Everyone | |
| `light-only` | Light trucks | 4 km |
| `hauler-only` | Cattle haulers | 2 km |
| `closed` | Nobody | 1 km |

A plain `closed`, `light-only` or `hauler-only` report adds to what's on record: each metre lets a class through only if it did before and the report does too. So a closure stays closed, and light-only on hauler-only, or the reverse, is closed. The readback has a `kept` line for each closed stretch that a `light-only` or `hauler-only` report left closed. To record a partial repair, a falling creek or a correction, put `set` before the report. `open` and `repaired` open the stretch, with or without it.

A report's `days` are shared evenly among all of its metres. A plain damage report settles each metre's work by the first of these that fits:
- If the report has `days`, and the metre ends up in the reported condition, it gets the greater of its share and the work that it had. But if the report lies wholly within one stretch, as `road` lists them, it gets just its share, so that an estimate can be lowered.
- If its condition doesn't change, its work doesn't either.
- Otherwise it gets the greatest of the work that it had, its new condition's usual pace and its share of any `days`.

For each spot where a vehicle from town is stopped, `next` weighs the repair that reconnects the most per day from there. For each cut-off district, it also weighs one that reconnects everyone in it, perhaps by several ways in, and the part of that with the best rate. Any of them may take in several stretches and side roads. Each is judged against the roads as they'll be once the booked jobs are done, so ask again once one is done. Plain `next` clears each piece of road for whichever classes make the least work, even if that means starting nearer town, where only the other class is stopped. On a map with no loop, no listed repair's properties could all be reconnected in fewer days. Where roads form a loop, the desk doesn't try every route, so it can miss a quicker repair. It chooses by exact work and ranks by rounded days, so after rounding, one that it passed over might have shown a better rate.

On any map, a listed repair needs each of its stretches, cut at gates and junctions: without it, one of the repair's properties would stay stranded. Needless stretches are taken out before the repairs are ranked. If a district has more than ten repairs for one class, that's only done to the ten that were best beforehand, and the rest are passed over.

## Undo
`undo` brings back the damage that each metre of the report's stretch had just before. It works on that report's road, and leaves the selection alone. Reports that were refused or got `OK no change` don't count as the latest, and nor do other commands. The reply is a readback that ends `OK undone for ROAD`. The damage comes back unbooked.

It never lets a stopped vehicle through, and never lowers a metre's work. Where another caller has reported damage since, the metre stops each class that it did then or does now, and gets the greater of its work then and now. So a smaller newer estimate gives way to the old one, and `set` corrects that. Where one of the two is light-only and the other hauler-only, it's closed, and takes at least a closure's usual pace. If newer damage was booked it stays booked, and the readback has the job's line if its metres changed.

It goes back one report only, and a new call has none, so otherwise it gets `ERR no-undo`. If others have used up the room for its stretches, it gets `ERR full`, and can be tried again until this call saves another report.

While a call has a report to undo, a line that doesn't begin with a command, such as `udno`, gets `ERR not-a-command` and leaves the call open, with no road selected. At any other time, the desk hangs up after it.

## Jobs
Each `take` makes one job. Jobs are numbered from 1, and no number is reused. A grader is any valid name, with no sign-in.

| Refusal | Why |
|-|-|
| `unknown-repair` | This call's latest `next` list has no such repair |
| `stale` | A report, `undo`, `take` or `drop` has changed something since that list, so send `next` again |
| `no-damage` | The stretch is all open |
| `taken` | Some of the stretch is booked, even if it's to the same grader |
| `unknown-job` | There's no such job, or it's done or dropped |
| `full` | `jobs` would have over 10,000 `fix` lines. A report that opens the middle of one can get this too |

A metre leaves its job when it's reported open, and later damage there is unbooked. A job with no metres left is gone. Any other report leaves the booking, and the job's work follows the record. A readback has a line for each job whose metres it changed, such as `job 1 for ann: 3 days left` or `job 1 for ann: done`.

Graders work at the same time, and each does its jobs in order of number. So a job is due after the work on record for it and for that grader's earlier jobs, summed and then rounded. Due days count from now, with no clock and no driving time. They're compared as shown, and a job counts only once it's all done. A property's `due` line has the earliest due day that's enough, and the vehicles that can reach it once all jobs due by then are done.

`next` leaves out the properties that jobs will reconnect. A repair that can't reconnect all of its own without booked work ends with `also needs jobs due in …`, which has the earliest due day that's enough, and doesn't affect its rank. The last line of `next` and `jobs` counts the properties that are stranded now, and then any of those that are due.

Data from before there were jobs opens with none. An older build refuses data that this one has changed.

## The map
See example.map. `road NAME` begins a road, and each `KM KIND NAME` below it is a mark, in order from km 0 to the far end. The kinds are `town` (there's one), `place`, `property` (its gate) and `creek`. Roads meet wherever they share a mark that isn't a creek. A name is 1 to 40 letters, digits and hyphens, and `#` begins a comment.

The desk can't know where damage belongs once a mark has moved. So a damaged road has to keep its name, ends and length, and each mark that it had at its latest saved report or `undo`, by name and km. Otherwise the desk exits with status 2, and names the road and such a mark. Marks may be added, and undamaged roads may change freely. To correct a damaged road, report it open under the old map, and report its damage again under the new one.

Data from before the desk kept marks still opens, but **a road's marks are protected only once another report or `undo` is saved there.** Until then, only its name, ends and length are checked.

## What's proved
The proofs cover the desk's rules for changing the record and for working out its answers. For all of the points below, the steps around those rules are only tested: reading the map and each line, running the right rule with the latest record and the class that was asked for, remembering a call's latest report and `next` list, and putting the answer into a reply. The proofs take the store's word that it keeps what it's given, and they don't rule out a crash.

- **One condition.** Every metre of a road is in exactly one stretch, so it has exactly one condition.
- **Measuring.** Two distances give exactly the stretch that a trip meter would, from any mark and in either direction. A measurement that fits no stretch of the road is refused.
- **Reports.** A report changes only the stretch that was measured, on the selected road, so repairing part of a closure never opens the rest. `open`, `repaired` and `set` give it their own condition. After any other report, a metre lets a class through exactly if it did before and the report does too.
- **Work.** A plain damage report with no `days` lowers no metre's work, and changes it only where the condition changes. One with `days` lowers none unless it lies wholly within one stretch. Each of its metres ends up with at least its share, apart from a closure that's `kept`. The amount of work that a report saves is otherwise only tested.
- **Undo, straight away.** If nothing has changed since an `open` or `repaired` report, there's room to undo it, and that leaves every metre's condition and work exactly as they were.
- **Undo, later.** An `undo` never lets a vehicle through a metre that stopped it. Each metre of its stretch stops just the classes that it did before the report or does now. It gets the greater of its work then and now, and at least a closure's usual pace where light-only meets hauler-only, so no metre's work is ever lowered. No other metre changes, no metre joins or leaves a job, and earlier `next` lists go stale. A job's days can still go up.
- **Mistyping.** A line that's read as no command leaves no road selected, keeps the report to undo, and ends the call exactly if there's none. Hanging up is only tested.
- **Marks.** A saved report or `undo` that leaves its road damaged records each of that road's marks, by name and km, and nothing else changes that record while the road stays damaged. The check at startup finds a fault exactly if a damaged road has lost one of those marks, or its name, ends or length. That the desk then exits, and what it says, are only tested.
- **Saving.** Only a report, `undo`, `take` or `drop` changes what's saved. Each gets its `OK` only once the store has taken it, and changes nothing if it's refused. No change alters the ends or the length of a damaged road, or leaves a fully open one on record.
- **Room.** No report or `undo` takes the desk past 10,000 stretches. A well-measured report is accepted whenever there's room for three more stretches and, for `open` or `repaired`, one more `fix` line, though the store may still fail to save it. Reports closer to the limit, the limit on `fix` lines, and when a `take`, a `drop` or a later `undo` is refused, are only tested.
- **Access.** A class has access to a property exactly when it can drive every metre of some trip from town, changing roads only at a shared mark that isn't a creek. That the list has each of the map's properties, in order of name, is only tested.
- **Bookings.** No metre is in two jobs. A `take` gives its grader a job with the next number, and numbers never go back. The job has exactly the damaged metres of the stretch that was measured, or the metres of the chosen repair. A metre leaves its job when it's reported open or the job is dropped, and only then. Booking and dropping change no road's condition or work, and so nobody's access.
- **Due days.** Finishing the jobs that are due by a property's day reconnects it, for exactly the vehicles shown, and no earlier day would. If it has no day, the jobs never reconnect it. The day in an `also needs` line is likewise the first that's enough for all of that repair's properties. Both rest on each job's own due day, and adding that up is only tested.
- **`next` with jobs.** It never offers a booked metre, and lists just the repairs that it would if every booked metre were open. The next two points also take booked metres as open.
- **What a repair does.** Opening the stretches of a listed repair reconnects exactly the properties that it names, for exactly the vehicles that it says. Its days of work, that it needs every stretch, and that nothing is quicker on a map with no loop, are only tested.
- **Ranking.** No repair is listed above one with more properties per day, or with more properties at the same rate. A repair that reaches the final ranking is left out only if one as quick for the same properties is listed, or ten as good are. Which repairs reach it, and that any do, is only tested. So the first isn't proved to be the best possible, and where roads loop it may not be.

## What's checked as it runs
- That a saved road has the same ends and length as the map's, each time that it's read, as well as at startup.
- That a new job overlaps no other. That check is what refuses it as `taken`, and the proof that no metre is in two jobs rests on it.
- That a road's marks are in order, with no name twice.
- The two rules on saved roads, and that job numbers never go back, at each change, as well as being proved.

## What's only tested
- On small random shires, against a plain model: each readback word for word, the access list, and the days and wording of each repair. Every stranded property is in some repair, unless ten are listed. The shires have loops, marks at the same distance and roads that end at creeks, and the reports are in metres from any mark.
- On those shires, against every set of damaged stretches. If the map has no loop, the first repair ranks as high as the set with the most properties for its work, and no set reconnects any listed repair's properties in fewer days. If it has loops but none is cut off, only the first repair is compared: with every set, or for plain `next` where stranded roads fork, with the best set for each class.
- On shires with no loop, far more damage and some jobs, for all three forms of `next`: each listed repair takes the least days for its properties, over every choice of a class for each.
- On small random shires, for one class: reconnecting a whole district takes no more work than chaining its properties together by their shortest routes, which is always under twice the least.
- On shires with many loops, for all three forms of `next`: leaving any one stretch out of a listed repair leaves one of its properties stranded.
- On random shires with random reports, takes and drops, against the model: each reply to `take` and `jobs` and each readback word for word, and the `also needs` lines and the last line of `next`. A list goes stale exactly when the model changes.
- On those shires, against the model: each `undo`'s readback word for word, whatever was reported or booked since, and `jobs` after it.
- A report, `undo`, `take` or `drop` that got its `OK` survives a crash, a power cut or a bad disk, and operators who report, undo or book at once are taken in turn.
- Through random reports, undos and corrections to the map: a map fits exactly if each damaged road has kept its marks.
- Half a line changes nothing, and the desk hangs up after an hour of silence.
- The steps around the proved rules (see the top of What's proved), the table of who gets through each condition, and the desk at its limits (test/largest.py).
