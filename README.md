# Outback Road Reopening Desk

After rain, an outback council's dirt roads may let a light truck through and stop a cattle hauler, or stop everyone. This desk keeps track of them for the council's grader operators, who call it over TCP and type one line at a time.

An operator sends a *report*, which says what condition a stretch of road is in. The desk reads back the change and works out which properties can still get to town. It ranks the next *repairs* by the properties that they reconnect per day of work. A grader books a repair as a *job*, and the desk then says when each stranded property is due to be reconnected.

## Starting the desk
Build it, and start it with a map of the shire's roads.

    stet build
    tmp/main --listen 127.0.0.1:7070 --map example.map

It saves reports and jobs in ./data, or in the folder that `--data` names. There's no sign-in, so listen only where the operators alone can connect. Ctrl-C stops it.

## Working one flood
With the desk freshly started on no data, call it from another terminal with a line-based client, such as `telnet 127.0.0.1 7070`. Type what follows each `>`.

First select a road. The desk lists the marks that you can measure from.

    OK Road desk here. Send `help` for the commands.
    > road tank
    place tank-turnoff at km 0
    property emu-plains at km 12
    creek gidgee-creek at km 20
    property glenroy at km 26
    0 to 26 from tank-turnoff (0 to 26 from glenroy): open
    OK tank, 26 km from tank-turnoff to glenroy

Report the damage. You can measure in km from either end, or from any other mark if you say which way. Add `days` if you have an estimate for the repair.

    > closed 10 to 11 from tank-turnoff
    changed 10 to 11 from tank-turnoff (15 to 16 from glenroy): open -> closed, 1 day
    now 10 to 11 from tank-turnoff (15 to 16 from glenroy): closed, 1 day
    access emu-plains: all vehicles -> stranded
    access glenroy: all vehicles -> stranded
    OK saved for tank
    > closed 0 to 2 from gidgee-creek toward glenroy days 4
    changed 20 to 22 from tank-turnoff (4 to 6 from glenroy): open -> closed, 4 days
    now 20 to 22 from tank-turnoff (4 to 6 from glenroy): closed, 4 days
    OK saved for tank

Ask what to repair, book the best repair for a grader, and see who it will reconnect.

    > next
    repair 1: 1 property in 1 day, 1 a day
      fix tank 10 to 11 from tank-turnoff (15 to 16 from glenroy)
      reconnects emu-plains: all vehicles
    repair 2: 2 properties in 5 days, 0.4 a day
      fix tank 10 to 11 from tank-turnoff (15 to 16 from glenroy)
      fix tank 20 to 22 from tank-turnoff (4 to 6 from glenroy)
      reconnects emu-plains: all vehicles
      reconnects glenroy: all vehicles
    OK 2 of 7 properties stranded
    > take repair 1 for ann
    job 1 for ann: 1 day left, due in 1 day
      fix tank 10 to 11 from tank-turnoff (15 to 16 from glenroy)
    OK booked job 1
    > jobs
    job 1 for ann: 1 day left, due in 1 day
      fix tank 10 to 11 from tank-turnoff (15 to 16 from glenroy)
    due emu-plains: all vehicles in 1 day
    OK 2 of 7 properties stranded, 1 due

When the work is done, report the stretch as repaired. If you open too much by mistake, as Ann does here, send `undo` before you report anything else or hang up.

    > repaired all
    changed 10 to 11 from tank-turnoff (15 to 16 from glenroy): closed, 1 day -> open
    changed 20 to 22 from tank-turnoff (4 to 6 from glenroy): closed, 4 days -> open
    job 1 for ann: done
    access emu-plains: stranded -> all vehicles
    access glenroy: stranded -> all vehicles
    OK saved for tank
    > undo
    changed 10 to 11 from tank-turnoff (15 to 16 from glenroy): open -> closed, 1 day
    changed 20 to 22 from tank-turnoff (4 to 6 from glenroy): open -> closed, 4 days
    now 10 to 11 from tank-turnoff (15 to 16 from glenroy): closed, 1 day
    now 20 to 22 from tank-turnoff (4 to 6 from glenroy): closed, 4 days
    access emu-plains: all vehicles -> stranded
    access glenroy: all vehicles -> stranded
    OK undone for tank
    > repaired 10 to 11 from tank-turnoff
    changed 10 to 11 from tank-turnoff (15 to 16 from glenroy): closed, 1 day -> open
    access emu-plains: stranded -> all vehicles
    OK saved for tank
    > quit
    OK Hooroo.

## Things to watch for
- **A slow job hides a quicker repair for the same properties.** `next` leaves out the properties that jobs will reconnect, however late. To see the quicker repair, drop the job and send `next` again.
- **`undo` can close a stretch that someone else has really repaired.** Their `repaired` got `OK no change`, since your mistake had already opened the stretch. They aren't told of your `undo`, and the repair has to be reported again.
- **After an `undo` gets `ERR full`, making room with a report on that call forfeits it,** even though the refusal suggests a report. Make room from another call, and then send `undo` again.
- **Confirmed reports can be lost if the data is disturbed.** That can happen if a data file is cut short after a crash, or if the data folder is swapped while the desk runs.
- **Where roads form a loop, `next` can miss a much quicker repair,** because it doesn't try every route.

## Reference
This covers everyday use, and NOTES.md has the fine points.

### Commands
A reply's last line begins with `OK`, or with `ERR` and a code.

| Command | What it does |
|-|-|
| `roads` | Lists the roads, each with its condition for a trip from end to end |
| `road NAME` | Selects a road, and shows its marks and stretches |
| `CONDITION KM to KM from MARK [toward MARK] [days N]` | Reports a stretch. `toward` is needed unless the mark is an end, and a negative distance is behind the mark |
| `CONDITION all [days N]` | Reports the whole road |
| `set CONDITION …` | Makes either kind of report, and replaces the condition and the work on record |
| `undo` | Takes back this call's latest saved report, if that was `open` or `repaired` |
| `access` | Lists the vehicles that can get from each property to town |
| `next [light\|hauler]` | Ranks the best ten repairs for the properties that no vehicle can reach, or that this one can't. It takes booked metres as open |
| `take repair N for NAME` | Books a repair from this call's latest `next` list, for the grader NAME |
| `take KM to KM from MARK [toward MARK] for NAME`, `take all for NAME` | Books the damaged metres in a stretch of the selected road, or in all of it |
| `drop N` | Frees what's left of job N, whoever has it |
| `jobs [light\|hauler]` | Lists the jobs, and when they'll reconnect each property that the same form of `next` counts as stranded |
| `help`, `quit` | Lists the commands, or hangs up |

A line that doesn't begin with a command gets `ERR not-a-command`, and the desk hangs up. If the call has a report to undo, it stays open with no road selected.

### Reports
| Condition | Who gets through | Repaired in a day, if there's no estimate |
|-|-|-|
| `open`, or `repaired` | Everyone | |
| `light-only` | Light trucks | 4 km |
| `hauler-only` | Cattle haulers | 2 km |
| `closed` | Nobody | 1 km |

A *plain* damage report, which is one without `set`, adds to what's on record. So a closure stays closed, and is read back as `kept`. Where light-only meets hauler-only, the road is closed. To record a partial repair, a falling creek or a correction, put `set` before the report.

An estimate in `days` is from 0.01 to 365, and is shared evenly along the stretch. A plain report can lower an estimate only if it has `days` and lies wholly within one stretch, as `road` lists them.

### Undo
`undo` brings back the damage that the report's stretch had just before, but not its bookings. It adds that to any damage that others have reported since, and each metre gets the greater of the two amounts of work. It goes back one report only and a new call has none, so otherwise it gets `ERR no-undo`.

### Jobs
Each `take` makes one job, and jobs are numbered from 1. A metre stays in its job until it's reported open or the job is dropped. Graders work at the same time, and each does its own jobs in order of number, so a job is due after its own work and that of the grader's earlier jobs. A repair that depends on booked work ends with `also needs jobs due in …`.

| Refusal | Why |
|-|-|
| `unknown-repair` | This call's latest `next` list has no such repair |
| `stale` | A report, `undo`, `take` or `drop` has changed something since that list, so send `next` again |
| `no-damage` | The stretch is all open |
| `taken` | Some of the stretch is booked, even if it's to the same grader |
| `unknown-job` | There's no such job, or it's done or dropped |
| `full` | `jobs` would have over 10,000 `fix` lines. A report that opens the middle of one can get this too, and so can a report or `undo` that would make over 10,000 stretches |

### The map
See example.map. `road NAME` begins a road, and each `KM KIND NAME` below it is a mark, in order from km 0 to the far end. The kinds are `town` (there's one), `place`, `property` (its gate) and `creek`. Roads meet wherever they share a mark that isn't a creek. A name is 1 to 40 letters, digits and hyphens, and `#` begins a comment.

The desk reads the map when it starts. You may add marks and change undamaged roads, but a damaged road has to keep its name, ends and length, and the marks that it had at its latest saved report or `undo`. To correct such a road, report it open under the old map, and report its damage again under the new one. In data from before the desk kept marks, a road's marks are protected only once another report or `undo` is saved there.

### Exit codes
| Code | Why the desk stopped |
|-|-|
| 0 | It was asked to stop, by Ctrl-C or SIGTERM |
| 1 | Something else failed, such as a port that's in use or a map file that's missing |
| 2 | An option or the map is wrong, or the map no longer fits a damaged road, which the message names |
| 3 | Another desk is using the data folder |
| 4 | The data is damaged |

Stet's runtime also exits with 101 after a panic, 102 if memory runs out, and 143 if a stop interrupts a write.

## What's proved
The proofs cover the desk's rules for changing the record and working out its answers. They take the store's word that it keeps what it's given, and they don't rule out a crash.

- **Roads.** Every metre has exactly one condition. Two distances from any mark give exactly the stretch that a trip meter would, or are refused if they fit none.
- **Reports.** A report changes only the stretch that was measured. `open`, `repaired` and `set` give it their condition, and after any other report, a class gets through exactly if it did before and the report lets it.
- **Work.** A plain damage report lowers no metre's work, unless it has `days` and lies within one stretch. Each metre gets at least its share of any `days`, unless it's `kept`.
- **Undo.** Straight after its report, `undo` puts every metre's condition and work back. Later, each metre of the stretch stops just the classes that it did then or does now, and gets at least the work of each. No other metre changes, and nor does any booking.
- **Access.** A class has access exactly when it can drive every metre of some trip from town.
- **Repairs.** `next` never offers a booked metre. With booked metres taken as open, a listed repair reconnects exactly the properties that it names, for the vehicles that it says. None is listed above one with more properties per day.
- **Jobs.** A `take` books exactly the damaged metres that were measured, or the chosen repair's, under a new number. A metre leaves its job exactly when it's reported open or the job is dropped. Booking and dropping change no road.
- **Due days.** Given each job's due day, a property's day is the first that reconnects it, for exactly the vehicles shown. The day in an `also needs` line is likewise the first that's enough.
- **Saving.** A change gets its `OK` only once the store has taken it, and a refused one changes nothing. No report or `undo` takes the desk past 10,000 stretches, and a well-measured report is accepted unless the desk is all but full or the store fails.
- **Marks.** A saved report or `undo` records its damaged road's marks. The check at startup finds a fault exactly if a damaged road has lost one of them, or its name, ends or length.
- **Mistyping.** A line that's read as no command leaves no road selected, and ends the call exactly if there's nothing to undo.

No metre is in two jobs, because each new job is checked for overlaps as it's booked.

## What's only tested
- **The steps around the proved rules.** These read the map and each line, run the right rule with the latest record and the class that was asked for, remember a call's latest report and list, list every property, word the replies, hang up and exit.
- **Conditions and amounts of work.** The table of conditions, the exact work that a report saves, and the days of each repair and job are compared with a plain model on small random shires.
- **The choice of repairs.** Tests check that repairs are found, and that each needs all of its stretches. On a map with no loop, they check that the first ranks as high as the best possible, and that none could be done in fewer days.
- **Failures and races.** A confirmed change survives a simulated crash, power cut or bad disk, and callers who act at once are taken in turn.
- **Limits and refusals.** Tests cover the limit on `fix` lines, and when a `take`, a `drop` or a later `undo` is refused. test/largest.py runs the built desk at its limits.
