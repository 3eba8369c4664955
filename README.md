# Outback Road Reopening Desk

A TCP dialogue in which grader operators report damaged and repaired stretches of road. The desk reads back each change, works out who has access to town, and ranks the next repairs by properties reconnected per day of work.

    stet build
    tmp/main --listen 127.0.0.1:7070 --map example.map

Reports are saved in ./data, or in the folder that `--data` names. There's no sign-in, so listen only where the operators alone can connect.

## A call
Connect with any line-based client, such as telnet. The lines marked `>` are the operator's.

    OK Road desk here. Send `help` for the commands.
    > road tank
    place tank-turnoff at km 0
    property emu-plains at km 12
    creek gidgee-creek at km 20
    property glenroy at km 26
    0 to 26 from tank-turnoff (0 to 26 from glenroy): open
    OK tank, 26 km from tank-turnoff to glenroy
    > closed 10 to 14 from tank-turnoff
    changed 10 to 14 from tank-turnoff (12 to 16 from glenroy): open -> closed, 4 days
    now 10 to 14 from tank-turnoff (12 to 16 from glenroy): closed, 4 days
    access emu-plains: all vehicles -> stranded
    access glenroy: all vehicles -> stranded
    OK saved for tank
    > closed 4 to 7 from gidgee-creek toward tank-turnoff
    changed 14 to 16 from tank-turnoff (10 to 12 from glenroy): open -> closed, 2 days
    now 10 to 16 from tank-turnoff (10 to 16 from glenroy): closed, 6 days
    OK saved for tank
    > repaired 13 to 13.5 from glenroy
    changed 12.5 to 13 from tank-turnoff (13 to 13.5 from glenroy): closed, 0.5 days -> open
    now 10 to 12.5 from tank-turnoff (13.5 to 16 from glenroy): closed, 2.5 days
    now 13 to 16 from tank-turnoff (10 to 13 from glenroy): closed, 3 days
    OK saved for tank
    > next
    repair 1: 1 property in 2 days, 0.5 a day
      fix tank 10 to 12 from tank-turnoff (14 to 16 from glenroy)
      reconnects emu-plains: all vehicles
    repair 2: 2 properties in 5.5 days, 0.364 a day
      fix tank 10 to 12.5 from tank-turnoff (13.5 to 16 from glenroy)
      fix tank 13 to 16 from tank-turnoff (10 to 13 from glenroy)
      reconnects emu-plains: all vehicles
      reconnects glenroy: all vehicles
    OK 2 of 7 properties stranded
    > quit
    OK Hooroo.

| Command | What it does |
|-|-|
| `roads` | Lists the roads, each with its condition for a trip from end to end |
| `road NAME` | Selects a road, and shows its marks and stretches |
| `CONDITION KM to KM from MARK [toward MARK] [days N]` | Reports a stretch. `toward` is needed unless the mark is an end, and a negative distance is behind the mark |
| `CONDITION all [days N]` | Reports the whole road |
| `access` | Lists the vehicles that can get from each property to town |
| `next [light\|hauler]` | Ranks the best ten repairs for the properties that no vehicle can reach, or that this one can't |
| `help`, `quit` | Lists the commands, or hangs up |

A reply's last line begins with `OK`, or with `ERR` and a code. `days` is the operator's estimate for repairing the stretch, from 0.01 to 365.

| Condition | Who gets through | Repaired in a day, if there's no estimate |
|-|-|-|
| `open`, or `repaired` | Everyone | |
| `light-only` | Light trucks | 4 km |
| `hauler-only` | Cattle haulers | 2 km |
| `closed` | Nobody | 1 km |

For each spot where a vehicle from town is stopped, `next` weighs two repairs: the one that reconnects the most per day from there, and the one that reconnects everyone behind it. Either may take in several stretches and side roads. Each is judged against the roads as they are now, so ask again once one is done. The desk follows the route with the least work to each property, and plans a repair for one class at a time. So it can miss a better combination where cut-off roads form a loop, or where two side roads suit different classes.

## The map
See example.map. `road NAME` begins a road, and each `KM KIND NAME` below it is a mark, in order from km 0 to the far end. The kinds are `town` (there's one), `place`, `property` (its gate) and `creek`. Roads meet wherever they share a mark that isn't a creek. A name is 1 to 40 letters, digits and hyphens, and `#` begins a comment.

## What's proved
- Every metre of a road is in exactly one stretch, so it has exactly one condition.
- Recording a stretch changes each metre in it and no other, so repairing part of a closure never opens the rest.
- Two distances give exactly the stretch that a trip meter would, from any starting point and in either direction. Looking up the marks by name, and which way to go from an end, are only tested.
- A vehicle can pass between two points of a road exactly when every metre between them allows it. A class has access to a place exactly when it can travel every leg of some route from town. Cutting the map into those legs is only tested.
- No repair is ranked above one with more properties per day. Counting its properties and days is only tested.

## What's only tested
- On small random shires, against a plain model: the access list is right, and each listed repair reconnects just the properties that it names, in the days that it says. For one class, no set of stretches beats the first repair, provided that any loop passes through town.
- A report that was read back survives a crash, a power cut or a bad disk, a refused one changes nothing, and operators who report at once don't undo each other.
- Reading the map and the commands, the wording of replies, and the desk at its limits (test/largest.py).
