// Which repairs `next` lists, and in what order. due_days.tests has `next` with jobs.
import server/scenarios
import ../main { lines_with, report_each, send, with_map, with_server }

with scenarios

// ## Ranking

test "repairs are ranked by properties per day, for any vehicle or for one class" {
  with_server(() => {
    expect send("bob", "next") == "OK 0 of 7 properties stranded"
    for line in [
      "road boundary",
      "closed 2 to 3 from four-ways days 1",
      "closed 14 to 16 from four-ways days 1",
      "road tank",
      "light-only 0 to 4 from tank-turnoff",
      "closed -0.1 to 0.1 from gidgee-creek toward glenroy days 3",
    ] {
      expect send("ann", line).contains("\nOK ")
    }

    expect send("bob", "next") == """
      repair 1: 2 properties in 2 days, 1 a day
        fix boundary 2 to 3 from four-ways (32 to 33 from kurrajong)
        fix boundary 14 to 16 from four-ways (19 to 21 from kurrajong)
        reconnects ironbark: all vehicles
        reconnects kurrajong: all vehicles
      repair 2: 1 property in 3 days, 0.333 a day
        fix tank 19.9 to 20.1 from tank-turnoff (5.9 to 6.1 from glenroy)
        reconnects glenroy: light trucks only
      OK 3 of 7 properties stranded
      """
    expect send("bob", "next hauler").ends_with("""
      repair 2: 1 property in 1 day, 1 a day
        fix tank 0 to 4 from tank-turnoff (22 to 26 from glenroy)
        reconnects emu-plains: all vehicles
      repair 3: 2 properties in 4 days, 0.5 a day
        fix tank 0 to 4 from tank-turnoff (22 to 26 from glenroy)
        fix tank 19.9 to 20.1 from tank-turnoff (5.9 to 6.1 from glenroy)
        reconnects emu-plains: all vehicles
        reconnects glenroy: all vehicles
      OK 4 of 7 properties cut off to haulers
      """)
    expect send("bob", "next light").ends_with("OK 3 of 7 properties cut off to light trucks")
    expect send("bob", "next camel") == "ERR usage Send: next [light|hauler]"
  })
}

// Makes the reports, and returns the ranking.
fn next_after(reports: [(Str, Str)]) -> Text {
  report_each(reports)
  send("ann", "next")
}

test "properties on each side of a long closure are reconnected from their own sides" {
  with_server(() => {
    ranking = next_after([
      ("stock-route", "closed 1 to 2 from mulga"),
      ("stock-route", "closed 60 to 110 from mulga"),
      ("river", "closed 70 to 71 from mulga"),
    ])
    expect lines_with("repair", ranking) == [
      "repair 1: 2 properties in 1 day, 2 a day",
      "repair 2: 3 properties in 2 days, 1.5 a day",
      "repair 3: 1 property in 1 day, 1 a day",
    ]
  })
}

// ## Choosing routes and classes

// Two long roads run out from a fork, and a short lane joins their far ends.
const fork_map = """
  road main
  0 town mulga
  5 place fork
  road left
  0 place fork
  20 property bindara
  road right
  0 place fork
  20.5 property glenroy
  road lane
  0 property bindara
  1 property glenroy
  """

test "neighbours on a cut-off loop share one way in" {
  with_map(fork_map, () => {
    expect next_after(["main", "left", "right", "lane"].map(road => (road, "closed all"))) == """
      repair 1: 2 properties in 26 days, 0.077 a day
        fix main 0 to 5 from mulga (0 to 5 from fork)
        fix left 0 to 20 from fork (0 to 20 from bindara)
        fix lane 0 to 1 from bindara (0 to 1 from glenroy)
        reconnects bindara: all vehicles
        reconnects glenroy: all vehicles
      OK 2 of 2 properties stranded
      """
  })
}

test "a side road that one class can already drive isn't repaired for the other" {
  with_map(fork_map, () => {
    expect next_after([
      ("main", "closed all days 20"),
      ("left", "light-only all"),
      ("right", "hauler-only all"),
      ("lane", "closed all days 30"),
    ]) == """
      repair 1: 2 properties in 20 days, 0.1 a day
        fix main 0 to 5 from mulga (0 to 5 from fork)
        reconnects bindara: light trucks only
        reconnects glenroy: haulers only
      OK 2 of 2 properties stranded
      """
  })
}

const two_lanes_map = """
  road main
  0 town mulga
  5 place fork
  9 property bindara
  road side
  0 place fork
  4 property glenroy
  """

test "a ford isn't repaired to reconnect properties that haulers would reach through it" {
  with_map(two_lanes_map, () => {
    expect next_after([
      ("main", "hauler-only 0 to 5 from mulga days 20"),
      ("main", "closed 5 to 9 from mulga"),
      ("side", "closed all days 5"),
    ])
      .contains("""
        : 2 properties in 9 days, 0.222 a day
          fix main 5 to 9 from mulga (0 to 4 from bindara)
          fix side 0 to 4 from fork (0 to 4 from glenroy)
          reconnects bindara: haulers only
          reconnects glenroy: haulers only
        """)
  })
}

test "each side road is repaired for the class that needs less work on it" {
  with_map(two_lanes_map, () => {
    expect next_after([
      ("main", "closed 0 to 5 from mulga days 20"),
      ("main", "light-only 5 to 8 from mulga days 9"),
      ("main", "closed 8 to 9 from mulga"),
      ("side", "hauler-only 0 to 3 from fork days 9"),
      ("side", "closed 3 to 4 from fork"),
    ]) == """
      repair 1: 2 properties in 22 days, 0.091 a day
        fix main 0 to 5 from mulga (4 to 9 from bindara)
        fix main 8 to 9 from mulga (0 to 1 from bindara)
        fix side 3 to 4 from fork (0 to 1 from glenroy)
        reconnects bindara: light trucks only
        reconnects glenroy: haulers only
      OK 2 of 2 properties stranded
      """
  })
}

const side_road_map = """
  road main
  0 town town
  10 place fork
  20 property glen
  road side
  0 place fork
  10 property hill
  20 property far
  """

const side_road_damage: [(Str, Str)] = [
  ("main", "light-only 1 to 2 from town days 1"),
  ("main", "hauler-only 14 to 15 from town days 40"),
  ("main", "closed 16 to 17 from town days 5"),
  ("side", "closed 4 to 5 from fork days 1"),
  ("side", "closed 14 to 15 from fork days 300"),
]

test "a ford isn't repaired if it's quicker to let haulers through soft ground nearer town" {
  with_map(side_road_map, () => {
    ranking = next_after(side_road_damage)
    expect ranking.starts_with("""
      repair 1: 1 property in 1 day, 1 a day
        fix side 4 to 5 from fork (15 to 16 from far)
        reconnects hill: light trucks only
      repair 2: 1 property in 6 days, 0.167 a day
        fix main 1 to 2 from town (18 to 19 from glen)
        fix main 16 to 17 from town (3 to 4 from glen)
        reconnects glen: haulers only
      """)
    expect not ranking.contains(" 45 days")
    expect send("ann", "next light").contains(": 1 property in 45 days, ")
  })
}

// ## Leaving out needless stretches

// Beyond alpha, haulers can get to bravo, and light trucks can get round to charlie.
const back_road_map = """
  road main
  0 town mulga
  10 property alpha
  20 property bravo
  30 property charlie
  road back
  0 property alpha
  10 property charlie
  """

const back_road_damage: [(Str, Str)] = [
  ("main", "closed 1 to 2 from mulga days 2"),
  ("main", "hauler-only 11 to 12 from mulga days 8"),
  ("main", "closed 21 to 22 from mulga days 1"),
  ("back", "light-only 1 to 2 from alpha days 7"),
]

test "a closure isn't repaired if the other class can come round from behind it" {
  with_map(back_road_map, () => {
    expect next_after(back_road_damage) == """
      repair 1: 3 properties in 2 days, 1.5 a day
        fix main 1 to 2 from mulga (28 to 29 from charlie)
        reconnects alpha: all vehicles
        reconnects bravo: haulers only
        reconnects charlie: light trucks only
      OK 3 of 3 properties stranded
      """
  })
}

test "a repair is ranked without its needless fix, among any number of other repairs or ways in" {
  lanes = List.filled_by(12, i => "lane-{i}")
  (is_way_in, days) = each((false, "0.8"), (true, "9"))
  map = lanes.map(lane => {
    "\nroad {lane}\n0 town mulga\n1 property {if is_way_in { "alpha" } else { lane }}"
  })

  with_map(back_road_map + map.join(""), () => {
    report = "closed all days {days}"
    report_each(lanes.map(lane => (lane[..], report[..])))
    expect next_after(back_road_damage).starts_with("repair 1: 3 properties in 2 days, ")
  })
}

test "properties that can be reached from either side are reconnected from just one" {
  with_server(() => {
    ranking = next_after([
      ("river", "closed 16 to 17 from mulga days 5"),
      ("river", "light-only 17 to 18 from mulga days 7"),
      ("river", "closed 60 to 61 from mulga days 5"),
      ("stock-route", "closed 14 to 15 from mulga days 2"),
      ("stock-route", "hauler-only 106 to 107 from mulga days 9"),
      ("tank", "closed 24 to 25 from tank-turnoff days 6"),
    ])
    expect ranking.starts_with("repair 1: 4 properties in 2 days, 2 a day\n")
    fixes = ["fix river 16 to ", "fix river 60 to 61 ", "fix stock-route 14 to 15 "]
    for repair in ranking.split_text("repair ") {
      expect not fixes.all(fix => repair.contains(fix))
    }

    expect ranking.contains(": 6 properties in 7 days, ")
  })
}
