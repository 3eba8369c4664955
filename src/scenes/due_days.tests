// When jobs and properties are due, and what `next` lists once there are jobs.
import server/scenarios { send_sigterm, start }
import ../main { flood_the_shire, lines_with, send, send_on, with_map, with_server }

with scenarios

// ## Due days

test "a job is due after its own grader's earlier jobs, whose work is summed and then rounded" {
  with_server(() => {
    _ = send_on("tank", "closed all")
    for (line, heading) in [
      ("0 to 0.014 from glenroy for ann", "job 1 for ann: 0.01 days left, due in 0.01 days"),
      ("0.014 to 1.014 from glenroy for bob", "job 2 for bob: 1 day left, due in 1 day"),
      ("2 to 2.014 from glenroy for ann", "job 3 for ann: 0.01 days left, due in 0.03 days"),
    ] {
      expect send("ann", "take {line}").lines()[0] == heading
    }
  })
}

const two_ways_map = """
  road north
    0  town     mulga
    10 property alpha
  road south
    0  town     mulga
    12 property alpha
    20 property bravo
  """

// Haulers will get to alpha by the north road before anything does by the south.
fn book_both_ways() {
  _ = send_on("south", "closed 1 to 2 from mulga days 6")
  _ = send("ann", "light-only 13 to 14 from mulga")
  _ = send("ann", "take 0 to 12 from mulga for ann")
  _ = send_on("north", "closed 1 to 2 from mulga days 2")
  _ = send("ann", "hauler-only 3 to 4 from mulga")
  _ = send("ann", "take 1 to 2 from mulga for bob")
}

test "a property is due on the first day that's enough, for the vehicles that get through by then" {
  with_map(two_ways_map, () => {
    expect send("ann", "jobs") == "OK 0 of 2 properties stranded"
    expect send("ann", "jobs ann") == "ERR usage Send: jobs [light|hauler]"
    book_both_ways()
    expect send("ann", "jobs") == """
      job 1 for ann: 6 days left, due in 6 days
        fix south 1 to 2 from mulga (18 to 19 from bravo)
      job 2 for bob: 2 days left, due in 2 days
        fix north 1 to 2 from mulga (8 to 9 from alpha)
      due alpha: haulers only in 2 days
      due bravo: light trucks only in 6 days
      OK 2 of 2 properties stranded, 2 due
      """
    expect send("ann", "jobs light").ends_with("""
      due alpha: all vehicles in 6 days
      due bravo: light trucks only in 6 days
      OK 2 of 2 properties cut off to light trucks, 2 due
      """)
  })
}

test "jobs that show the same due day count together, though one has a little more work" {
  with_map(two_ways_map, () => {
    _ = send_on("north", "light-only 3 to 4 from mulga")
    _ = send("ann", "closed 1 to 1.996 from mulga")
    _ = send("ann", "take 0 to 2 from mulga for ann")
    _ = send_on("south", "closed 1 to 2.004 from mulga")
    _ = send("ann", "take all for bob")
    expect lines_with("due alpha", send("ann", "jobs")) == ["due alpha: all vehicles in 1 day"]
  })
}

test "a job counts only once it's all done, and a metre that's in no job keeps a gate shut" {
  with_map(two_ways_map, () => {
    _ = send_on("north", "closed all")
    _ = send_on("south", "closed 11 to 15 from mulga")
    _ = send("ann", "take 0 to 14.999 from mulga for ann")
    expect lines_with("due ", send("ann", "jobs")) == ["due alpha: all vehicles in 4 days"]
  })
}

// The first three jobs of the flooded shire, which will reconnect everyone.
fn book_three_jobs() {
  flood_the_shire()
  _ = send("ann", "next")
  _ = send("ann", "take repair 1 for ann")
  _ = send_on("tank", "take 2 to 12 from gidgee-creek toward tank-turnoff for bob")
  _ = send_on("stock-route", "take 0 to 55 from mulga for ann")
}

test "`jobs` lists each job and each property's day, and a refusal changes none of it" {
  with_server(() => {
    book_three_jobs()
    expect send("ann", "take all for ann").starts_with("ERR taken ")
    expect send_on("river", "take 46 to 47.25 from four-ways for bob").starts_with("ERR taken ")
    expect send("ann", "jobs") == """
      job 1 for ann: 5 days left, due in 5 days
        fix river 31 to 33 from mulga (47 to 49 from four-ways)
        fix boundary 20 to 21 from four-ways (14 to 15 from kurrajong)
      job 2 for bob: 4 days left, due in 4 days
        fix tank 10 to 14 from tank-turnoff (12 to 16 from glenroy)
      job 3 for ann: 5 days left, due in 10 days
        fix stock-route 10 to 12 from mulga (98 to 100 from four-ways)
      due coolibah: all vehicles in 5 days
      due dingo-downs: all vehicles in 10 days
      due emu-plains: all vehicles in 5 days
      due glenroy: all vehicles in 5 days
      due ironbark: all vehicles in 5 days
      due kurrajong: all vehicles in 5 days
      OK 6 of 7 properties stranded, 6 due
      """
    expect send("ann", "next") == "OK 6 of 7 properties stranded, 6 due"
  })
}

test "due days follow the reports, until each job is done or dropped" {
  with_server(() => {
    book_three_jobs()
    expect send_on("river", "repaired 31 to 32 from mulga") == """
      changed 31 to 32 from mulga (48 to 49 from four-ways): closed, 2 days -> open
      now 32 to 33 from mulga (47 to 48 from four-ways): closed, 2 days
      job 1 for ann: 3 days left
      OK saved for river
      """
    expect lines_with("job ", send("ann", "closed 31 to 32 from mulga")) == []
    expect lines_with("due ", send("ann", "jobs")) == ["due dingo-downs: all vehicles in 8 days"]
    list = send("ann", "next")
    expect lines_with("repair ", list) == ["repair 1: 5 properties in 1 day, 5 a day"]
    expect lines_with("  fix ", list)
      == ["  fix river 31 to 32 from mulga (48 to 49 from four-ways)"]
    expect list.ends_with("\n  also needs jobs due in 4 days\nOK 6 of 7 properties stranded, 1 due")

    _ = send("ann", "repaired 31 to 32 from mulga")
    expect send("ann", "set light-only 32 to 33 from mulga").ends_with("""
      job 1 for ann: 1.25 days left
      access coolibah: stranded -> light trucks only
      access ironbark: stranded -> light trucks only
      OK saved for river
      """)
    expect send("ann", "jobs").ends_with("""
      (98 to 100 from four-ways)
      due dingo-downs: all vehicles in 6.25 days
      due emu-plains: all vehicles in 4 days
      due glenroy: all vehicles in 4 days
      due kurrajong: all vehicles in 1.25 days
      OK 4 of 7 properties stranded, 4 due
      """)
    expect send("ann", "jobs hauler").ends_with("""
      due coolibah: all vehicles in 1.25 days
      due dingo-downs: all vehicles in 6.25 days
      due emu-plains: all vehicles in 4 days
      due glenroy: all vehicles in 4 days
      due ironbark: all vehicles in 1.25 days
      due kurrajong: all vehicles in 1.25 days
      OK 6 of 7 properties cut off to haulers, 6 due
      """)

    expect lines_with("job ", send_on("tank", "repaired all")) == ["job 2 for bob: done"]
    expect send("ann", "drop 2").starts_with("ERR unknown-job ")
    expect send("ann", "drop 1") == "OK dropped job 1"
    send_sigterm()
    start([])
    expect send("bob", "jobs") == """
      job 3 for ann: 5 days left, due in 5 days
        fix stock-route 10 to 12 from mulga (98 to 100 from four-ways)
      due dingo-downs: all vehicles in 5 days
      OK 2 of 7 properties stranded, 1 due
      """
    _ = send("bob", "drop 3")
    send_sigterm()
    start([])
    expect send("cat", "jobs") == "OK 2 of 7 properties stranded"
    _ = send("cat", "road boundary")
    expect send("cat", "take all for bob").starts_with("job 4 for bob: 1 day left, due in 1 day\n")
  })
}

// ## `next` with jobs

test "`next` takes booked metres as open, and says when a repair also needs them" {
  with_map(two_ways_map, () => {
    book_both_ways()
    expect send("ann", "next") == "OK 2 of 2 properties stranded, 2 due"
    expect send("ann", "next hauler") == """
      repair 1: 1 property in 0.25 days, 4 a day
        fix south 13 to 14 from mulga (6 to 7 from bravo)
        reconnects bravo: all vehicles
        also needs jobs due in 2 days
      OK 2 of 2 properties cut off to haulers, 1 due
      """
  })
}

test "a repair is offered on each side of a booking, and never the booked metres" {
  with_map(two_ways_map, () => {
    _ = send_on("south", "closed 13 to 16 from mulga")
    _ = send("ann", "take 14 to 15 from mulga for ann")
    expect send("ann", "next") == """
      repair 1: 1 property in 2 days, 0.5 a day
        fix south 13 to 14 from mulga (6 to 7 from bravo)
        fix south 15 to 16 from mulga (4 to 5 from bravo)
        reconnects bravo: all vehicles
        also needs jobs due in 1 day
      OK 1 of 2 properties stranded
      """
  })
}

test "a slow job hides a quicker repair for the same properties, until it's dropped" {
  with_server(() => {
    _ = send_on("stock-route", "closed 60 to 90 from mulga")
    _ = send("ann", "take all for ann")
    _ = send_on("river", "closed 31 to 32 from mulga days 0.5")
    expect send("ann", "next") == "OK 5 of 7 properties stranded, 5 due"

    _ = send("ann", "drop 1")
    list = send("ann", "next")
    expect list.starts_with("repair 1: 5 properties in 0.5 days, 10 a day\n")
    expect lines_with("repair ", list).size == 1
    expect list.ends_with("\nOK 5 of 7 properties stranded")
  })
}
