// Which metres are in which job, through takes, reports and drops.
import server/scenarios { power_loss, start }
import ../main { damage_on, flood_the_shire, lines_with, send, send_on, with_server }

with scenarios

// ## Taking a stretch

test "`take` books just the damage in a stretch, and joins damage that touches" {
  with_server(() => {
    flood_the_shire()
    _ = send_on("stock-route", "light-only 12 to 16 from mulga")
    (damage, access) = (damage_on("ann", "stock-route"), send("ann", "access"))
    expect send("ann", "take -21 to 40 from sandy-creek toward mulga for Ann") == """
      job 1 for ann: 7 days left, due in 7 days
        fix stock-route 10 to 16 from mulga (94 to 100 from four-ways)
        fix stock-route 60 to 61 from mulga (49 to 50 from four-ways)
      OK booked job 1
      """
    expect damage_on("ann", "stock-route") == damage and send("ann", "access") == access
  })
}

test "a refused `take` is told why, uses no job number, and leaves the call open" {
  with_server(() => {
    expect send("bob", "take all for bob").starts_with("ERR no-road ")
    flood_the_shire()
    _ = send("ann", "next")
    _ = send_on("river", "take 32 to 33 from mulga for ann")
    for (line, code) in [
      ("take", "usage"),
      ("take all", "usage"),
      ("take all for", "usage"),
      ("take for bob", "usage"),
      ("take all for bob smith", "usage"),
      ("take all days 2 for bob", "usage"),
      ("take repair 1", "usage"),
      ("take repair one for bob", "usage"),
      ("take all for b*b", "bad-name"),
      ("take repair 1 for b*b", "bad-name"),
      ("take repair 0 for bob", "unknown-repair"),
      ("take 1 to two from mulga for bob", "bad-distance"),
      ("take 1 to 2 from gidgee-creek for bob", "unknown-mark"),
      ("take 1 to 2 from sandy-creek for bob", "which-way"),
      ("take 31 to 31 from mulga for bob", "no-length"),
      ("take 31 to 80.001 from mulga for bob", "off-road"),
      ("take 33 to 40 from mulga for bob", "no-damage"),
      ("take 46 to 47.25 from four-ways for bob", "taken"),
      ("take 31 to 32.001 from mulga for bob", "taken"),
      ("take all for ann", "taken"),
    ] {
      expect send("ann", line).starts_with("ERR {code} ")
    }

    expect send("ann", "take 31 to 32 from mulga for bob").ends_with("OK booked job 2")
  })
}

// ## Taking a listed repair

test "`take repair` books from this call's latest list, and only once" {
  with_server(() => {
    flood_the_shire()
    for caller in ["ann", "bob"] {
      expect send(caller, "next").starts_with("repair 1: 3 properties in 5 days, 0.6 a day\n")
    }

    expect send("ann", "take repair 1 for Ann") == """
      job 1 for ann: 5 days left, due in 5 days
        fix river 31 to 33 from mulga (47 to 49 from four-ways)
        fix boundary 20 to 21 from four-ways (14 to 15 from kurrajong)
      OK booked job 1
      """
    expect send("ann", "take repair 2 for ann").starts_with("ERR stale ")
    expect send("bob", "take repair 1 for bob").starts_with("ERR stale ")
    expect send("bob", "take repair 9 for bob").starts_with("ERR unknown-repair ")
    expect send("cat", "take repair 1 for bob").starts_with("ERR unknown-repair ")
    expect send("cat", "access").ends_with("OK 6 of 7 properties stranded")
    expect send("bob", "next") == """
      repair 1: 2 properties in 4 days, 0.5 a day
        fix tank 10 to 14 from tank-turnoff (12 to 16 from glenroy)
        reconnects emu-plains: all vehicles
        reconnects glenroy: all vehicles
        also needs jobs due in 5 days
      repair 2: 1 property in 5 days, 0.2 a day
        fix stock-route 10 to 12 from mulga (98 to 100 from four-ways)
        reconnects dingo-downs: all vehicles
      OK 6 of 7 properties stranded, 3 due
      """
    expect send("bob", "take repair 2 for bob").contains("\n  fix stock-route 10 to 12 ")
  })
}

test "`take repair` books from the latest list, whichever class that was for" {
  with_server(() => {
    _ = send_on("tank", "light-only 0 to 4 from tank-turnoff")
    _ = send("ann", "closed 14 to 17 from tank-turnoff")
    expect send("ann", "next").lines()[1]
      == "  fix tank 14 to 17 from tank-turnoff (9 to 12 from glenroy)"
    _ = send("ann", "next hauler")
    expect send("ann", "take repair 1 for ann") == """
      job 1 for ann: 1 day left, due in 1 day
        fix tank 0 to 4 from tank-turnoff (22 to 26 from glenroy)
      OK booked job 1
      """

    (jobs, hauler_jobs) = (send("ann", "jobs"), send("ann", "jobs hauler"))
    expect lines_with("due ", jobs) == [] and jobs.ends_with("\nOK 1 of 7 properties stranded")
    expect hauler_jobs.ends_with("""
      due emu-plains: all vehicles in 1 day
      OK 2 of 7 properties cut off to haulers, 1 due
      """)
  })
}

test "a list goes stale with any change, even one that's undone, and with nothing else" {
  with_server(() => {
    flood_the_shire()
    _ = send_on("stock-route", "take 60 to 61 from mulga for ann")
    (lines, answer): (List<Text>, Str) = each(
      (["closed 60 to 90 from mulga", "open 0 to 1 from mulga", "drop 2"], "job 2 for bob"),
      (["take all for ann", "closed 0 to 999 from mulga", "next", "jobs"], "job 2 for bob"),
      (["closed 0 to 1 from mulga", "open 0 to 1 from mulga"], "ERR stale"),
      (["closed 89 to 90 from mulga days 2"], "ERR stale"),
      (["take 61 to 62 from mulga for ann", "drop 2"], "ERR stale"),
      (["drop 1"], "ERR stale"),
    )
    for line in ["next", "next ann", "jobs"] { _ = send("bob", line) }
    for line in lines { _ = send("ann", line) }
    expect send("bob", "take repair 1 for bob").starts_with(answer)
  })
}

// ## Leaving a job

test "a metre leaves its job when it's reported open, and later damage there is unbooked" {
  with_server(() => {
    _ = send_on("tank", "closed 1 to 7 from tank-turnoff")
    _ = send("ann", "take 4 to 7 from tank-turnoff for bob")
    _ = send("ann", "take 1 to 4 from tank-turnoff for ann")
    expect send("ann", "repaired 0 to 5 from tank-turnoff") == """
      changed 1 to 5 from tank-turnoff (21 to 25 from glenroy): closed, 4 days -> open
      now 5 to 7 from tank-turnoff (19 to 21 from glenroy): closed, 2 days
      job 1 for bob: 2 days left
      job 2 for ann: done
      OK saved for tank
      """
    expect lines_with("job ", send("ann", "closed 0 to 5 from tank-turnoff")) == []
    expect send("ann", "take 0 to 5 from tank-turnoff for ann")
      .starts_with("job 3 for ann: 5 days left, due in 5 days\n")
  })
}

test "any other report leaves the booking, and names the job only if it changed its metres" {
  with_server(() => {
    _ = send_on("tank", "closed 1 to 3 from tank-turnoff")
    _ = send("ann", "take all for bob")
    expect lines_with("job ", send("ann", "hauler-only all")) == []
    expect lines_with("job ", send("ann", "closed 1 to 2 from tank-turnoff days 3"))
      == ["job 1 for bob: 4 days left"]
    expect send("ann", "set hauler-only 1 to 3 from tank-turnoff days 4").ends_with("""
      job 1 for bob: 4 days left
      access emu-plains: stranded -> haulers only
      access glenroy: stranded -> haulers only
      OK saved for tank
      """)
    expect send("ann", "take 1 to 2 from tank-turnoff for cat").starts_with("ERR taken ")
  })
}

test "anyone may drop a job, which frees its metres but not its number, also after a restart" {
  with_server(() => {
    _ = send_on("tank", "closed 1 to 4 from tank-turnoff")
    _ = send("ann", "take 1 to 2 from tank-turnoff for ann")
    _ = send("ann", "take 2 to 4 from tank-turnoff for ann")
    for line in ["drop", "drop one", "drop -1", "drop +1", "drop 1.0", "drop 1 2"] {
      expect send("bob", line) == "ERR usage Send: drop N"
    }

    damage = damage_on("bob", "tank")
    expect send("bob", "drop 2") == "OK dropped job 2"
    for number in ["0", "2", "3", "18446744073709551617"] {
      expect send("bob", "drop {number}").starts_with("ERR unknown-job ")
    }

    power_loss()
    start([])
    expect damage_on("cat", "tank") == damage
    expect send("cat", "take all for ann").starts_with("ERR taken ")
    expect send("cat", "take 2 to 9 from tank-turnoff for ann")
      .starts_with("job 3 for ann: 2 days left, due in 3 days\n")
  })
}
