// How reports and their `days` settle each metre's work.
import server/scenarios { send_sigterm, start }
import ../main { changes_from, damage_on, send, send_on, wash_out_river, with_server }

with scenarios

test "an estimate is shared out when its stretch is split, and a new one replaces it" {
  with_server(() => {
    _ = send("ann", "road tank")
    _ = send("ann", "closed 1 to 1.3 from tank-turnoff days 2")
    _ = send("ann", "repaired 1 to 1.1 from tank-turnoff")
    _ = send("ann", "light-only 2 to 4 from tank-turnoff")
    _ = send("ann", "hauler-only 4 to 6 from tank-turnoff")
    expect damage_on("ann", "tank") == [
      "1.1 to 1.3 from tank-turnoff (24.7 to 24.9 from glenroy): closed, 1.33 days",
      "2 to 4 from tank-turnoff (22 to 24 from glenroy): light-only, 0.5 days",
      "4 to 6 from tank-turnoff (20 to 22 from glenroy): hauler-only, 1 day",
    ]
    expect send("ann", "closed 1.1 to 1.3 from tank-turnoff days 3")
      .contains(": closed, 1.33 days -> closed, 3 days\n")
  })
}

test "reporting a closure again keeps its estimate" {
  with_server(() => {
    wash_out_river()
    _ = send("ann", "closed 30 to 33 from mulga")
    expect send("ann", "next").starts_with("repair 1: 5 properties in 22 days, ")
  })
}

test "a report with `days` lowers an estimate only from within its stretch, or with `set`" {
  with_server(() => {
    wash_out_river()
    wide_report = "closed 25 to 40 from mulga days 3"
    expect send("ann", wide_report) == """
      changed 25 to 31 from mulga (49 to 55 from four-ways): open -> closed, 1.2 days
      changed 32 to 40 from mulga (40 to 48 from four-ways): open -> closed, 1.6 days
      now 25 to 31 from mulga (49 to 55 from four-ways): closed, 1.2 days
      now 31 to 32 from mulga (48 to 49 from four-ways): closed, 20 days
      now 32 to 40 from mulga (40 to 48 from four-ways): closed, 1.6 days
      OK saved for river
      """
    expect send("ann", "next").starts_with("repair 1: 5 properties in 22.8 days, 0.219 a day\n")
    expect send("ann", wide_report).ends_with("OK no change to river")
    expect changes_from("closed 31 to 32 from mulga days 12")
      == "changed 31 to 32 from mulga (48 to 49 from four-ways): closed, 20 days -> closed, 12 days"

    _ = send("ann", "set {wide_report}")
    expect damage_on("ann", "river")
      == ["25 to 40 from mulga (40 to 55 from four-ways): closed, 3 days"]
  })
}

test "where light-only and hauler-only make a closure, it gets its share of a large estimate" {
  with_server(() => {
    _ = send_on("tank", "hauler-only 2 to 6 from tank-turnoff")
    expect send("ann", "light-only 2 to 8 from tank-turnoff days 60") == """
      changed 2 to 6 from tank-turnoff (20 to 24 from glenroy): hauler-only, 2 days -> closed, 40 days
      changed 6 to 8 from tank-turnoff (18 to 20 from glenroy): open -> light-only, 20 days
      now 2 to 6 from tank-turnoff (20 to 24 from glenroy): closed, 40 days
      now 6 to 8 from tank-turnoff (18 to 20 from glenroy): light-only, 20 days
      access emu-plains: haulers only -> stranded
      access glenroy: haulers only -> stranded
      OK saved for tank
      """
  })
}

test "plain reports settle each metre's work as they pile up, until `set` replaces them" {
  with_server(() => {
    wash_out_river()
    _ = send("ann", "light-only 25 to 40 from mulga")
    expect changes_from("closed 47 to 50 from four-ways") == """
      changed 30 to 31 from mulga (49 to 50 from four-ways): light-only, 0.25 days -> closed, 1 day
      changed 32 to 33 from mulga (47 to 48 from four-ways): light-only, 0.25 days -> closed, 1 day
      """
    expect send("ann", "next").starts_with("""
      repair 1: 5 properties in 22 days, 0.227 a day
        fix river 30 to 33 from mulga (47 to 50 from four-ways)
        reconnects coolibah: light trucks only
      """)
    expect changes_from("hauler-only 38 to 42 from mulga days 8") == """
      changed 38 to 40 from mulga (40 to 42 from four-ways): light-only, 0.5 days -> closed, 4 days
      changed 40 to 42 from mulga (38 to 40 from four-ways): open -> hauler-only, 4 days
      """
    expect changes_from("closed 31 to 32 from mulga days 0.5")
      == "changed 31 to 32 from mulga (48 to 49 from four-ways): closed, 20 days -> closed, 0.5 days"

    unchanged = send("ann", "light-only 31 to 32 from mulga days 3")
    expect unchanged.starts_with(
      "kept 31 to 32 from mulga (48 to 49 from four-ways): closed, 0.5 days\nnow "
    )
    expect unchanged.ends_with("OK no change to river")

    replaced = send("ann", "set light-only 25 to 42 from mulga").lines().map(line => copy line)
    expect replaced[..5].all(line => line.starts_with("changed "))
    expect replaced[5..].join("\n") == """
      now 25 to 42 from mulga (38 to 55 from four-ways): light-only, 4.25 days
      access coolibah: stranded -> light trucks only
      access emu-plains: stranded -> light trucks only
      access glenroy: stranded -> light trucks only
      access ironbark: stranded -> light trucks only
      access kurrajong: stranded -> light trucks only
      OK saved for river
      """
  })
}

test "a stretch that gets worse takes the usual pace, or its `days` if it ends up as reported" {
  with_server(() => {
    _ = send_on("tank", "light-only 2 to 8 from tank-turnoff days 0.6")
    expect changes_from("closed 2 to 4 from tank-turnoff")
      == "changed 2 to 4 from tank-turnoff (22 to 24 from glenroy): light-only, 0.2 days -> closed, 2 days"
    expect changes_from("closed 4 to 6 from tank-turnoff days 0.1")
      == "changed 4 to 6 from tank-turnoff (20 to 22 from glenroy): light-only, 0.2 days -> closed, 0.1 days"
    expect changes_from("hauler-only 6 to 8 from tank-turnoff days 0.1")
      == "changed 6 to 8 from tank-turnoff (18 to 20 from glenroy): light-only, 0.2 days -> closed, 2 days"
  })
}

test "a stretch that gets worse keeps its work if that's over the usual, also after a restart" {
  with_server(() => {
    _ = send("ann", "road tank")
    _ = send("ann", "light-only 0 to 2 from tank-turnoff days 6")
    expect changes_from("closed 1 to 3 from tank-turnoff") == """
      changed 1 to 2 from tank-turnoff (24 to 25 from glenroy): light-only, 3 days -> closed, 3 days
      changed 2 to 3 from tank-turnoff (23 to 24 from glenroy): open -> closed, 1 day
      """
    send_sigterm()
    start([])
    expect damage_on("bob", "tank") == [
      "0 to 1 from tank-turnoff (25 to 26 from glenroy): light-only, 3 days",
      "1 to 2 from tank-turnoff (24 to 25 from glenroy): closed, 3 days",
      "2 to 3 from tank-turnoff (23 to 24 from glenroy): closed, 1 day",
    ]
  })
}
