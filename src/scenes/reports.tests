// What a report does to a road's conditions, and how it's read back or refused.
import server/scenarios
import ../main { damage_on, send, wash_out_river, with_server }

with scenarios

test "reports from both ends and from a creek are joined, split and read back" {
  with_server(() => {
    for operator in ["ann", "bob"] { _ = send(operator, "road stock-route") }
    expect send("ann", "closed 30 to 38 from mulga") == """
      changed 30 to 38 from mulga (72 to 80 from four-ways): open -> closed, 8 days
      now 30 to 38 from mulga (72 to 80 from four-ways): closed, 8 days
      OK saved for stock-route
      """
    expect send("bob", "closed 68 to 75 from four-ways") == """
      changed 38 to 42 from mulga (68 to 72 from four-ways): open -> closed, 4 days
      now 30 to 42 from mulga (68 to 80 from four-ways): closed, 12 days
      OK saved for stock-route
      """
    expect send("ann", "repaired -0.5 to 4 from sandy-creek toward mulga") == """
      changed 36 to 40.5 from mulga (69.5 to 74 from four-ways): closed, 4.5 days -> open
      now 30 to 36 from mulga (74 to 80 from four-ways): closed, 6 days
      now 40.5 to 42 from mulga (68 to 69.5 from four-ways): closed, 1.5 days
      OK saved for stock-route
      """
    expect send("bob", "open 0 to 5 from mulga") == "OK no change to stock-route"
    expect send("bob", "open all").ends_with("OK saved for stock-route")
    expect damage_on("ann", "stock-route") == []
  })
}

test "`set` replaces a stretch's condition and work, and needs a condition after it" {
  with_server(() => {
    expect send("ann", "set closed all").starts_with("ERR no-road ")
    _ = send("ann", "road river")
    _ = send("ann", "closed 31 to 32 from mulga days 20")
    for line in ["set", "set muddy all", "set set closed all", "set quit"] {
      expect send("ann", line)
        == "ERR usage Send: set CONDITION KM to KM from MARK [toward MARK] [days N]"
    }

    expect send("ann", "set closed 31 to 32 from mulga")
      .contains(": closed, 20 days -> closed, 1 day\n")
    expect send("ann", "SET light-only 31 to 32 from mulga") == """
      changed 31 to 32 from mulga (48 to 49 from four-ways): closed, 1 day -> light-only, 0.25 days
      now 31 to 32 from mulga (48 to 49 from four-ways): light-only, 0.25 days
      OK saved for river
      """
    expect send("ann", "set repaired all").ends_with("0.25 days -> open\nOK saved for river")
  })
}

test "a report of soft ground doesn't reopen a washout in it" {
  with_server(() => {
    wash_out_river()
    _ = send("bob", "road river")
    _ = send("bob", each("light-only 25 to 40 from mulga", "hauler-only all days 3"))
    expect send("bob", "access").ends_with("OK 5 of 7 properties stranded")
  })
}

test "a closure that a report leaves in place is read back, as far as the report runs" {
  with_server(() => {
    wash_out_river()
    expect send("ann", "light-only 25 to 40 from mulga") == """
      changed 25 to 31 from mulga (49 to 55 from four-ways): open -> light-only, 1.5 days
      changed 32 to 40 from mulga (40 to 48 from four-ways): open -> light-only, 2 days
      kept 31 to 32 from mulga (48 to 49 from four-ways): closed, 20 days
      now 25 to 31 from mulga (49 to 55 from four-ways): light-only, 1.5 days
      now 31 to 32 from mulga (48 to 49 from four-ways): closed, 20 days
      now 32 to 40 from mulga (40 to 48 from four-ways): light-only, 2 days
      OK saved for river
      """
    expect send("ann", "hauler-only 31.5 to 32 from mulga days 3") == """
      kept 31.5 to 32 from mulga (48 to 48.5 from four-ways): closed, 10 days
      now 31 to 32 from mulga (48 to 49 from four-ways): closed, 20 days
      now 32 to 40 from mulga (40 to 48 from four-ways): light-only, 2 days
      OK no change to river
      """
  })
}

test "a refused report is told why, and changes nothing" {
  with_server(() => {
    expect send("ann", "closed all").starts_with("ERR no-road ")
    _ = send("ann", "road river")
    for (line, code) in [
      ("closed", "usage"),
      ("closed 1 2 from mulga", "usage"),
      ("closed 1 to 2 from mulga today", "usage"),
      ("closed 1 to two from mulga", "bad-distance"),
      ("closed 1 to 1.0005 from mulga", "bad-distance"),
      ("closed all days", "usage"),
      ("closed days 2", "usage"),
      ("closed all days 0", "bad-days"),
      ("closed all days 0.015", "bad-days"),
      ("closed all days 365.01", "bad-days"),
      ("repaired all days 2", "bad-days"),
      ("closed 1 to 2 from mulga!", "bad-name"),
      ("closed 1 to 2 from gidgee-creek", "unknown-mark"),
      ("closed 1 to 2 from sandy-creek", "which-way"),
      ("closed 2 to 2.0 from mulga", "no-length"),
      ("closed 1 to 80.001 from mulga", "off-road"),
      ("closed 1 to 9000000000 from mulga", "off-road"),
    ] {
      expect send("ann", line).starts_with("ERR {code} ")
      expect send("ann", "set {line}") == send("ann", line)
    }

    expect damage_on("ann", "river") == []
  })
}
