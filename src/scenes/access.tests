// Who can get to town.
import server/scenarios
import ../main { send, with_server }

with scenarios

test "a report says whose access it changed, and part of a closure opens only the gates in it" {
  with_server(() => {
    _ = send("ann", "road tank")
    expect send("ann", "closed 10 to 20 from tank-turnoff").ends_with("""
      access emu-plains: all vehicles -> stranded
      access glenroy: all vehicles -> stranded
      OK saved for tank
      """)
    expect not send("ann", "repaired 10 to 11.999 from tank-turnoff").contains("access")
    expect send("ann", "repaired 14 to 15 from glenroy")
      .ends_with("closed, 8 days\naccess emu-plains: stranded -> all vehicles\nOK saved for tank")
  })
}

test "a property is connected only if one class of vehicle can travel the whole way" {
  with_server(() => {
    for line in [
      "road stock-route",
      "closed 60 to 61 from mulga",
      "hauler-only 1 to 2 from mulga",
      "road river",
      "light-only 20 to 25 from mulga",
      "hauler-only 70 to 71 from mulga",
    ] {
      expect send("ann", line).contains("\nOK ")
    }

    expect send("bob", "access") == """
      access bindara: all vehicles
      access coolibah: light trucks only
      access dingo-downs: haulers only
      access emu-plains: light trucks only
      access glenroy: light trucks only
      access ironbark: stranded
      access kurrajong: stranded
      OK 2 of 7 properties stranded
      """
  })
}
