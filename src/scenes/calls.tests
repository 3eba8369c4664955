// How a call begins and ends, how it selects a road, and how its lines are read.
import server/scenarios { close, wait, write_bytes }
import ../main { damage_on, greeting, send, slips_of, with_server }

with scenarios

// ## Greeting and help

test "a caller is greeted, can ask what to say, and can hang up" {
  with_server(() => {
    expect write_bytes("ann", "", 1s).bytes() == greeting
    expect write_bytes("ann", " \r\n", 1s).bytes() == ""
    _ = send("ann", "road river")
    (_, example) = send("ann", "help").cut_text("OK For example: ")
    expect send("ann", example else "").ends_with("OK saved for river")
    expect send("ann", "roads") == """
      road river, 80 km from mulga to four-ways: closed
      road stock-route, 110 km from mulga to four-ways: open
      road tank, 26 km from tank-turnoff to glenroy: open
      road boundary, 35 km from four-ways to kurrajong: open
      OK 4 roads
      """
    expect send("ann", "roads closed")
      == "ERR usage Send `roads` or `road NAME`. No road is selected."
    expect send("ann", "access tank") == "ERR usage Send: access"

    reply = write_bytes("ann", "quit\nopen all\n", 1s)
    expect reply.bytes() == "OK Hooroo.\n"
    expect reply.is_closed()
  })
}

test "`help` has `set`, `undo` and the commands for jobs" {
  with_server(() => {
    help = send("ann", "help")
    expect help.contains("\nset CONDITION ") and help.contains("\nundo ")
    for form in ["take repair N for", "take KM to KM", "take all for", "drop N", "jobs [light"] {
      expect help.contains("\n{form}")
    }
  })
}

// ## Selecting a road

test "a road that nobody has reported on is open" {
  with_server(() => {
    expect send("ann", "ROAD River\r") == """
      town mulga at km 0
      property bindara at km 18
      creek sandy-creek at km 31.5
      place tank-turnoff at km 45
      property coolibah at km 62
      place four-ways at km 80
      0 to 80 from mulga (0 to 80 from four-ways): open
      OK river, 80 km from mulga to four-ways
      """
  })
}

test "after a road is mistyped, a report doesn't land on the road before" {
  with_server(() => {
    _ = send("ann", "road river")
    expect send("ann", each("road tnak", "road", "road tank track"))
      .starts_with("ERR unknown-road ")
    expect send("ann", "closed all").starts_with("ERR no-road ")
  })
}

test "after `roads` is sent for `road`, a repair doesn't open the road before" {
  with_server(() => {
    _ = send("ann", "road river")
    _ = send("ann", "closed 10 to 20 from mulga")
    expect send("ann", "roads tank").starts_with("ERR usage ")
    expect send("ann", "repaired all").starts_with("ERR no-road ")
    expect damage_on("ann", "river")
      == ["10 to 20 from mulga (60 to 70 from four-ways): closed, 10 days"]
  })
}

test "whichever key slips in `road tank`, the next report is for that road or for none" {
  with_server(() => {
    for slip in slips_of("road tank") {
      _ = send("ann", "road river")
      reply = write_bytes("ann", "{slip}\nopen all\n", 1s)
      last = reply.bytes().utf8_lossy().trim_end().cut_last('\n').1 else ""
      expect reply.is_closed() or last == "OK no change to tank" or last.starts_with("ERR no-road ")
      if reply.is_closed() { expect reply.bytes().starts_with("ERR not-a-command ") }
      close("ann")
    }
  })
}

// ## Lines that end a call, or arrive slowly

test "with nothing to undo, a line that isn't a command ends the call, and no later line is run" {
  with_server(() => {
    reply = write_bytes("stranger", "EHLO there\nroad river\n", 1s)
    expect reply.bytes()
      == "{greeting}ERR not-a-command Hanging up. Call back and send `help` for the commands.\n"
    expect reply.is_closed()
  })
}

test "a line that's too long closes the connection" {
  with_server(() => {
    reply = write_bytes("ann", "road {"x".repeat(600)}\n", 1s)
    expect reply.bytes() == "{greeting}ERR too-long That line is too long. Hanging up.\n"
    expect reply.is_closed()
  })
}

test "a line may have 512 bytes, and no more" {
  with_server(() => {
    expect send("ann", "next".pad_end(512)) == "OK 0 of 7 properties stranded"
    expect send("ann", "next".pad_end(513)).starts_with("ERR too-long ")
  })
}

// Listens for a second, in which the desk mustn't say anything.
fn has_hung_up(connection: Str) -> Bool {
  reply = write_bytes(connection, "", 1s)
  expect reply.bytes() == ""
  reply.is_closed()
}

test "the desk hangs up after an hour of silence, counted from the last line" {
  with_server(() => {
    _ = send("ann", "road tank")
    wait(59m)
    expect send("ann", "closed all").ends_with("OK saved for tank")
    wait(59m + 50s)
    expect not has_hung_up("ann")
    wait(20s)
    expect has_hung_up("ann")

    // The report is kept, but the next call starts with no road.
    close("ann")
    expect send("ann", "open all").starts_with("ERR no-road ")
    expect damage_on("ann", "tank")
      == ["0 to 26 from tank-turnoff (0 to 26 from glenroy): closed, 26 days"]
  })
}

// Each of these is a valid report as it stands, but the operator hadn't finished.
const unfinished_lines: [Str] = [
  "repaired 10 to 20 from mulga",
  "light-only all days 1",
  "open all\r",
]

test "half a line changes nothing if the caller drops out, and the whole line before it is kept" {
  with_server(() => {
    _ = write_bytes("ann", "road river\nclosed 10 to 20 from mulga\n{each(unfinished_lines)}", 1s)
    close("ann")
    wait(10s)
    expect damage_on("bob", "river")
      == ["10 to 20 from mulga (60 to 70 from four-ways): closed, 10 days"]
  })
}

test "a line may arrive in pieces, and is carried out only when it's whole" {
  with_server(() => {
    _ = send("ann", "road river")
    expect write_bytes("ann", "closed 10 to 20 from mulga days 1", 1s).bytes() == ""
    wait(4m)
    expect damage_on("bob", "river") == []
    expect send("ann", "5")
      .ends_with("closed, 15 days\naccess bindara: all vehicles -> stranded\nOK saved for river")
  })
}

test "the desk hangs up on a line that takes five minutes to arrive, and doesn't carry it out" {
  with_server(() => {
    _ = send("ann", "road river")
    _ = write_bytes("ann", "closed", 1s)
    wait(4m + 50s)
    _ = write_bytes("ann", " all", 1s)
    expect not has_hung_up("ann")
    wait(20s)
    expect has_hung_up("ann")
    expect damage_on("bob", "river") == []
  })
}
