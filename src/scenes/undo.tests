// Taking back a report that opened a stretch.
import random
import server/scenarios { close, send_sigterm, start, write_bytes }
import ../main { after_a_mistake, damage_tank, lines_with, send, send_on, slips_of, with_server }

with scenarios

// ## Which report it takes back, and what that does

test "`undo` takes back a report that opened a stretch, and only once" {
  with_server(() => {
    tank = damage_tank()
    _ = send("ann", "repaired all")
    expect send("ann", "undo") == """
      changed 2 to 6 from tank-turnoff (20 to 24 from glenroy): open -> light-only, 1 day
      changed 14 to 17 from tank-turnoff (9 to 12 from glenroy): open -> closed, 7 days
      now 2 to 6 from tank-turnoff (20 to 24 from glenroy): light-only, 1 day
      now 14 to 17 from tank-turnoff (9 to 12 from glenroy): closed, 7 days
      access emu-plains: all vehicles -> light trucks only
      access glenroy: all vehicles -> stranded
      OK undone for tank
      """
    expect send("ann", "undo") == "ERR no-undo This call's latest report is already undone."
    expect send("ann", "undo 1") == "ERR usage Send: undo"
    expect send("ann", "road tank") == tank
  })
}

test "`undo` passes over a report that changed nothing or was refused" {
  with_server(() => {
    tank = damage_tank()
    _ = send("ann", "set open 10 to 11 from glenroy")
    expect send("ann", "open 20 to 21 from tank-turnoff") == "OK no change to tank"
    expect send("ann", "closed 20 to 30 from tank-turnoff").starts_with("ERR off-road ")
    expect send("ann", "UNDO") == """
      changed 15 to 16 from tank-turnoff (10 to 11 from glenroy): open -> closed, 2.33 days
      now 14 to 17 from tank-turnoff (9 to 12 from glenroy): closed, 7 days
      OK undone for tank
      """
    expect send("ann", "road tank") == tank
  })
}

test "`undo` is for the report's own road and call, and leaves the selection alone" {
  with_server(() => {
    _ = damage_tank()
    _ = send("ann", "repaired 2 to 6 from tank-turnoff")
    _ = send("ann", "road river")
    expect send("bob", "undo") == "ERR no-undo This call hasn't saved a report."
    for line in ["road boundary", "closed 20 to 21 from four-ways"] { _ = send("bob", line) }
    expect send("ann", "undo") == """
      changed 2 to 6 from tank-turnoff (20 to 24 from glenroy): open -> light-only, 1 day
      now 2 to 6 from tank-turnoff (20 to 24 from glenroy): light-only, 1 day
      access emu-plains: all vehicles -> light trucks only
      OK undone for tank
      """
    expect send("ann", "closed 31 to 33 from mulga").ends_with("OK saved for river")
  })
}

test "`undo` doesn't reach back past a report of damage" {
  with_server(() => {
    _ = send_on("river", "closed 31 to 33 from mulga")
    for line in ["repaired all", "light-only 70 to 71 from mulga"] { _ = send("ann", line) }
    expect send("ann", "undo").starts_with("ERR no-undo This call's latest report was of damage.")
  })
}

test "`undo` brings damage back unbooked and makes lists stale, and a restart keeps that" {
  with_server(() => {
    _ = send_on("boundary", "closed 20 to 21 from four-ways")
    tank = damage_tank()
    _ = send("ann", "take 14 to 17 from tank-turnoff for ann")
    expect lines_with("job ", send("ann", "repaired 14 to 15 from tank-turnoff"))
      == ["job 1 for ann: 4.67 days left"]
    _ = send("ann", "next")
    expect send("ann", "undo") == """
      changed 14 to 15 from tank-turnoff (11 to 12 from glenroy): open -> closed, 2.33 days
      now 14 to 17 from tank-turnoff (9 to 12 from glenroy): closed, 7 days
      OK undone for tank
      """
    expect send("ann", "take repair 1 for bob").starts_with("ERR stale ")
    jobs = """
      job 1 for ann: 4.67 days left, due in 4.67 days
        fix tank 15 to 17 from tank-turnoff (9 to 11 from glenroy)
      OK 2 of 7 properties stranded
      """
    expect send("ann", "jobs") == jobs

    send_sigterm()
    start([])
    expect send("cat", "undo").starts_with("ERR no-undo ")
    expect send("cat", "road tank") == tank
    expect send("cat", "jobs") == jobs
  })
}

test "no other command, and no report that isn't saved, takes the place of the one to undo" {
  with_server(() => {
    tank = damage_tank()
    _ = send("ann", "repaired 14 to 17 from tank-turnoff")
    expect send("ann", "light-only 2 to 3 from tank-turnoff").ends_with("OK no change to tank")
    for line in [
      "undo all",
      "next hauler",
      "take repair 1 for ann",
      "drop 1",
      "jobs",
      "road tnak",
    ] {
      _ = send("ann", line)
    }

    expect send("ann", "undo").ends_with("OK undone for tank")
    expect send("ann", "open all").starts_with("ERR no-road ")
    expect send("ann", "road tank") == tank
  })
}

// ## After another caller's reports

test "`undo` doesn't reopen what another caller has closed since, and brings back the rest" {
  with_server(() => {
    after_a_mistake([
      "hauler-only 2 to 3 from tank-turnoff days 3",
      "closed 5 to 8 from tank-turnoff days 6",
      "take 5 to 8 from tank-turnoff for bob",
    ])
    expect send("ann", "undo") == """
      changed 2 to 3 from tank-turnoff (23 to 24 from glenroy): hauler-only, 3 days -> closed, 3 days
      changed 3 to 5 from tank-turnoff (21 to 23 from glenroy): open -> light-only, 0.5 days
      changed 14 to 17 from tank-turnoff (9 to 12 from glenroy): open -> closed, 7 days
      now 2 to 3 from tank-turnoff (23 to 24 from glenroy): closed, 3 days
      now 3 to 5 from tank-turnoff (21 to 23 from glenroy): light-only, 0.5 days
      now 5 to 8 from tank-turnoff (18 to 21 from glenroy): closed, 6 days
      now 14 to 17 from tank-turnoff (9 to 12 from glenroy): closed, 7 days
      OK undone for tank
      """
    expect lines_with("job ", send("bob", "jobs")) == ["job 1 for bob: 6 days left, due in 6 days"]
  })
}

test "later damage that's no worse and no slower gives way to the old, and stays in its job" {
  with_server(() => {
    word = each("light-only", "closed")
    after_a_mistake(["{word} 14 to 17 from tank-turnoff days 5", "take all for bob"])
    reply = send("ann", "undo")
    expect reply.contains("(9 to 12 from glenroy): {word}, 5 days -> closed, 7 days\n")
    expect lines_with("job ", reply) == ["job 1 for bob: 7 days left"]
    expect lines_with("  fix ", send("bob", "jobs"))
      == ["  fix tank 14 to 17 from tank-turnoff (9 to 12 from glenroy)"]
  })
}

test "`undo` loses neither an older estimate nor a newer one" {
  with_server(() => {
    _ = send_on("tank", "light-only 2 to 6 from tank-turnoff days 40")
    after_a_mistake([
      "closed 2 to 6 from tank-turnoff",
      "closed 14 to 17 from tank-turnoff days 30",
      "take all for bob",
    ])
    expect send("ann", "undo") == """
      changed 2 to 6 from tank-turnoff (20 to 24 from glenroy): closed, 4 days -> closed, 40 days
      now 2 to 6 from tank-turnoff (20 to 24 from glenroy): closed, 40 days
      now 14 to 17 from tank-turnoff (9 to 12 from glenroy): closed, 30 days
      job 1 for bob: 70 days left
      OK undone for tank
      """
    expect send("bob", "jobs").contains("\ndue glenroy: all vehicles in 70 days\n")
  })
}

test "`undo` gives each metre the greater of its work then and now" {
  with_server(() => {
    _ = send_on("tank", "closed 14 to 17 from tank-turnoff days 6")
    _ = send("ann", "repaired all")
    _ = send("bob", "road tank")
    _ = send("bob", "light-only 14 to 15 from tank-turnoff days 5")
    _ = send("bob", "closed 15 to 16 from tank-turnoff days 0.5")
    expect send("ann", "undo") == """
      changed 14 to 15 from tank-turnoff (11 to 12 from glenroy): light-only, 5 days -> closed, 5 days
      changed 15 to 16 from tank-turnoff (10 to 11 from glenroy): closed, 0.5 days -> closed, 2 days
      changed 16 to 17 from tank-turnoff (9 to 10 from glenroy): open -> closed, 2 days
      now 14 to 15 from tank-turnoff (11 to 12 from glenroy): closed, 5 days
      now 15 to 17 from tank-turnoff (9 to 11 from glenroy): closed, 4 days
      OK undone for tank
      """
  })
}

test "`undo` takes a closure's usual pace only where light-only meets hauler-only" {
  with_server(() => {
    _ = send_on("tank", "closed 2 to 4 from tank-turnoff days 0.4")
    _ = send("ann", "light-only 6 to 8 from tank-turnoff days 0.4")
    _ = send("ann", "repaired all")
    _ = send("bob", "road tank")
    _ = send("bob", "light-only 2 to 4 from tank-turnoff days 0.2")
    _ = send("bob", "hauler-only 6 to 8 from tank-turnoff days 0.2")
    expect send("ann", "undo") == """
      changed 2 to 4 from tank-turnoff (22 to 24 from glenroy): light-only, 0.2 days -> closed, 0.4 days
      changed 6 to 8 from tank-turnoff (18 to 20 from glenroy): hauler-only, 0.2 days -> closed, 2 days
      now 2 to 4 from tank-turnoff (22 to 24 from glenroy): closed, 0.4 days
      now 6 to 8 from tank-turnoff (18 to 20 from glenroy): closed, 2 days
      OK undone for tank
      """
  })
}

test "`undo` closes a stretch that another caller really repaired, until they report it again" {
  with_server(() => {
    _ = send_on("tank", "closed 14 to 17 from tank-turnoff days 7")
    _ = send("ann", "repaired all")
    _ = send("bob", "road tank")
    repair = "repaired 14 to 17 from tank-turnoff"
    expect send("bob", repair) == "OK no change to tank"
    expect send("ann", "undo").contains("\naccess glenroy: all vehicles -> stranded\n")
    expect send("bob", "undo").starts_with("ERR no-undo ")
    expect send("bob", repair)
      .ends_with("\naccess glenroy: stranded -> all vehicles\nOK saved for tank")
  })
}

test "an `undo` with nothing left to change is still used up, and makes lists stale" {
  with_server(() => {
    after_a_mistake(["closed all", "closed 14 to 17 from tank-turnoff days 7", "next"])
    reply = send("ann", "undo")
    expect lines_with("changed ", reply) == [] and reply.ends_with("OK undone for tank")
    expect send("ann", "undo").starts_with("ERR no-undo ")
    expect send("bob", "take repair 1 for bob").starts_with("ERR stale ")
  })
}

// ## Mistyping it

test "mistyping `undo` doesn't forfeit it, though the desk hangs up once there's nothing to undo" {
  with_server(() => {
    _ = send_on("tank", "closed 14 to 17 from tank-turnoff days 7")
    _ = send("ann", "repaired all")
    refusal = send("ann", "udno")
    expect refusal.starts_with("ERR not-a-command ") and not refusal.lower_ascii().contains("hang")
    expect send("ann", "closed all").starts_with("ERR no-road ")
    expect send("ann", "undo") == """
      changed 14 to 17 from tank-turnoff (9 to 12 from glenroy): open -> closed, 7 days
      now 14 to 17 from tank-turnoff (9 to 12 from glenroy): closed, 7 days
      access glenroy: all vehicles -> stranded
      OK undone for tank
      """

    for caller in ["ann", "bob"] {
      reply = write_bytes(caller, "udno\n", 1s)
      expect reply.bytes().contains("ERR not-a-command Hanging up. ") and reply.is_closed()
    }
  })
}

test "a line that's too long ends the call, even if it has a report to undo" {
  with_server(() => {
    _ = send_on("tank", "closed all")
    _ = send("ann", "repaired all")
    reply = write_bytes("ann", "{"undo".pad_end(513)}\n", 1s)
    expect reply.bytes().starts_with("ERR too-long ") and reply.is_closed()
    close("ann")
    expect send("ann", "undo").starts_with("ERR no-undo ")
  })
}

test "whichever key slips in `undo`, the report can still be taken back" {
  with_server(() => {
    tank = damage_tank()
    for slip in slips_of("undo").filter(slip => slip.trim() != "undo") {
      _ = send("ann", "repaired all")
      expect send("ann", slip).starts_with("ERR ")
      _ = send("ann", "undo")
      expect send("ann", "road tank") == tank
    }
  })
}

test "whatever came before, a line that isn't a command ends a call just if it has nothing to undo" (
  seed: u32,
) {
  with_server(() => {
    var rng = random.new(seed), can_undo = false
    lines: [Str] = ["closed all", "repaired all", "open all", "undo", "undo it", "take all for ann"]
    for _ in 0..30 {
      line = lines[rng.below(lines.size)]
      reply = send_on("tank", line)
      if reply.ends_with("OK saved for tank") { can_undo = line != "closed all" }
      if reply.ends_with("OK undone for tank") { can_undo = false }
      if rng.below(2) == 0 { continue }

      noise = List.filled_by(rng.below(20), _ => u8(rng.below(256))).filter(byte => byte != '\n')
      answer = write_bytes("ann", concat(["?", noise, "\nclosed all\n"]), 1s)
      codes = answer.bytes().utf8_lossy().lines().map(each => each.words().list()[..2].join(" "))
      expect answer.is_closed() == not can_undo
      expect codes.join(", ") == "ERR not-a-command{if can_undo { ", ERR no-road" } else { "" }}"
      if answer.is_closed() { close("ann") }
    }
  })
}
