// A change that got its `OK` is never lost, and one that can't be saved is never seen.
import server/scenarios { power_loss, set_disk_fault, start }
import ../main { after_a_mistake, damage_on, damage_tank, lines_with, send, send_on, with_server }

with scenarios

test "whatever fails, a report is saved whole or not at all, and one that was read back is kept" {
  with_server(() => {
    _ = send("ann", "road river")
    _ = send("ann", "closed 10 to 20 from mulga")
    reply = simulate(() => send("ann", "repaired 12 to 15 from mulga"))
    power_loss()
    start([])

    damage = damage_on("bob", "river")
    was_dropped = damage == ["10 to 20 from mulga (60 to 70 from four-ways): closed, 10 days"]
    was_saved = damage == [
      "10 to 12 from mulga (68 to 70 from four-ways): closed, 2 days",
      "15 to 20 from mulga (60 to 65 from four-ways): closed, 5 days",
    ]
    expect was_saved or (was_dropped and not reply.contains("changed"))
  })
}

test "a report that can't be saved isn't read back, or seen by others" {
  with_server(() => {
    _ = send("ann", "road river")
    set_disk_fault(:full)
    expect send("ann", "closed all")
      == "ERR down That may not have been saved. Call back and check."
    expect damage_on("bob", "river") == []
  })
}

test "whatever fails, a `take` or a `drop` is saved whole or not at all, and kept once it's OK" {
  with_server(() => {
    _ = send_on("tank", "closed 1 to 4 from tank-turnoff")
    _ = send("ann", "take 1 to 2 from tank-turnoff for ann")
    first = "job 1 for ann: 1 day left, due in 1 day"
    (line, changed): (Str, List<Text>) = each(
      (
        "take 2 to 4 from tank-turnoff for ann",
        [first, "job 2 for ann: 2 days left, due in 3 days"],
      ),
      ("drop 1", []),
    )
    reply = simulate(() => send("ann", line))
    power_loss()
    start([])

    jobs = lines_with("job ", send("bob", "jobs"))
    expect jobs == changed or (jobs == [first] and not reply.contains("OK "))
  })
}

test "whatever fails, an `undo` is saved whole or not at all, and kept once it's read back" {
  with_server(() => {
    tank = damage_tank()
    _ = send("ann", "repaired all")
    reply = simulate(() => send("ann", "undo"))
    power_loss()
    start([])

    was_dropped = damage_on("bob", "tank") == []
    expect send("bob", "road tank") == tank or (was_dropped and not reply.contains("changed"))
  })
}

test "an `undo` that can't be saved isn't read back, or seen by others" {
  with_server(() => {
    after_a_mistake([])
    set_disk_fault(:full)
    expect send("ann", "undo") == "ERR down That may not have been saved. Call back and check."
    expect damage_on("bob", "tank") == []
  })
}
