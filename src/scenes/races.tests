// Callers who act at the same time are taken in turn.
import tasks
import server/scenarios { write_bytes }
import ../main { damage_on, flood_the_shire, lines_with, send, send_on, with_server }

with scenarios

test "operators who report on one road at once don't undo each other" {
  with_server(() => {
    for i in 0..3 { _ = send("grader-{i}", "road river") }
    _ = simulate(
      only: [],
      () => tasks.map_index(3, i => send("grader-{i}", "closed {i} to {i + 1} from mulga")),
    )
    expect damage_on("ann", "river")
      == ["0 to 3 from mulga (77 to 80 from four-ways): closed, 3 days"]
  })
}

test "reports that overlap at once are taken in turn, and each readback says what it replaced" {
  with_server(() => {
    for operator in ["ann", "bob"] { _ = send(operator, "road river") }
    _ = send("cat", "road tank")
    lines = [
      ("ann", "set closed 1 to 3 from mulga"),
      ("bob", "set light-only 76 to 78 from four-ways"),
      ("cat", "hauler-only all"),
    ]
    readbacks = simulate(only: [], () => tasks.map(lines, ((name, line)) => send(name, line)))

    overlap = "changed 2 to 3 from mulga (77 to 78 from four-ways)"
    ann_was_last = readbacks[0].contains("{overlap}: light-only, 0.25 days -> closed, 1 day")
    bob_was_last = readbacks[1].contains("{overlap}: closed, 1 day -> light-only, 0.25 days")
    expect ann_was_last != bob_was_last
    expect damage_on("ann", "river")
      == if ann_was_last {
        [
          "1 to 3 from mulga (77 to 79 from four-ways): closed, 2 days",
          "3 to 4 from mulga (76 to 77 from four-ways): light-only, 0.25 days",
        ]
      } else {
        [
          "1 to 2 from mulga (78 to 79 from four-ways): closed, 1 day",
          "2 to 4 from mulga (76 to 78 from four-ways): light-only, 0.5 days",
        ]
      }

    expect damage_on("ann", "tank")
      == ["0 to 26 from tank-turnoff (0 to 26 from glenroy): hauler-only, 13 days"]
  })
}

test "plain reports that overlap at once add up, whichever is taken first" {
  with_server(() => {
    lines = [
      ("ann", "hauler-only 1 to 3 from mulga"),
      ("bob", "light-only 76 to 78 from four-ways"),
    ]
    for (name, _) in lines { _ = send(name, "road river") }
    _ = simulate(only: [], () => tasks.map(lines, ((name, line)) => send(name, line)))
    expect damage_on("ann", "river") == [
      "1 to 2 from mulga (78 to 79 from four-ways): hauler-only, 0.5 days",
      "2 to 3 from mulga (77 to 78 from four-ways): closed, 1 day",
      "3 to 4 from mulga (76 to 77 from four-ways): light-only, 0.25 days",
    ]
  })
}

test "callers who undo and report at once lose no damage, whichever is taken first" {
  with_server(() => {
    _ = send_on("river", "closed 10 to 20 from mulga")
    _ = send("ann", "repaired 0 to 15 from mulga")
    for caller in ["bob", "cat"] { _ = send(caller, "road river") }
    _ = send("bob", "repaired all")
    lines = [("ann", "undo"), ("bob", "undo"), ("cat", "closed 5 to 12 from mulga")]
    _ = simulate(only: [], () => tasks.map(lines, ((name, line)) => send(name, line)))
    expect damage_on("ann", "river")
      == ["5 to 20 from mulga (60 to 75 from four-ways): closed, 15 days"]
  })
}

test "of graders who book overlapping stretches at once, just one gets a job" {
  with_server(() => {
    _ = send_on("river", "closed all")
    for i in 0..3 { _ = send("grader-{i}", "road river") }
    answers = simulate(
      only: [],
      () => tasks.map_index(3, i => send("grader-{i}", "take {i} to {i + 3} from mulga for g{i}")),
    )
    expect answers.count(answer => answer.ends_with("OK booked job 1")) == 1
    expect answers.count(answer => answer.starts_with("ERR taken ")) == 2
  })
}

test "of graders who take the same repair at once, just one gets it" {
  with_server(() => {
    flood_the_shire()
    for i in 0..3 { _ = send("grader-{i}", "next") }
    answers = simulate(
      only: [],
      () => tasks.map_index(3, i => send("grader-{i}", "take repair 1 for g{i}")),
    )
    expect answers.count(answer => answer.ends_with("OK booked job 1")) == 1
    expect answers.count(answer => answer.starts_with("ERR stale ")) == 2
  })
}

test "a repair that's opened while it's being listed and taken isn't left in a job" {
  with_server(() => {
    flood_the_shire()
    _ = send("ann", "road river")
    _ = simulate(
      only: [],
      () => tasks.all(
        () => send("ann", "repaired all"),
        () => write_bytes("bob", "next\ntake repair 1 for bob\n", 1s),
      ),
    )
    expect lines_with("  fix river ", send("cat", "jobs")) == []
  })
}
