// These tests run the real main on a simulated network, disk and clock.
import random
import tasks
import server/scenarios {
  checkpoint, close, power_loss, run_command, send_sigterm, set_disk_fault, start, write_bytes,
  write_bytes_until, write_file,
}

with scenarios

const example_map: [u8] = embed "../example.map"
const arguments: [Str] = ["--listen", "127.0.0.1:8090", "--map", "shire.map"]

pub fn with_map(map: [u8], scenario: fn()) {
  scenarios.run(main, settings: arguments, files: [("shire.map", map)], scenario)
}

pub fn with_server(scenario: fn()) { with_map(example_map, scenario) }

// ## Sending lines

pub const greeting = "OK Road desk here. Send `help` for the commands.\n"

// Sends a line on the named connection, which stays open, and returns the reply without the
// greeting.
pub fn send(connection: Str, line: Str) -> Text {
  reply = write_bytes_until(
    connection,
    "{line}\n",
    10s,
    sent => sent.bytes().size > 0 and sent.bytes() != greeting,
  )
  reply.bytes().utf8_lossy().trim_prefix(greeting).trim_end()
}

// Selects a road on ann's call, and sends a line for it.
pub fn send_on(road: Str, line: Str) -> Text {
  _ = send("ann", "road {road}")
  send("ann", line)
}

// Makes each report on its road, as ann.
pub fn report_each(reports: [(Str, Str)]) {
  for (road, report) in reports {
    expect send_on(road, report).ends_with("OK saved for {road}")
  }
}

// The line with one key added, changed or missed, in every way.
pub fn slips_of(line: Str) -> List<Text> {
  var slips = List<Text>()
  for key in "abcdefghijklmnopqrstuvwxyz-1. ".chars {
    for at in 0..=line.size { slips.push("{line[..at]}{key}{line[at..]}") }
    for at in 0..line.size { slips.push("{line[..at]}{key}{line[at + 1..]}") }
  }

  slips + List.filled_by(line.size, at => "{line[..at]}{line[at + 1..]}")
}

// ## Reading replies

fn lines_where(reply: Str, is_wanted: fn(Str) -> Bool) -> List<Text> {
  reply.lines().filter(line => is_wanted(line)).map(line => copy line)
}

pub fn lines_with(prefix: Str, reply: Str) -> List<Text> {
  lines_where(reply, line => line.starts_with(prefix))
}

// Selects a road, and returns the lines that describe its damage.
pub fn damage_on(connection: Str, road: Str) -> List<Text> {
  reply = send(connection, "road {road}")
  expect reply.contains("\nOK {road}, ")
  lines_where(reply, line => line.contains("): ") and not line.ends_with(": open"))
}

// Sends a report that's saved, and returns the readback's `changed` and `kept` lines.
pub fn changes_from(report: Str) -> Text {
  reply = send("ann", report)
  expect reply.contains("\nOK saved for ")
  lines_where(reply, line => line.starts_with("changed ") or line.starts_with("kept ")).join("\n")
}

// ## Floods on the example map

// Strands five properties behind a washout on the river road, and leaves that road selected.
pub fn wash_out_river() {
  _ = send("ann", "road stock-route")
  _ = send("ann", "closed 60 to 90 from mulga")
  _ = send("ann", "road river")
  _ = send("ann", "closed 31 to 32 from mulga days 20")
}

// Strands six of the example's seven properties.
pub fn flood_the_shire() {
  report_each([
    ("stock-route", "closed 10 to 12 from mulga days 5"),
    ("stock-route", "closed 60 to 90 from mulga"),
    ("river", "closed 31 to 33 from mulga days 4"),
    ("tank", "closed 10 to 14 from tank-turnoff"),
    ("boundary", "closed 20 to 21 from four-ways"),
  ])
}

// Gives tank soft ground and a closure, and returns what `road tank` then shows.
fn damage_tank() -> Text {
  _ = send_on("tank", "light-only 2 to 6 from tank-turnoff")
  _ = send("ann", "closed 14 to 17 from tank-turnoff days 7")
  send("ann", "road tank")
}

// Ann opens all of tank by mistake, and then bob sends these lines for it.
fn after_a_mistake(lines: [Str]) {
  _ = damage_tank()
  _ = send("ann", "repaired all")
  _ = send("bob", "road tank")
  for line in lines { expect not send("bob", line).starts_with("ERR ") }
}

// ## Tests

test "operators who report on one road at once don't undo each other" {
  with_server(() => {
    for i in 0..3 { _ = send("grader-{i}", "road river") }
    _ = simulate(
      only: [],
      () => tasks.map_index(3, i => send("grader-{i}", "closed {i} to {i + 1} from mulga")),
    )
    expect damage_on("ann", "river")
      == ["0 to 3 from mulga (77 to 80 from four-ways): closed, 3 days"]
  })
}

test "reports that overlap at once are taken in turn, and each readback says what it replaced" {
  with_server(() => {
    for operator in ["ann", "bob"] { _ = send(operator, "road river") }
    _ = send("cat", "road tank")
    lines = [
      ("ann", "set closed 1 to 3 from mulga"),
      ("bob", "set light-only 76 to 78 from four-ways"),
      ("cat", "hauler-only all"),
    ]
    readbacks = simulate(only: [], () => tasks.map(lines, ((name, line)) => send(name, line)))

    overlap = "changed 2 to 3 from mulga (77 to 78 from four-ways)"
    ann_was_last = readbacks[0].contains("{overlap}: light-only, 0.25 days -> closed, 1 day")
    bob_was_last = readbacks[1].contains("{overlap}: closed, 1 day -> light-only, 0.25 days")
    expect ann_was_last != bob_was_last
    expect damage_on("ann", "river")
      == if ann_was_last {
        [
          "1 to 3 from mulga (77 to 79 from four-ways): closed, 2 days",
          "3 to 4 from mulga (76 to 77 from four-ways): light-only, 0.25 days",
        ]
      } else {
        [
          "1 to 2 from mulga (78 to 79 from four-ways): closed, 1 day",
          "2 to 4 from mulga (76 to 78 from four-ways): light-only, 0.5 days",
        ]
      }

    expect damage_on("ann", "tank")
      == ["0 to 26 from tank-turnoff (0 to 26 from glenroy): hauler-only, 13 days"]
  })
}

test "plain reports that overlap at once add up, whichever is taken first" {
  with_server(() => {
    lines = [
      ("ann", "hauler-only 1 to 3 from mulga"),
      ("bob", "light-only 76 to 78 from four-ways"),
    ]
    for (name, _) in lines { _ = send(name, "road river") }
    _ = simulate(only: [], () => tasks.map(lines, ((name, line)) => send(name, line)))
    expect damage_on("ann", "river") == [
      "1 to 2 from mulga (78 to 79 from four-ways): hauler-only, 0.5 days",
      "2 to 3 from mulga (77 to 78 from four-ways): closed, 1 day",
      "3 to 4 from mulga (76 to 77 from four-ways): light-only, 0.25 days",
    ]
  })
}

test "whatever fails, a report is saved whole or not at all, and one that was read back is kept" {
  with_server(() => {
    _ = send("ann", "road river")
    _ = send("ann", "closed 10 to 20 from mulga")
    reply = simulate(() => send("ann", "repaired 12 to 15 from mulga"))
    power_loss()
    start([])

    damage = damage_on("bob", "river")
    was_dropped = damage == ["10 to 20 from mulga (60 to 70 from four-ways): closed, 10 days"]
    was_saved = damage == [
      "10 to 12 from mulga (68 to 70 from four-ways): closed, 2 days",
      "15 to 20 from mulga (60 to 65 from four-ways): closed, 5 days",
    ]
    expect was_saved or (was_dropped and not reply.contains("changed"))
  })
}

test "a report that can't be saved isn't read back, or seen by others" {
  with_server(() => {
    _ = send("ann", "road river")
    set_disk_fault(:full)
    expect send("ann", "closed all")
      == "ERR down That may not have been saved. Call back and check."
    expect damage_on("bob", "river") == []
  })
}

// Rewrites the example map with these replacements, for the desk's next start.
fn correct_map(corrections: [(Str, Str)]) {
  var text = example_map.utf8_lossy()
  for (wrong, right) in corrections {
    expect text.contains(wrong)
    text = text.replace(wrong, right)
  }

  write_file("shire.map", text)
}

// Stops the desk, and checks that it won't start on its map, with a complaint that has these words.
fn expect_refusal_naming(words: [Str]) {
  send_sigterm()
  result = run_command(arguments.join(" "))
  expect result.exit_code == 2
  for word in words { expect result.stderr.contains(word) }
}

test "the desk doesn't start on a bad map, or on one that would lose a closure" {
  with_server(() => {
    _ = send("ann", "road tank")
    _ = send("ann", "closed all")
    (text, complaint) = each(
      ("road tank track", "a mark has to follow a road"),
      ("road river\n0 town mulga\n80 place four-ways", "has damage on record"),
    )
    write_file("shire.map", text)
    expect_refusal_naming([complaint])
  })
}

const closure_at_the_gate = "closed 0 to 0.5 from emu-plains toward tank-turnoff"

test "the desk doesn't start once a damaged road's mark is moved, renamed or removed" {
  with_server(() => {
    _ = send_on("tank", closure_at_the_gate)
    (mark, wrong, right) = each(
      ("emu-plains", "12    property", "11.5 property"),
      ("gidgee-creek", "20    creek", "21 creek"),
      ("gidgee-creek", "gidgee-creek", "dry-creek"),
      ("gidgee-creek", "20    creek     gidgee-creek", ""),
      ("glenroy", "26    property", "27 property"),
    )
    correct_map([(wrong, right)])
    expect_refusal_naming(["tank", mark])

    write_file("shire.map", example_map)
    start([])
    expect send("bob", "access").contains("access emu-plains: stranded\n")
  })
}

test "a damaged road may gain a mark, which it has to keep from its next report until it's open" {
  with_server(() => {
    _ = send_on("tank", closure_at_the_gate)
    gate = "12    property"
    wilga_at_5 = [(gate, "5 property wilga\n12 property"), ("55    property", "56 property")]
    correct_map(wilga_at_5)
    send_sigterm()
    start([])
    access = send("bob", "access")
    expect access.ends_with("access wilga: all vehicles\nOK 2 of 8 properties stranded")
    _ = send("bob", "road tank")
    expect send("bob", "light-only 7 to 8 from tank-turnoff").ends_with("OK saved for tank")

    correct_map([(gate, "9 property wilga\n12 property")])
    expect_refusal_naming(["tank", "wilga"])

    correct_map(wilga_at_5)
    start([])
    for line in ["road tank", "repaired all"] { _ = send("cat", line) }
    correct_map([(gate, "9 property wilga\n11.5 property")])
    send_sigterm()
    start([])
    expect send("dan", "access").ends_with("OK 0 of 8 properties stranded")
  })
}

test "a mark that's added at a damaged road's end has to be on the inner side of the end's line" {
  with_server(() => {
    _ = send_on("tank", "closed 14 to 17 from tank-turnoff")
    end = "26    property  glenroy"
    correct_map([(end, "{end}\n26 property wilga")])
    expect_refusal_naming(["tank", "ends"])

    correct_map([(end, "26 property wilga\n{end}")])
    start([])
    expect send("bob", "access").contains("\naccess wilga: stranded\n")

    // A report that changes nothing isn't saved, so the road needn't keep the new mark.
    _ = send("bob", "road tank")
    expect send("bob", "closed 14 to 17 from tank-turnoff").ends_with("\nOK no change to tank")
    write_file("shire.map", example_map)
    send_sigterm()
    start([])
    expect send("cat", "access").ends_with("\nOK 1 of 7 properties stranded")
  })
}

test "a second desk on the same data exits with 3, and the first goes on answering" {
  with_server(() => {
    _ = send_on("tank", "closed all")
    expect run_command("--listen 127.0.0.1:8091 --map shire.map").exit_code == 3
    expect send("ann", "repaired all").ends_with("OK saved for tank")
  })
}

test "a map that isn't UTF-8, or is over 1 MiB, is a bad map too" {
  with_server(() => {
    (comment, complaint) = each(
      (concat(["# caf", [0xe9]]), "it isn't UTF-8 text"),
      (List.filled(1 << 20, u8('#')), "it's too large"),
    )
    write_file("shire.map", concat([example_map, comment]))
    expect_refusal_naming([complaint])
  })
}

test "whatever bytes a bad map has, the exit code is 2" (bytes: List<u8>) {
  with_server(() => {
    write_file("shire.map", concat([bytes, "\nnonsense"]))
    expect_refusal_naming(["the map is wrong"])
  })
}

test "a shutdown doesn't wait for an idle operator" {
  with_server(() => {
    _ = send("ann", "road river")
    since = checkpoint()
    send_sigterm()
    expect since.exit_codes() == [0]
    expect checkpoint().at - since.at < 1000
  })
}

test "of graders who book overlapping stretches at once, just one gets a job" {
  with_server(() => {
    _ = send_on("river", "closed all")
    for i in 0..3 { _ = send("grader-{i}", "road river") }
    answers = simulate(
      only: [],
      () => tasks.map_index(3, i => send("grader-{i}", "take {i} to {i + 3} from mulga for g{i}")),
    )
    expect answers.count(answer => answer.ends_with("OK booked job 1")) == 1
    expect answers.count(answer => answer.starts_with("ERR taken ")) == 2
  })
}

test "whatever fails, a `take` or a `drop` is saved whole or not at all, and kept once it's OK" {
  with_server(() => {
    _ = send_on("tank", "closed 1 to 4 from tank-turnoff")
    _ = send("ann", "take 1 to 2 from tank-turnoff for ann")
    first = "job 1 for ann: 1 day left, due in 1 day"
    (line, changed): (Str, List<Text>) = each(
      (
        "take 2 to 4 from tank-turnoff for ann",
        [first, "job 2 for ann: 2 days left, due in 3 days"],
      ),
      ("drop 1", []),
    )
    reply = simulate(() => send("ann", line))
    power_loss()
    start([])

    jobs = lines_with("job ", send("bob", "jobs"))
    expect jobs == changed or (jobs == [first] and not reply.contains("OK "))
  })
}

test "of graders who take the same repair at once, just one gets it" {
  with_server(() => {
    flood_the_shire()
    for i in 0..3 { _ = send("grader-{i}", "next") }
    answers = simulate(
      only: [],
      () => tasks.map_index(3, i => send("grader-{i}", "take repair 1 for g{i}")),
    )
    expect answers.count(answer => answer.ends_with("OK booked job 1")) == 1
    expect answers.count(answer => answer.starts_with("ERR stale ")) == 2
  })
}

test "a repair that's opened while it's being listed and taken isn't left in a job" {
  with_server(() => {
    flood_the_shire()
    _ = send("ann", "road river")
    _ = simulate(
      only: [],
      () => tasks.all(
        () => send("ann", "repaired all"),
        () => write_bytes("bob", "next\ntake repair 1 for bob\n", 1s),
      ),
    )
    expect lines_with("  fix river ", send("cat", "jobs")) == []
  })
}

test "`undo` takes back a report that opened a stretch, and only once" {
  with_server(() => {
    tank = damage_tank()
    _ = send("ann", "repaired all")
    expect send("ann", "undo") == """
      changed 2 to 6 from tank-turnoff (20 to 24 from glenroy): open -> light-only, 1 day
      changed 14 to 17 from tank-turnoff (9 to 12 from glenroy): open -> closed, 7 days
      now 2 to 6 from tank-turnoff (20 to 24 from glenroy): light-only, 1 day
      now 14 to 17 from tank-turnoff (9 to 12 from glenroy): closed, 7 days
      access emu-plains: all vehicles -> light trucks only
      access glenroy: all vehicles -> stranded
      OK undone for tank
      """
    expect send("ann", "undo") == "ERR no-undo This call's latest report is already undone."
    expect send("ann", "undo 1") == "ERR usage Send: undo"
    expect send("ann", "road tank") == tank
  })
}

test "`undo` passes over a report that changed nothing or was refused" {
  with_server(() => {
    tank = damage_tank()
    _ = send("ann", "set open 10 to 11 from glenroy")
    expect send("ann", "open 20 to 21 from tank-turnoff") == "OK no change to tank"
    expect send("ann", "closed 20 to 30 from tank-turnoff").starts_with("ERR off-road ")
    expect send("ann", "UNDO") == """
      changed 15 to 16 from tank-turnoff (10 to 11 from glenroy): open -> closed, 2.33 days
      now 14 to 17 from tank-turnoff (9 to 12 from glenroy): closed, 7 days
      OK undone for tank
      """
    expect send("ann", "road tank") == tank
  })
}

test "`undo` is for the report's own road and call, and leaves the selection alone" {
  with_server(() => {
    _ = damage_tank()
    _ = send("ann", "repaired 2 to 6 from tank-turnoff")
    _ = send("ann", "road river")
    expect send("bob", "undo") == "ERR no-undo This call hasn't saved a report."
    for line in ["road boundary", "closed 20 to 21 from four-ways"] { _ = send("bob", line) }
    expect send("ann", "undo") == """
      changed 2 to 6 from tank-turnoff (20 to 24 from glenroy): open -> light-only, 1 day
      now 2 to 6 from tank-turnoff (20 to 24 from glenroy): light-only, 1 day
      access emu-plains: all vehicles -> light trucks only
      OK undone for tank
      """
    expect send("ann", "closed 31 to 33 from mulga").ends_with("OK saved for river")
  })
}

test "`undo` doesn't reach back past a report of damage" {
  with_server(() => {
    _ = send_on("river", "closed 31 to 33 from mulga")
    for line in ["repaired all", "light-only 70 to 71 from mulga"] { _ = send("ann", line) }
    expect send("ann", "undo").starts_with("ERR no-undo This call's latest report was of damage.")
  })
}

test "`undo` brings damage back unbooked and makes lists stale, and a restart keeps that" {
  with_server(() => {
    _ = send_on("boundary", "closed 20 to 21 from four-ways")
    tank = damage_tank()
    _ = send("ann", "take 14 to 17 from tank-turnoff for ann")
    expect lines_with("job ", send("ann", "repaired 14 to 15 from tank-turnoff"))
      == ["job 1 for ann: 4.67 days left"]
    _ = send("ann", "next")
    expect send("ann", "undo") == """
      changed 14 to 15 from tank-turnoff (11 to 12 from glenroy): open -> closed, 2.33 days
      now 14 to 17 from tank-turnoff (9 to 12 from glenroy): closed, 7 days
      OK undone for tank
      """
    expect send("ann", "take repair 1 for bob").starts_with("ERR stale ")
    jobs = """
      job 1 for ann: 4.67 days left, due in 4.67 days
        fix tank 15 to 17 from tank-turnoff (9 to 11 from glenroy)
      OK 2 of 7 properties stranded
      """
    expect send("ann", "jobs") == jobs

    send_sigterm()
    start([])
    expect send("cat", "undo").starts_with("ERR no-undo ")
    expect send("cat", "road tank") == tank
    expect send("cat", "jobs") == jobs
  })
}

test "no other command, and no report that isn't saved, takes the place of the one to undo" {
  with_server(() => {
    tank = damage_tank()
    _ = send("ann", "repaired 14 to 17 from tank-turnoff")
    expect send("ann", "light-only 2 to 3 from tank-turnoff").ends_with("OK no change to tank")
    for line in [
      "undo all",
      "next hauler",
      "take repair 1 for ann",
      "drop 1",
      "jobs",
      "road tnak",
    ] {
      _ = send("ann", line)
    }

    expect send("ann", "undo").ends_with("OK undone for tank")
    expect send("ann", "open all").starts_with("ERR no-road ")
    expect send("ann", "road tank") == tank
  })
}

test "`undo` doesn't reopen what another caller has closed since, and brings back the rest" {
  with_server(() => {
    after_a_mistake([
      "hauler-only 2 to 3 from tank-turnoff days 3",
      "closed 5 to 8 from tank-turnoff days 6",
      "take 5 to 8 from tank-turnoff for bob",
    ])
    expect send("ann", "undo") == """
      changed 2 to 3 from tank-turnoff (23 to 24 from glenroy): hauler-only, 3 days -> closed, 3 days
      changed 3 to 5 from tank-turnoff (21 to 23 from glenroy): open -> light-only, 0.5 days
      changed 14 to 17 from tank-turnoff (9 to 12 from glenroy): open -> closed, 7 days
      now 2 to 3 from tank-turnoff (23 to 24 from glenroy): closed, 3 days
      now 3 to 5 from tank-turnoff (21 to 23 from glenroy): light-only, 0.5 days
      now 5 to 8 from tank-turnoff (18 to 21 from glenroy): closed, 6 days
      now 14 to 17 from tank-turnoff (9 to 12 from glenroy): closed, 7 days
      OK undone for tank
      """
    expect lines_with("job ", send("bob", "jobs")) == ["job 1 for bob: 6 days left, due in 6 days"]
  })
}

test "later damage that's no worse and no slower gives way to the old, and stays in its job" {
  with_server(() => {
    word = each("light-only", "closed")
    after_a_mistake(["{word} 14 to 17 from tank-turnoff days 5", "take all for bob"])
    reply = send("ann", "undo")
    expect reply.contains("(9 to 12 from glenroy): {word}, 5 days -> closed, 7 days\n")
    expect lines_with("job ", reply) == ["job 1 for bob: 7 days left"]
    expect lines_with("  fix ", send("bob", "jobs"))
      == ["  fix tank 14 to 17 from tank-turnoff (9 to 12 from glenroy)"]
  })
}

test "`undo` loses neither an older estimate nor a newer one" {
  with_server(() => {
    _ = send_on("tank", "light-only 2 to 6 from tank-turnoff days 40")
    after_a_mistake([
      "closed 2 to 6 from tank-turnoff",
      "closed 14 to 17 from tank-turnoff days 30",
      "take all for bob",
    ])
    expect send("ann", "undo") == """
      changed 2 to 6 from tank-turnoff (20 to 24 from glenroy): closed, 4 days -> closed, 40 days
      now 2 to 6 from tank-turnoff (20 to 24 from glenroy): closed, 40 days
      now 14 to 17 from tank-turnoff (9 to 12 from glenroy): closed, 30 days
      job 1 for bob: 70 days left
      OK undone for tank
      """
    expect send("bob", "jobs").contains("\ndue glenroy: all vehicles in 70 days\n")
  })
}

test "`undo` gives each metre the greater of its work then and now" {
  with_server(() => {
    _ = send_on("tank", "closed 14 to 17 from tank-turnoff days 6")
    _ = send("ann", "repaired all")
    _ = send("bob", "road tank")
    _ = send("bob", "light-only 14 to 15 from tank-turnoff days 5")
    _ = send("bob", "closed 15 to 16 from tank-turnoff days 0.5")
    expect send("ann", "undo") == """
      changed 14 to 15 from tank-turnoff (11 to 12 from glenroy): light-only, 5 days -> closed, 5 days
      changed 15 to 16 from tank-turnoff (10 to 11 from glenroy): closed, 0.5 days -> closed, 2 days
      changed 16 to 17 from tank-turnoff (9 to 10 from glenroy): open -> closed, 2 days
      now 14 to 15 from tank-turnoff (11 to 12 from glenroy): closed, 5 days
      now 15 to 17 from tank-turnoff (9 to 11 from glenroy): closed, 4 days
      OK undone for tank
      """
  })
}

test "`undo` takes a closure's usual pace only where light-only meets hauler-only" {
  with_server(() => {
    _ = send_on("tank", "closed 2 to 4 from tank-turnoff days 0.4")
    _ = send("ann", "light-only 6 to 8 from tank-turnoff days 0.4")
    _ = send("ann", "repaired all")
    _ = send("bob", "road tank")
    _ = send("bob", "light-only 2 to 4 from tank-turnoff days 0.2")
    _ = send("bob", "hauler-only 6 to 8 from tank-turnoff days 0.2")
    expect send("ann", "undo") == """
      changed 2 to 4 from tank-turnoff (22 to 24 from glenroy): light-only, 0.2 days -> closed, 0.4 days
      changed 6 to 8 from tank-turnoff (18 to 20 from glenroy): hauler-only, 0.2 days -> closed, 2 days
      now 2 to 4 from tank-turnoff (22 to 24 from glenroy): closed, 0.4 days
      now 6 to 8 from tank-turnoff (18 to 20 from glenroy): closed, 2 days
      OK undone for tank
      """
  })
}

test "`undo` closes a stretch that another caller really repaired, until they report it again" {
  with_server(() => {
    _ = send_on("tank", "closed 14 to 17 from tank-turnoff days 7")
    _ = send("ann", "repaired all")
    _ = send("bob", "road tank")
    repair = "repaired 14 to 17 from tank-turnoff"
    expect send("bob", repair) == "OK no change to tank"
    expect send("ann", "undo").contains("\naccess glenroy: all vehicles -> stranded\n")
    expect send("bob", "undo").starts_with("ERR no-undo ")
    expect send("bob", repair)
      .ends_with("\naccess glenroy: stranded -> all vehicles\nOK saved for tank")
  })
}

test "an `undo` with nothing left to change is still used up, and makes lists stale" {
  with_server(() => {
    after_a_mistake(["closed all", "closed 14 to 17 from tank-turnoff days 7", "next"])
    reply = send("ann", "undo")
    expect lines_with("changed ", reply) == [] and reply.ends_with("OK undone for tank")
    expect send("ann", "undo").starts_with("ERR no-undo ")
    expect send("bob", "take repair 1 for bob").starts_with("ERR stale ")
  })
}

test "callers who undo and report at once lose no damage, whichever is taken first" {
  with_server(() => {
    _ = send_on("river", "closed 10 to 20 from mulga")
    _ = send("ann", "repaired 0 to 15 from mulga")
    for caller in ["bob", "cat"] { _ = send(caller, "road river") }
    _ = send("bob", "repaired all")
    lines = [("ann", "undo"), ("bob", "undo"), ("cat", "closed 5 to 12 from mulga")]
    _ = simulate(only: [], () => tasks.map(lines, ((name, line)) => send(name, line)))
    expect damage_on("ann", "river")
      == ["5 to 20 from mulga (60 to 75 from four-ways): closed, 15 days"]
  })
}

test "whatever fails, an `undo` is saved whole or not at all, and kept once it's read back" {
  with_server(() => {
    tank = damage_tank()
    _ = send("ann", "repaired all")
    reply = simulate(() => send("ann", "undo"))
    power_loss()
    start([])

    was_dropped = damage_on("bob", "tank") == []
    expect send("bob", "road tank") == tank or (was_dropped and not reply.contains("changed"))
  })
}

test "an `undo` that can't be saved isn't read back, or seen by others" {
  with_server(() => {
    after_a_mistake([])
    set_disk_fault(:full)
    expect send("ann", "undo") == "ERR down That may not have been saved. Call back and check."
    expect damage_on("bob", "tank") == []
  })
}

test "mistyping `undo` doesn't forfeit it, though the desk hangs up once there's nothing to undo" {
  with_server(() => {
    _ = send_on("tank", "closed 14 to 17 from tank-turnoff days 7")
    _ = send("ann", "repaired all")
    refusal = send("ann", "udno")
    expect refusal.starts_with("ERR not-a-command ") and not refusal.lower_ascii().contains("hang")
    expect send("ann", "closed all").starts_with("ERR no-road ")
    expect send("ann", "undo") == """
      changed 14 to 17 from tank-turnoff (9 to 12 from glenroy): open -> closed, 7 days
      now 14 to 17 from tank-turnoff (9 to 12 from glenroy): closed, 7 days
      access glenroy: all vehicles -> stranded
      OK undone for tank
      """

    for caller in ["ann", "bob"] {
      reply = write_bytes(caller, "udno\n", 1s)
      expect reply.bytes().contains("ERR not-a-command Hanging up. ") and reply.is_closed()
    }
  })
}

test "a line that's too long ends the call, even if it has a report to undo" {
  with_server(() => {
    _ = send_on("tank", "closed all")
    _ = send("ann", "repaired all")
    reply = write_bytes("ann", "{"undo".pad_end(513)}\n", 1s)
    expect reply.bytes().starts_with("ERR too-long ") and reply.is_closed()
    close("ann")
    expect send("ann", "undo").starts_with("ERR no-undo ")
  })
}

test "whichever key slips in `undo`, the report can still be taken back" {
  with_server(() => {
    tank = damage_tank()
    for slip in slips_of("undo").filter(slip => slip.trim() != "undo") {
      _ = send("ann", "repaired all")
      expect send("ann", slip).starts_with("ERR ")
      _ = send("ann", "undo")
      expect send("ann", "road tank") == tank
    }
  })
}

test "whatever came before, a line that isn't a command ends a call just if it has nothing to undo" (
  seed: u32,
) {
  with_server(() => {
    var rng = random.new(seed), can_undo = false
    lines: [Str] = ["closed all", "repaired all", "open all", "undo", "undo it", "take all for ann"]
    for _ in 0..30 {
      line = lines[rng.below(lines.size)]
      reply = send_on("tank", line)
      if reply.ends_with("OK saved for tank") { can_undo = line != "closed all" }
      if reply.ends_with("OK undone for tank") { can_undo = false }
      if rng.below(2) == 0 { continue }

      noise = List.filled_by(rng.below(20), _ => u8(rng.below(256))).filter(byte => byte != '\n')
      answer = write_bytes("ann", concat(["?", noise, "\nclosed all\n"]), 1s)
      codes = answer.bytes().utf8_lossy().lines().map(each => each.words().list()[..2].join(" "))
      expect answer.is_closed() == not can_undo
      expect codes.join(", ") == "ERR not-a-command{if can_undo { ", ERR no-road" } else { "" }}"
      if answer.is_closed() { close("ann") }
    }
  })
}
