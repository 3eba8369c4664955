// These tests run the real main on a simulated network, disk and clock.
import tasks
import server/scenarios {
  checkpoint, power_loss, run_command, send_sigterm, set_disk_fault, start, write_bytes,
  write_bytes_until, write_file,
}

with scenarios

const example_map: [u8] = embed "../example.map"
const arguments: [Str] = ["--listen", "127.0.0.1:8090", "--map", "shire.map"]

pub fn with_map(map: [u8], scenario: fn()) {
  scenarios.run(main, settings: arguments, files: [("shire.map", map)], scenario)
}

pub fn with_server(scenario: fn()) { with_map(example_map, scenario) }

// ## Sending lines

pub const greeting = "OK Road desk here. Send `help` for the commands.\n"

// Sends a line on the named connection, which stays open, and returns the reply without the
// greeting.
pub fn send(connection: Str, line: Str) -> Text {
  reply = write_bytes_until(
    connection,
    "{line}\n",
    10s,
    sent => sent.bytes().size > 0 and sent.bytes() != greeting,
  )
  reply.bytes().utf8_lossy().trim_prefix(greeting).trim_end()
}

// Selects a road on ann's call, and sends a line for it.
pub fn send_on(road: Str, line: Str) -> Text {
  _ = send("ann", "road {road}")
  send("ann", line)
}

// Makes each report on its road, as ann.
pub fn report_each(reports: [(Str, Str)]) {
  for (road, report) in reports {
    expect send_on(road, report).ends_with("OK saved for {road}")
  }
}

// The line with one key added, changed or missed, in every way.
pub fn slips_of(line: Str) -> List<Text> {
  var slips = List<Text>()
  for key in "abcdefghijklmnopqrstuvwxyz-1. ".chars {
    for at in 0..=line.size { slips.push("{line[..at]}{key}{line[at..]}") }
    for at in 0..line.size { slips.push("{line[..at]}{key}{line[at + 1..]}") }
  }

  slips + List.filled_by(line.size, at => "{line[..at]}{line[at + 1..]}")
}

// ## Reading replies

fn lines_where(reply: Str, is_wanted: fn(Str) -> Bool) -> List<Text> {
  reply.lines().filter(line => is_wanted(line)).map(line => copy line)
}

pub fn lines_with(prefix: Str, reply: Str) -> List<Text> {
  lines_where(reply, line => line.starts_with(prefix))
}

// Selects a road, and returns the lines that describe its damage.
pub fn damage_on(connection: Str, road: Str) -> List<Text> {
  reply = send(connection, "road {road}")
  expect reply.contains("\nOK {road}, ")
  lines_where(reply, line => line.contains("): ") and not line.ends_with(": open"))
}

// Sends a report that's saved, and returns the readback's `changed` and `kept` lines.
pub fn changes_from(report: Str) -> Text {
  reply = send("ann", report)
  expect reply.contains("\nOK saved for ")
  lines_where(reply, line => line.starts_with("changed ") or line.starts_with("kept ")).join("\n")
}

// ## Floods on the example map

// Strands five properties behind a washout on the river road, and leaves that road selected.
pub fn wash_out_river() {
  _ = send("ann", "road stock-route")
  _ = send("ann", "closed 60 to 90 from mulga")
  _ = send("ann", "road river")
  _ = send("ann", "closed 31 to 32 from mulga days 20")
}

// Strands six of the example's seven properties.
pub fn flood_the_shire() {
  report_each([
    ("stock-route", "closed 10 to 12 from mulga days 5"),
    ("stock-route", "closed 60 to 90 from mulga"),
    ("river", "closed 31 to 33 from mulga days 4"),
    ("tank", "closed 10 to 14 from tank-turnoff"),
    ("boundary", "closed 20 to 21 from four-ways"),
  ])
}

// Gives tank soft ground and a closure, and returns what `road tank` then shows.
pub fn damage_tank() -> Text {
  _ = send_on("tank", "light-only 2 to 6 from tank-turnoff")
  _ = send("ann", "closed 14 to 17 from tank-turnoff days 7")
  send("ann", "road tank")
}

// Ann opens all of tank by mistake, and then bob sends these lines for it.
pub fn after_a_mistake(lines: [Str]) {
  _ = damage_tank()
  _ = send("ann", "repaired all")
  _ = send("bob", "road tank")
  for line in lines { expect not send("bob", line).starts_with("ERR ") }
}

// ## Tests

test "operators who report on one road at once don't undo each other" {
  with_server(() => {
    for i in 0..3 { _ = send("grader-{i}", "road river") }
    _ = simulate(
      only: [],
      () => tasks.map_index(3, i => send("grader-{i}", "closed {i} to {i + 1} from mulga")),
    )
    expect damage_on("ann", "river")
      == ["0 to 3 from mulga (77 to 80 from four-ways): closed, 3 days"]
  })
}

test "reports that overlap at once are taken in turn, and each readback says what it replaced" {
  with_server(() => {
    for operator in ["ann", "bob"] { _ = send(operator, "road river") }
    _ = send("cat", "road tank")
    lines = [
      ("ann", "set closed 1 to 3 from mulga"),
      ("bob", "set light-only 76 to 78 from four-ways"),
      ("cat", "hauler-only all"),
    ]
    readbacks = simulate(only: [], () => tasks.map(lines, ((name, line)) => send(name, line)))

    overlap = "changed 2 to 3 from mulga (77 to 78 from four-ways)"
    ann_was_last = readbacks[0].contains("{overlap}: light-only, 0.25 days -> closed, 1 day")
    bob_was_last = readbacks[1].contains("{overlap}: closed, 1 day -> light-only, 0.25 days")
    expect ann_was_last != bob_was_last
    expect damage_on("ann", "river")
      == if ann_was_last {
        [
          "1 to 3 from mulga (77 to 79 from four-ways): closed, 2 days",
          "3 to 4 from mulga (76 to 77 from four-ways): light-only, 0.25 days",
        ]
      } else {
        [
          "1 to 2 from mulga (78 to 79 from four-ways): closed, 1 day",
          "2 to 4 from mulga (76 to 78 from four-ways): light-only, 0.5 days",
        ]
      }

    expect damage_on("ann", "tank")
      == ["0 to 26 from tank-turnoff (0 to 26 from glenroy): hauler-only, 13 days"]
  })
}

test "plain reports that overlap at once add up, whichever is taken first" {
  with_server(() => {
    lines = [
      ("ann", "hauler-only 1 to 3 from mulga"),
      ("bob", "light-only 76 to 78 from four-ways"),
    ]
    for (name, _) in lines { _ = send(name, "road river") }
    _ = simulate(only: [], () => tasks.map(lines, ((name, line)) => send(name, line)))
    expect damage_on("ann", "river") == [
      "1 to 2 from mulga (78 to 79 from four-ways): hauler-only, 0.5 days",
      "2 to 3 from mulga (77 to 78 from four-ways): closed, 1 day",
      "3 to 4 from mulga (76 to 77 from four-ways): light-only, 0.25 days",
    ]
  })
}

test "whatever fails, a report is saved whole or not at all, and one that was read back is kept" {
  with_server(() => {
    _ = send("ann", "road river")
    _ = send("ann", "closed 10 to 20 from mulga")
    reply = simulate(() => send("ann", "repaired 12 to 15 from mulga"))
    power_loss()
    start([])

    damage = damage_on("bob", "river")
    was_dropped = damage == ["10 to 20 from mulga (60 to 70 from four-ways): closed, 10 days"]
    was_saved = damage == [
      "10 to 12 from mulga (68 to 70 from four-ways): closed, 2 days",
      "15 to 20 from mulga (60 to 65 from four-ways): closed, 5 days",
    ]
    expect was_saved or (was_dropped and not reply.contains("changed"))
  })
}

test "a report that can't be saved isn't read back, or seen by others" {
  with_server(() => {
    _ = send("ann", "road river")
    set_disk_fault(:full)
    expect send("ann", "closed all")
      == "ERR down That may not have been saved. Call back and check."
    expect damage_on("bob", "river") == []
  })
}

// Rewrites the example map with these replacements, for the desk's next start.
fn correct_map(corrections: [(Str, Str)]) {
  var text = example_map.utf8_lossy()
  for (wrong, right) in corrections {
    expect text.contains(wrong)
    text = text.replace(wrong, right)
  }

  write_file("shire.map", text)
}

// Stops the desk, and checks that it won't start on its map, with a complaint that has these words.
fn expect_refusal_naming(words: [Str]) {
  send_sigterm()
  result = run_command(arguments.join(" "))
  expect result.exit_code == 2
  for word in words { expect result.stderr.contains(word) }
}

test "the desk doesn't start on a bad map, or on one that would lose a closure" {
  with_server(() => {
    _ = send("ann", "road tank")
    _ = send("ann", "closed all")
    (text, complaint) = each(
      ("road tank track", "a mark has to follow a road"),
      ("road river\n0 town mulga\n80 place four-ways", "has damage on record"),
    )
    write_file("shire.map", text)
    expect_refusal_naming([complaint])
  })
}

const closure_at_the_gate = "closed 0 to 0.5 from emu-plains toward tank-turnoff"

test "the desk doesn't start once a damaged road's mark is moved, renamed or removed" {
  with_server(() => {
    _ = send_on("tank", closure_at_the_gate)
    (mark, wrong, right) = each(
      ("emu-plains", "12    property", "11.5 property"),
      ("gidgee-creek", "20    creek", "21 creek"),
      ("gidgee-creek", "gidgee-creek", "dry-creek"),
      ("gidgee-creek", "20    creek     gidgee-creek", ""),
      ("glenroy", "26    property", "27 property"),
    )
    correct_map([(wrong, right)])
    expect_refusal_naming(["tank", mark])

    write_file("shire.map", example_map)
    start([])
    expect send("bob", "access").contains("access emu-plains: stranded\n")
  })
}

test "a damaged road may gain a mark, which it has to keep from its next report until it's open" {
  with_server(() => {
    _ = send_on("tank", closure_at_the_gate)
    gate = "12    property"
    wilga_at_5 = [(gate, "5 property wilga\n12 property"), ("55    property", "56 property")]
    correct_map(wilga_at_5)
    send_sigterm()
    start([])
    access = send("bob", "access")
    expect access.ends_with("access wilga: all vehicles\nOK 2 of 8 properties stranded")
    _ = send("bob", "road tank")
    expect send("bob", "light-only 7 to 8 from tank-turnoff").ends_with("OK saved for tank")

    correct_map([(gate, "9 property wilga\n12 property")])
    expect_refusal_naming(["tank", "wilga"])

    correct_map(wilga_at_5)
    start([])
    for line in ["road tank", "repaired all"] { _ = send("cat", line) }
    correct_map([(gate, "9 property wilga\n11.5 property")])
    send_sigterm()
    start([])
    expect send("dan", "access").ends_with("OK 0 of 8 properties stranded")
  })
}

test "a mark that's added at a damaged road's end has to be on the inner side of the end's line" {
  with_server(() => {
    _ = send_on("tank", "closed 14 to 17 from tank-turnoff")
    end = "26    property  glenroy"
    correct_map([(end, "{end}\n26 property wilga")])
    expect_refusal_naming(["tank", "ends"])

    correct_map([(end, "26 property wilga\n{end}")])
    start([])
    expect send("bob", "access").contains("\naccess wilga: stranded\n")

    // A report that changes nothing isn't saved, so the road needn't keep the new mark.
    _ = send("bob", "road tank")
    expect send("bob", "closed 14 to 17 from tank-turnoff").ends_with("\nOK no change to tank")
    write_file("shire.map", example_map)
    send_sigterm()
    start([])
    expect send("cat", "access").ends_with("\nOK 1 of 7 properties stranded")
  })
}

test "a second desk on the same data exits with 3, and the first goes on answering" {
  with_server(() => {
    _ = send_on("tank", "closed all")
    expect run_command("--listen 127.0.0.1:8091 --map shire.map").exit_code == 3
    expect send("ann", "repaired all").ends_with("OK saved for tank")
  })
}

test "a map that isn't UTF-8, or is over 1 MiB, is a bad map too" {
  with_server(() => {
    (comment, complaint) = each(
      (concat(["# caf", [0xe9]]), "it isn't UTF-8 text"),
      (List.filled(1 << 20, u8('#')), "it's too large"),
    )
    write_file("shire.map", concat([example_map, comment]))
    expect_refusal_naming([complaint])
  })
}

test "whatever bytes a bad map has, the exit code is 2" (bytes: List<u8>) {
  with_server(() => {
    write_file("shire.map", concat([bytes, "\nnonsense"]))
    expect_refusal_naming(["the map is wrong"])
  })
}

test "a shutdown doesn't wait for an idle operator" {
  with_server(() => {
    _ = send("ann", "road river")
    since = checkpoint()
    send_sigterm()
    expect since.exit_codes() == [0]
    expect checkpoint().at - since.at < 1000
  })
}

test "of graders who book overlapping stretches at once, just one gets a job" {
  with_server(() => {
    _ = send_on("river", "closed all")
    for i in 0..3 { _ = send("grader-{i}", "road river") }
    answers = simulate(
      only: [],
      () => tasks.map_index(3, i => send("grader-{i}", "take {i} to {i + 3} from mulga for g{i}")),
    )
    expect answers.count(answer => answer.ends_with("OK booked job 1")) == 1
    expect answers.count(answer => answer.starts_with("ERR taken ")) == 2
  })
}

test "whatever fails, a `take` or a `drop` is saved whole or not at all, and kept once it's OK" {
  with_server(() => {
    _ = send_on("tank", "closed 1 to 4 from tank-turnoff")
    _ = send("ann", "take 1 to 2 from tank-turnoff for ann")
    first = "job 1 for ann: 1 day left, due in 1 day"
    (line, changed): (Str, List<Text>) = each(
      (
        "take 2 to 4 from tank-turnoff for ann",
        [first, "job 2 for ann: 2 days left, due in 3 days"],
      ),
      ("drop 1", []),
    )
    reply = simulate(() => send("ann", line))
    power_loss()
    start([])

    jobs = lines_with("job ", send("bob", "jobs"))
    expect jobs == changed or (jobs == [first] and not reply.contains("OK "))
  })
}

test "of graders who take the same repair at once, just one gets it" {
  with_server(() => {
    flood_the_shire()
    for i in 0..3 { _ = send("grader-{i}", "next") }
    answers = simulate(
      only: [],
      () => tasks.map_index(3, i => send("grader-{i}", "take repair 1 for g{i}")),
    )
    expect answers.count(answer => answer.ends_with("OK booked job 1")) == 1
    expect answers.count(answer => answer.starts_with("ERR stale ")) == 2
  })
}

test "a repair that's opened while it's being listed and taken isn't left in a job" {
  with_server(() => {
    flood_the_shire()
    _ = send("ann", "road river")
    _ = simulate(
      only: [],
      () => tasks.all(
        () => send("ann", "repaired all"),
        () => write_bytes("bob", "next\ntake repair 1 for bob\n", 1s),
      ),
    )
    expect lines_with("  fix river ", send("cat", "jobs")) == []
  })
}

test "callers who undo and report at once lose no damage, whichever is taken first" {
  with_server(() => {
    _ = send_on("river", "closed 10 to 20 from mulga")
    _ = send("ann", "repaired 0 to 15 from mulga")
    for caller in ["bob", "cat"] { _ = send(caller, "road river") }
    _ = send("bob", "repaired all")
    lines = [("ann", "undo"), ("bob", "undo"), ("cat", "closed 5 to 12 from mulga")]
    _ = simulate(only: [], () => tasks.map(lines, ((name, line)) => send(name, line)))
    expect damage_on("ann", "river")
      == ["5 to 20 from mulga (60 to 75 from four-ways): closed, 15 days"]
  })
}

test "whatever fails, an `undo` is saved whole or not at all, and kept once it's read back" {
  with_server(() => {
    tank = damage_tank()
    _ = send("ann", "repaired all")
    reply = simulate(() => send("ann", "undo"))
    power_loss()
    start([])

    was_dropped = damage_on("bob", "tank") == []
    expect send("bob", "road tank") == tank or (was_dropped and not reply.contains("changed"))
  })
}

test "an `undo` that can't be saved isn't read back, or seen by others" {
  with_server(() => {
    after_a_mistake([])
    set_disk_fault(:full)
    expect send("ann", "undo") == "ERR down That may not have been saved. Call back and check."
    expect damage_on("bob", "tank") == []
  })
}
