// Helpers for the tests in scenes/, which has a file for each subject. They run the real main on a
// simulated network, disk and clock.
import server/scenarios { write_bytes_until }

with scenarios

pub const example_map: [u8] = embed "../example.map"
pub const arguments: [Str] = ["--listen", "127.0.0.1:8090", "--map", "shire.map"]

pub fn with_map(map: [u8], scenario: fn()) {
  scenarios.run(main, settings: arguments, files: [("shire.map", map)], scenario)
}

pub fn with_server(scenario: fn()) { with_map(example_map, scenario) }

// ## Sending lines

pub const greeting = "OK Road desk here. Send `help` for the commands.\n"

// Sends a line on the named connection, which stays open, and returns the reply without the
// greeting.
pub fn send(connection: Str, line: Str) -> Text {
  reply = write_bytes_until(
    connection,
    "{line}\n",
    10s,
    sent => sent.bytes().size > 0 and sent.bytes() != greeting,
  )
  reply.bytes().utf8_lossy().trim_prefix(greeting).trim_end()
}

// Selects a road on ann's call, and sends a line for it.
pub fn send_on(road: Str, line: Str) -> Text {
  _ = send("ann", "road {road}")
  send("ann", line)
}

// Makes each report on its road, as ann.
pub fn report_each(reports: [(Str, Str)]) {
  for (road, report) in reports {
    expect send_on(road, report).ends_with("OK saved for {road}")
  }
}

// The line with one key added, changed or missed, in every way.
pub fn slips_of(line: Str) -> List<Text> {
  var slips = List<Text>()
  for key in "abcdefghijklmnopqrstuvwxyz-1. ".chars {
    for at in 0..=line.size { slips.push("{line[..at]}{key}{line[at..]}") }
    for at in 0..line.size { slips.push("{line[..at]}{key}{line[at + 1..]}") }
  }

  slips + List.filled_by(line.size, at => "{line[..at]}{line[at + 1..]}")
}

// ## Reading replies

fn lines_where(reply: Str, is_wanted: fn(Str) -> Bool) -> List<Text> {
  reply.lines().filter(line => is_wanted(line)).map(line => copy line)
}

pub fn lines_with(prefix: Str, reply: Str) -> List<Text> {
  lines_where(reply, line => line.starts_with(prefix))
}

// Selects a road, and returns the lines that describe its damage.
pub fn damage_on(connection: Str, road: Str) -> List<Text> {
  reply = send(connection, "road {road}")
  expect reply.contains("\nOK {road}, ")
  lines_where(reply, line => line.contains("): ") and not line.ends_with(": open"))
}

// Sends a report that's saved, and returns the readback's `changed` and `kept` lines.
pub fn changes_from(report: Str) -> Text {
  reply = send("ann", report)
  expect reply.contains("\nOK saved for ")
  lines_where(reply, line => line.starts_with("changed ") or line.starts_with("kept ")).join("\n")
}

// ## Floods on the example map

// Strands five properties behind a washout on the river road, and leaves that road selected.
pub fn wash_out_river() {
  _ = send("ann", "road stock-route")
  _ = send("ann", "closed 60 to 90 from mulga")
  _ = send("ann", "road river")
  _ = send("ann", "closed 31 to 32 from mulga days 20")
}

// Strands six of the example's seven properties.
pub fn flood_the_shire() {
  report_each([
    ("stock-route", "closed 10 to 12 from mulga days 5"),
    ("stock-route", "closed 60 to 90 from mulga"),
    ("river", "closed 31 to 33 from mulga days 4"),
    ("tank", "closed 10 to 14 from tank-turnoff"),
    ("boundary", "closed 20 to 21 from four-ways"),
  ])
}

// Gives tank soft ground and a closure, and returns what `road tank` then shows.
pub fn damage_tank() -> Text {
  _ = send_on("tank", "light-only 2 to 6 from tank-turnoff")
  _ = send("ann", "closed 14 to 17 from tank-turnoff days 7")
  send("ann", "road tank")
}

// Ann opens all of tank by mistake, and then bob sends these lines for it.
pub fn after_a_mistake(lines: [Str]) {
  _ = damage_tank()
  _ = send("ann", "repaired all")
  _ = send("bob", "road tank")
  for line in lines { expect not send("bob", line).starts_with("ERR ") }
}
