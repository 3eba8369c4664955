// These tests run the real main on a simulated network, disk and clock.
import server/scenarios { checkpoint, send_sigterm, write_bytes }

with scenarios

const example_map: [u8] = embed "../example.map"
const arguments: [Str] = ["--listen", "127.0.0.1:8090", "--map", "shire.map"]

fn with_server(scenario: fn()) {
  scenarios.run(main, settings: arguments, files: [("shire.map", example_map)], scenario)
}

// Sends a line on the named connection, which stays open, and returns the reply.
fn send(connection: Str, line: Str) -> Text {
  write_bytes(connection, "{line}\n", 10s).bytes().utf8_lossy().trim_end()
}

test "a road that nobody has reported on is open" {
  with_server(() => {
    expect send("ann", "ROAD River\r") == """
      0 to 80 from mulga (0 to 80 from four-ways): open
      OK river, 80 km from mulga to four-ways
      """
    expect send("ann", "road lake") == "ERR unknown-road There's no road called lake."
    expect send("ann", "road") == "ERR usage Send: road NAME"
  })
}

test "a line that isn't a command closes the connection, and the lines after it aren't run" {
  with_server(() => {
    reply = write_bytes("stranger", "EHLO there\nroad river\n", 1s)
    expect reply.bytes() == "ERR not-a-command Hanging up.\n"
    expect reply.is_closed()
  })
}

test "a line that's too long closes the connection" {
  with_server(() => {
    reply = write_bytes("ann", "road {"x".repeat(600)}\n", 1s)
    expect reply.bytes() == "ERR too-long That line is too long. Hanging up.\n"
    expect reply.is_closed()
  })
}

test "a shutdown doesn't wait for an idle operator" {
  with_server(() => {
    _ = send("ann", "road river")
    since = checkpoint()
    send_sigterm()
    expect since.exit_codes() == [0]
    expect checkpoint().at - since.at < 1000
  })
}
