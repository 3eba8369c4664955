// The flood in README.md runs as it's shown there.
import server/scenarios
import ../main { greeting, lines_with, send, with_server }

with scenarios

const readme: [u8] = embed "../../README.md"

test "each line of README.md's flood gets the reply that's shown" {
  (_, flood) = readme.utf8_lossy().cut_text("\n## Working one flood\n")
  (section, _) = (flood else panic("README.md has that heading")).cut_text("\n## ")
  shown = lines_with("    ", section).map(line => "{line[4..]}\n").join("")
  with_server(() => {
    var heard: Text = greeting
    for line in lines_with("> ", shown) { heard.add("{line}\n{send("ann", line[2..])}\n") }
    expect heard == shown
  })
}
