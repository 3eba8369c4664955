// Starting and stopping the desk, and the maps and data that it refuses.
import server/scenarios { checkpoint, run_command, send_sigterm, start, write_file }
import ../main { arguments, example_map, send, send_on, with_server }

with scenarios

// Rewrites the example map with these replacements, for the desk's next start.
fn correct_map(corrections: [(Str, Str)]) {
  var text = example_map.utf8_lossy()
  for (wrong, right) in corrections {
    expect text.contains(wrong)
    text = text.replace(wrong, right)
  }

  write_file("shire.map", text)
}

// Stops the desk, and checks that it won't start on its map, with a complaint that has these words.
fn expect_refusal_naming(words: [Str]) {
  send_sigterm()
  result = run_command(arguments.join(" "))
  expect result.exit_code == 2
  for word in words { expect result.stderr.contains(word) }
}

// ## Bad maps

test "the desk doesn't start on a bad map, or on one that would lose a closure" {
  with_server(() => {
    _ = send("ann", "road tank")
    _ = send("ann", "closed all")
    (text, complaint) = each(
      ("road tank track", "a mark has to follow a road"),
      ("road river\n0 town mulga\n80 place four-ways", "has damage on record"),
    )
    write_file("shire.map", text)
    expect_refusal_naming([complaint])
  })
}

test "a map that isn't UTF-8, or is over 1 MiB, is a bad map too" {
  with_server(() => {
    (comment, complaint) = each(
      (concat(["# caf", [0xe9]]), "it isn't UTF-8 text"),
      (List.filled(1 << 20, u8('#')), "it's too large"),
    )
    write_file("shire.map", concat([example_map, comment]))
    expect_refusal_naming([complaint])
  })
}

test "whatever bytes a bad map has, the exit code is 2" (bytes: List<u8>) {
  with_server(() => {
    write_file("shire.map", concat([bytes, "\nnonsense"]))
    expect_refusal_naming(["the map is wrong"])
  })
}

// ## Correcting the map of a damaged road

const closure_at_the_gate = "closed 0 to 0.5 from emu-plains toward tank-turnoff"

test "the desk doesn't start once a damaged road's mark is moved, renamed or removed" {
  with_server(() => {
    _ = send_on("tank", closure_at_the_gate)
    (mark, wrong, right) = each(
      ("emu-plains", "12    property", "11.5 property"),
      ("gidgee-creek", "20    creek", "21 creek"),
      ("gidgee-creek", "gidgee-creek", "dry-creek"),
      ("gidgee-creek", "20    creek     gidgee-creek", ""),
      ("glenroy", "26    property", "27 property"),
    )
    correct_map([(wrong, right)])
    expect_refusal_naming(["tank", mark])

    write_file("shire.map", example_map)
    start([])
    expect send("bob", "access").contains("access emu-plains: stranded\n")
  })
}

test "a damaged road may gain a mark, which it has to keep from its next report until it's open" {
  with_server(() => {
    _ = send_on("tank", closure_at_the_gate)
    gate = "12    property"
    wilga_at_5 = [(gate, "5 property wilga\n12 property"), ("55    property", "56 property")]
    correct_map(wilga_at_5)
    send_sigterm()
    start([])
    access = send("bob", "access")
    expect access.ends_with("access wilga: all vehicles\nOK 2 of 8 properties stranded")
    _ = send("bob", "road tank")
    expect send("bob", "light-only 7 to 8 from tank-turnoff").ends_with("OK saved for tank")

    correct_map([(gate, "9 property wilga\n12 property")])
    expect_refusal_naming(["tank", "wilga"])

    correct_map(wilga_at_5)
    start([])
    for line in ["road tank", "repaired all"] { _ = send("cat", line) }
    correct_map([(gate, "9 property wilga\n11.5 property")])
    send_sigterm()
    start([])
    expect send("dan", "access").ends_with("OK 0 of 8 properties stranded")
  })
}

test "a mark that's added at a damaged road's end has to be on the inner side of the end's line" {
  with_server(() => {
    _ = send_on("tank", "closed 14 to 17 from tank-turnoff")
    end = "26    property  glenroy"
    correct_map([(end, "{end}\n26 property wilga")])
    expect_refusal_naming(["tank", "ends"])

    correct_map([(end, "26 property wilga\n{end}")])
    start([])
    expect send("bob", "access").contains("\naccess wilga: stranded\n")

    // A report that changes nothing isn't saved, so the road needn't keep the new mark.
    _ = send("bob", "road tank")
    expect send("bob", "closed 14 to 17 from tank-turnoff").ends_with("\nOK no change to tank")
    write_file("shire.map", example_map)
    send_sigterm()
    start([])
    expect send("cat", "access").ends_with("\nOK 1 of 7 properties stranded")
  })
}

// ## The process

test "a second desk on the same data exits with 3, and the first goes on answering" {
  with_server(() => {
    _ = send_on("tank", "closed all")
    expect run_command("--listen 127.0.0.1:8091 --map shire.map").exit_code == 3
    expect send("ann", "repaired all").ends_with("OK saved for tank")
  })
}

test "a shutdown doesn't wait for an idle operator" {
  with_server(() => {
    _ = send("ann", "road river")
    since = checkpoint()
    send_sigterm()
    expect since.exit_codes() == [0]
    expect checkpoint().at - since.at < 1000
  })
}
