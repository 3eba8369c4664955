fn problem_with(text: Str) -> Text {
  _ = parse(text) catch e { return e.problem }
  "none"
}

test "a map may have comments, blank lines, capitals and CR LF" {
  map = parse("# The shire\r\n\r\nRoad River  # dirt\r\n  0 town Mulga\r\n  8.25 creek sandy\r\n")
  expect map.roads.size == 1
  expect map.roads[0].name == "river"
  expect map.roads[0].marks
    == [Mark { name: "mulga", kind: :town, at: 0 }, Mark { name: "sandy", kind: :creek, at: 8_250 }]
}

test "a bad map is refused, with the reason" {
  for (text, problem) in [
    ("", "there has to be exactly one town"),
    ("road a\n0 town t\n1 town u", "there has to be exactly one town"),
    ("0 town t", "line 1: a mark has to follow a road"),
    ("road a b c", "line 1: expected `road NAME` or `KM KIND NAME`"),
    ("road a_b", "line 1: a name is 1 to 40 letters, digits and hyphens"),
    ("road a\nroad a", "line 2: there's already a road called a"),
    ("road a\n0 pub t", "line 2: a mark is a town, a place, a property or a creek"),
    ("road a\n-1 town t", "line 2: a distance is 0 to 2000 km, in whole metres"),
    ("road a\n2000.001 town t", "line 2: a distance is 0 to 2000 km, in whole metres"),
    ("road a\n0 town t\n5 town t", "line 3: t is on a twice"),
    ("road a\n5 town t\n4 place p", "line 3: p is listed after t, but comes before it"),
    ("road a\n0 town t", "a needs a mark at km 0 and another at its far end"),
    ("road a\n1 town t\n2 place p", "a needs a mark at km 0 and another at its far end"),
    ("road a\n0 town t\n0 place p", "a needs a mark at km 0 and another at its far end"),
    ("road a\n0 town t\n1 place p\nroad b\n0 creek p", "p is both a place and a creek"),
    (
      "road a\n0 town t\n1 creek c\nroad b\n0 creek c\n1 property p",
      "no road leads from town to p",
    ),
  ] {
    expect problem_with(text) == problem
  }
}

test "a map has 5,000 marks at most" {
  var text = "road a\n0 town t\n"
  for i in 1..5_000 { text.add("1 place p{i}\n") }
  expect problem_with(text) == "none"
  expect problem_with("{text}1 place last") == "there are more than 5000 marks"
}
