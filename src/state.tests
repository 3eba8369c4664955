import ./map_file
import ./samples { stretch }

test "a full desk refuses more stretches, but takes reports that don't add any" {
  map = map_file.parse("road a\n0 town t\n1 place p\nroad b\n0 town t\n1 place q")
  (a, b) = (map.roads[0], map.roads[1])
  var state = State()
  state.record(a, stretch(10, 20, :closed), limit: 4)
  expect state.record(b, stretch(0, 20, :closed), limit: 4) fails :full
  expect state.survey(b) == Survey(1_000)

  state.record(b, stretch(0, 1_000, :closed), limit: 4)
  state.record(a, stretch(5, 30, :closed), limit: 4)
  state.record(a, stretch(0, 1_000, :open), limit: 4)
  expect state.damaged.all().keys() == ["b"]
}

test "a map may change, apart from the name, ends and length of a damaged road" {
  map = map_file.parse("road a\n0 town t\n1 place p\nroad b\n0 town t\n1 place q")
  var state = State()
  state.record(map.roads[0], stretch(10, 20, :closed))

  improved = "road c\n0 town t\n2 place q\nroad a\n0 town t\n0.5 creek c\n1 place p"
  expect state.road_missing_from(map_file.parse(improved)) is none
  changed = each(
    "road b\n0 town t\n1 place p",
    "road a\n0 place p\n1 town t",
    "road a\n0 town u\n1 place p",
    "road a\n0 town t\n1 place q",
    "road a\n0 town t\n1.001 place p",
  )
  expect state.road_missing_from(map_file.parse(changed)) == "a"
}
