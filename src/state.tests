import ./map_file
import ./samples { stretch }

test "a full desk refuses more stretches, but takes reports that don't add any" {
  map = map_file.parse("road a\n0 town t\n1 place p\nroad b\n0 town t\n1 place q")
  (a, b) = (map.roads[0], map.roads[1])
  var state = State {}
  state.record(a, stretch(10, 20, :closed), limit: 4)
  expect state.record(b, stretch(0, 20, :closed), limit: 4) fails :full
  expect state.survey(b) == Survey(1_000)

  state.record(b, stretch(0, 1_000, :closed), limit: 4)
  state.record(a, stretch(5, 30, :closed), limit: 4)
  state.record(a, stretch(0, 1_000, :open), limit: 4)
  expect state.surveys.all().keys() == ["b"]
}
