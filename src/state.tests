import ./conditions { Condition }
import ./map_file
import ./samples { set_to }
import ./units { Metres }

test "a full desk refuses more stretches, but takes reports that don't add any" {
  map = map_file.parse("road a\n0 town t\n1 place p\nroad b\n0 town t\n1 place q")
  (a, b) = (map.roads[0], map.roads[1])
  var state = State()
  state.record(a, Span { from: 10, to: 20 }, set_to(:closed), limit: 4)
  expect state.record(b, Span { from: 0, to: 20 }, set_to(:closed), limit: 4) fails :full
  expect state.survey(b) == Survey(1_000)

  state.record(b, Span { from: 0, to: 1_000 }, set_to(:closed), limit: 4)
  state.record(a, Span { from: 5, to: 30 }, set_to(:closed), limit: 4)
  state.record(a, Span { from: 0, to: 1_000 }, set_to(:open), limit: 4)
  expect state.damaged.all().keys() == ["b"]
}

test "damage is restored only if there's room for its stretches" {
  map = map_file.parse("road a\n0 town t\n1 place p\nroad b\n0 town t\n1 place q")
  (a, b, all) = (map.roads[0], map.roads[1], Span { from: 0, to: 1_000 })
  var state = State()
  state.record(a, Span { from: 10, to: 20 }, set_to(:closed))
  earlier = state.survey(a)
  state.record(a, all, set_to(:open))
  state.record(b, all, set_to(:closed))

  expect state.restore(a, all, earlier, limit: 3) fails :full
  expect state.survey(a) == Survey(1_000) and state.revision == 3
  state.restore(a, all, earlier, limit: 4)
  expect state.survey(a) == earlier and state.revision == 4
}

test "jobs with all of their `fix` lines refuse a `take` or a report only if it would add one" {
  map = map_file.parse("road a\n0 town t\n1 place p\nroad b\n0 town t\n1 place q")
  var state = State()
  for road in map.roads {
    state.record(road, Span { from: 0, to: 1_000 }, set_to(:closed))
  }

  (near, far) = (Span { from: 0, to: 20 }, Span { from: 30, to: 50 })
  _ = state.book(Map.of_pairs([("a", [near])]), "ann", fix_limit: 2)
  both_roads = Map<Name, List<Span>>.of_pairs([("a", [far]), ("b", [far])])
  expect state.book(both_roads, "bob", fix_limit: 2) fails :too_many_fixes
  expect state.book(Map.of_pairs([("b", [far])]), "bob", fix_limit: 2).number == 2

  (a, middle) = (map.roads[0], Span { from: 5, to: 10 })
  expect state.record(a, middle, set_to(:open), fix_limit: 2) fails :too_many_fixes
  expect state.survey(a) == all_of(1_000, :closed)
  expect state.bookings("a").list.map(booking => booking.span) == [near]

  state.record(a, middle, set_to(:light_only), fix_limit: 2)
  state.record(a, Span { from: 0, to: 1 }, set_to(:open), fix_limit: 2)
  state.drop_job(2)
  state.record(a, middle, set_to(:open), fix_limit: 2)
  expect state.fix_count() == 2 and state.booked.all().keys() == ["a"]
}

// Returns whether the rules let a closed road of 1 km, from t to p, be saved like this instead.
fn may_become(start: Name, end: Name, length: Metres, condition: Condition) -> Bool {
  var before = State()
  before.damaged.put("a", DamagedRoad { start: "t", end: "p", survey: all_of(1_000, :closed) })
  var after = copy before, tx = saved_state.fake_tx("", Moment.epoch())
  after.damaged.put("a", DamagedRoad { start, end, survey: all_of(length, condition) })
  saved_state.run_rules(before, after, edit tx)
  tx.broken_rule is none
}

fn all_of(length: Metres, condition: Condition) -> Survey {
  var survey = Survey(length)
  survey.record(Span { from: 0, to: length }, set_to(condition))
  survey
}

test "the store refuses to wind back the job numbers" {
  var tx = saved_state.fake_tx("", Moment.epoch())
  saved_state.run_rules(State { last_job: 2 }, State { last_job: 1 }, edit tx)
  expect tx.broken_rule is not none
}

test "the store refuses to turn or remeasure a damaged road, or to keep an open one" {
  expect may_become("t", "p", 1_000, :light_only)
  expect not may_become("u", "p", 1_000, :closed)
  expect not may_become("t", "q", 1_000, :closed)
  expect not may_become("t", "p", 999, :closed)
  expect not may_become("t", "p", 1_000, :open)
}
