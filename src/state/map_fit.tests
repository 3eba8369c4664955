import random
import ../map_file
import ../samples { set_to }

test "a map may change, so long as a damaged road keeps its name, ends, length and marks" {
  map = map_file.parse("road a\n0 town t\n1 place p\nroad b\n0 town t\n1 place q")
  var state = State()
  state.record(map.roads[0], Span { from: 10, to: 20 }, set_to(:closed))

  improved = "road c\n0 town t\n2 place q\nroad a\n0 town t\n0.5 creek c\n1 place p"
  expect state.misfit(map_file.parse(improved)) is none
  changed = each(
    "road b\n0 town t\n1 place p",
    "road a\n0 place p\n1 town t",
    "road a\n0 town u\n1 place p",
    "road a\n0 town t\n1 place q",
    "road a\n0 town t\n1.001 place p",
  )
  expect state.misfit(map_file.parse(changed))?.road == "a"
}

test "a road that an older build saved may lose a mark, until a report or `undo` is saved there" {
  map = map_file.parse("road a\n0 town t\n0.5 creek c\n1 place p")
  moved = map_file.parse("road a\n0 town t\n0.6 creek c\n1 place p")
  (road, span) = (map.roads[0], Span { from: 0, to: 1 })
  var state = State()
  state.damaged.put("a", DamagedRoad { start: "t", end: "p", survey: all_of(1_000, :closed) })
  state.record(road, span, set_to(:closed))
  expect state.misfit(map) is none and state.misfit(moved) is none

  if each(false, true) {
    state.record(road, span, set_to(:open))
  } else {
    state.restore(road, span, Survey(1_000))
  }

  expect state.misfit(moved) == Misfit { road: "a", landmark: Landmark { name: "c", at: 500 } }
}

// A plain record of a road of two metres. `marks` has those between its ends, and `reported_marks`
// has them as they were at its latest saved report or `undo`.
data ShortRoad {
  is_closed: [Bool; 2] = [false; 2],
  marks: List<(Metres, Text)> = [],
  reported_marks: List<(Metres, Text)> = [],
}

fn ShortRoad.has_lost_its_bearings(self) -> Bool {
  @is_closed.has(true) and @reported_marks.any(mark => not @marks.has(mark))
}

// Adds, removes, moves or renames a mark, or leaves them as they are.
fn ShortRoad.remap(edit self, edit rng: random.Rng) {
  (added, removed) = ("m{rng.below(4)}", "m{rng.below(4)}")
  @marks.retain(((_, name)) => name != added and name != removed)
  if rng.below(4) > 0 { @marks.push((rng.below(3), added)) }
  @marks.sort()
}

fn map_of(plain: [ShortRoad], kind: Str) -> Shire {
  var text = ""
  for i, road in plain {
    text.add("road r{i}\n0 town t\n")
    for (at, name) in road.marks { text.add("0.00{at} {kind} {name}\n") }
    text.add("0.002 place end\n")
  }

  map_file.parse(text) catch _ { panic("the map is valid") }
}

test "a map fits just if each damaged road has its marks from its latest saved report or `undo`" (
  seed: u32,
) {
  var rng = random.new(seed), state = State(), plain = [ShortRoad {}, ShortRoad {}]
  var map = map_of(plain, "creek")
  for _ in 0..100 {
    (i, metre) = (rng.below(2), rng.below(2))
    span = Span { from: metre, to: metre + 1 }
    match rng.below(6) {
      0..=2 => {
        is_closed = rng.below(2) == 0
        state.record(map.roads[i], span, set_to(if is_closed { :closed } else { :open }))
        if plain[i].is_closed[metre] != is_closed { plain[i].reported_marks = plain[i].marks }
        plain[i].is_closed[metre] = is_closed
      }
      3 => {
        state.restore(map.roads[i], span, all_of(2, :closed))
        plain[i].reported_marks = plain[i].marks
        plain[i].is_closed[metre] = true
      }
      else => {
        var corrected = plain
        corrected[i].remap(edit rng)
        corrected_map = map_of(corrected, ["creek", "place", "property"][rng.below(3)])
        fits = state.misfit(corrected_map) is none
        expect fits == not corrected[i].has_lost_its_bearings()
        if fits { (plain, map) = (corrected, corrected_map) }
      }
    }
  }
}
