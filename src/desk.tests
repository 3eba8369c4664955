// Compares the desk with a plain model, on small random shires. The model keeps each kilometre by
// itself, and has no stretches, legs or searches.
import random
import ./map_file
import ./repairs { Advice, Goal }

const road_km = 3

// One kilometre of road, which runs between two named points.
data Cell { ends: (Text, Text), light: Bool = true, hauler: Bool = true, quarter_days: Int = 0 }

// The cells are listed road by road. `has_far_loop` is set if a loop may not pass through town.
type Model {
  roads: List<(Text, Text)>,
  cells: List<Cell>,
  properties: List<Text>,
  has_far_loop: Bool,
}

// Every road has a gate at km 1 and a creek at km 2. Each starts at a place that's already on the
// map, and the last may end at one too.
fn random_shire(edit rng: random.Rng) -> (Model, Shire) {
  var model = Model { roads: [], cells: [], properties: [], has_far_loop: false }
  var places: List<Text> = ["town"], text = ""
  for road in 0..5 {
    near = places[rng.below(places.size)]
    other = places[rng.below(places.size)]
    is_loop = road == 4 and other != near
    far: Text = if is_loop { other } else { "{["place", "property"][rng.below(2)]}-{road}" }
    gate = "property-gate-{road}"
    (start, end) = if rng.below(2) == 0 { (near, far) } else { (far, near) }
    text.add("road r{road}\n0 {start.cut('-').0} {start}\n1 property {gate}\n")
    text.add("2 creek sandy\n3 {end.cut('-').0} {end}\n")

    model.roads.push((start, end))
    model.has_far_loop = is_loop and near != "town" and far != "town"
    for ends in [(start, gate), (gate, "creek-{road}"), ("creek-{road}", end)] {
      model.cells.push(Cell { ends })
    }

    places.push(gate)
    places.push_unique(far)
  }

  model.properties = places.filter(name => name.starts_with("property")).sorted()
  (model, map_file.parse(text))
}

// Makes a random report to the model, and returns its road and the line that an operator would
// send.
fn Model.random_report(edit self, edit rng: random.Rng) -> (Size, Text) {
  road = rng.below(@roads.size)
  from = rng.below(road_km)
  to = from + 1 + rng.below(road_km - from)
  (word, light, hauler, usual) = [
    ("repaired", true, true, 0),
    ("light-only", true, false, 1),
    ("hauler-only", false, true, 2),
    ("closed", false, false, 4),
  ][rng.below(4)]
  days_per_km = if usual > 0 { rng.below(4) } else { 0 }
  quarter_days = if days_per_km > 0 { 4 * days_per_km } else { usual }
  for km in from..to {
    edit cell = @cells[road * road_km + km]
    cell = Cell { ends: cell.ends, light, hauler, quarter_days }
  }

  (start, end) = @roads[road]
  extent = [
    "{from} to {to} from {start}",
    "{road_km - to} to {road_km - from} from {end}",
    "{from - 2} to {to - 2} from sandy toward {end}",
    "{2 - from} to {2 - to} from sandy toward {start}",
  ][rng.below(4)]
  estimate: Text = if days_per_km > 0 { "days {days_per_km * (to - from)}" } else { "" }
  (road, "{word} {extent} {estimate}")
}

// The properties that a vehicle could reach if these cells were repaired.
fn Model.reached(self, is_hauler: Bool, repaired: [Int]) -> List<Text> {
  var points = Set<Text>.of(["town"])
  loop {
    count = points.size
    for i, cell in @cells {
      can_pass = repaired.has(i) or if is_hauler { cell.hauler } else { cell.light }
      if can_pass and points.has(cell.ends.0) { points.add(cell.ends.1) }
      if can_pass and points.has(cell.ends.1) { points.add(cell.ends.0) }
    }

    if points.size == count { return @properties.filter(name => points.has(name)) }
  }
}

fn Model.access(self, repaired: [Int]) -> List<Condition> {
  (light, hauler) = (@reached(false, repaired), @reached(true, repaired))
  @properties.map(name => match (light.has(name), hauler.has(name)) {
    (true, true) => Condition.open
    (true, false) => Condition.light_only
    (false, true) => Condition.hauler_only
    (false, false) => Condition.closed
  })
}

fn Model.stranded(self, goal: Goal, repaired: [Int]) -> List<Text> {
  light: List<Text> = if goal is :only(:hauler) { [] } else { @reached(false, repaired) }
  hauler: List<Text> = if goal is :only(:light) { [] } else { @reached(true, repaired) }
  @properties.filter(name => not light.has(name) and not hauler.has(name))
}

fn Model.hundredths_for(self, repaired: [Int]) -> Int {
  repaired.sum(i => 25 * @cells[i].quarter_days)
}

// Returns the desk's advice after some random reports, and checks its access list after each one.
fn after_rain(seed: u32, report_count: Int, goal: Goal) -> (Model, Advice) {
  var rng = random.new(seed), state = State()
  (dry, map) = random_shire(edit rng)
  var model = copy dry
  for _ in 0..report_count {
    (road, line) = model.random_report(edit rng)
    :report(parsed) = protocol.parse(line) else panic("the line is a report")
    _ = report(edit state, map, map.roads[road], parsed)
    expect access(state, map) == model.access([])
  }

  (model, repairs.advise(map, state.surveys(map), goal))
}

test "each listed repair takes the days and reconnects the properties that it says" (
  seed: u32,
  goal: Goal,
) {
  (model, advice) = after_rain(seed, 12, goal)
  stranded = model.stranded(goal, [])
  expect advice.stranded_count == stranded.size
  expect advice.repairs.is_empty() == stranded.is_empty()

  // Unless the list is full, every stranded property is in some repair.
  listed = advice.repairs.flat_map(repair => repair.reconnected.map(each => each.property))
  expect advice.repairs.size == 10 or Set.of(listed).size == stranded.size

  for repair in advice.repairs {
    cells = repair.sites.flat_map(site => {
      List.filled_by(
        site.span.length() / 1_000,
        i => site.road * road_km + site.span.from / 1_000 + i,
      )
    })

    (still_stranded, access_after) = (model.stranded(goal, cells), model.access(cells))
    expect repair.reconnected.map(each => model.properties[each.property])
      == stranded.filter(name => not still_stranded.has(name))
    expect repair.reconnected.all(each => each.access == access_after[each.property])
    expect not repair.reconnected.is_empty()
    expect cells.all(i => model.cells[i].quarter_days > 0)
    expect repair.days.units == model.hundredths_for(cells)
  }
}

test "for one vehicle, nothing beats the first repair unless there's a loop out of town" (
  seed: u32,
  is_hauler: Bool,
) {
  goal: Goal = :only(if is_hauler { :hauler } else { :light })
  (model, advice) = after_rain(seed, 5, goal)
  if model.has_far_loop or advice.repairs.is_empty() { return }

  // Try every set of the kilometres that stop the vehicle.
  var sets: List<List<Int>> = [[]]
  for i, cell in model.cells {
    can_pass = if is_hauler { cell.hauler } else { cell.light }
    if not can_pass { sets += sets.map(set => set + [i]) }
  }

  first = advice.repairs[0]
  for set in sets {
    gain = advice.stranded_count - model.stranded(goal, set).size
    expect gain * first.days.units <= first.reconnected.size * model.hundredths_for(set)
  }
}
