// Compares the desk with a plain model, on small random shires.
import random
import ./map_file
import ./model { days_text, in_hundredths, is_creek, Model, random_shire, Sent, who }
import ./planning { Advice }
import ./repairs { Repair }
import ./samples

// The three forms of `next` and `jobs`.
const goals: [Goal] = [:any_vehicle, :only(:light), :only(:hauler)]

// ## Random shires

test "the random shires often have each of the awkward shapes" {
  var rng = random.new(1)
  shires = List.filled_by(100, _ => random_shire(edit rng))
  for count in [
    // A road starts or ends at a creek.
    shires.count(each => each.posts[0].marks.all(is_creek)),
    shires.count(each => each.posts[each.posts.size - 1].marks.all(is_creek)),
    // Two places are at the same distance.
    shires.count(each => each.posts.any(post => post.marks.count(name => not is_creek(name)) > 1)),
    // There's no loop, or there are several.
    shires.count(each => each.loops_among(each.cells_where(_ => true)) == 0),
    shires.count(each => each.loops_among(each.cells_where(_ => true)) > 1),
  ] {
    expect count >= 10
  }
}

// A report that could be undone, as the desk and the model each remember it.
type Mistake { opening: Opening, sent: Sent, before: Model }

// A model and a desk that have had the same reports.
type Trial { rng: random.Rng, model: Model, map: Shire, state: State, mistakes: List<Mistake> = [] }

// Each seed gives several shires, since few have the ties and loops that are hard to get right.
fn for_shires(seed: u32, check: fn(edit Trial), loop_odds: Size = 1) {
  var rng = random.new(seed)
  for _ in 0..20 {
    dry = random_shire(edit rng, loop_odds)
    map = map_file.parse(dry.map_text()) catch _ { panic("the map is valid") }
    var trial = Trial { rng, model: dry, map, state: State() }
    check(edit trial)
    rng = trial.rng
  }
}

// ## Reports

// Makes a random report, and checks its readback and who has access afterward. Plain reports
// pile up into closures, so `set` leaves more of a mix for the tests of repairs.
fn Trial.rain(edit self, max_cells: Size = 4, is_set: Bool = true) {
  before = @model
  sent = @model.random_report(edit @rng, max_cells, is_set)
  receipt = {
    :report(parsed) = protocol.parse(sent.line) else panic("the line is a report")
    report(edit @state, @map, @map.roads[sent.road], parsed)
  } catch _ {
    panic("the report is valid")
  }

  expect receipt.reply == @model.readback(before, sent).join("\n")
  expect @map.properties.map(property => copy property.name[..]) == @model.properties()
  expect access(@state, @map) == @model.access([])
  expect (receipt.saved is none) == (@model == before)
  if receipt.saved is some(:opening(opening)) { @mistakes.push(Mistake { opening, sent, before }) }
}

test "a plain damage report adds to what's on record, and any other replaces it" (seed: u32) {
  for_shires(seed, (edit trial) => {
    for _ in 0..20 { trial.rain(is_set: trial.rng.below(4) == 0) }
  })
}

// ## What a listed repair does

fn Trial.advice(self, goal: Goal) -> Advice {
  planning.advise(@map, @state.surveys(@map), @state.bookings_by_road(@map), goal)
}

fn cells_of(plain: Model, repair: Repair) -> List<Int> {
  repair.sites.flat_map(site => plain.cells_between(site.road, site.span.from, site.span.to))
}

fn check_repairs(plain: Model, advice: Advice, goal: Goal) {
  (properties, stranded) = (plain.properties(), plain.stranded(goal, []))
  expect advice.arrivals.count(each => each is none) == stranded.size
  expect advice.repairs.is_empty() == stranded.is_empty()

  // Unless the list is full, every stranded property is in some repair.
  listed = advice.repairs.flat_map(repair => repair.reconnected.map(each => each.property))
  expect advice.repairs.size == 10 or Set.of(listed).size == stranded.size

  for repair in advice.repairs {
    cells = cells_of(plain, repair)
    (still_stranded, access_after) = (plain.stranded(goal, cells), plain.access(cells))
    expect repair.reconnected.map(each => properties[each.property])
      == stranded.filter(name => not still_stranded.has(name))
    expect repair.reconnected.all(each => each.access == access_after[each.property])
    expect not repair.reconnected.is_empty()
    expect cells.all(i => plain.cells[i].effort > 0)
    expect repair.days.units == plain.hundredths_for(cells)
  }
}

fn details_of(plain: Model, repair: Repair) -> List<Text> {
  fixes = repair.sites.map(site => {
    cells = plain.cells_between(site.road, site.span.from, site.span.to)
    "  fix r{site.road} {plain.whereabouts(cells)}"
  })

  names = plain.properties()
  fixes + repair.reconnected.map(each => "  reconnects {names[each.property]}: {who(each.access)}")
}

test "each listed repair takes the days and reconnects the properties that it says" (seed: u32) {
  for_shires(seed, (edit trial) => {
    for _ in 0..12 { trial.rain() }
    for goal in goals {
      advice = trial.advice(goal)
      check_repairs(trial.model, advice, goal)
      details = replies.repair_list(trial.map, advice, goal)
        .lines()
        .filter(line => line.starts_with(" "))
        .join("\n")
      expect details
        == advice.repairs.flat_map(repair => details_of(trial.model, repair)).join("\n")
    }
  })
}

// A cell lies within one stretch and one leg, so leaving it out stops whoever that stretch would.
test "whatever the loops, a listed repair can't do without any of its stretches" (seed: u32) {
  for_shires(seed, loop_odds: 4, (edit trial) => {
    properties = trial.model.properties()
    for _ in 0..10 {
      for _ in 0..8 { trial.rain(max_cells: 1) }
      for goal in goals {
        advice = trial.advice(goal)
        check_repairs(trial.model, advice, goal)
        for repair in advice.repairs {
          cells = cells_of(trial.model, repair)
          for left_out in cells {
            stranded = trial.model.stranded(goal, cells.filter(cell => cell != left_out))
            expect repair.reconnected.any(each => stranded.has(properties[each.property]))
          }
        }
      }
    }
  })
}

// ## How good the listed repairs are

// The rain stops while there are still few enough damaged cells to try every set of them.
fn Trial.light_rain(edit self, max_cells: Size = 4) {
  for _ in 0..12 {
    if @model.cells.count(cell => cell.effort > 0) < 7 { @rain(max_cells) }
  }
}

fn subsets(cells: [Int]) -> List<List<Int>> {
  var sets: List<List<Int>> = [[]]
  for cell in cells { sets += sets.map(set => set + [cell]) }
  sets.filter(set => not set.is_empty())
}

// Tries every set of the damaged cells, to find those with the most gain for their work. The first
// repair has to match that or rank as high as one. Those differ, since days are ranked once
// rounded.
fn check_is_best(plain: Model, advice: Advice, gain: fn([Int]) -> Int) {
  var sets = subsets(plain.cells_where(cell => cell.effort > 0))
    .map(set => (gain(set), plain.work_for(set), plain.hundredths_for(set)))
  sets.sort_with((a, b) => a.0 * b.1 > b.0 * a.1)
  (best_gain, best_work, _) = sets[0]
  first = advice.repairs[0]
  if first.reconnected.size * best_work >= best_gain * plain.work_for(cells_of(plain, first)) {
    return
  }

  expect sets.any(((count, work, hundredths)) => {
    count * best_work == best_gain * work
      and count * first.days.units <= first.reconnected.size * hundredths
  })
}

// The same, where the gain is the stranded properties that one class could then reach.
fn Trial.check_is_best_for(self, is_hauler: Bool, goal: Goal) {
  stranded = @model.stranded(goal, [])
  if stranded.is_empty() or @model.has_cut_off_loop(is_hauler) { return }
  check_is_best(@model, @advice(goal), set => {
    reached = @model.reached(is_hauler, set)
    stranded.count(name => reached.has(name))
  })
}

test "for one vehicle, nothing beats the first repair unless cut-off roads form a loop" (
  seed: u32,
  is_hauler: Bool,
) {
  goal: Goal = :only(if is_hauler { :hauler } else { :light })
  for_shires(seed, (edit trial) => {
    trial.light_rain()
    trial.check_is_best_for(is_hauler, goal)
  })
}

test "for any vehicle, nothing beats the first repair unless cut-off roads fork or form a loop" (
  seed: u32,
) {
  for_shires(seed, (edit trial) => {
    trial.light_rain()
    (plain, advice) = (trial.model, trial.advice(:any_vehicle))
    stranded = plain.stranded(:any_vehicle, [])
    has_loop = plain.has_cut_off_loop(false) or plain.has_cut_off_loop(true)
    if stranded.is_empty() or has_loop or plain.has_stranded_fork() { return }
    check_is_best(plain, advice, set => stranded.size - plain.stranded(:any_vehicle, set).size)
  })
}

fn check_against_each_class(seed: u32) {
  for_shires(seed, (edit trial) => {
    trial.light_rain()
    for is_hauler in [false, true] { trial.check_is_best_for(is_hauler, :any_vehicle) }
  })
}

test "for any vehicle, it takes both classes to beat the first repair beyond a fork" (seed: u32) {
  check_against_each_class(seed)
}

test "the first repair may match or beat one class's best, and show a lower rate once rounded" {
  check_against_each_class(each(476_224_149, 2_136_432_115))
}

// The repairs whose properties aren't all in another. A full list may have left those out.
fn widest(advice: Advice) -> List<Repair> {
  if advice.repairs.size == 10 { return [] }
  sets = advice.repairs.map(repair => Set.of(repair.reconnected.map(each => each.property)))
  advice.repairs.filter(repair => {
    sets.count(set => repair.reconnected.all(each => set.has(each.property))) == 1
  })
}

// Tries every set of the damaged cells, to see that none reconnects a repair's properties sooner.
fn check_is_quickest(plain: Model, advice: Advice, goal: Goal) {
  properties = plain.properties()
  for set in subsets(plain.cells_where(cell => cell.effort > 0)) {
    stranded = plain.stranded(goal, set)
    for repair in advice.repairs {
      if repair.reconnected.any(each => stranded.has(properties[each.property])) { continue }
      expect repair.days.units <= plain.hundredths_for(set)
    }
  }
}

fn check_shires_without_loops(seed: u32) {
  for_shires(seed, loop_odds: 0, (edit trial) => {
    trial.light_rain(max_cells: 1)
    for goal in goals {
      (plain, advice) = (trial.model, trial.advice(goal))
      stranded = plain.stranded(goal, [])
      if stranded.is_empty() { continue }
      check_is_best(plain, advice, set => stranded.size - plain.stranded(goal, set).size)
      check_is_quickest(plain, advice, goal)
    }
  })
}

test "on a map with no loop, nothing beats the first repair, and none has needless work" (
  seed: u32,
) {
  check_shires_without_loops(seed)
}

test "with no loop, no repair has needless work where the other class has a quicker way in" {
  check_shires_without_loops(2_198_868)
}

// The least work is too hard to find on a large map, but a chain never takes twice as much.
test "whatever the loops, reconnecting everyone takes no longer than chaining them together" (
  seed: u32,
  is_hauler: Bool,
) {
  for_shires(seed, (edit trial) => {
    for _ in 0..30 { trial.rain(max_cells: 1) }
    properties = trial.model.properties()
    for repair in widest(trial.advice(:only(if is_hauler { :hauler } else { :light }))) {
      names = repair.reconnected.map(each => properties[each.property])
      expect repair.days.units <= in_hundredths(trial.model.work_to_chain(is_hauler, names))
    }
  })
}

// ## Jobs

fn Trial.book_stretch(edit self, grader: Name) {
  (sent, expected) = @model.random_take(edit @rng, grader)
  reply = {
    :take_stretch(extent, name) = protocol.parse(sent.line) else panic("the line is a `take`")
    take_stretch(edit @state, @map, @map.roads[sent.road], extent, name)
  } catch refusal {
    copy refusal.message().cut(' ').0
  }

  expect reply == expected
}

fn Trial.book_repair(edit self, grader: Name) {
  repair = @rng.choice(@advice(goals[@rng.below(3)]).repairs) else return
  offer = Offer { sites: repair.sites, revision: @state.revision }
  reply = take_repair(edit @state, @map, offer, grader) catch _ { panic("the list is fresh") }
  expect reply == @model.book(cells_of(@model, repair), grader)
}

fn Trial.drop_any(edit self) {
  job = @rng.below(@model.graders.size + 2)
  was_dropped = {
    @state.drop_job(job)
    true
  } catch _ {
    false
  }

  expect was_dropped == @model.jobs().has(job)
  @model.drop(job)
}

// Makes a random report, `take` or `drop`, and checks its reply.
fn Trial.work(edit self) {
  (before, revision) = (@model, @state.revision)
  grader: Name = ["ann", "bob", "cat"][@rng.below(3)]
  match @rng.below(10) {
    0 => @drop_any()
    1 => @book_repair(grader)
    2..=5 => @book_stretch(grader)
    6 | 7 => @rain(is_set: false)
    else => @rain(max_cells: 1)
  }

  expect (@state.revision == revision) == (@model == before)
}

test "`jobs` agrees with the model, word for word, through any reports, takes and drops" (
  seed: u32,
) {
  for_shires(seed, loop_odds: 2, (edit trial) => {
    for _ in 0..8 { trial.rain() }
    for _ in 0..20 {
      trial.work()
      goal = goals[trial.rng.below(3)]
      expect list_jobs(trial.state, trial.map, goal) == trial.model.job_list(goal).join("\n")
    }
  })
}

test "`next` lists what it would with the jobs done, and the day that each repair waits for" (
  seed: u32,
) {
  for_shires(seed, loop_odds: 2, (edit trial) => {
    for _ in 0..12 { trial.rain() }
    for _ in 0..12 { trial.work() }
    (plain, properties) = (trial.model, trial.model.properties())
    var finished = copy trial.state
    for road in trial.map.roads {
      for booking in trial.state.bookings(road.name).list {
        finished.record(road, booking.span, samples.set_to(:open)) catch _ { panic("there's room") }
      }
    }

    for goal in goals {
      advice = trial.advice(goal)
      check_repairs(plain.with_jobs_done(), advice, goal)
      expect advice.repairs == repairs.advise(trial.map, finished.surveys(trial.map), goal)

      var details = List<Text>()
      for repair in advice.repairs {
        names = repair.reconnected.map(each => properties[each.property])
        day = plain.day_for(goal, names, cells_of(plain, repair)) else panic("it's enough")
        details += details_of(plain, repair)
        if day > 0 { details.push("  also needs jobs due in {days_text(day)}") }
      }

      reply = replies.repair_list(trial.map, advice, goal)
      expect reply.lines().filter(line => not line.starts_with("repair ")).join("\n")
        == (details + plain.job_list(goal).last_items(1)).join("\n")
    }
  })
}

test "with no loop, no listed repair's properties could all be reconnected in fewer days" (
  seed: u32,
) {
  for_shires(seed, loop_odds: 0, (edit trial) => {
    properties = trial.model.properties()
    for _ in 0..8 {
      for _ in 0..10 { trial.rain(max_cells: 1) }
      trial.work()
      plain = trial.model.with_jobs_done()
      for goal in goals {
        for repair in trial.advice(goal).repairs {
          names = repair.reconnected.map(each => properties[each.property])
          expect repair.days.units == in_hundredths(plain.least_work_for(goal, names))
        }
      }
    }
  })
}

// ## Undo

// Each report may have come from a different call, so any of them can be undone, however old.
fn Trial.undo_any(edit self) {
  if @mistakes.is_empty() { return }
  Mistake { opening, sent, before } = @mistakes.remove(@rng.below(@mistakes.size))
  reply = undo(edit @state, @map, opening) catch _ { panic("there's room") }
  expect reply == @model.undo(sent, before).join("\n")
}

test "`undo` agrees with the model, word for word, whatever was reported or booked since" (
  seed: u32,
) {
  for_shires(seed, (edit trial) => {
    for _ in 0..5 {
      for _ in 0..6 { trial.rain() }
      for _ in 0..3 { trial.work() }
      trial.undo_any()
      expect list_jobs(trial.state, trial.map, :any_vehicle)
        == trial.model.job_list(:any_vehicle).join("\n")
    }
  })
}
