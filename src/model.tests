// A plain model of a small random shire. It keeps each piece of road between two guide posts by
// itself, has no stretches or legs, and shares no code with the desk.
import random
import ./conditions { Condition }
import ./repairs { Goal }

// Every mark is at a post, and every report runs from one post to another. A mark's name begins
// with its kind.
pub data Post { road: Size, at: Int, marks: List<Text> }

// The road from a post to the next one. `effort` is for each metre, in billionths of a day.
// `job` is 0 if it isn't booked.
pub data Cell {
  post: Size,
  length: Int,
  light: Bool = true,
  hauler: Bool = true,
  effort: Int = 0,
  job: Int = 0,
}

// The posts and cells are listed road by road. A junction is two posts that are the same place.
pub data Model {
  posts: List<Post> = [],
  cells: List<Cell> = [],
  junctions: List<(Size, Size)> = [],
  graders: List<Text> = [],  // for each job that there has ever been, from number 1
}

pub fn is_creek(name: Str) -> Bool { name.starts_with("creek") }

fn km(metres: Int) -> Text { thousandths(metres) }

fn thousandths(count: Int) -> Text {
  sign = if count < 0 { "-" } else { "" }
  var text = "{sign}{count.abs() / 1_000}.{(count.abs() % 1_000).zero_pad(3)}"
  while text.ends_with("0") { _ = text.pop() }
  text.trim_suffix(".")
}

fn one_of<T: Copy>(edit rng: random.Rng, items: [T]) -> T { items[rng.below(items.size)] }

// ## The map

// Whole kilometres make ties likely. The others run from one metre to a quarter of the longest
// road.
const spacings: List<List<Int>> = [[1_000], [1, 2, 7], [1, 333, 1_000, 2_501, 500_000]]

// About `loop_odds` marks in nine are places that are already on the map.
pub fn random_shire(edit rng: random.Rng, loop_odds: Size = 1) -> Model {
  var model = Model {}
  gaps = one_of(edit rng, spacings)
  for road in 0..1 + rng.below(6) { model.add_road(edit rng, road, gaps, loop_odds) }
  for i, post in model.posts {
    for j, other in model.posts[..i] {
      if post.marks.any(name => not is_creek(name) and other.marks.has(name)) {
        model.junctions.push((i, j))
      }
    }
  }

  model
}

// Somewhere along it, a road passes a place that's already on the map. If it passes more than one,
// it makes loops.
fn Model.add_road(edit self, edit rng: random.Rng, road: Size, gaps: [Int], loop_odds: Size) {
  known: List<Text> = if road == 0 { ["town"] } else { @places() }
  last = 1 + rng.below(4)
  (turnoff, turnoff_post) = (one_of(edit rng, known), rng.below(last + 1))
  var at = 0, used = Set<Text>.of([turnoff])
  for post in 0..=last {
    var marks: List<Text> = if post == turnoff_post { [turnoff] } else { [] }
    count = max([0, 1, 1, 2][rng.below(4)], if post == 0 or post == last { 1 } else { 0 })
    while marks.size < count {
      name: Text = match rng.below(9) {
        draw if draw < loop_odds => one_of(edit rng, known)
        1 => "place-{road}-{used.size}"
        2..=4 => "creek-{rng.below(3)}"
        else => "property-{rng.below(10)}-{road}-{used.size}"  // so that they aren't in order
      }

      if used.add(name) { marks.push(name) }
    }

    rng.shuffle(edit marks)
    gap = one_of(edit rng, gaps)
    if post < last { @cells.push(Cell { post: @posts.size, length: gap }) }
    @posts.push(Post { road, at, marks })
    at += gap
  }
}

pub fn Model.road_count(self) -> Size { @posts.count(post => post.at == 0) }
pub fn Model.posts_on(self, road: Size) -> List<Post> { @posts.filter(post => post.road == road) }

fn Model.places(self) -> List<Text> {
  Set.of(@posts.flat_map(post => post.marks)).keys().filter(name => not is_creek(name))
}

pub fn Model.properties(self) -> List<Text> {
  @places().filter(name => name.starts_with("property")).sorted()
}

pub fn Model.map_text(self) -> Text {
  var text = ""
  for post in @posts {
    if post.at == 0 { text.add("road r{post.road}\n") }
    for name in post.marks { text.add("{km(post.at)} {name.cut('-').0} {name}\n") }
  }

  text
}

// The cells between two distances, each of which has to be at a post.
pub fn Model.cells_between(self, road: Size, from: Int, to: Int) -> List<Int> {
  cells = @cells_where(cell => @posts[cell.post].road == road and from <= @posts[cell.post].at < to)
  expect @posts[@cells[cells[0]].post].at == from and cells.sum(i => @cells[i].length) == to - from
  cells
}

pub fn Model.cells_where(self, is_wanted: fn(Cell) -> Bool) -> List<Int> {
  List.filled_by(@cells.size, i => Int(i)).filter(i => is_wanted(@cells[i]))
}

// ## Reports

// The line that an operator would send, and the stretch that they mean.
pub data Sent { line: Text, road: Size, from: Int, to: Int }

fn Model.random_stretch(self, edit rng: random.Rng, max_cells: Size) -> (Size, Int, Int) {
  road = rng.below(@road_count())
  posts = @posts_on(road)
  first = rng.below(posts.size - 1)
  (road, posts[first].at, one_of(edit rng, posts[first + 1..].first_items(max_cells)).at)
}

// Makes a random report to the model, on up to `max_cells` cells.
pub fn Model.random_report(edit self, edit rng: random.Rng, max_cells: Size, is_set: Bool) -> Sent {
  (road, from, to) = @random_stretch(edit rng, max_cells)
  (word, light, hauler, usual) = [
    ("repaired", true, true, 0),
    ("light-only", true, false, 250_000),
    ("hauler-only", false, true, 500_000),
    ("closed", false, false, 1_000_000),
  ][rng.below(4)]

  // The estimate is none, a day or two for each km, or anything that's allowed.
  by_length = ((1 + rng.below(2)) * (to - from) / 10).clamp(1, 36_500)
  estimates = [0, 0, by_length, by_length, 1 + rng.below(300), 1 + rng.below(36_500)]
  hundredths = if usual == 0 { 0 } else { one_of(edit rng, estimates) }
  effort = if hundredths > 0 { (hundredths * 10_000_000).ceil_div(to - from) } else { usual }
  cells = @cells_between(road, from, to)
  is_in_one_stretch = cells.all(i => @cells[i].surface() == @cells[cells[0]].surface())
  for i in cells {
    reported = Cell { ..@cells[i], light, hauler, effort }
    @cells[i] = if is_set or word == "repaired" {
      reported
    } else {
      @cells[i].plus(reported, has_days: hundredths > 0, is_in_one_stretch)
    }

    if word == "repaired" { @cells[i].job = 0 }
  }

  days = "days {hundredths / 100}.{(hundredths % 100).zero_pad(2)}"
  line =
    "{word} {measure(edit rng, @posts_on(road), from, to)} {if hundredths > 0 { days } else { "" }}"
  Sent { line: if is_set { "set {line}" } else { line }, road, from, to }
}

// What a plain damage report makes of a cell.
fn Cell.plus(self, reported: Cell, has_days: Bool, is_in_one_stretch: Bool) -> Cell {
  (light, hauler) = (@light and reported.light, @hauler and reported.hauler)
  effort = if has_days and (light, hauler) == (reported.light, reported.hauler) {
    if is_in_one_stretch { reported.effort } else { max(reported.effort, @effort) }
  } else if (light, hauler) == (@light, @hauler) {
    @effort
  } else if has_days {
    max(max(reported.effort, @effort), 1_000_000)  // Light-only has met hauler-only.
  } else {
    max(@effort, if light { 250_000 } else if hauler { 500_000 } else { 1_000_000 })
  }

  Cell { ..self, light, hauler, effort }
}

// Words a stretch from any mark on its road, toward any other.
fn measure(edit rng: random.Rng, posts: [Post], from: Int, to: Int) -> Text {
  length = posts[posts.size - 1].at
  if to - from == length and rng.below(2) == 0 { return "all" }

  marked = posts.filter(post => not post.marks.is_empty())
  origin = one_of(edit rng, marked)
  target = one_of(edit rng, marked.filter(post => post.at != origin.at))
  var readings =
    [from, to].map(at => if target.at > origin.at { at - origin.at } else { origin.at - at })
  rng.shuffle(edit readings)
  words = "{km(readings[0])} to {km(readings[1])} from {one_of(edit rng, origin.marks)}"
  if (origin.at == 0 or origin.at == length) and rng.below(2) == 0 { return words }
  "{words} {["toward", "towards"][rng.below(2)]} {one_of(edit rng, target.marks)}"
}

// ## Access

pub fn Cell.lets_through(self, is_hauler: Bool) -> Bool {
  if is_hauler { @hauler } else { @light }
}

// Whether a vehicle could reach each post, if these cells were repaired.
fn Model.posts_reached(self, is_hauler: Bool, repaired: [Int]) -> List<Bool> {
  var ways = copy @junctions, reached = @posts.map(post => post.marks.has("town"))
  for i, cell in @cells {
    if repaired.has(i) or cell.lets_through(is_hauler) { ways.push((cell.post, cell.post + 1)) }
  }

  while ways.first_where(((a, b)) => reached[a] != reached[b]) is some((a, b)) {
    reached[a] = true
    reached[b] = true
  }

  reached
}

// The marks that a vehicle could reach, if these cells were repaired.
pub fn Model.reached(self, is_hauler: Bool, repaired: [Int]) -> List<Text> {
  var names = List<Text>()
  for i, is_reached in @posts_reached(is_hauler, repaired) {
    if is_reached { names.extend(@posts[i].marks) }
  }

  names
}

pub fn Model.access(self, repaired: [Int]) -> List<Condition> {
  (light, hauler) = (@reached(false, repaired), @reached(true, repaired))
  @properties().map(name => match (light.has(name), hauler.has(name)) {
    (true, true) => Condition.open
    (true, false) => Condition.light_only
    (false, true) => Condition.hauler_only
    (false, false) => Condition.closed
  })
}

pub fn Model.stranded(self, goal: Goal, repaired: [Int]) -> List<Text> {
  light: List<Text> = if goal is :only(:hauler) { [] } else { @reached(false, repaired) }
  hauler: List<Text> = if goal is :only(:light) { [] } else { @reached(true, repaired) }
  @properties().filter(name => not light.has(name) and not hauler.has(name))
}

// ## Work and loops

pub fn Model.work_for(self, repaired: [Int]) -> Int {
  repaired.sum(i => @cells[i].effort * @cells[i].length)
}

pub fn Model.hundredths_for(self, repaired: [Int]) -> Int { in_hundredths(@work_for(repaired)) }

pub fn in_hundredths(work: Int) -> Int { max(1, (work + 5_000_000) / 10_000_000) }

// The work to join these properties to town with separate routes, if each may start from town or
// from another of them. Routes that share a road can only take less.
pub fn Model.work_to_chain(self, is_hauler: Bool, names: [Text]) -> Int {
  var joined: List<Text> = ["town"], total = 0
  for _ in names {
    work = @work_from(is_hauler, joined)
    (least, name) = names
        .filter(name => not joined.has(name))
        .map(
          name => (
            work[@posts.find_where(post => post.marks.has(name)) else panic("it's a mark")],
            copy name,
          )
        )
        .min()
      else panic("one is left")
    joined.push(name)
    total += least
  }

  total
}

// The least work that would get a vehicle to each post from one of these places.
fn Model.work_from(self, is_hauler: Bool, places: [Text]) -> List<Int> {
  var ways = @junctions.map(((a, b)) => (a, b, 0))
  for cell in @cells {
    work = if cell.lets_through(is_hauler) { 0 } else { cell.effort * cell.length }
    ways.push((cell.post, cell.post + 1, work))
  }

  ways += ways.map(((a, b, work)) => (b, a, work))
  var least = @posts.map(post => if post.marks.any(name => places.has(name)) { 0 } else { 1 << 60 })
  while ways.first_where(((a, b, work)) => least[a] + work < least[b]) is some((a, b, work)) {
    least[b] = least[a] + work
  }

  least
}

// The least work that reconnects all of these properties, if the map has no loop. Each has just one
// way to town, so this only has to try every choice of a class for each.
pub fn Model.least_work_for(self, goal: Goal, names: [Text]) -> Int {
  classes: List<Bool> = match goal {
    :any_vehicle => [false, true]
    :only(vehicle) => [vehicle is :hauler]
  }

  var repairs: List<List<Int>> = [[]]
  for name in names {
    needs = classes.map(is_hauler => @cells_in_the_way(is_hauler, name))
    repairs = Set.of(
      repairs.flat_map(cells => needs.map(more => Set.of(cells + more).keys().sorted()))
    ).keys()
  }

  repairs.map(cells => @work_for(cells)).min() else panic("there's a class to choose")
}

// The cells that would each keep a vehicle from a property, even if all others were repaired.
fn Model.cells_in_the_way(self, is_hauler: Bool, name: Text) -> List<Int> {
  stopping = @cells_where(cell => not cell.lets_through(is_hauler))
  stopping.filter(i => not @reached(is_hauler, stopping.filter(other => other != i)).has(name))
}

// How many of these cells close a loop, when they're laid one at a time.
pub fn Model.loops_among(self, cells: [Int]) -> Size {
  var groups = @spots(), loops = 0
  for i in cells {
    post = @cells[i].post
    if groups[post] == groups[post + 1] { loops += 1 }
    groups = merged(groups, post, post + 1)
  }

  loops
}

// For each post, one that stands for all of those at the same place.
fn Model.spots(self) -> List<Int> {
  var groups = List.filled_by(@posts.size, post => Int(post))
  for (a, b) in @junctions { groups = merged(groups, a, b) }
  groups
}

fn merged(groups: [Int], a: Size, b: Size) -> List<Int> {
  groups.map(group => if group == groups[a] { groups[b] } else { group })
}

// Whether each post is without a place that the vehicle can reach.
fn Model.cut_off(self, is_hauler: Bool) -> List<Bool> {
  reached = @reached(is_hauler, []).filter(name => not is_creek(name))
  @posts.map(post => not post.marks.any(name => reached.has(name)))
}

// Whether there's a loop of road that the vehicle can't reach any place on.
pub fn Model.has_cut_off_loop(self, is_hauler: Bool) -> Bool {
  is_cut_off = @cut_off(is_hauler)
  @loops_among(@cells_where(cell => is_cut_off[cell.post] and is_cut_off[cell.post + 1])) > 0
}

// Whether three or more ways meet at a place that neither vehicle can reach.
pub fn Model.has_stranded_fork(self) -> Bool {
  (spots, light, hauler) = (@spots(), @cut_off(false), @cut_off(true))
  ends = @cells.flat_map(cell => [spots[cell.post], spots[cell.post + 1]])
  spots.any(spot => light[spot] and hauler[spot] and ends.count(end => end == spot) > 2)
}

// ## Readbacks

// What the operator should hear, once their report has made this model out of `before`.
pub fn Model.readback(self, before: Model, sent: Sent) -> List<Text> {
  cells = @cells_where(cell => @posts[cell.post].road == sent.road)
  var lines = List<Text>()
  for run in cells.chunks_by(i => (before.cells[i].surface(), @cells[i].surface())) {
    if before.cells[run[0]] == @cells[run[0]] { continue }
    lines.push("changed {@whereabouts(run)}: {before.describe(run)} -> {@describe(run)}")
  }

  if sent.line.starts_with("light-only") or sent.line.starts_with("hauler-only") {
    reported = @cells_between(sent.road, sent.from, sent.to)
    for run in reported.chunks_by(i => before.cells[i].surface()) {
      if before.cells[run[0]].light or before.cells[run[0]].hauler { continue }
      lines.push("kept {@whereabouts(run)}: {@describe(run)}")
    }
  }

  for run in cells.chunks_by(i => @cells[i].surface()) {
    (from, to) = @ends_of(run)
    if @cells[run[0]].effort == 0 or to < sent.from or sent.to < from { continue }
    lines.push("now {@whereabouts(run)}: {@describe(run)}")
  }

  for job in before.jobs() {
    if before.cells_of_job(job).all(i => before.cells[i].surface() == @cells[i].surface()) {
      continue
    }

    left = @cells_of_job(job)
    progress: Text = if left.is_empty() {
      "done"
    } else {
      "{days_text(@hundredths_for(left))} left"
    }

    lines.push("job {job} for {@graders[job - 1]}: {progress}")
  }

  (was, now) = (before.access([]), @access([]))
  for i, name in @properties() {
    if was[i] != now[i] { lines.push("access {name}: {who(was[i])} -> {who(now[i])}") }
  }

  lines + ["OK {if self == before { "no change to" } else { "saved for" }} r{sent.road}"]
}

fn Cell.surface(self) -> (Bool, Bool, Int) { (@light, @hauler, @effort) }

fn Model.ends_of(self, run: [Int]) -> (Int, Int) {
  (@posts[@cells[run[0]].post].at, @posts[@cells[run[run.size - 1]].post + 1].at)
}

pub fn Model.whereabouts(self, run: [Int]) -> Text {
  posts = @posts_on(@posts[@cells[run[0]].post].road)
  (names, length) = (posts.flat_map(post => post.marks), posts[posts.size - 1].at)
  (from, to) = @ends_of(run)
  "{km(from)} to {km(to)} from {names[0]} "
    + "({km(length - to)} to {km(length - from)} from {names[names.size - 1]})"
}

fn Model.describe(self, run: [Int]) -> Text {
  word = match (@cells[run[0]].light, @cells[run[0]].hauler) {
    (true, true) => return "open"
    (true, false) => "light-only"
    (false, true) => "hauler-only"
    (false, false) => "closed"
  }

  "{word}, {days_text(@hundredths_for(run))}"
}

pub fn days_text(hundredths: Int) -> Text {
  if hundredths == 100 { "1 day" } else { "{thousandths(10 * hundredths)} days" }
}

pub table who(access: Condition) -> Str {
  :open        => "all vehicles"
  :light_only  => "light trucks only"
  :hauler_only => "haulers only"
  :closed      => "stranded"
}

// ## Jobs

pub fn Model.jobs(self) -> List<Int> {
  Set.of(@cells.map(cell => cell.job)).keys().filter(job => job > 0).sorted()
}

fn Model.cells_of_job(self, job: Int) -> List<Int> { @cells_where(cell => cell.job == job) }

// Tries to book a random stretch. Returns what was sent, and the reply or the refusal's code.
pub fn Model.random_take(edit self, edit rng: random.Rng, grader: Str) -> (Sent, Text) {
  (road, from, to) = @random_stretch(edit rng, 2)
  line = "take {measure(edit rng, @posts_on(road), from, to)} for {grader}"
  damaged = @cells_between(road, from, to).filter(i => @cells[i].effort > 0)
  reply: Text = if damaged.is_empty() {
    "no-damage"
  } else if damaged.any(i => @cells[i].job > 0) {
    "taken"
  } else {
    @book(damaged, grader)
  }

  (Sent { line, road, from, to }, reply)
}

pub fn Model.book(edit self, cells: [Int], grader: Str) -> Text {
  @graders.push(grader)
  for i in cells { @cells[i].job = @graders.size }
  (@job_lines(@graders.size) + ["OK booked job {@graders.size}"]).join("\n")
}

pub fn Model.drop(edit self, job: Int) {
  for i in @cells_of_job(job) { @cells[i].job = 0 }
}

// In hundredths of a day.
fn Model.due_day(self, job: Int) -> Int {
  @hundredths_for(@cells_where(cell => {
    0 < cell.job <= job and @graders[cell.job - 1] == @graders[job - 1]
  }))
}

fn Model.cells_due_by(self, day: Int) -> List<Int> {
  @cells_where(cell => cell.job > 0 and @due_day(cell.job) <= day)
}

// The first due day by which these properties would be reconnected, if these cells were repaired
// too. It's 0 if they need no job.
pub fn Model.day_for(self, goal: Goal, names: [Text], repaired: [Int]) -> Int? {
  for day in [0] + @jobs().map(job => @due_day(job)).sorted() {
    stranded = @stranded(goal, @cells_due_by(day) + repaired)
    if not names.any(name => stranded.has(name)) { return day }
  }

  none
}

pub fn Model.with_jobs_done(self) -> Model {
  Model {
    ..self,
    cells: @cells.map(cell => if cell.job > 0 {
      Cell { post: cell.post, length: cell.length }
    } else {
      cell
    }),
  }
}

fn Model.job_lines(self, job: Int) -> List<Text> {
  (left, due) = (days_text(@hundredths_for(@cells_of_job(job))), days_text(@due_day(job)))
  var lines: List<Text> = ["job {job} for {@graders[job - 1]}: {left} left, due in {due}"]
  for run in @cells_where(_ => true).chunks_by(i => (@posts[@cells[i].post].road, @cells[i].job)) {
    if @cells[run[0]].job != job { continue }
    lines.push("  fix r{@posts[@cells[run[0]].post].road} {@whereabouts(run)}")
  }

  lines
}

// The reply to `jobs`.
pub fn Model.job_list(self, goal: Goal) -> List<Text> {
  (properties, stranded) = (@properties(), @stranded(goal, []))
  var due = List<Text>()
  for i, name in properties {
    if not stranded.has(name) { continue }
    day = @day_for(goal, [name], []) else continue
    due.push("due {name}: {who(@access(@cells_due_by(day))[i])} in {days_text(day)}")
  }

  noun = if properties.size == 1 { "property" } else { "properties" }
  plight = match goal {
    :any_vehicle => "stranded"
    :only(:light) => "cut off to light trucks"
    :only(:hauler) => "cut off to haulers"
  }

  ending: Text = if due.is_empty() { "" } else { ", {due.size} due" }
  @jobs().flat_map(job => @job_lines(job))
    + due
    + ["OK {stranded.size} of {properties.size} {noun} {plight}{ending}"]
}

// ## Undo

// Takes back a report that opened a stretch of `earlier`, and returns the reply.
pub fn Model.undo(edit self, sent: Sent, earlier: Model) -> List<Text> {
  before = copy self
  for i in @cells_between(sent.road, sent.from, sent.to) {
    (was, now) = (earlier.cells[i], @cells[i])
    would_reopen = (was.light and not now.light) or (was.hauler and not now.hauler)
    would_stop = (now.light and not was.light) or (now.hauler and not was.hauler)
    least = if would_reopen and would_stop { 1_000_000 } else { 0 }
    @cells[i] = Cell {
      ..now,
      light: was.light and now.light,
      hauler: was.hauler and now.hauler,
      effort: max(least, max(was.effort, now.effort)),
    }
  }

  @readback(before, sent).filter(line => not line.starts_with("OK "))
    + ["OK undone for r{sent.road}"]
}
