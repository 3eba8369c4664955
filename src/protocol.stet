// Parses a line into a request. README.md lists the commands.
import ./conditions { Condition, Vehicle }
import ./refusal { Refusal }
import ./repairs { Goal }
import ./roads { Measurement }
import ./units { Name, Reading }
import ./work { Days, Estimate }

pub type Request =
  | roads
  | select(road: Text)
  | unclear_road
  | report(Report)
  | undo
  | take_repair(number: Int, grader: Name)
  | take_stretch(extent: Extent, grader: Name)
  | drop(job: Int)
  | access
  | next(Goal)
  | jobs(Goal)
  | help
  | quit
  | not_a_command

pub spec fn Request.is_change(self) -> Bool {
  self is :report(_) | :undo | :take_repair(_, _) | :take_stretch(_, _) | :drop(_)
}

pub type Extent = whole_road | measured(Measurement)

pub data Report { is_set: Bool, condition: Condition, extent: Extent, estimate: Estimate? }

const report_form = "CONDITION KM to KM from MARK [toward MARK] [days N]"

const take_form =
  "take repair N for NAME, take all for NAME, or take KM to KM from MARK [toward MARK] for NAME"

pub fn parse(line: [u8]) -> Request fails Refusal {
  text = line.utf8_lossy().lower_ascii()
  words = text.words().list()
  match words {
    // Even a garbled name is passed on, since it has to end the choice of the road before.
    ["road", ..] => :select(words[1..].join(" "))
    ["roads", _, ..] => :unclear_road
    ["undo"] => :undo
    ["take", ..] => parse_take(words[1..])
    ["drop", word] if parse_number(word) is some(job) => :drop(job)
    ["drop", ..] => fail Refusal.usage("drop N")
    ["access"] => :access
    ["next", ..] => :next(parse_goal(words))
    ["jobs", ..] => :jobs(parse_goal(words))
    ["roads"] => :roads
    ["help", ..] => :help
    ["quit"] => :quit
    ["undo" | "access" | "quit", ..] => fail Refusal.usage(words[0])
    ["set", second, ..] if parse_condition(second) is some(condition) =>
      :report(parse_report(condition, words[2..], is_set: true))
    ["set", ..] => fail Refusal.usage("set {report_form}")
    [first, ..] if parse_condition(first) is some(condition) =>
      :report(parse_report(condition, words[1..], is_set: false))
    else => :not_a_command
  }
}

fn parse_goal(words: [Str]) -> Goal {
  match words {
    [_] => :any_vehicle
    [_, word] if Vehicle.from_name(word) is some(vehicle) => :only(vehicle)
    else => fail Refusal.usage("{words[0]} [light|hauler]")
  }
}

fn parse_condition(word: Str) -> Condition? {
  if word == "repaired" { return :open }
  Condition.all.first_where(condition => condition.word == word)
}

fn parse_report(condition: Condition, words: [Str], is_set: Bool) -> Report {
  has_days = words.last_items(2) is ["days", _]

  // This might mean the work that was done or the work that's left, so the desk doesn't guess.
  if has_days and condition is :open { fail Refusal.open_with_days }
  extent = parse_extent(if has_days { words[..words.size - 2] } else { words }, report_form)
  estimate: Estimate? = if has_days { parse_estimate(words[words.size - 1]) } else { none }
  Report { is_set, condition, extent, estimate }
}

fn parse_estimate(word: Str) -> Estimate {
  days = Days.read(word) else fail Refusal.bad_days
  Estimate.of(days) else fail Refusal.bad_days
}

fn parse_take(words: [Str]) -> Request {
  ["for", grader] = words.last_items(2) else fail Refusal.usage(take_form)
  match words[..words.size - 2] {
    ["repair", word] if parse_number(word) is some(number) =>
      :take_repair(number, parse_name(grader))
    extent => :take_stretch(parse_extent(extent, take_form), parse_name(grader))
  }
}

fn parse_extent(words: [Str], form: Str) -> Extent {
  match words {
    ["all"] => :whole_road
    [first, "to", second, "from", from] => :measured(parse_measurement(first, second, from, none))
    [first, "to", second, "from", from, "toward" | "towards", toward] =>
      :measured(parse_measurement(first, second, from, parse_name(toward)))
    else => fail Refusal.usage(form)
  }
}

fn parse_measurement(first: Str, second: Str, from: Str, toward: Name?) -> Measurement {
  Measurement {
    first: parse_reading(first),
    second: parse_reading(second),
    from: parse_name(from),
    toward,
  }
}

fn parse_reading(word: Str) -> Reading {
  metres = units.parse_km(word) else fail Refusal.bad_distance
  Reading.of(metres) else fail Refusal.off_road
}

// A number that's too large to read has the right form, but is no job's or repair's, just like 0.
fn parse_number(word: Str) -> Int? {
  if word.bytes.all(c => c.is_digit()) { word.to_int() else 0 } else { none }
}

fn parse_name(word: Str) -> Name { Name.of(word) else fail Refusal.bad_name }
