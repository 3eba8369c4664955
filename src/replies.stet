// The wording of replies. Each has any number of lines of detail, and then one that begins with OK.
import ./bookings { Job }
import ./conditions { Condition }
import ./forecast { Arrival }
import ./planning { Advice }
import ./repairs { Goal, Repair, Site }
import ./roads { Road }
import ./schedule { ScheduledJob }
import ./shire { Shire }
import ./stretches { Span, Stretch, Survey }
import ./units { km }
import ./work { Days, Work }

pub const greeting = "OK Road desk here. Send `help` for the commands."

pub const help = """
  roads                    list the roads
  road NAME                select a road, and show its marks and its condition
  CONDITION KM to KM from MARK [toward MARK] [days N]
                           report a stretch of the selected road
  CONDITION all [days N]   report the whole of it
  set CONDITION ...        replace what's on record there, as after a partial repair
  undo                     take back your latest report, if it was open or repaired
  access                   list who can get to town
  next [light|hauler]      rank the repairs that could start now, and aren't booked
  take repair N for NAME   book a repair from your latest `next` list for a grader
  take KM to KM from MARK [toward MARK] for NAME
                           book the damage in a stretch of the selected road
  take all for NAME        book all of its damage
  drop N                   free what's left of job N
  jobs [light|hauler]      list the jobs, and when each property is due to be reconnected
  quit                     hang up
  A CONDITION is closed, light-only, hauler-only, or open (or repaired).
  OK For example: closed 2 to 3.5 from sandy-creek toward mulga days 2
  """

pub fn road_list(map: Shire, surveys: [Survey]) -> Text {
  var reply = ""
  for i, road in map.roads {
    condition = stretches.condition_along(surveys[i].stretches)
    reply.add("road {outline(road)}: {condition.word}\n")
  }

  reply + if map.roads.size == 1 { "OK 1 road" } else { "OK {map.roads.size} roads" }
}

pub fn road_conditions(road: Road, survey: Survey) -> Text {
  var reply = ""
  for mark in road.marks {
    reply.add("{mark.kind.name} {mark.name} at km {km(mark.at)}\n")
  }

  for stretch in survey.stretches {
    reply.add("{from_both_ends(road, stretch.span)}: {describe(stretch)}\n")
  }

  reply + "OK {outline(road)}"
}

// Says what a report or an `undo` changed in a span, which closures a report of something less left
// in place, and then what damage there now is in the span or right beside it. `reported` is none
// for an `undo`.
pub fn stretch_changes(
  road: Road,
  span: Span,
  reported: Condition?,
  before: Survey,
  after: Survey,
) -> Text {
  var changed = "", kept = ""
  for (was, now) in stretches.side_by_side(before, after, span) {
    if now != was {
      changed.add("changed {from_both_ends(road, was.span)}: {describe(was)} -> {describe(now)}\n")
    } else if reported is some(condition) and now.surface.condition != condition {
      kept.add("kept {from_both_ends(road, now.span)}: {describe(now)}\n")
    }
  }

  changed + kept + damage_around(road, span, after)
}

fn damage_around(road: Road, span: Span, survey: Survey) -> Text {
  var reply = ""
  for stretch in survey.stretches {
    is_touching = stretch.span.from <= span.to and span.from <= stretch.span.to
    if is_touching and stretch.is_damaged() {
      reply.add("now {from_both_ends(road, stretch.span)}: {describe(stretch)}\n")
    }
  }

  reply
}

// `left` is none if the job has no metres left.
pub fn job_change(job: Job, left: Work?) -> Text {
  progress = if left is some(total) { "{in_days(work.days(total))} left" } else { "done" }
  "job {job.number} for {job.grader}: {progress}\n"
}

pub fn access_changes(map: Shire, before: [Condition], after: [Condition]) -> Text {
  var reply = ""
  for i, property in map.properties {
    if before[i] == after[i] { continue }
    reply.add("access {property.name}: {access_word(before[i])} -> {access_word(after[i])}\n")
  }

  reply
}

pub fn access_list(map: Shire, access: [Condition]) -> Text {
  var reply = ""
  for i, property in map.properties {
    reply.add("access {property.name}: {access_word(access[i])}\n")
  }

  reply + stranded_total(map, access.count(each => each is :closed), :any_vehicle)
}

pub fn repair_list(map: Shire, advice: Advice, goal: Goal) -> Text {
  var reply = ""
  for i, repair in advice.repairs {
    reply.add("repair {i + 1}: {benefit(repair)}\n")
    reply.add(fix_lines(map, repair.sites))
    for each in repair.reconnected {
      reply.add("  reconnects {map.properties[each.property].name}: {access_word(each.access)}\n")
    }

    if advice.waits[i] > 0 {
      reply.add("  also needs jobs due in {in_days(advice.waits[i])}\n")
    }
  }

  reply + stranded_and_due(map, advice.arrivals, goal)
}

pub fn job_list(map: Shire, jobs: [ScheduledJob], arrivals: [Arrival?], goal: Goal) -> Text {
  var reply = ""
  for job in jobs { reply.add(job_details(map, job)) }
  for i, property in map.properties {
    if arrivals[i] is some(Arrival { day, access }) and day > 0 {
      reply.add("due {property.name}: {access_word(access)} in {in_days(day)}\n")
    }
  }

  reply + stranded_and_due(map, arrivals, goal)
}

pub fn job_details(map: Shire, scheduled: ScheduledJob) -> Text {
  "job {scheduled.job.number} for {scheduled.job.grader}: "
    + "{in_days(work.days(scheduled.work))} left, due in {in_days(scheduled.due)}\n"
    + fix_lines(map, scheduled.sites)
}

fn fix_lines(map: Shire, sites: [Site]) -> Text {
  var lines = ""
  for site in sites {
    road = map.roads[site.road]
    lines.add("  fix {road.name} {from_both_ends(road, site.span)}\n")
  }

  lines
}

type PerDay = Decimal(3)

fn benefit(repair: Repair) -> Text {
  count = repair.reconnected.size
  rate = PerDay.from_ratio(100 * count, repair.days.units, :half_up)
    else panic("a repair takes some time")
  "{properties(count)} in {in_days(repair.days)}, {rate.text().without_trailing_zeros()} a day"
}

fn stranded_and_due(map: Shire, arrivals: [Arrival?], goal: Goal) -> Text {
  due = arrivals.count(each => each is some(arrival) and arrival.day > 0)
  total = stranded_total(map, due + arrivals.count(each => each is none), goal)
  if due == 0 { total } else { "{total}, {due} due" }
}

fn stranded_total(map: Shire, count: Size, goal: Goal) -> Text {
  plight = match goal {
    :any_vehicle => "stranded"
    :only(:light) => "cut off to light trucks"
    :only(:hauler) => "cut off to haulers"
  }

  "OK {count} of {properties(map.properties.size)} {plight}"
}

// `with_noun` would put commas in the number, which programs that read the reply would trip on.
fn properties(count: Size) -> Text {
  if count == 1 { "1 property" } else { "{count} properties" }
}

table access_word(access: Condition) -> Str {
  :open        => "all vehicles"
  :light_only  => "light trucks only"
  :hauler_only => "haulers only"
  :closed      => "stranded"
}

fn describe(stretch: Stretch) -> Text {
  word = stretch.surface.condition.word
  if stretch.is_damaged() { "{word}, {in_days(work.days(stretch.work()))}" } else { word }
}

fn in_days(days: Days) -> Text {
  if days == 1 { "1 day" } else { "{days.text().without_trailing_zeros()} days" }
}

fn outline(road: Road) -> Text {
  "{road.name}, {km(road.length())} km from {road.start().name} to {road.end().name}"
}

// The operator may be at either end, so each stretch is read back from both.
fn from_both_ends(road: Road, span: Span) -> Text {
  from_start = "{km(span.from)} to {km(span.to)} from {road.start().name}"
  from_end =
    "{km(road.length() - span.to)} to {km(road.length() - span.from)} from {road.end().name}"
  "{from_start} ({from_end})"
}
