// Advises on what to repair next, given the jobs that are already booked.
import ./bookings { Bookings, Job }
import ./conditions { Surface }
import ./forecast { Arrival, Timetable }
import ./repairs { is_at_site, is_repaired, Goal, Repair, Site }
import ./schedule
import ./shire { Shire }
import ./stretches { are_covering, has, Span, Survey }
import ./work { Days }

// `waits` has, for each repair, the due day of the booked work that it also needs, or else 0.
// `arrivals` has what the jobs alone will do for each property.
pub data Advice { repairs: List<Repair>, waits: List<Days>, arrivals: List<Arrival?> }

spec fn is_booked(booked: [Bookings], road: Int, metre: Int) -> Bool {
  0 <= road < booked.size and any job: Job { bookings.has(booked[road].list, metre, job) }
}

// Whether `after` has every booked metre open, and is otherwise the same as `before`.
spec fn are_jobs_done(before: [Survey], booked: [Bookings], after: [Survey]) -> Bool {
  after.size == before.size and every road in 0..before.size {
    every metre: Int, surface: Surface {
      has(after[road].stretches, metre, surface)
        == if is_booked(booked, road, metre) {
          surface == conditions.sound
        } else {
          has(before[road].stretches, metre, surface)
        }
    }
  }
}

pub fn advise(map: Shire, surveys: [Survey], booked: [Bookings], goal: Goal) -> Advice {
  // No booked metre is offered.
  claim every repair in result.repairs {
    every road: Int, metre: Int {
      if is_at_site(repair.sites, road, metre) { not is_booked(booked, road, metre) }
    }
  }

  // The repairs are just those that would be listed if every booked metre were open.
  claim any done: List<Survey> {
    are_jobs_done(surveys, booked, done) and result.repairs == repairs.advise(map, done, goal)
  }

  timetable = schedule.timetable(schedule.of(surveys, booked), booked)
  listed = repairs.advise(map, once_jobs_are_done(surveys, booked), goal)
  Advice {
    repairs: listed,
    waits: listed.map(repair => wait_for(repair, map, surveys, timetable, goal)),
    arrivals: timetable.arrivals(map, surveys, goal),
  }
}

fn once_jobs_are_done(surveys: [Survey], booked: [Bookings]) -> List<Survey> {
  claim are_jobs_done(surveys, booked, result)

  List.filled_by(surveys.size, road => surveys[road].opened(booked[road].spans()))
}

fn once_repaired(surveys: [Survey], sites: [Site]) -> List<Survey> {
  claim is_repaired(surveys, sites, result)

  var spans = List.filled(surveys.size, List<Span>())
  for i, site in sites {
    invariant spans.size == surveys.size and every road, on_road in spans {
      every metre: Int {
        are_covering(on_road, metre) == is_at_site(sites[..i], road, metre)
      }
    }

    spans[site.road].push(site.span)
  }

  List.filled_by(surveys.size, road => surveys[road].opened(spans[road]))
}

// The first day on which all of a repair's properties would be reconnected, if it were done now.
fn wait_for(
  repair: Repair,
  map: Shire,
  surveys: [Survey],
  timetable: Timetable,
  goal: Goal,
) -> Days {
  claim every day: Days, after: List<Survey> {
    if timetable.are_roads_on(day, once_repaired(surveys, repair.sites), after) {
      (result <= day)
        == every each in repair.reconnected { goal.is_met_at(each.property, map, after) }
    }
  }

  arrivals = timetable.arrivals(map, once_repaired(surveys, repair.sites), goal)
  var day: Days = 0
  for each in repair.reconnected {
    arrival = arrivals[each.property] else panic("a repair is enough once every job is done")
    day = max(day, arrival.day)
  }

  day
}
