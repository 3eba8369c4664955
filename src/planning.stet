// Advises on what to repair next, given the jobs that are already booked.
import ./bookings { Bookings }
import ./forecast { Arrival, Timetable }
import ./repairs { Goal, Repair, Site }
import ./schedule
import ./shire { Shire }
import ./stretches { Span, Survey }
import ./work { Days }

// `waits` has, for each repair, the due day of the booked work that it also needs, or else 0.
// `arrivals` has what the jobs alone will do for each property.
pub data Advice { repairs: List<Repair>, waits: List<Days>, arrivals: List<Arrival?> }

pub fn advise(map: Shire, surveys: [Survey], booked: [Bookings], goal: Goal) -> Advice {
  timetable = schedule.timetable(schedule.of(surveys, booked), booked)
  listed = repairs.advise(map, once_jobs_are_done(surveys, booked), goal)
  Advice {
    repairs: listed,
    waits: listed.map(repair => wait_for(repair, map, surveys, timetable, goal)),
    arrivals: timetable.arrivals(map, surveys, goal),
  }
}

fn once_jobs_are_done(surveys: [Survey], booked: [Bookings]) -> List<Survey> {
  List.filled_by(surveys.size, road => {
    surveys[road].opened(booked[road].list.map(booking => booking.span))
  })
}

fn once_repaired(surveys: [Survey], sites: [Site]) -> List<Survey> {
  var spans = List.filled(surveys.size, List<Span>())
  for site in sites { spans[site.road].push(site.span) }
  List.filled_by(surveys.size, road => surveys[road].opened(spans[road]))
}

// The first day on which all of a repair's properties would be reconnected, if it were done now.
fn wait_for(
  repair: Repair,
  map: Shire,
  surveys: [Survey],
  timetable: Timetable,
  goal: Goal,
) -> Days {
  arrivals = timetable.arrivals(map, once_repaired(surveys, repair.sites), goal)
  var day: Days = 0
  for each in repair.reconnected {
    arrival = arrivals[each.property] else panic("a repair is enough once every job is done")
    day = max(day, arrival.day)
  }

  day
}
