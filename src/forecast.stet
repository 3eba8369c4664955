// Works out when the booked jobs will let each vehicle through to each property. Day 0 is now, and
// none stands for never.
import ./bookings { Bookings, Job }
import ./conditions { allows, Condition, Surface, Vehicle }
import ./network { are_legs_on, is_by }
import ./repairs { Goal }
import ./shire { Leg, Shire }
import ./stretches { has, Span, Survey }
import ./work { Days }

pub type DueDay = Days where it > 0

// Each road's bookings, and each job's due day by its number.
pub data Timetable { booked: List<Bookings>, due: Map<Int, DueDay> }

// Whether a metre of a road is in a job that's due by this day.
spec fn Timetable.is_due_by(self, day: Days, road: Int, metre: Int) -> Bool {
  0 <= road < @booked.size and any job: Job {
    bookings.has(@booked[road].list, metre, job)
      and @due.get(job.number) is some(due)
      and due <= day
  }
}

// Whether `after` is `before` with the jobs that are due by this day finished, and no others.
pub spec fn Timetable.are_roads_on(self, day: Days, before: [Survey], after: [Survey]) -> Bool {
  day >= 0 and after.size == before.size and every road in 0..before.size {
    every metre: Int, surface: Surface {
      has(after[road].stretches, metre, surface)
        == if @is_due_by(day, road, metre) {
          surface == conditions.sound
        } else {
          has(before[road].stretches, metre, surface)
        }
    }
  }
}

// The first day on which a property isn't stranded, and the vehicles that can reach it then.
pub data Arrival { day: Days, access: Condition }

// Returns an item for each of the map's properties.
pub fn Timetable.arrivals(self, map: Shire, surveys: [Survey], goal: Goal) -> List<Arrival?> {
  // Finishing the jobs that are due by a day reconnects a property exactly if that's its day or
  // later. On its own day, that's for exactly the vehicles that it's given.
  claim result.size == map.properties.size
  claim every day: Days, after: List<Survey> {
    if @are_roads_on(day, surveys, after) {
      every i, property in map.properties {
        is_by(result[i]?.day, day) == goal.is_met_at(i, map, after) and every vehicle: Vehicle {
          if result[i] is some(found) and found.day == day {
            allows(found.access, vehicle) == map.is_connected(after, vehicle, property.name)
          }
        }
      }
    }
  }

  (light, hauler) = (@first_days(map, surveys, :light), @first_days(map, surveys, :hauler))
  List.filled_by(map.properties.size, i => arrival(light[i], hauler[i], goal))
}

fn arrival(light: Days?, hauler: Days?, goal: Goal) -> Arrival? {
  day = try match goal {
    :only(:light) => light
    :only(:hauler) => hauler
    :any_vehicle => if hauler is some(other) and not is_by(light, other) { hauler } else { light }
  }

  Arrival { day, access: conditions.passable_by(is_by(light, day), is_by(hauler, day)) }
}

// The first day on which the vehicle can get to each property.
fn Timetable.first_days(self, map: Shire, surveys: [Survey], vehicle: Vehicle) -> List<Days?> {
  require surveys.size == map.roads.size

  claim result.size == map.properties.size
  claim every day: Days, after: List<Survey> {
    if @are_roads_on(day, surveys, after) {
      every i, property in map.properties {
        is_by(result[i], day) == map.is_connected(after, vehicle, property.name)
      }
    }
  }

  opening_days = map.legs.map(leg => @opening_day(leg, surveys, vehicle))
  by_place = map.network.first_days(opening_days)
  prove every day: Days, after: List<Survey> {
    if @are_roads_on(day, surveys, after) {
      every property in map.properties {
        is_by(by_place[property.place], day) == map.is_connected(after, vehicle, property.name)
      }
    }
  } by {
    legs = map.legs.map(
      leg => conditions.passable_by(
        after[leg.road].lets_through(:light, leg.from, leg.to),
        after[leg.road].lets_through(:hauler, leg.from, leg.to),
      )
    )
    prove are_legs_on(day, opening_days, legs, vehicle)
    shire.routes_are_trips(map, legs, after)
  }

  map.properties.map(property => by_place[property.place])
}

// The first day on which the vehicle can travel a leg.
fn Timetable.opening_day(self, leg: Leg, surveys: [Survey], vehicle: Vehicle) -> Days? {
  claim every day: Days, after: List<Survey> {
    if @are_roads_on(day, surveys, after) {
      is_by(result, day) == after[leg.road].lets_through(vehicle, leg.from, leg.to)
    }
  }

  var day: Days = 0
  pieces = surveys[leg.road].between(leg.from, leg.to)
  for i, piece in pieces {
    invariant day >= 0 and every later: Days {
      if later >= 0 {
        (day <= later) == every metre: Int, surface: Surface {
          if has(pieces[..i], metre, surface) and not allows(surface.condition, vehicle) {
            @is_due_by(later, leg.road, metre)
          }
        }
      }
    }

    if allows(piece.surface.condition, vehicle) { continue }
    day = max(day, try @repair_day(leg.road, piece.span))
  }

  day
}

// The day by which every metre of a span is due to be repaired.
fn Timetable.repair_day(self, road: Size, span: Span) -> Days? {
  claim every day: Days {
    is_by(result, day) == every metre in span.from..span.to { @is_due_by(day, road, metre) }
  }

  var day: Days = 0, booked_to = span.from
  overlapping = @booked[road].overlapping(span)
  for i, booking in overlapping {
    invariant booked_to == if i == 0 { span.from } else { overlapping[i - 1].span.to }
    invariant every metre in span.from..min(booked_to, span.to) { @is_due_by(day, road, metre) }
    invariant if i == 0 {
      day == 0
    } else {
      any metre in span.from..span.to {
        any job: Job {
          bookings.has(@booked[road].list, metre, job) and @due.get(job.number) == day
        }
      }
    }

    if booking.span.from > booked_to { return none }
    day = max(day, @due.get(booking.job.number) else panic("every job has a due day"))
    booked_to = booking.span.to
  }

  if booked_to >= span.to { day } else { none }
}
