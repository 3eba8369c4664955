// Works out when the booked jobs will let each vehicle through to each property. Day 0 is now, and
// none stands for never.
import ./bookings { Bookings }
import ./conditions { allows, Condition, Vehicle }
import ./network { is_by }
import ./repairs { Goal }
import ./shire { Leg, Shire }
import ./stretches { Span, Survey }
import ./work { Days }

pub type DueDay = Days where it > 0

// Each road's bookings, and each job's due day by its number.
pub data Timetable { booked: List<Bookings>, due: Map<Int, DueDay> }

// The first day on which a property isn't stranded, and the vehicles that can reach it then.
pub data Arrival { day: Days, access: Condition }

// Returns an item for each of the map's properties.
pub fn Timetable.arrivals(self, map: Shire, surveys: [Survey], goal: Goal) -> List<Arrival?> {
  (light, hauler) = (@first_days(map, surveys, :light), @first_days(map, surveys, :hauler))
  List.filled_by(map.properties.size, i => arrival(light[i], hauler[i], goal))
}

fn arrival(light: Days?, hauler: Days?, goal: Goal) -> Arrival? {
  day = try match goal {
    :only(:light) => light
    :only(:hauler) => hauler
    :any_vehicle => if hauler is some(other) and not is_by(light, other) { hauler } else { light }
  }

  Arrival { day, access: conditions.passable_by(is_by(light, day), is_by(hauler, day)) }
}

// The first day on which the vehicle can get to each property.
fn Timetable.first_days(self, map: Shire, surveys: [Survey], vehicle: Vehicle) -> List<Days?> {
  by_place =
    map.network.first_days(map.legs.map(leg => @opening_day(leg, surveys[leg.road], vehicle)))
  map.properties.map(property => by_place[property.place])
}

// The first day on which the vehicle can travel a leg.
fn Timetable.opening_day(self, leg: Leg, survey: Survey, vehicle: Vehicle) -> Days? {
  var day: Days = 0
  for piece in survey.between(leg.from, leg.to) {
    if allows(piece.surface.condition, vehicle) { continue }
    day = max(day, try @repair_day(leg.road, piece.span))
  }

  day
}

// The day by which every metre of a span is due to be repaired.
fn Timetable.repair_day(self, road: Size, span: Span) -> Days? {
  var day: Days = 0, booked_to = span.from
  for booking in @booked[road].overlapping(span) {
    if booking.span.from > booked_to { return none }
    day = max(day, @due.get(booking.job.number) else panic("every job has a due day"))
    booked_to = booking.span.to
  }

  if booked_to >= span.to { day } else { none }
}
