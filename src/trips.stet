// What it means to be able to drive from town, in terms of the council's map and each metre of its
// roads. Only claims use this, and it knows nothing of legs or of the search.
import ./conditions { Vehicle }
import ./roads { Road }
import ./stretches { Survey }
import ./units { Name }

pub spec data Trip { stops: [Name] }

// Whether one vehicle can make the whole trip. There's a survey for each road.
pub spec fn can_travel(
  roads: [Road],
  surveys: [Survey],
  vehicle: Vehicle,
  from: Name,
  to: Name,
) -> Bool {
  any trip: Trip {
    is_trip(roads, surveys, vehicle, from, trip.stops) and trip.stops[trip.stops.size - 1] == to
  }
}

pub spec fn is_trip(
  roads: [Road],
  surveys: [Survey],
  vehicle: Vehicle,
  from: Name,
  stops: [Name],
) -> Bool {
  stops.size > 0
    and stops[0] == from
    and every i in 1..stops.size { can_drive(roads, surveys, vehicle, stops[i - 1], stops[i]) }
}

// Whether one road passes both places, and every metre between them lets the vehicle through.
pub spec fn can_drive(
  roads: [Road],
  surveys: [Survey],
  vehicle: Vehicle,
  from: Name,
  to: Name,
) -> Bool {
  any index, road in roads {
    index < surveys.size and any a in road.marks {
      any b in road.marks {
        a.name == from
          and b.name == to
          and a.is_place()
          and b.is_place()
          and surveys[index].lets_through(vehicle, min(a.at, b.at), max(a.at, b.at))
      }
    }
  }
}
