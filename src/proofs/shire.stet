// Why a route of legs and a trip on the map come to the same thing.
part of shire

pub proof fn routes_are_trips(map: Shire, legs: [Condition], surveys: [Survey]) {
  require map.are_leg_conditions(legs, surveys)

  claim every property in map.properties {
    every vehicle: Vehicle {
      map.network.has_route(legs, vehicle, property.place)
        == map.is_connected(surveys, vehicle, property.name)
    }
  } by {
    same_at(map, legs, surveys, vehicle, property.place)
  }
}

proof fn same_at(map: Shire, legs: [Condition], surveys: [Survey], vehicle: Vehicle, place: Size) {
  require map.are_leg_conditions(legs, surveys), place < map.places.size

  claim map.network.has_route(legs, vehicle, place)
    == map.is_connected(surveys, vehicle, map.places[place])

  prove every route: Route {
    if map.network.is_route(legs, vehicle, route.stops)
        and route.stops[route.stops.size - 1] == place {
      map.is_connected(surveys, vehicle, map.places[place])
    }
  } by {
    route_is_trip(map, legs, surveys, vehicle, route.stops)
  }

  prove every trip: Trip {
    if trips.is_trip(map.roads, surveys, vehicle, map.town(), trip.stops)
        and trip.stops[trip.stops.size - 1] == map.places[place] {
      map.network.has_route(legs, vehicle, place)
    }
  } by {
    trip_is_route(map, legs, surveys, vehicle, trip.stops, place)
  }
}

proof fn route_is_trip(
  map: Shire,
  legs: [Condition],
  surveys: [Survey],
  vehicle: Vehicle,
  stops: [Int],
) {
  require map.are_leg_conditions(legs, surveys), map.network.is_route(legs, vehicle, stops)

  claim 0 <= stops[stops.size - 1] < map.places.size
  claim map.is_connected(surveys, vehicle, map.places[stops[stops.size - 1]])

  trip = Trip { stops: stops.map(stop => map.places.get(stop) else map.town()) }
  prove every i in 1..stops.size {
    trips.can_drive(map.roads, surveys, vehicle, trip.stops[i - 1], trip.stops[i])
  } by {
    leg_is_drive(map, legs, surveys, vehicle, stops[i - 1], stops[i])
  }
}

proof fn leg_is_drive(
  map: Shire,
  legs: [Condition],
  surveys: [Survey],
  vehicle: Vehicle,
  from: Int,
  to: Int,
) {
  require map.are_leg_conditions(legs, surveys), map.network.can_drive(legs, vehicle, from, to)

  claim trips.can_drive(map.roads, surveys, vehicle, map.places[from], map.places[to])
}

proof fn trip_is_route(
  map: Shire,
  legs: [Condition],
  surveys: [Survey],
  vehicle: Vehicle,
  stops: [Name],
  place: Int,
) {
  require map.are_leg_conditions(legs, surveys)
  require trips.is_trip(map.roads, surveys, vehicle, map.town(), stops)
  require 0 <= place < map.places.size, map.places[place] == stops[stops.size - 1]

  claim map.network.has_route(legs, vehicle, place)

  network.town_has_route(map.network, legs, vehicle)
  if stops.size > 1 {
    prove map.places.has(stops[stops.size - 2])
    if map.places.find(stops[stops.size - 2]) is some(before) {
      trip_is_route(map, legs, surveys, vehicle, stops[..stops.size - 1], before)
      drive_is_legs(map, legs, surveys, vehicle, before, place)
    }
  }
}

proof fn drive_is_legs(
  map: Shire,
  legs: [Condition],
  surveys: [Survey],
  vehicle: Vehicle,
  from: Int,
  to: Int,
) {
  require map.are_leg_conditions(legs, surveys),
    0 <= from < map.places.size,
    0 <= to < map.places.size
  require trips.can_drive(map.roads, surveys, vehicle, map.places[from], map.places[to])

  claim map.network.has_route(legs, vehicle, from) == map.network.has_route(legs, vehicle, to)

  prove every index, road in map.roads {
    every i, a in road.marks {
      every j, b in road.marks {
        if a.name == map.places[from]
            and b.name == map.places[to]
            and a.is_place()
            and b.is_place()
            and surveys[index].lets_through(vehicle, min(a.at, b.at), max(a.at, b.at)) {
          map.network.has_route(legs, vehicle, from) == map.network.has_route(legs, vehicle, to)
        }
      }
    }
  } by {
    along_road(map, legs, surveys, vehicle, index, min(i, j), max(i, j))
  }
}

spec fn Shire.has_route_to(self, legs: [Condition], vehicle: Vehicle, name: Name) -> Bool {
  any place, each in @places { each == name and @network.has_route(legs, vehicle, place) }
}

// Goes a leg at a time, from one of a road's marks to a later one.
proof fn along_road(
  map: Shire,
  legs: [Condition],
  surveys: [Survey],
  vehicle: Vehicle,
  road: Int,
  near: Int,
  far: Int,
) {
  require map.are_leg_conditions(legs, surveys)
  require 0 <= road < map.roads.size, 0 <= near <= far < map.roads[road].marks.size
  require map.roads[road].marks[near].is_place(), map.roads[road].marks[far].is_place()
  require surveys[road].lets_through(
    vehicle,
    map.roads[road].marks[near].at,
    map.roads[road].marks[far].at,
  )
  decreases far

  claim map.has_route_to(legs, vehicle, map.roads[road].marks[near].name)
    == map.has_route_to(legs, vehicle, map.roads[road].marks[far].name)

  if near < far and map.legs.find_where(leg => leg.road == road and leg.far == far) is some(last) {
    along_road(map, legs, surveys, vehicle, road, near, map.legs[last].near)
    Link { a, b } = map.network.links[last]
    prove allows(legs[last], vehicle)
    if map.network.has_route(legs, vehicle, a) {
      network.route_extends(map.network, legs, vehicle, a, b)
    }

    if map.network.has_route(legs, vehicle, b) {
      network.route_extends(map.network, legs, vehicle, b, a)
    }
  }
}
