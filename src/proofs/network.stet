// Why the search for each place's first day is neither early nor late.
part of network

// Whether there's a route to each place on the day that's been found for it, and from then on.
spec fn Network.has_routes_by(self, opening_days: [Days?], first: [Days?]) -> Bool {
  opaque

  every day: Days, legs: List<Condition>, vehicle: Vehicle {
    if are_legs_on(day, opening_days, legs, vehicle) {
      every place, found in first {
        if is_by(found, day) { @has_route(legs, vehicle, place) }
      }
    }
  }
}

// Whether the search has followed the first `count` legs at a place that's reached on this day.
spec fn Network.is_followed(
  self,
  opening_days: [Days?],
  first: [Days?],
  place: Size,
  day: Days,
  count: Int,
) -> Bool {
  every i in 0..count {
    leg = @legs_at[place][i]
    if opening_days[leg] is some(opening_day) {
      is_by(first[@links[leg].other_end(place)], max(day, opening_day))
    }
  }
}

proof fn town_is_first(network: Network, opening_days: [Days?], first: [Days?]) {
  require every place, found in first { found is none or place == network.town }

  claim network.has_routes_by(opening_days, first)

  prove every legs: List<Condition>, vehicle: Vehicle {
    network.has_route(legs, vehicle, network.town)
  } by {
    town_has_route(network, legs, vehicle)
  }
}

proof fn first_day_extends(
  network: Network,
  opening_days: [Days?],
  before: [Days?],
  after: [Days?],
  from: Size,
  leg: Size,
) {
  require opening_days.size == network.links.size, before.size == network.legs_at.size
  require after.size == before.size, from < before.size, network.legs_at[from].has(leg)
  require network.has_routes_by(opening_days, before)
  require every place, found in after {
    found == before[place]
      or (place == network.links[leg].other_end(from)
        and found is some(day)
        and is_by(before[from], day)
        and is_by(opening_days[leg], day))
  }

  claim network.has_routes_by(opening_days, after)

  to = network.links[leg].other_end(from)
  prove every day: Days, legs: List<Condition>, vehicle: Vehicle {
    if are_legs_on(day, opening_days, legs, vehicle)
        and is_by(before[from], day)
        and is_by(opening_days[leg], day) {
      network.has_route(legs, vehicle, to)
    }
  } by {
    route_extends(network, legs, vehicle, from, to)
  }
}

proof fn first_days_are_exact(network: Network, opening_days: [Days?], first: [Days?]) {
  require opening_days.size == network.links.size, first.size == network.legs_at.size
  require is_by(first[network.town], 0), network.has_routes_by(opening_days, first)
  require every place, found in first {
    if found is some(day) {
      network.is_followed(opening_days, first, place, day, network.legs_at[place].size)
    }
  }

  claim every day: Days, legs: List<Condition>, vehicle: Vehicle {
    if are_legs_on(day, opening_days, legs, vehicle) {
      every place, found in first { is_by(found, day) == network.has_route(legs, vehicle, place) }
    }
  } by {
    reached = first.map(found => is_by(found, day))
    prove every route: Route {
      if network.is_route(legs, vehicle, route.stops) {
        is_by(first[route.stops[route.stops.size - 1]], day)
      }
    } by {
      route_is_reached(network, legs, vehicle, reached, route.stops)
    }
  }
}
