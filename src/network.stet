// Works out which vehicles can travel between town and each place. Places and legs are numbered
// from 0.
part proofs/network

import ./conditions { allows, Condition, Vehicle }
import ./work { Days }

// The places at the two ends of a leg, which can be driven either way.
pub data Link { a: Size, b: Size }

pub fn Link.other_end(self, place: Size) -> Size {
  if place == @a { @b } else { @a }
}

pub type Network {
  pub readonly town: Size,
  pub readonly links: List<Link>,
  pub readonly legs_at: List<List<Size>>,
}
  claim @town < @legs_at.size
  claim lists_legs(@legs_at, @links)

// Whether each place lists exactly the legs that end there.
spec fn lists_legs(legs_at: [List<Size>], links: [Link]) -> Bool {
  (every leg, link in links {
    link.a < legs_at.size
      and link.b < legs_at.size
      and legs_at[link.a].has(leg)
      and legs_at[link.b].has(leg)
  })
    and every place, legs in legs_at {
      every leg in legs {
        leg < links.size and (links[leg].a == place or links[leg].b == place)
      }
    }
}

pub fn Network.new(place_count: Size, town: Size, links: [Link]) -> Network {
  require town < place_count, links.all(link => link.a < place_count and link.b < place_count)

  claim result.town == town and result.links == links and result.legs_at.size == place_count

  var legs_at = List.filled(place_count, List<Size>())
  for leg, link in links {
    legs_at[link.a].push(leg)
    legs_at[link.b].push(leg)
  }

  Network { town, links, legs_at }
}

// Given each leg's condition, returns the vehicles that can get to each place.
pub fn Network.access(self, legs: [Condition]) -> List<Condition> {
  require legs.size == @links.size

  // A vehicle has access exactly when it can travel every leg of some route from town by itself.
  claim result.size == @legs_at.size
  claim every place, access in result {
    every vehicle: Vehicle { allows(access, vehicle) == @has_route(legs, vehicle, place) }
  }

  by_light = @reached_by(legs, :light)
  by_hauler = @reached_by(legs, :hauler)
  List.filled_by(@legs_at.size, place => conditions.passable_by(by_light[place], by_hauler[place]))
}

fn Network.reached_by(self, legs: [Condition], vehicle: Vehicle) -> List<Bool> {
  require legs.size == @links.size

  claim result.size == @legs_at.size
  claim every place, is_reached in result { is_reached == @has_route(legs, vehicle, place) }

  var reached = List.filled(@legs_at.size, false), to_visit: List<Size> = [@town]
  reached[@town] = true
  proof town_has_route(self, legs, vehicle)
  while to_visit.pop() is some(place) {
    invariant every p, is_reached in reached {
      if is_reached { @has_route(legs, vehicle, p) }
    }

    // Once there's nothing left to visit, no passable leg leads out of the reached places.
    invariant every p, is_reached in reached {
      if is_reached and not to_visit.has(p) {
        @is_explored(legs, vehicle, reached, p, @legs_at[p].size)
      }
    }

    for done, leg in @legs_at[place] {
      invariant every p in to_visit { p < reached.size and reached[p] }

      invariant every p, is_reached in reached {
        if is_reached and not to_visit.has(p) and p != place {
          @is_explored(legs, vehicle, reached, p, @legs_at[p].size)
        }
      }

      invariant @is_explored(legs, vehicle, reached, place, done)

      next = @links[leg].other_end(place)
      if allows(legs[leg], vehicle) and not reached[next] {
        proof route_extends(self, legs, vehicle, place, next)
        reached[next] = true
        to_visit.push(next)
      }
    }
  }

  prove every route: Route {
    if @is_route(legs, vehicle, route.stops) { reached[route.stops[route.stops.size - 1]] }
  } by {
    route_is_reached(self, legs, vehicle, reached, route.stops)
  }

  reached
}

// Whether something has happened by this day. It never does if `first_day` is none.
pub fn is_by(first_day: Days?, day: Days) -> Bool { first_day is some(first) and first <= day }

data Visit { day: Days, place: Size }

fn Visit.is_before(self, other: Visit) -> Bool { @day < other.day }

// Given the day on which each leg opens to a vehicle, returns the first day on which it can get to
// each place. This is Dijkstra's method, where a route is as late as its latest leg.
pub fn Network.first_days(self, opening_days: [Days?]) -> List<Days?> {
  require opening_days.size == @links.size

  // On any day, it can get to a place exactly if that's its first day or later.
  claim result.size == @legs_at.size
  claim every day: Days, legs: List<Condition>, vehicle: Vehicle {
    if are_legs_on(day, opening_days, legs, vehicle) {
      every place, first in result { is_by(first, day) == @has_route(legs, vehicle, place) }
    }
  }

  var first = List<Days?>.filled(@legs_at.size, none), to_visit = Heap<Visit>()
  first[@town] = 0
  to_visit.push(Visit { day: 0, place: @town }, Visit.is_before)
  proof town_is_first(self, opening_days, first)
  while to_visit.pop(Visit.is_before) is some(Visit { day, place }) {
    // No day that's been found is too early. Once there's nothing left to visit, no leg leads to a
    // sooner one, so none is too late either.
    invariant @has_routes_by(opening_days, first)
    invariant every p in 0..first.size {
      if first[p] is some(at) and not to_visit.items().has(Visit { day: at, place: p }) {
        @is_followed(opening_days, first, p, at, @legs_at[p].size)
      }
    }

    if first[place] != day { continue }
    for done, leg in @legs_at[place] {
      invariant first.size == @legs_at.size and is_by(first[@town], 0) and first[place] == day
      invariant every p in 0..first.size {
        if first[p] is some(at)
            and p != place
            and not to_visit.items().has(Visit { day: at, place: p }) {
          @is_followed(opening_days, first, p, at, @legs_at[p].size)
        }
      }

      invariant @is_followed(opening_days, first, place, day, done)

      opening_day = opening_days[leg] else continue
      next = Visit { day: max(day, opening_day), place: @links[leg].other_end(place) }
      if is_by(first[next.place], next.day) { continue }
      spec before = first
      first[next.place] = next.day
      proof first_day_extends(self, opening_days, before, first, place, leg)
      to_visit.push(next, Visit.is_before)
    }
  }

  proof first_days_are_exact(self, opening_days, first)
  first
}

// ## What it means to have a route

pub spec data Route { stops: [Int] }

pub spec fn Network.has_route(self, legs: [Condition], vehicle: Vehicle, place: Int) -> Bool {
  any route: Route {
    @is_route(legs, vehicle, route.stops) and route.stops[route.stops.size - 1] == place
  }
}

pub spec fn Network.is_route(self, legs: [Condition], vehicle: Vehicle, stops: [Int]) -> Bool {
  stops.size > 0
    and stops[0] == @town
    and every i in 1..stops.size { @can_drive(legs, vehicle, stops[i - 1], stops[i]) }
}

pub spec fn Network.can_drive(
  self,
  legs: [Condition],
  vehicle: Vehicle,
  from: Int,
  to: Int,
) -> Bool {
  any leg, link in @links {
    leg < legs.size
      and allows(legs[leg], vehicle)
      and ((link.a == from and link.b == to) or (link.b == from and link.a == to))
  }
}

// Whether the legs let the vehicle through just where they've opened to it by this day.
pub spec fn are_legs_on(
  day: Days,
  opening_days: [Days?],
  legs: [Condition],
  vehicle: Vehicle,
) -> Bool {
  day >= 0
    and legs.size == opening_days.size
    and every i, condition in legs { allows(condition, vehicle) == is_by(opening_days[i], day) }
}

// ## Why the search finds every route, and nothing else

// Whether the search has followed each passable leg among the first `count` at a place.
spec fn Network.is_explored(
  self,
  legs: [Condition],
  vehicle: Vehicle,
  reached: [Bool],
  place: Size,
  count: Int,
) -> Bool {
  every i in 0..count {
    leg = @legs_at[place][i]
    if allows(legs[leg], vehicle) { reached[@links[leg].other_end(place)] }
  }
}

pub proof fn town_has_route(network: Network, legs: [Condition], vehicle: Vehicle) {
  claim network.has_route(legs, vehicle, network.town)

  route = Route { stops: [network.town] }
  prove network.is_route(legs, vehicle, route.stops)
}

pub proof fn route_extends(
  network: Network,
  legs: [Condition],
  vehicle: Vehicle,
  from: Int,
  to: Int,
) {
  require network.has_route(legs, vehicle, from), network.can_drive(legs, vehicle, from, to)

  claim network.has_route(legs, vehicle, to)

  prove every route: Route {
    if network.is_route(legs, vehicle, route.stops) and route.stops[route.stops.size - 1] == from {
      network.has_route(legs, vehicle, to)
    }
  } by {
    longer = Route { stops: route.stops + [to] }
    prove network.is_route(legs, vehicle, longer.stops)
  }
}

proof fn route_is_reached(
  network: Network,
  legs: [Condition],
  vehicle: Vehicle,
  reached: [Bool],
  stops: [Int],
) {
  require reached.size == network.legs_at.size,
    legs.size == network.links.size,
    reached[network.town]
  require every p, is_reached in reached {
    if is_reached {
      network.is_explored(legs, vehicle, reached, p, network.legs_at[p].size)
    }
  }

  require network.is_route(legs, vehicle, stops)

  claim 0 <= stops[stops.size - 1] < reached.size and reached[stops[stops.size - 1]]

  if stops.size > 1 {
    route_is_reached(network, legs, vehicle, reached, stops[..stops.size - 1])
  }
}
