// The council's map, which doesn't change while the server runs.
part proofs/shire

import ./conditions { allows, Condition, Vehicle }
import ./network { Link, Network, Route }
import ./roads { Road }
import ./stretches { Survey }
import ./trips { Trip }
import ./units { Metres, Name }

// A piece of road from one place to the next, with no turn-off or gate in between. Two places at
// the same distance have a leg of no length, which is always open. `near` and `far` are the
// positions of the two among the road's marks.
pub data Leg { road: Size, near: Size, far: Size, from: Metres, to: Metres }

pub data Property { name: Name, place: Size }

pub type Shire {
  pub readonly roads: List<Road>,
  pub readonly legs: List<Leg>,  // road by road, in the same order as the network's links
  pub readonly properties: List<Property>,  // in order of name
  pub readonly network: Network,
  places: List<Name>,  // by their numbers in the network
}
  claim @places.size == @network.legs_at.size and are_distinct(@places)
  claim every road in @roads {
    every mark in road.marks {
      if mark.is_place() { @places.has(mark.name) }
    }
  }
  claim every property in @properties { @places.get(property.place) == property.name }
  claim are_legs_of(@legs, @roads)
  claim @legs.size == @network.links.size and every i, leg in @legs {
    @places.get(@network.links[i].a) == @roads[leg.road].marks[leg.near].name
      and @places.get(@network.links[i].b) == @roads[leg.road].marks[leg.far].name
  }

spec fn are_distinct(names: [Name]) -> Bool {
  every j in 0..names.size {
    every i in 0..j { names[i] != names[j] }
  }
}

// Whether these are all of the roads' legs, each once, and nothing else.
spec fn are_legs_of(legs: [Leg], roads: [Road]) -> Bool {
  (every leg in legs { leg.road < roads.size and leg.lies_on(roads[leg.road]) })
    and are_in_order(legs)
    and every index, road in roads { lead_to_each_place(legs, index, road, road.marks.size) }
}

spec fn are_in_order(legs: [Leg]) -> Bool {
  every j in 0..legs.size {
    every i in 0..j {
      legs[i].road < legs[j].road or (legs[i].road == legs[j].road and legs[i].to <= legs[j].from)
    }
  }
}

pub proof fn one_leg_for_each_metre(map: Shire, leg: Size, metre: Int) {
  require leg < map.legs.size, map.legs[leg].from <= metre < map.legs[leg].to

  claim every i, other in map.legs {
    if other.road == map.legs[leg].road and other.from <= metre < other.to { i == leg }
  }
}

spec fn Leg.lies_on(self, road: Road) -> Bool {
  @near < @far < road.marks.size
    and road.marks[@near].at == @from
    and road.marks[@far].at == @to
    and road.marks[@near].is_place()
    and road.marks[@far].is_place()
    and every i in @near + 1..@far { not road.marks[i].is_place() }
}

// Whether a leg ends at each place among a road's first `count` marks, apart from its first place.
spec fn lead_to_each_place(legs: [Leg], index: Int, road: Road, count: Int) -> Bool {
  every far in 0..min(count, road.marks.size) {
    every near in 0..far {
      if road.marks[near].is_place() and road.marks[far].is_place() {
        any leg in legs { leg.road == index and leg.far == far }
      }
    }
  }
}

pub fn Shire.new(take roads: List<Road>, town: Name) -> Shire {
  claim result.roads == old roads and result.town() == town

  var places = Map<Name, Size>(), properties = List<Property>()
  for index, road in roads {
    invariant every i, name in places.keys() { places.get(name) == i }
    invariant every property in properties { places.get(property.name) == property.place }
    invariant every each in roads[..index] {
      every mark in each.marks {
        if mark.is_place() { places.has(mark.name) }
      }
    }

    for done, mark in road.marks {
      invariant every i, name in places.keys() { places.get(name) == i }
      invariant every property in properties { places.get(property.name) == property.place }
      invariant every each in roads[..index] {
        every other in each.marks {
          if other.is_place() { places.has(other.name) }
        }
      }

      invariant every other in road.marks[..done] {
        if other.is_place() { places.has(other.name) }
      }

      if not mark.is_place() or places.has(mark.name) { continue }
      place = places.size
      places[mark.name] = place
      if mark.kind is :property { properties.push(Property { name: mark.name, place }) }
    }
  }

  legs = cut_into_legs(roads)
  links = legs.map(leg => Link {
    a: number_of(places, roads[leg.road].marks[leg.near].name),
    b: number_of(places, roads[leg.road].marks[leg.far].name),
  })

  properties.sort_by(property => property.name[..])
  Shire {
    roads,
    legs,
    properties,
    network: Network(places.size, number_of(places, town), links),
    places: places.keys(),
  }
}

fn cut_into_legs(roads: [Road]) -> List<Leg> {
  claim are_legs_of(result, roads)

  var legs = List<Leg>()
  for index, road in roads { legs.append(legs_of(road, index)) }

  legs
}

fn legs_of(road: Road, index: Size) -> List<Leg> {
  claim every leg in result { leg.road == index and leg.lies_on(road) }
  claim are_in_order(result) and lead_to_each_place(result, index, road, road.marks.size)

  var legs = List<Leg>(), last_place: Size? = none
  for far, mark in road.marks {
    invariant every leg in legs { last_place is some(near) and leg.far <= near }
    invariant if last_place is some(near) { near < far and road.marks[near].is_place() }
    invariant every i in 0..far {
      if road.marks[i].is_place() { last_place is some(near) and i <= near }
    }

    if not mark.is_place() { continue }
    if last_place is some(near) {
      legs.push(Leg { road: index, near, far, from: road.marks[near].at, to: mark.at })
    }

    last_place = far
  }

  legs
}

fn number_of(places: Map<Name, Size>, name: Name) -> Size {
  places.get(name) else panic("the place is on a road")
}

pub spec fn Shire.town(self) -> Name { @places[@network.town] }

pub spec fn Shire.is_connected(self, surveys: [Survey], vehicle: Vehicle, place: Name) -> Bool {
  trips.can_travel(@roads, surveys, vehicle, @town(), place)
}

pub fn Shire.road(self, name: Str) -> read Road? {
  claim if result is some(road) {
    road.name == name and @roads.has(road)
  } else {
    @roads.all(road => road.name != name)
  }

  @roads.first_where(road => road.name == name)
}

// Given a survey of each road, returns the vehicles that can get to each property.
pub fn Shire.access_from_surveys(self, surveys: [Survey]) -> List<Condition> {
  // A class has access exactly when it can drive every metre of some trip from town.
  claim result.size == @properties.size
  claim every i, property in @properties {
    every vehicle: Vehicle {
      allows(result[i], vehicle) == @is_connected(surveys, vehicle, property.name)
    }
  }

  legs = @leg_conditions(surveys)
  proof routes_are_trips(self, legs, surveys)
  @access_from_legs(legs)
}

// Whether each leg's condition lets through just the vehicles that all of its metres do.
pub spec fn Shire.are_leg_conditions(self, legs: [Condition], surveys: [Survey]) -> Bool {
  surveys.size == @roads.size and legs.size == @legs.size and every i, leg in @legs {
    every vehicle: Vehicle {
      allows(legs[i], vehicle) == surveys[leg.road].lets_through(vehicle, leg.from, leg.to)
    }
  }
}

// Given a survey of each road, returns the condition of each leg.
pub fn Shire.leg_conditions(self, surveys: [Survey]) -> List<Condition> {
  require surveys.size == @roads.size

  claim @are_leg_conditions(result, surveys)

  @legs.map(leg => surveys[leg.road].condition_between(leg.from, leg.to))
}

// Given the condition of each leg, returns the vehicles that can get to each property.
pub fn Shire.access_from_legs(self, legs: [Condition]) -> List<Condition> {
  claim result.size == @properties.size
  claim every i, property in @properties {
    every vehicle: Vehicle {
      allows(result[i], vehicle) == @network.has_route(legs, vehicle, property.place)
    }
  }

  by_place = @network.access(legs)
  @properties.map(property => by_place[property.place])
}
