// The council's map, which doesn't change while the server runs.
import ./conditions { Condition }
import ./network { Link, Network }
import ./roads { Road }
import ./stretches { Survey }
import ./units { Metres, Name }

// A piece of road from one place to the next, with no turn-off or gate in between. Two places at
// the same distance have a leg of no length, which is always open.
pub data Leg { road: Size, from: Metres, to: Metres }

pub data Property { name: Name, place: Size }

pub type Shire {
  pub readonly roads: List<Road>,
  pub readonly legs: List<Leg>,  // road by road, in the same order as the network's links
  pub readonly properties: List<Property>,  // in order of name
  pub readonly network: Network,
}

pub fn Shire.new(take roads: List<Road>, town: Name) -> Shire {
  var places = Map<Name, Size>(), properties = List<Property>()
  for mark in roads.flat_map(road => road.places()) {
    if places.has(mark.name) { continue }
    place = places.size
    places[mark.name] = place
    if mark.kind is :property { properties.push(Property { name: mark.name, place }) }
  }

  var legs = List<Leg>(), links = List<Link>()
  for index, road in roads {
    marks = road.places()
    for i in 1..marks.size {
      (near, far) = (marks[i - 1], marks[i])
      legs.push(Leg { road: index, from: near.at, to: far.at })
      links.push(Link { a: number_of(places, near.name), b: number_of(places, far.name) })
    }
  }

  properties.sort_by(property => property.name[..])
  Shire { roads, legs, properties, network: Network(places.size, number_of(places, town), links) }
}

fn number_of(places: Map<Name, Size>, name: Name) -> Size {
  places.get(name) else panic("the place is on a road")
}

pub fn Shire.road(self, name: Str) -> read Road? { @roads.first_where(road => road.name == name) }

// Given a survey of each road, returns the condition of each leg.
pub fn Shire.leg_conditions(self, surveys: [Survey]) -> List<Condition> {
  @legs.map(leg => surveys[leg.road].condition_between(leg.from, leg.to))
}

// Given the condition of each leg, returns the vehicles that can get to each property.
pub fn Shire.access(self, legs: [Condition]) -> List<Condition> {
  by_place = @network.access(legs)
  @properties.map(property => by_place[property.place])
}
