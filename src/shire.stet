// The council's map, which doesn't change while the server runs.
import ./roads { Road }

pub type Shire { pub readonly roads: List<Road> }

pub fn Shire.new(take roads: List<Road>) -> Shire { Shire { roads } }

pub fn Shire.road(self, name: Str) -> read Road? { @roads.first_where(road => road.name == name) }
