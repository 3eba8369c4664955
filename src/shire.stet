// The council's map, which doesn't change while the server runs.
import ./roads { Road }
import ./units { Name }

pub type Shire { pub readonly roads: List<Road> }

pub fn Shire.new(take roads: List<Road>) -> Shire { Shire { roads } }

pub fn Shire.road(self, name: Name) -> read Road? { @roads.first_where(road => road.name == name) }
