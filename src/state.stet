// The saved data, which is the condition of each road.
import server/saved_state
import server/store
import ./refusal { Refusal }
import ./roads { Road }
import ./shire { Shire }
import ./stretches { Stretch, Survey }
import ./units { Name }

// This limits the time that a request takes, and the size of its reply.
const max_stretches = 10_000

// The survey's distances run from `start` to `end`.
data DamagedRoad { start: Name, end: Name, survey: Survey }

// A road that has no row is open from end to end.
pub type State { damaged: store.Table<Name, DamagedRoad> = store.Table() }

pub State is store.Tables

pub fn State.new() -> State { State {} }

pub State is saved_state.Stored {
  fn rules(_before: State, _after: State, edit _tx: saved_state.Tx) {}
}

pub const database = saved_state.Database<State>.new()

pub fn State.survey(self, road: Road) -> Survey {
  @damaged.get(road.name)?.survey else Survey(road.length())
}

pub fn State.surveys(self, map: Shire) -> List<Survey> { map.roads.map(road => @survey(road)) }

pub fn State.record(edit self, road: Road, report: Stretch, limit: Size = max_stretches)
    fails Refusal {
  var survey = @survey(road)
  survey.record(report)
  if not survey.stretches.any(stretch => stretch.is_damaged()) { return @damaged.remove(road.name) }

  var count = survey.stretches.size
  for row in @damaged.all() {
    if row.key() != road.name { count += row.value().survey.stretches.size }
  }

  if count > limit { fail Refusal.full }
  @damaged.put(road.name, DamagedRoad { start: road.start().name, end: road.end().name, survey })
}

// Finds a damaged road that the map has since dropped, renamed, turned around or remeasured. With
// such a map, the damage would vanish or be put in the wrong place.
pub fn State.road_missing_from(self, map: Shire) -> Name? {
  for row in @damaged.all() {
    saved = row.value()
    is_same = map.road(row.key()) is some(road)
      and road.start().name == saved.start
      and road.end().name == saved.end
      and road.length() == saved.survey.length
    if not is_same { return row.key() }
  }

  none
}
