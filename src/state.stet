// The saved data, which is the condition of each road.
import server/saved_state
import server/store
import ./refusal { Refusal }
import ./roads { Road }
import ./stretches { Stretch, Survey }
import ./units { Name }

// This limits the time that a request takes, and the size of its reply.
const max_stretches = 10_000

// A road that has no row is open from end to end.
pub type State { surveys: store.Table<Name, Survey> = store.Table() }

pub State is store.Tables

pub State is saved_state.Stored {
  fn rules(_before: State, _after: State, edit _tx: saved_state.Tx) {}
}

pub const database = saved_state.Database<State>.new()

pub fn State.survey(self, road: Road) -> Survey {
  @surveys.get(road.name) else Survey(road.length())
}

pub fn State.record(edit self, road: Road, report: Stretch, limit: Size = max_stretches)
    fails Refusal {
  var survey = @survey(road)
  survey.record(report)
  if not survey.stretches.any(stretch => stretch.is_damaged()) { return @surveys.remove(road.name) }

  var count = survey.stretches.size
  for row in @surveys.all() {
    if row.key() != road.name { count += row.value().stretches.size }
  }

  if count > limit { fail Refusal.full }
  @surveys.put(road.name, survey)
}
