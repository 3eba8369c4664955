// The saved data, which is the condition of each road.
import server/saved_state
import server/store
import ./roads { Road }
import ./stretches { Survey }
import ./units { Name }

// A road that has no row is open from end to end.
pub type State { surveys: store.Table<Name, Survey> = store.Table() }

pub State is store.Tables

pub State is saved_state.Stored {
  fn rules(_before: State, _after: State, edit _tx: saved_state.Tx) {}
}

pub const database = saved_state.Database<State>.new()

pub fn State.survey(self, road: Road) -> Survey {
  @surveys.get(road.name) else Survey(road.length())
}
