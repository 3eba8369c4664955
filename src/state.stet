// The saved data, which is the condition of each road, the marks that its damage was measured from,
// and the jobs that are booked on it.
//
// This file has the tables, and the rules for any change to them. Each part has one subject.
part state/damage, state/jobs, state/map_fit

import server/saved_state
import server/store
import ./bookings { Bookings, Job }
import ./conditions { Surface, Update }
import ./refusal { Refusal }
import ./roads { Road }
import ./shire { Shire }
import ./stretches { are_covering, Span, Survey }
import ./units { Metres, Name }

// These limit the time that a request takes, and the size of its reply. The methods that check them
// take them as `limit` and `fix_limit`, only so that a test can fill a desk with a few reports.
const max_stretches = 10_000
const max_fixes = 10_000

// The survey's distances run from `start` to `end`.
data DamagedRoad { start: Name, end: Name, survey: Survey }

// A road that has no row is open from end to end, or has nothing booked. Only damaged metres are
// booked, so a map that fits the damage fits the bookings too.
//
// `landmarks` has a damaged road's marks as they were at its latest saved report or `undo`, unless
// an older build saved that. They have a table of their own so that each report needn't rewrite
// them.
pub type State {
  damaged: store.Table<Name, DamagedRoad> = store.Table(),
  landmarks: store.Table<Name, List<Landmark>> = store.Table(),
  booked: store.Table<Name, Bookings> = store.Table(),
  pub readonly last_job: Int = 0,
  pub readonly revision: Int = 0,  // goes up with each change, so that a stale list can be told
}

pub State is store.Tables

pub fn State.new() -> State { State {} }

pub State is saved_state.Stored {
  fn rules(before: State, after: State, edit tx: saved_state.Tx) {
    // Otherwise the distances that are already saved would stand for other spots.
    keeps_its_ends = after.damaged.all_changes(before.damaged, (_, was, now) => match (was, now) {
      (some(a), some(b)) =>
        a.start == b.start and a.end == b.end and a.survey.length == b.survey.length
      else => true
    })

    kept_its_ends = tx.keeps_rule("a damaged road keeps its ends and its length", keeps_its_ends)
    proved require kept_its_ends

    // A row that's left behind would stop the council from changing that road on the map.
    has_damage =
      after.damaged.all_changes(before.damaged, (_, _, now) => now?.survey.is_damaged() else true)
    kept_has_damage = tx.keeps_rule("only a damaged road is saved", has_damage)
    proved require kept_has_damage

    // A new job's number follows this one, so none is ever reused.
    kept_numbers = tx.keeps_rule("job numbers only go up", after.last_job >= before.last_job)
    proved require kept_numbers
  }
}

pub const database = saved_state.Database<State>.new()

// Whether every road has the same landmarks, and the same conditions and work, which is all that
// access depends on.
pub spec fn State.has_same_roads(self, before: State) -> Bool {
  identical(@damaged, before.damaged) and identical(@landmarks, before.landmarks)
}

// Whether every other road is saved just as it was.
pub spec fn State.differs_only_on(self, before: State, road: Road) -> Bool {
  every name: Name {
    if name != road.name {
      identical(@damaged.row(name), before.damaged.row(name))
        and @landmarks_of(name) == before.landmarks_of(name)
    }
  }
}
