// The saved data, which is the condition of each road, the marks that its damage was measured from,
// and the jobs that are booked on it.
part state/map_fit

import server/saved_state
import server/store
import ./bookings { Bookings, Job }
import ./conditions { Surface, Update }
import ./refusal { Refusal }
import ./roads { Road }
import ./shire { Shire }
import ./stretches { are_covering, Span, Survey }
import ./units { Metres, Name }

// These limit the time that a request takes, and the size of its reply.
const max_stretches = 10_000
const max_fixes = 10_000

// The survey's distances run from `start` to `end`.
data DamagedRoad { start: Name, end: Name, survey: Survey }

// A road that has no row is open from end to end, or has nothing booked. Only damaged metres are
// booked, so a map that fits the damage fits the bookings too.
//
// `landmarks` has a damaged road's marks as they were at its latest saved report or `undo`, unless
// an older build saved that. They have a table of their own so that each report needn't rewrite
// them.
pub type State {
  damaged: store.Table<Name, DamagedRoad> = store.Table(),
  landmarks: store.Table<Name, List<Landmark>> = store.Table(),
  booked: store.Table<Name, Bookings> = store.Table(),
  pub readonly last_job: Int = 0,
  pub readonly revision: Int = 0,  // goes up with each change, so that a stale list can be told
}

pub State is store.Tables

pub fn State.new() -> State { State {} }

pub State is saved_state.Stored {
  fn rules(before: State, after: State, edit tx: saved_state.Tx) {
    // Otherwise the distances that are already saved would stand for other spots.
    keeps_its_ends = after.damaged.all_changes(before.damaged, (_, was, now) => match (was, now) {
      (some(a), some(b)) =>
        a.start == b.start and a.end == b.end and a.survey.length == b.survey.length
      else => true
    })

    kept_its_ends = tx.keeps_rule("a damaged road keeps its ends and its length", keeps_its_ends)
    proved require kept_its_ends

    // A row that's left behind would stop the council from changing that road on the map.
    has_damage =
      after.damaged.all_changes(before.damaged, (_, _, now) => now?.survey.is_damaged() else true)
    kept_has_damage = tx.keeps_rule("only a damaged road is saved", has_damage)
    proved require kept_has_damage

    // A new job's number follows this one, so none is ever reused.
    kept_numbers = tx.keeps_rule("job numbers only go up", after.last_job >= before.last_job)
    proved require kept_numbers
  }
}

pub const database = saved_state.Database<State>.new()

// Whether the saved data gives a metre of a road this surface.
pub spec fn State.has(self, road: Road, metre: Int, surface: Surface) -> Bool {
  saved =
    @damaged.row(road.name) else return 0 <= metre < road.length() and surface == conditions.sound
  stretches.has(saved.survey.stretches, metre, surface)
}

pub proof fn one_surface_at_most(state: State, road: Road) {
  claim every metre: Int, a: Surface, b: Surface {
    if state.has(road, metre, a) and state.has(road, metre, b) { a == b }
  }
}

// Whether the saved data has a metre of a road in this job.
pub spec fn State.is_booked(self, road: Name, metre: Int, job: Job) -> Bool {
  @booked.row(road) is some(saved) and bookings.has(saved.list, metre, job)
}

// No metre is in two jobs, whatever has been saved.
pub proof fn one_job_at_most(state: State, road: Name, metre: Int) {
  claim every a: Job, b: Job {
    if state.is_booked(road, metre, a) and state.is_booked(road, metre, b) { a == b }
  }

  if state.booked.row(road) is some(saved) { bookings.one_job_at_most(saved, metre) }
}

// Whether every road has the same landmarks, and the same conditions and work, which is all that
// access depends on.
pub spec fn State.has_same_roads(self, before: State) -> Bool {
  identical(@damaged, before.damaged) and identical(@landmarks, before.landmarks)
}

// Whether every other road is saved just as it was.
pub spec fn State.differs_only_on(self, before: State, road: Road) -> Bool {
  every name: Name {
    if name != road.name {
      identical(@damaged.row(name), before.damaged.row(name))
        and @landmarks_of(name) == before.landmarks_of(name)
    }
  }
}

pub spec fn State.stretch_count(self) -> Int {
  @damaged.entries().sum(row => row.1.survey.stretches.size)
}

pub spec fn State.stretches_off(self, road: Road) -> Int {
  @stretch_count() - (@damaged.row(road.name)?.survey.stretches.size else 0)
}

// Whether the road is as an earlier survey had it, except that a span is open.
pub spec fn State.has_only_opened(self, road: Road, span: Span, earlier: Survey) -> Bool {
  every metre: Int, surface: Surface {
    @has(road, metre, surface)
      == if span.covers(metre) {
        surface == conditions.sound
      } else {
        stretches.has(earlier.stretches, metre, surface)
      }
  }
}

pub fn State.survey(self, road: Road) -> Survey {
  claim result.length == road.length()
  claim every metre: Int, surface: Surface {
    stretches.has(result.stretches, metre, surface) == @has(road, metre, surface)
  }

  saved = @damaged.get(road.name) else return Survey(road.length())
  if not saved.fits(road) { panic("the desk only starts on a map that fits its reports") }
  saved.survey
}

pub fn State.surveys(self, map: Shire) -> List<Survey> {
  claim result.size == map.roads.size
  claim every i, road in map.roads {
    every metre: Int, surface: Surface {
      stretches.has(result[i].stretches, metre, surface) == @has(road, metre, surface)
    }
  }

  map.roads.map(road => @survey(road))
}

pub fn State.record(
  edit self,
  road: Road,
  span: Span,
  update: Update,
  limit: Size = max_stretches,
  fix_limit: Size = max_fixes,
) fails Refusal {
  // Each metre of the span is saved as updated, and every other metre keeps its own surface.
  claim if succeeds {
    every metre: Int, surface: Surface {
      @has(road, metre, surface)
        == if span.covers(metre) {
          any was: Surface {
            (old self).has(road, metre, was) and surface == update.applied_to(was)
          }
        } else {
          (old self).has(road, metre, surface)
        }
    }
  }

  claim @differs_only_on(old self, road)

  // A metre leaves its job if it's reported open, and only then.
  claim if succeeds {
    every name: Name, metre: Int, job: Job {
      @is_booked(name, metre, job)
        == ((old self).is_booked(name, metre, job)
          and not (update.opens() and name == road.name and span.covers(metre)))
    }
  }

  // A list that was made before this report is stale, unless the road is just as it was.
  claim @revision > old @revision
    or (@revision == old @revision and every metre: Int, surface: Surface {
      @has(road, metre, surface) == (old self).has(road, metre, surface)
    })

  // A refused report changes nothing, and it's only refused if the desk is all but full.
  claim if fails { identical(self, old self) }
  claim if fails {
    (old self).stretch_count() + 3 > limit
      or (update.opens() and (old self).fix_count() >= fix_limit)
  }

  claim @stretch_count() <= max(limit, (old self).stretch_count())
  claim @stretches_off(road) == (old self).stretches_off(road)

  (before, booked) = (@survey(road), @bookings(road.name))
  var survey = before
  survey.record(span, update)
  left = if update.opens() { booked.without(span) } else { booked }

  // Opening the middle of a booking leaves two.
  if left.list.size > booked.list.size and @fix_count() >= fix_limit { fail Refusal.too_many_fixes }
  @save_survey(road, survey, limit)
  if left != booked { @save_bookings(road.name, left) }
  if survey != before {
    @save_landmarks(road)
    @revision += 1
  }
}

// Brings back the damage that an earlier survey of the road had in a span.
pub fn State.restore(
  edit self,
  road: Road,
  span: Span,
  earlier: Survey,
  limit: Size = max_stretches,
) fails Refusal {
  // Each metre of the span is saved with its two surfaces combined, and every other keeps its own.
  claim if succeeds {
    every metre: Int, surface: Surface {
      @has(road, metre, surface)
        == if span.covers(metre) {
          any was: Surface, now: Surface {
            stretches.has(earlier.stretches, metre, was)
              and (old self).has(road, metre, now)
              and surface == conditions.combined(was, now)
          }
        } else {
          (old self).has(road, metre, surface)
        }
    }
  }

  claim @stretch_count() <= max(limit, (old self).stretch_count())
  claim if fails { identical(self, old self) } else { @revision > old @revision }

  // Taking back an opening needs only the room that the road had before it.
  claim if (old self).has_only_opened(road, span, earlier)
      and (old self).stretches_off(road) + earlier.stretches.size <= limit {
    succeeds and every metre: Int, surface: Surface {
      @has(road, metre, surface) == stretches.has(earlier.stretches, metre, surface)
    }
  }

  var survey = @survey(road)
  survey.restore(span, earlier)
  proof stretches.differ_somewhere(survey, earlier)
  @save_survey(road, survey, limit)
  @save_landmarks(road)
  @revision += 1
}

fn State.save_survey(edit self, road: Road, take survey: Survey, limit: Size) fails Refusal {
  if not survey.is_damaged() { return @damaged.remove(road.name) }

  replaced_count = @damaged.get(road.name)?.survey.stretches.size else 0
  saved_count = @damaged.all().to_list().sum(row => row.1.survey.stretches.size)
  if saved_count + survey.stretches.size - replaced_count > limit { fail Refusal.full }
  @damaged.put(road.name, DamagedRoad { start: road.start().name, end: road.end().name, survey })
}

fn State.save_bookings(edit self, road: Name, take bookings: Bookings) {
  if bookings.list.is_empty() { @booked.remove(road) } else { @booked.put(road, bookings) }
}

fn State.save_rows(edit self, rows: Map<Name, Bookings>) {
  claim every road: Name, metre: Int, job: Job {
    @is_booked(road, metre, job)
      == if rows.get(road) is some(row) {
        bookings.has(row.list, metre, job)
      } else {
        (old self).is_booked(road, metre, job)
      }
  }

  for road, row in rows {
    invariant every name: Name, metre: Int, job: Job {
      @is_booked(name, metre, job)
        == if rows.get(name) is some(done) and not _rest.has(name) {
          bookings.has(done.list, metre, job)
        } else {
          (old self).is_booked(name, metre, job)
        }
    }

    @save_bookings(road, row)
  }
}

pub fn State.fix_count(self) -> Int { @booked.all().to_list().sum(row => row.1.list.size) }

pub fn State.bookings(self, road: Name) -> Bookings { @booked.get(road) else Bookings() }

pub fn State.bookings_by_road(self, map: Shire) -> List<Bookings> {
  map.roads.map(road => @bookings(road.name))
}

// Makes one job of these damaged spans, which are listed by road.
pub fn State.book(
  edit self,
  spans: Map<Name, List<Span>>,
  grader: Name,
  fix_limit: Size = max_fixes,
) -> Job fails Refusal {
  // The job has the next number and just these metres, and every other job keeps its own.
  claim if succeeds {
    result.number == old @last_job + 1 and result.grader == grader and @last_job == result.number
  }

  claim if succeeds {
    every road: Name, metre: Int, job: Job {
      @is_booked(road, metre, job)
        == ((old self).is_booked(road, metre, job)
          or (job == result and spans.get(road) is some(on_road) and are_covering(on_road, metre)))
    }
  }

  claim @has_same_roads(old self)
  claim if fails { identical(self, old self) } else { @revision > old @revision }

  job = Job { number: @last_job + 1, grader }
  var rows = Map<Name, Bookings>()
  for road, on_road in spans {
    invariant every name: Name { rows.has(name) == (spans.has(name) and not _rest.has(name)) }
    invariant every name: Name, metre: Int, other: Job {
      if rows.get(name) is some(row) and spans.get(name) is some(added) {
        bookings.has(row.list, metre, other)
          == (@is_booked(name, metre, other) or (other == job and are_covering(added, metre)))
      }
    }

    rows[road] = @bookings(road).plus(on_road, job) else fail Refusal.taken
  }

  if @fix_count() + spans.values().sum(on_road => on_road.size) > fix_limit {
    fail Refusal.too_many_fixes
  }

  @save_rows(rows)
  @last_job = job.number
  @revision += 1
  job
}

pub fn State.drop_job(edit self, number: Int) fails Refusal {
  // The job has no metres afterward, and every other job keeps its own.
  claim every road: Name, metre: Int, job: Job {
    @is_booked(road, metre, job)
      == ((old self).is_booked(road, metre, job) and job.number != number)
  }

  claim @has_same_roads(old self)
  claim if fails { identical(self, old self) } else { @revision > old @revision }

  var rows = Map<Name, Bookings>()
  saved = @booked.all().to_list()
  for i, (road, booked) in saved {
    invariant every name: Name, metre: Int, job: Job {
      if rows.get(name) is some(row) {
        bookings.has(row.list, metre, job)
          == (@is_booked(name, metre, job) and job.number != number)
      }
    }

    invariant every done in saved[..i] { rows.has(done.0) or not done.1.has_job(number) }

    if booked.has_job(number) { rows[road] = booked.without_job(number) }
  }

  if rows.is_empty() { fail Refusal.unknown_job }
  @save_rows(rows)
  @revision += 1
}
