// Reads and saves which metres are booked, for `take` and `drop`.
part of state

// Whether the saved data has a metre of a road in this job.
pub spec fn State.is_booked(self, road: Name, metre: Int, job: Job) -> Bool {
  @booked.row(road) is some(saved) and bookings.has(saved.list, metre, job)
}

// No metre is in two jobs, whatever has been saved.
pub proof fn one_job_at_most(state: State, road: Name, metre: Int) {
  claim every a: Job, b: Job {
    if state.is_booked(road, metre, a) and state.is_booked(road, metre, b) { a == b }
  }

  if state.booked.row(road) is some(saved) { bookings.one_job_at_most(saved, metre) }
}

pub fn State.fix_count(self) -> Int { @booked.all().to_list().sum(row => row.1.list.size) }

pub fn State.bookings(self, road: Name) -> Bookings { @booked.get(road) else Bookings() }

pub fn State.bookings_by_road(self, map: Shire) -> List<Bookings> {
  map.roads.map(road => @bookings(road.name))
}

// Makes one job of these damaged spans, which are listed by road. Only tests pass `fix_limit`.
pub fn State.book(
  edit self,
  spans: Map<Name, List<Span>>,
  grader: Name,
  fix_limit: Size = max_fixes,
) -> Job fails Refusal {
  // The job has the next number and just these metres, and every other job keeps its own.
  claim if succeeds {
    result.number == old @last_job + 1 and result.grader == grader and @last_job == result.number
  }

  claim if succeeds {
    every road: Name, metre: Int, job: Job {
      @is_booked(road, metre, job)
        == ((old self).is_booked(road, metre, job)
          or (job == result and spans.get(road) is some(on_road) and are_covering(on_road, metre)))
    }
  }

  claim @has_same_roads(old self)
  claim if fails { identical(self, old self) } else { @revision > old @revision }

  job = Job { number: @last_job + 1, grader }
  var rows = Map<Name, Bookings>()
  for road, on_road in spans {
    invariant every name: Name { rows.has(name) == (spans.has(name) and not _rest.has(name)) }
    invariant every name: Name, metre: Int, other: Job {
      if rows.get(name) is some(row) and spans.get(name) is some(added) {
        bookings.has(row.list, metre, other)
          == (@is_booked(name, metre, other) or (other == job and are_covering(added, metre)))
      }
    }

    rows[road] = @bookings(road).plus(on_road, job) else fail Refusal.taken
  }

  if @fix_count() + spans.values().sum(on_road => on_road.size) > fix_limit {
    fail Refusal.too_many_fixes
  }

  @save_bookings_by_road(rows)
  @last_job = job.number
  @revision += 1
  job
}

pub fn State.drop_job(edit self, number: Int) fails Refusal {
  // The job has no metres afterward, and every other job keeps its own.
  claim every road: Name, metre: Int, job: Job {
    @is_booked(road, metre, job)
      == ((old self).is_booked(road, metre, job) and job.number != number)
  }

  claim @has_same_roads(old self)
  claim if fails { identical(self, old self) } else { @revision > old @revision }

  var rows = Map<Name, Bookings>()
  saved = @booked.all().to_list()
  for i, (road, booked) in saved {
    invariant every name: Name, metre: Int, job: Job {
      if rows.get(name) is some(row) {
        bookings.has(row.list, metre, job)
          == (@is_booked(name, metre, job) and job.number != number)
      }
    }

    invariant every done in saved[..i] { rows.has(done.0) or not done.1.has_job(number) }

    if booked.has_job(number) { rows[road] = booked.without_job(number) }
  }

  if rows.is_empty() { fail Refusal.unknown_job }
  @save_bookings_by_road(rows)
  @revision += 1
}

fn State.save_bookings(edit self, road: Name, take bookings: Bookings) {
  if bookings.list.is_empty() { @booked.remove(road) } else { @booked.put(road, bookings) }
}

// Replaces the bookings of each of these roads, and leaves the other roads' as they are.
fn State.save_bookings_by_road(edit self, rows: Map<Name, Bookings>) {
  claim every road: Name, metre: Int, job: Job {
    @is_booked(road, metre, job)
      == if rows.get(road) is some(row) {
        bookings.has(row.list, metre, job)
      } else {
        (old self).is_booked(road, metre, job)
      }
  }

  for road, row in rows {
    invariant every name: Name, metre: Int, job: Job {
      @is_booked(name, metre, job)
        == if rows.get(name) is some(done) and not _rest.has(name) {
          bookings.has(done.list, metre, job)
        } else {
          (old self).is_booked(name, metre, job)
        }
    }

    @save_bookings(road, row)
  }
}
