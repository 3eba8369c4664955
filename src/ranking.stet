// The best few repairs, in order of properties reconnected per day of work.
import ./conditions { Condition }
import ./work { Days }

pub const max_listed = 10

// A repair that's being weighed, and not yet a booked job like those in bookings.stet.
//
// `plan` has the vehicles to clear each leg for, by opening whatever stops them. The properties are
// positions in the shire's list.
pub data Job { plan: List<Condition>, days: Days, properties: List<Size> } where days > 0

pub type Ranking {
  pub readonly jobs: List<Job> = [],
  pub readonly offered: ProofOnly<List<Job>> = proof_only([]),
}
  // No job is listed above one that reconnects more properties per day, or more at the same rate.
  claim every i in 0..@jobs.size {
    every j in i + 1..@jobs.size { is_as_good(@jobs[i], @jobs[j]) }
  }

  // It lists up to ten of the jobs that were offered, and no two for the same properties.
  claim @jobs.size <= 10 and every job in @jobs { @offered.has(job) }
  claim every i in 0..@jobs.size {
    every j in i + 1..@jobs.size { @jobs[i].properties != @jobs[j].properties }
  }

  // No job is left out without a reason, so the best one never is.
  claim every job in @offered { has_as_quick(@jobs, job) or has_ten_as_good(@jobs, job) }

spec fn has_as_quick(jobs: [Job], job: Job) -> Bool {
  any listed in jobs {
    listed.properties == job.properties and listed.days <= job.days
  }
}

spec fn has_ten_as_good(jobs: [Job], job: Job) -> Bool {
  jobs.size == 10 and every listed in jobs { is_as_good(listed, job) }
}

spec fn is_as_good(a: Job, b: Job) -> Bool {
  opaque

  claim if a.properties == b.properties and a.days <= b.days { result }

  may_rank_above(a.properties.size, a.days, b.properties.size, b.days)
}

// Whether it's more properties per day than the other, or else as many at the same rate.
pub spec fn may_rank_above(count: Int, days: Days, other_count: Int, other_days: Days) -> Bool {
  lead = count * other_days.units - other_count * days.units
  lead > 0 or (lead == 0 and count >= other_count)
}

pub proof fn first_is_best(ranking: Ranking) {
  claim every job in ranking.offered { ranking.jobs.size > 0 and is_as_good(ranking.jobs[0], job) }
}

pub fn Ranking.new() -> Ranking {
  claim result.offered == []

  Ranking {}
}

// Of two jobs that reconnect the same properties, only the quicker is listed.
pub fn Ranking.offer(edit self, take job: Job) {
  claim @offered == old @offered + [old job]

  @offered = proof_only(@offered + [job])
  if @jobs.any(other => other.properties == job.properties and other.days <= job.days) { return }
  if @jobs.find_where(other => other.properties == job.properties) is some(slower) {
    prove is_as_good(job, @jobs[slower])
    @jobs.remove(slower)
  }

  position = @jobs.find_where(other => job.beats(other)) else @jobs.size

  // The list is in order, so a job that beats one is as good as all of those below it.
  prove every i in position..@jobs.size { is_as_good(job, @jobs[i]) }

  @jobs.insert(position, job)

  // A job that's left out is no better than the tenth, and the tenth only ever gets better.
  prove every other in @offered {
    has_as_quick(@jobs, other) or (@jobs.size >= 10 and is_as_good(@jobs[9], other))
  }

  @jobs.truncate(max_listed)
  prove every other in @offered {
    has_as_quick(@jobs, other) or (@jobs.size == 10 and is_as_good(@jobs[9], other))
  }
}

// At the same rate, the job that reconnects more comes first.
fn Job.beats(self, other: Job) -> Bool {
  claim result == not is_as_good(other, self)
  claim if result { is_as_good(self, other) }

  (i128(@properties.size) * other.days.units, @properties.size)
    > (i128(other.properties.size) * @days.units, other.properties.size)
}

proof fn is_transitive(a: Job, b: Job, c: Job) {
  require is_as_good(a, b), is_as_good(b, c)

  about is_as_good(a, b), is_as_good(b, c)

  claim is_as_good(a, c)
}
