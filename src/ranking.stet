// The best few repairs, in order of properties reconnected per day of work.
import ./conditions { Vehicle }
import ./work { Days }

const max_listed = 10

// Opens whatever stops `vehicle` on these legs. The properties are positions in the shire's list.
pub data Job { vehicle: Vehicle, legs: List<Size>, days: Days, properties: List<Size> }
  where days > 0

pub type Ranking { pub readonly jobs: List<Job> = [] }
  // No job is listed above one that reconnects more properties per day.
  claim every i in 0..@jobs.size {
    every j in i + 1..@jobs.size { is_as_good(@jobs[i], @jobs[j]) }
  }

spec fn is_as_good(a: Job, b: Job) -> Bool {
  a.properties.size * b.days.units >= b.properties.size * a.days.units
}

pub fn Ranking.new() -> Ranking { Ranking {} }

// Of two jobs that reconnect the same properties, only the quicker is listed.
pub fn Ranking.offer(edit self, take job: Job) {
  if @jobs.any(other => other.properties == job.properties and other.days <= job.days) { return }
  @jobs.retain(other => other.properties != job.properties)
  position = @jobs.find_where(other => job.beats(other)) else @jobs.size
  prove every i in position..@jobs.size { is_as_good(job, @jobs[i]) } by {
    is_transitive(job, @jobs[position], @jobs[i])
  }

  @jobs.insert(position, job)
  @jobs.truncate(max_listed)
}

// At the same rate, the job that reconnects more comes first.
fn Job.beats(self, other: Job) -> Bool {
  (i128(@properties.size) * other.days.units, @properties.size)
    > (i128(other.properties.size) * @days.units, other.properties.size)
}

proof fn is_transitive(a: Job, b: Job, c: Job) {
  require is_as_good(a, b), is_as_good(b, c)

  claim is_as_good(a, c)
}
