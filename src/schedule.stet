// Gathers the roads' bookings into jobs, and works out when each is due.
import ./bookings { Bookings, Job }
import ./forecast { DueDay, Timetable }
import ./repairs { Site }
import ./stretches { Survey }
import ./work { Work }

// `sites` are in the map's order, and `work` is what's on record for them now.
pub data ScheduledJob { job: Job, sites: List<Site>, work: Work, due: DueDay }

// Given each road's survey and bookings, lists the jobs by number.
pub fn of(surveys: [Survey], booked: [Bookings]) -> List<ScheduledJob> {
  var sites = List<(Job, Site)>()
  for road, bookings in booked {
    for booking in bookings.list { sites.push((booking.job, Site { road, span: booking.span })) }
  }

  sites.sort_by_int(((job, _)) => job.number)

  // A grader's work is summed before it's rounded.
  var schedule = List<ScheduledJob>(), queued = Map<Text, Work>()
  for run in sites.chunks_by(((job, _)) => job.number) {
    job = run[0].0
    left = run.sum(((_, site)) => surveys[site.road].work_in(site.span))
    edit total = queued.get_or_insert(job.grader, 0)
    total += left
    schedule.push(ScheduledJob {
      job,
      sites: run.map(((_, site)) => site),
      work: left,
      due: work.days(total),
    })
  }

  schedule
}

pub fn timetable(jobs: [ScheduledJob], take booked: List<Bookings>) -> Timetable {
  Timetable { booked, due: Map.of(jobs, each => (each.job.number, each.due)) }
}
