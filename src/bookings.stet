// Which metres of one road are booked, and for which jobs.
import server/store
import ./stretches { are_covering, Span, Survey }
import ./units { Metres, Name }

pub data Job { number: Int, grader: Name }

// Each booking is one `fix` line. A job is nothing but its bookings, so it's gone once they are.
pub data Booking { span: Span, job: Job }

// The part of a booking that lies between two distances.
fn Booking.between(self, from: Metres, to: Metres) -> Booking? {
  (start, end) = (max(@span.from, from), min(@span.to, to))
  if start < end { Booking { ..self, span: Span { from: start, to: end } } } else { none }
}

pub type Bookings { pub readonly list: List<Booking> = [] }
  // They're in order along the road, and don't overlap.
  claim every i in 1..@list.size { @list[i - 1].span.to <= @list[i].span.from }

pub Bookings is store.Row

// Whether a metre is booked for this job.
pub spec fn has(bookings: [Booking], metre: Int, job: Job) -> Bool {
  any booking in bookings { booking.span.covers(metre) and booking.job == job }
}

// No metre is in two jobs.
pub proof fn one_job_at_most(bookings: Bookings, metre: Int) {
  claim every a: Job, b: Job {
    if has(bookings.list, metre, a) and has(bookings.list, metre, b) { a == b }
  }
}

pub spec fn are_in_order(bookings: [Booking]) -> Bool {
  every j in 0..bookings.size {
    every i in 0..j { bookings[i].span.to <= bookings[j].span.from }
  }
}

proof fn all_in_order(bookings: [Booking]) {
  require every i in 1..bookings.size { bookings[i - 1].span.to <= bookings[i].span.from }

  claim are_in_order(bookings)

  if bookings.size > 0 { all_in_order(bookings[..bookings.size - 1]) }
}

pub fn Bookings.new() -> Bookings { Bookings {} }

pub fn Bookings.spans(self) -> List<Span> {
  claim every metre: Int {
    are_covering(result, metre) == any job: Job { has(@list, metre, job) }
  }

  prove every booking in @list {
    every metre: Int {
      if booking.span.covers(metre) { has(@list, metre, booking.job) }
    }
  }

  @list.map(booking => booking.span)
}

// The bookings that have a metre in this span. They aren't cut to fit.
pub fn Bookings.overlapping(self, span: Span) -> [Booking] {
  claim are_in_order(result)
  claim every booking in result { booking.span.from < span.to and span.from < booking.span.to }
  claim every metre: Int, job: Job {
    if span.covers(metre) { has(result, metre, job) == has(@list, metre, job) }
  }

  proof all_in_order(@list)
  first = @list.partition_point(booking => booking.span.to <= span.from)
  @list[first..@list.partition_point(booking => booking.span.from < span.to)]
}

// Returns none if that would book a metre twice.
pub fn Bookings.plus(self, spans: [Span], job: Job) -> Bookings? {
  claim if result is some(after) {
    every metre: Int, other: Job {
      has(after.list, metre, other)
        == (has(@list, metre, other) or (other == job and are_covering(spans, metre)))
    }
  }

  var list = @list + spans.map(span => Booking { span, job })
  list.sort_by(booking => booking.span.from)
  for i in 1..list.size {
    if list[i - 1].span.to > list[i].span.from { return none }
  }

  Bookings { list }
}

// Takes a span's metres out of whichever jobs have them.
pub fn Bookings.without(self, span: Span) -> Bookings {
  claim every metre: Int, job: Job {
    has(result.list, metre, job) == (has(@list, metre, job) and not span.covers(metre))
  }

  var list = List<Booking>()
  for booking in @list {
    if booking.between(0, span.from) is some(part) { list.push(part) }
    if booking.between(span.to, units.max_road_length) is some(part) { list.push(part) }
  }

  Bookings { list }
}

pub fn Bookings.has_job(self, number: Int) -> Bool {
  @list.any(booking => booking.job.number == number)
}

pub fn Bookings.without_job(self, number: Int) -> Bookings {
  claim every metre: Int, job: Job {
    has(result.list, metre, job) == (has(@list, metre, job) and job.number != number)
  }

  proof all_in_order(@list)
  Bookings { list: @list.filter(booking => booking.job.number != number) }
}

// The jobs with a metre in this span that differs between two surveys of the road.
pub fn Bookings.changed_in(self, span: Span, before: Survey, after: Survey) -> Set<Job> {
  var jobs = Set<Job>()
  for booking in @overlapping(span) {
    (from, to) = (max(span.from, booking.span.from), min(span.to, booking.span.to))
    if before.between(from, to) != after.between(from, to) { _ = jobs.add(booking.job) }
  }

  jobs
}
