// Which metres of one road are booked, and for which jobs.
import server/store
import ./conditions { Update }
import ./stretches { Span, Survey }
import ./units { Metres, Name }

pub data Job { number: Int, grader: Name }

// Each booking is one `fix` line. A job is nothing but its bookings, so it's gone once they are.
pub data Booking { span: Span, job: Job }

// The part of a booking that lies between two distances.
fn Booking.between(self, from: Metres, to: Metres) -> Booking? {
  (start, end) = (max(@span.from, from), min(@span.to, to))
  if start < end { Booking { ..self, span: Span { from: start, to: end } } } else { none }
}

pub type Bookings { pub readonly list: List<Booking> = [] }
  // They're in order along the road, and don't overlap.
  claim every i in 1..@list.size { @list[i - 1].span.to <= @list[i].span.from }

pub Bookings is store.Row

pub fn Bookings.new() -> Bookings { Bookings {} }

// The bookings that have a metre in this span. They aren't cut to fit.
pub fn Bookings.overlapping(self, span: Span) -> [Booking] {
  first = @list.partition_point(booking => booking.span.to <= span.from)
  @list[first..@list.partition_point(booking => booking.span.from < span.to)]
}

// Returns none if that would book a metre twice.
pub fn Bookings.plus(self, spans: [Span], job: Job) -> Bookings? {
  var list = @list + spans.map(span => Booking { span, job })
  list.sort_by(booking => booking.span.from)
  for i in 1..list.size {
    if list[i - 1].span.to > list[i].span.from { return none }
  }

  Bookings { list }
}

// Takes a span's metres out of whichever jobs have them.
pub fn Bookings.without(self, span: Span) -> Bookings {
  var list = List<Booking>()
  for booking in @list {
    if booking.between(0, span.from) is some(part) { list.push(part) }
    if booking.between(span.to, units.max_road_length) is some(part) { list.push(part) }
  }

  Bookings { list }
}

pub fn Bookings.has_job(self, number: Int) -> Bool {
  @list.any(booking => booking.job.number == number)
}

pub fn Bookings.without_job(self, number: Int) -> Bookings {
  Bookings { list: @list.filter(booking => booking.job.number != number) }
}

// The jobs with a metre that a report would change, given the road as it was.
pub fn Bookings.changed_by(self, span: Span, update: Update, before: Survey) -> Set<Job> {
  var jobs = Set<Job>()
  for booking in @overlapping(span) {
    pieces = before.between(max(span.from, booking.span.from), min(span.to, booking.span.to))
    if pieces.any(piece => piece.updated(update) != piece) { _ = jobs.add(booking.job) }
  }

  jobs
}
