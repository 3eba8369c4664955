// Which metres of one road are booked, and for which jobs.
import server/store
import ./stretches { Span }
import ./units { Name }

pub data Job { number: Int, grader: Name }

// Each booking is one `fix` line. A job is nothing but its bookings, so it's gone once they are.
pub data Booking { span: Span, job: Job }

pub type Bookings { pub readonly list: List<Booking> = [] }
  // They're in order along the road, and don't overlap.
  claim every i in 1..@list.size { @list[i - 1].span.to <= @list[i].span.from }

pub Bookings is store.Row

pub fn Bookings.new() -> Bookings { Bookings {} }

// The bookings that have a metre in this span. They aren't cut to fit.
pub fn Bookings.overlapping(self, span: Span) -> [Booking] {
  first = @list.partition_point(booking => booking.span.to <= span.from)
  @list[first..@list.partition_point(booking => booking.span.from < span.to)]
}

// Returns none if that would book a metre twice.
pub fn Bookings.plus(self, spans: [Span], job: Job) -> Bookings? {
  var list = @list + spans.map(span => Booking { span, job })
  list.sort_by(booking => booking.span.from)
  for i in 1..list.size {
    if list[i - 1].span.to > list[i].span.from { return none }
  }

  Bookings { list }
}
