// A road on the council's map, the marks along it, and how distances are measured from them.
import ./refusal { Refusal }
import ./stretches { Span }
import ./units { Metres, Name, Reading }

// Roads meet wherever they share a mark, unless it's a creek, which may cross many roads.
pub type MarkKind = town | place | property | creek

pub data Mark { name: Name, kind: MarkKind, at: Metres }

pub fn Mark.is_place(self) -> Bool { @kind is not :creek }

// The first mark and the last are the road's ends.
pub data Road { name: Name, marks: List<Mark> }
  where marks.size >= 2
    and marks[0].at == 0
    and marks[marks.size - 1].at > 0
    and are_in_order(marks)

// Whether the marks are listed by distance, with no name twice.
fn are_in_order(marks: [Mark]) -> Bool {
  every j in 0..marks.size {
    every i in 0..j {
      marks[i].at <= marks[j].at and marks[i].name != marks[j].name
    }
  }
}

pub fn Road.start(self) -> read Mark { @marks[0] }
pub fn Road.end(self) -> read Mark { @marks[@marks.size - 1] }
pub fn Road.length(self) -> Metres { @end().at }

// A stretch as an operator gives it. The two readings may be in either order.
pub data Measurement { first: Reading, second: Reading, from: Name, toward: Name? }

pub fn Road.locate(self, measurement: Measurement) -> Span fails Refusal {
  // Every true measurement of a stretch gives that stretch, and anything else is refused.
  claim every span: Span {
    @is_measured_as(span, measurement) == (succeeds and result == span)
  }

  from = @mark(measurement.from)
  toward = if measurement.toward is some(name) { @mark(name) } else { @other_end(from) }
  if from.at == toward.at { fail Refusal.which_way(from.name) }
  if measurement.first == measurement.second { fail Refusal.no_length }
  @span_between(from.at, toward.at, measurement.first, measurement.second)
    else fail Refusal.off_road
}

fn Road.mark(self, name: Name) -> read Mark fails Refusal {
  @marks.first_where(mark => mark.name == name) else fail Refusal.unknown_mark(name)
}

// There's only one way to go from an end. Anywhere else, the desk doesn't guess.
fn Road.other_end(self, from: Mark) -> read Mark fails Refusal {
  if from.at == 0 { return @end() }
  if from.at == @length() { return @start() }
  fail Refusal.which_way(from.name)
}

// Whether an operator would get these readings at the two ends of a stretch, by driving from the
// one mark toward the other. From an end of the road, they needn't say where they were heading.
pub spec fn Road.is_measured_as(self, span: Span, measurement: Measurement) -> Bool {
  Measurement { first, second, .. } = measurement
  span.to <= @length() and any from in @marks {
    any toward in @marks {
      ends = (trip_meter(from.at, toward.at, span.from), trip_meter(from.at, toward.at, span.to))
      is_heading = if measurement.toward is some(name) {
        toward.name == name
      } else {
        from.at == 0 or from.at == @length()
      }

      from.name == measurement.from
        and toward.at != from.at
        and is_heading
        and (ends == (first, second) or ends == (second, first))
    }
  }
}

// Operators who measure one stretch from opposite ends are talking about the same metres.
pub proof fn same_from_both_ends(road: Road, span: Span) {
  require span.to <= road.length()

  claim road.locate(Measurement {
    first: span.from,
    second: span.to,
    from: road.start().name,
    toward: none,
  }) == span

  claim road.locate(Measurement {
    first: road.length() - span.to,
    second: road.length() - span.from,
    from: road.end().name,
    toward: none,
  }) == span
}

// What a trip meter shows at `point`, if it was zeroed at `from` by someone heading for `toward`.
spec fn trip_meter(from: Int, toward: Int, point: Int) -> Int {
  distance = max(point, from) - min(point, from)
  if (point > from) == (toward > from) { distance } else { -distance }
}

fn Road.span_between(self, from: Metres, toward: Metres, first: Reading, second: Reading) -> Span? {
  // Wherever the operator started and whichever way they drove, the readings at the two ends of a
  // stretch give that stretch, and no others do.
  claim every span: Span {
    ends = (trip_meter(from, toward, span.from), trip_meter(from, toward, span.to))
    (result == span)
      == (span.to <= @length() and (ends == (first, second) or ends == (second, first)))
  }

  direction = if toward > from { 1 } else { -1 }
  (a, b) = (from + direction * first, from + direction * second)
  (low, high) = (min(a, b), max(a, b))
  if 0 <= low < high <= @length() { Span { from: low, to: high } } else { none }
}
