// The condition records of one road, which are split and joined as reports come in.
import server/store
import ./conditions { allows, combined, Condition, Surface, Update, Vehicle }
import ./units { Metres }
import ./work { Work }

// The road between two distances. Two spans that only touch have no metre in common.
pub data Span { from: Metres, to: Metres } where from < to

pub fn Span.length(self) -> Metres { @to - @from }

// Metre n is the one that runs from n to n + 1.
pub spec fn Span.covers(self, metre: Int) -> Bool { @from <= metre < @to }

pub spec fn are_covering(spans: [Span], metre: Int) -> Bool {
  any span in spans { span.covers(metre) }
}

pub data Stretch { span: Span, surface: Surface }

pub fn Stretch.is_damaged(self) -> Bool { @surface.condition is not :open }

pub fn Stretch.work(self) -> Work { i128(@surface.effort) * @span.length() }

fn Stretch.updated(self, update: Update) -> Stretch {
  Stretch { ..self, surface: update.applied_to(@surface) }
}

// The part of a stretch that lies between two distances.
fn Stretch.between(self, from: Metres, to: Metres) -> Stretch? {
  start = max(@span.from, from)
  end = min(@span.to, to)
  if start < end { Stretch { ..self, span: Span { from: start, to: end } } } else { none }
}

pub type Survey { pub readonly length: Metres, pub readonly stretches: List<Stretch> }
  // The stretches run from one end of the road to the other, with no gap and no overlap.
  claim runs_to(@stretches, @length)

pub Survey is store.Row

// Whether the stretches lie end to end from 0 to `end`, and each differs from the one before.
spec fn runs_to(stretches: [Stretch], end: Int) -> Bool {
  if stretches.size == 0 { return end == 0 }
  stretches[0].span.from == 0
    and stretches[stretches.size - 1].span.to == end
    and every i in 1..stretches.size {
      stretches[i - 1].span.to == stretches[i].span.from
        and stretches[i - 1].surface != stretches[i].surface
    }
}

// Whether a metre has this surface.
pub spec fn has(stretches: [Stretch], metre: Int, surface: Surface) -> Bool {
  any stretch in stretches { stretch.span.covers(metre) and stretch.surface == surface }
}

// Every metre of a road is in exactly one stretch.
pub proof fn one_stretch_for_each_metre(survey: Survey, metre: Int) {
  require 0 <= metre < survey.length

  claim survey.stretches.count(stretch => stretch.span.covers(metre)) == 1

  covered_once(survey.stretches, survey.length, metre)
}

pub proof fn one_surface_for_each_metre(survey: Survey, metre: Int) {
  claim (0 <= metre < survey.length)
    == any surface: Surface { has(survey.stretches, metre, surface) }
  claim every a: Surface, b: Surface {
    if has(survey.stretches, metre, a) and has(survey.stretches, metre, b) { a == b }
  }

  covered_once(survey.stretches, survey.length, metre)
  if survey.stretches.first_where(stretch => stretch.span.covers(metre)) is some(stretch) {
    prove has(survey.stretches, metre, stretch.surface)
  }
}

pub proof fn one_surface_at_most(survey: Survey) {
  claim every metre: Int, a: Surface, b: Surface {
    if has(survey.stretches, metre, a) and has(survey.stretches, metre, b) { a == b }
  }
}

proof fn covered_once(stretches: [Stretch], end: Int, metre: Int) {
  require runs_to(stretches, end)

  claim stretches.count(stretch => stretch.span.covers(metre))
    == if 0 <= metre < end { 1 } else { 0 }

  if stretches.last() is some(last) {
    covered_once(stretches[..stretches.size - 1], last.span.from, metre)
  }
}

// A road that's open from end to end.
pub fn Survey.new(length: Metres) -> Survey {
  require length > 0

  Survey {
    length,
    stretches: [Stretch { span: Span { from: 0, to: length }, surface: conditions.sound }],
  }
}

pub fn Survey.is_damaged(self) -> Bool {
  // The store's rule calls this too, so it wouldn't notice a slip here.
  claim result == any stretch in @stretches { stretch.surface != conditions.sound }

  @stretches.any(stretch => stretch.is_damaged())
}

// The stretches between two distances, with the first and the last cut to fit.
pub fn Survey.between(self, from: Metres, to: Metres) -> List<Stretch> {
  claim every metre: Int, surface: Surface {
    has(result, metre, surface) == (from <= metre < to and has(@stretches, metre, surface))
  }

  proof in_order(@stretches, @length)
  first = @stretches.partition_point(stretch => stretch.span.to <= from)
  var pieces = List<Stretch>()
  for i in first..@stretches.size {
    invariant every metre: Int, surface: Surface {
      has(pieces, metre, surface) == (from <= metre < to and has(@stretches[..i], metre, surface))
    }

    pieces.push(@stretches[i].between(from, to) else break)
  }

  pieces
}

// Cuts a span wherever either of two surveys of a road does, and returns each piece as it is in the
// one and in the other.
pub fn side_by_side(before: Survey, after: Survey, span: Span) -> List<(Stretch, Stretch)> {
  (earlier, later) = (before.between(span.from, span.to), after.between(span.from, span.to))
  var pairs = List<(Stretch, Stretch)>(), i = 0, j = 0
  while earlier.get(i) is some(was) {
    now = later[j]
    piece = Span { from: max(was.span.from, now.span.from), to: min(was.span.to, now.span.to) }
    pairs.push((Stretch { ..was, span: piece }, Stretch { ..now, span: piece }))
    if was.span.to == piece.to { i += 1 }
    if now.span.to == piece.to { j += 1 }
  }

  pairs
}

// Whether a span lies wholly within one stretch.
pub fn Survey.is_one_stretch(self, span: Span) -> Bool {
  require span.to <= @length

  claim every metre: Int, other: Int, surface: Surface {
    if result and span.covers(metre) and span.covers(other) and has(@stretches, metre, surface) {
      has(@stretches, other, surface)
    }
  }

  span.to <= @stretch_at(span.from).span.to
}

pub fn Survey.work_in(self, span: Span) -> Work {
  @between(span.from, span.to).sum(piece => piece.work())
}

pub spec fn Survey.is_damaged_at(self, metre: Int) -> Bool {
  any surface: Surface {
    has(@stretches, metre, surface) and surface.condition is not :open
  }
}

// The damaged parts of a span, in order. Those that touch are joined, whatever their conditions.
pub fn Survey.damage_in(self, span: Span) -> List<Span> {
  claim every metre: Int {
    are_covering(result, metre) == (span.covers(metre) and @is_damaged_at(metre))
  }

  var spans = List<Span>()
  pieces = @between(span.from, span.to)
  for i, piece in pieces {
    invariant every metre: Int {
      are_covering(spans, metre) == any surface: Surface {
        has(pieces[..i], metre, surface) and surface.condition is not :open
      }
    }

    if not piece.is_damaged() { continue }
    if spans.last() is some(last) and last.to == piece.span.from {
      spans[spans.size - 1] = Span { from: last.from, to: piece.span.to }
    } else {
      spans.push(piece.span)
    }
  }

  spans
}

proof fn in_order(stretches: [Stretch], end: Int) {
  require runs_to(stretches, end)

  claim every i in 0..stretches.size {
    every j in i + 1..stretches.size { stretches[i].span.to <= stretches[j].span.from }
  }

  if stretches.last() is some(last) { in_order(stretches[..stretches.size - 1], last.span.from) }
}

// There's only one way to cut a road's surfaces into stretches.
pub proof fn differ_somewhere(a: Survey, b: Survey) {
  require a.length == b.length

  claim a == b or not have_same_surfaces(a.stretches, b.stretches)

  if have_same_surfaces(a.stretches, b.stretches) {
    same_stretches(a.stretches, b.stretches, a.length)
  }
}

spec fn have_same_surfaces(a: [Stretch], b: [Stretch]) -> Bool {
  every metre: Int, surface: Surface { has(a, metre, surface) == has(b, metre, surface) }
}

proof fn same_stretches(a: [Stretch], b: [Stretch], end: Int) {
  require runs_to(a, end) and runs_to(b, end) and have_same_surfaces(a, b)

  claim a == b

  if a.last() is some(x) and b.last() is some(y) {
    last_stretch(a, end)
    last_stretch(b, end)

    // The two last stretches share the last metre, and so its surface.
    prove has(b, end - 1, x.surface)

    // Each runs back as far as that surface does, so they begin at the same metre.
    prove x.span.from == y.span.from
    same_stretches(a[..a.size - 1], b[..b.size - 1], x.span.from)
  }
}

// The last stretch runs back as far as its surface does, and the others have the metres before it.
proof fn last_stretch(stretches: [Stretch], end: Int) {
  require runs_to(stretches, end) and stretches.size > 0

  spec last = stretches[stretches.size - 1]
  claim not has(stretches, last.span.from - 1, last.surface)
  claim every metre: Int, surface: Surface {
    if last.span.covers(metre) { has(stretches, metre, surface) == (surface == last.surface) }
  }

  claim every metre: Int, surface: Surface {
    has(stretches[..stretches.size - 1], metre, surface)
      == (metre < last.span.from and has(stretches, metre, surface))
  }
}

// A single metre that's closed to a vehicle stops it, and nothing else does.
pub spec fn Survey.lets_through(self, vehicle: Vehicle, from: Int, to: Int) -> Bool {
  every metre: Int, surface: Surface {
    if from <= metre < to and has(@stretches, metre, surface) { allows(surface.condition, vehicle) }
  }
}

// The vehicles that can travel the whole way between two distances.
pub fn Survey.condition_between(self, from: Metres, to: Metres) -> Condition {
  claim every vehicle: Vehicle { allows(result, vehicle) == @lets_through(vehicle, from, to) }

  pieces = @between(from, to)
  prove every piece in pieces { has(pieces, piece.span.from, piece.surface) }
  condition_along(pieces)
}

pub fn condition_along(pieces: [Stretch]) -> Condition {
  conditions.passable_by(
    light: pieces.all(piece => allows(piece.surface.condition, :light)),
    hauler: pieces.all(piece => allows(piece.surface.condition, :hauler)),
  )
}

pub fn Survey.record(edit self, span: Span, update: Update) {
  require span.to <= @length

  // Each metre of the span is updated, and every other metre keeps the surface that it had.
  claim @length == old @length
  claim is_updated(old @stretches, span, update, @stretches)

  // It only splits the stretches at the span's two ends.
  claim @stretches.size <= (old @stretches).size + 2

  var stretches = List<Stretch>()
  for i, stretch in @stretches {
    invariant runs_to(stretches, if i == 0 { 0 } else { @stretches[i - 1].span.to })
    invariant is_updated(@stretches[..i], span, update, stretches)
    invariant if i == 0 {
      stretches.size == 0
    } else {
      end = @stretches[i - 1].span.to
      stretches.size
        <= i + (if end > span.from { 1 } else { 0 }) + (if end > span.to { 1 } else { 0 })
    }

    if stretch.between(0, span.from) is some(piece) { join(edit stretches, piece) }
    if stretch.between(span.from, span.to) is some(piece) {
      join(edit stretches, piece.updated(update))
    }

    if stretch.between(span.to, @length) is some(piece) { join(edit stretches, piece) }
  }

  @stretches = stretches
}

// The road as it would be with these spans open, which have to be in order. Recording them one at
// a time would be too slow for 10,000.
pub fn Survey.opened(self, spans: [Span]) -> Survey {
  claim every metre: Int, surface: Surface {
    has(result.stretches, metre, surface)
      == if are_covering(spans, metre) {
        surface == conditions.sound
      } else {
        has(@stretches, metre, surface)
      }
  }

  var stretches = List<Stretch>(), at: Metres = 0
  for i, span in spans {
    invariant every done in spans[..i] { done.to <= at }
    invariant every metre: Int, surface: Surface {
      has(stretches, metre, surface)
        == if are_covering(spans[..i], metre) {
          surface == conditions.sound
        } else {
          metre < at and has(@stretches, metre, surface)
        }
    }

    if span.from < at or span.to > @length { panic("the spans are in order, and on the road") }
    @copy_between(at, span.from, edit stretches)
    join(edit stretches, Stretch { span, surface: conditions.sound })
    at = span.to
  }

  @copy_between(at, @length, edit stretches)
  Survey { length: @length, stretches }
}

// Brings back the damage that an earlier survey of this road had in a span.
pub fn Survey.restore(edit self, span: Span, earlier: Survey) {
  require span.to <= @length and earlier.length == @length

  claim @length == old @length
  claim every metre: Int, surface: Surface {
    has(@stretches, metre, surface) == (old self).is_restored_to(surface, metre, span, earlier)
  }

  var stretches = List<Stretch>(), at = span.from
  @copy_between(0, span.from, edit stretches)
  while at < span.to {
    invariant span.from <= at <= span.to and runs_to(stretches, at)
    invariant every metre: Int, surface: Surface {
      has(stretches, metre, surface)
        == (metre < at and @is_restored_to(surface, metre, span, earlier))
    }

    (was, now) = (earlier.stretch_at(at), @stretch_at(at))
    piece = Span { from: at, to: min(span.to, min(was.span.to, now.span.to)) }
    join(edit stretches, Stretch { span: piece, surface: combined(was.surface, now.surface) })
    at = piece.to
  }

  @copy_between(span.to, @length, edit stretches)
  @stretches = stretches
}

spec fn Survey.is_restored_to(
  self,
  surface: Surface,
  metre: Int,
  span: Span,
  earlier: Survey,
) -> Bool {
  if not span.covers(metre) { return has(@stretches, metre, surface) }
  any was: Surface, now: Surface {
    has(earlier.stretches, metre, was)
      and has(@stretches, metre, now)
      and surface == combined(was, now)
  }
}

fn Survey.stretch_at(self, metre: Metres) -> Stretch {
  require metre < @length

  claim result.span.covers(metre)
  claim every other: Int, surface: Surface {
    if result.span.covers(other) {
      has(@stretches, other, surface) == (surface == result.surface)
    }
  }

  proof in_order(@stretches, @length)
  @stretches[@stretches.partition_point(stretch => stretch.span.to <= metre)]
}

fn Survey.copy_between(self, from: Metres, to: Metres, edit onto: List<Stretch>) {
  proved require from <= to <= @length and runs_to(onto, from)

  claim runs_to(onto, to)
  claim every metre: Int, surface: Surface {
    has(onto, metre, surface)
      == (has(old onto, metre, surface) or (from <= metre < to and has(@stretches, metre, surface)))
  }

  proof in_order(@stretches, @length)
  first = @stretches.partition_point(stretch => stretch.span.to <= from)
  for i in first..@stretches.size {
    invariant runs_to(onto, if i == first { from } else { min(to, @stretches[i - 1].span.to) })
    invariant every metre: Int, surface: Surface {
      has(onto, metre, surface)
        == (has(old onto, metre, surface)
          or (from <= metre < to and has(@stretches[..i], metre, surface)))
    }

    join(edit onto, @stretches[i].between(from, to) else break)
  }
}

spec fn is_updated(before: [Stretch], span: Span, update: Update, after: [Stretch]) -> Bool {
  every metre: Int, surface: Surface {
    has(after, metre, surface)
      == if span.covers(metre) {
        any was: Surface {
          has(before, metre, was) and surface == update.applied_to(was)
        }
      } else {
        has(before, metre, surface)
      }
  }
}

// Adds a stretch at the end, or lengthens the last one if the two are alike.
fn join(edit stretches: List<Stretch>, next: Stretch) {
  proved require runs_to(stretches, next.span.from)

  claim runs_to(stretches, next.span.to)
  claim stretches.size <= (old stretches).size + 1
  claim every metre: Int, surface: Surface {
    has(stretches, metre, surface)
      == (has(old stretches, metre, surface)
        or (next.span.covers(metre) and next.surface == surface))
  }

  if stretches.last() is some(last) and last.surface == next.surface {
    stretches[stretches.size - 1].span = Span { from: last.span.from, to: next.span.to }
  } else {
    stretches.push(next)
  }
}
