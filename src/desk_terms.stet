// What the claims of `report` and `undo` mean, metre by metre. `before` and `after` are the saved
// data on each side of the request. Only claims use this.
part of desk

// These are README.md's and NOTES.md's figures, written out again. If the claims took them from the
// code, a slip there would change both, and the proof wouldn't notice.
const promised_stretches = 10_000
const promised_fixes = 10_000
const usual_closure_effort = 1_000_000  // a day for each km, in billionths of a day for each metre

// Whether this is the stretch that the operator meant.
spec fn is_meant(span: Span, road: Road, extent: Extent) -> Bool {
  match extent {
    :whole_road => span.from == 0 and span.to == road.length()
    :measured(measurement) => road.is_measured_as(span, measurement)
  }
}

spec fn is_plain_damage(report: Report) -> Bool {
  not report.is_set and report.condition is not :open
}

// ## Conditions

// On the stretch that was meant, a vehicle gets through if the report lets it and, unless that's
// `open`, `repaired` or `set`, it did before.
spec fn has_reported_conditions(before: State, after: State, road: Road, report: Report) -> Bool {
  every span: Span, metre: Int, was: Surface, now: Surface, vehicle: Vehicle {
    if is_meant(span, road, report.extent)
        and span.covers(metre)
        and before.has(road, metre, was)
        and after.has(road, metre, now) {
      allows(now.condition, vehicle)
        == (allows(report.condition, vehicle)
          and (not is_plain_damage(report) or allows(was.condition, vehicle)))
    }
  }
}

spec fn is_same_outside(before: State, after: State, road: Road, span: Span) -> Bool {
  every metre: Int, surface: Surface {
    if not span.covers(metre) {
      after.has(road, metre, surface) == before.has(road, metre, surface)
    }
  }
}

// ## Work

// No metre's work goes down, and it only goes up where the condition changes.
spec fn is_work_kept(before: State, after: State, road: Road) -> Bool {
  every metre: Int, was: Surface, now: Surface {
    if before.has(road, metre, was) and after.has(road, metre, now) {
      now.effort >= was.effort and (now == was or now.condition != was.condition)
    }
  }
}

// A metre's work goes down only if the report lies wholly within that metre's stretch.
spec fn is_work_lowered_only_from_within(
  before: State,
  after: State,
  road: Road,
  extent: Extent,
) -> Bool {
  every span: Span, metre: Int, other: Int, was: Surface, now: Surface {
    if is_meant(span, road, extent)
        and before.has(road, metre, was)
        and after.has(road, metre, now)
        and now.effort < was.effort
        and span.covers(other) {
      before.has(road, other, was)
    }
  }
}

// Each metre has at least its share of any `days`, unless it's a closure that's kept.
spec fn has_share_of_days(before: State, after: State, road: Road, report: Report) -> Bool {
  every span: Span, metre: Int, was: Surface, now: Surface {
    if report.estimate is some(days)
        and is_meant(span, road, report.extent)
        and span.covers(metre)
        and before.has(road, metre, was)
        and after.has(road, metre, now)
        and (report.is_set or report.condition is :closed or was.condition is not :closed) {
      now.effort >= work.effort_for(days, span.length())
    }
  }
}

// ## Jobs

// A metre leaves its job if it's reported open. Any other report leaves every booking as it was.
spec fn has_freed_opened_metres(before: State, after: State, road: Road, report: Report) -> Bool {
  every span: Span, name: Name, metre: Int, job: Job {
    if is_meant(span, road, report.extent) {
      after.is_booked(name, metre, job)
        == (before.is_booked(name, metre, job)
          and not (report.condition is :open and name == road.name and span.covers(metre)))
    }
  }
}

// ## Room

// A report adds at most three stretches, and one that opens the middle of a booking adds a `fix`.
spec fn has_room_for(report: Report, state: State) -> Bool {
  state.stretch_count() + 3 <= promised_stretches
    and (report.condition is not :open or state.fix_count() < promised_fixes)
}

// ## Undo

// A report that changed the road counts as saved, and can be undone exactly if it opened a stretch.
spec fn is_saved_as(
  saved: SavedReport?,
  before: State,
  after: State,
  road: Road,
  report: Report,
) -> Bool {
  if saved is some(kind) {
    (kind is :opening(_)) == (report.condition is :open)
  } else {
    every metre: Int, surface: Surface {
      after.has(road, metre, surface) == before.has(road, metre, surface)
    }
  }
}

// What's kept for `undo` is the road as it was, and there's room to put that back.
spec fn can_take_back(
  opening: Opening,
  before: State,
  after: State,
  road: Road,
  extent: Extent,
) -> Bool {
  opening.road == road.name
    and is_meant(opening.span, road, extent)
    and after.has_only_opened(road, opening.span, opening.before)
    and after.stretches_off(road) + opening.before.stretches.size == before.stretch_count()
    and every metre: Int, surface: Surface {
      stretches.has(opening.before.stretches, metre, surface) == before.has(road, metre, surface)
    }
}

// A metre of the stretch stops the vehicles that it did before the report or before the `undo`, and
// has the greater of the two amounts of work. If only the two together close it, that's at least a
// closure's usual work.
spec fn has_damage_back(before: State, after: State, road: Road, opening: Opening) -> Bool {
  every metre: Int, earlier: Surface, was: Surface, now: Surface {
    if opening.span.covers(metre)
        and stretches.has(opening.before.stretches, metre, earlier)
        and before.has(road, metre, was)
        and after.has(road, metre, now) {
      is_new_closure = now.condition != earlier.condition and now.condition != was.condition
      least = if is_new_closure { usual_closure_effort } else { 0 }
      now.effort == max(max(earlier.effort, was.effort), least) and every vehicle: Vehicle {
        allows(now.condition, vehicle)
          == (allows(earlier.condition, vehicle) and allows(was.condition, vehicle))
      }
    }
  }
}
