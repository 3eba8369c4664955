// Harms that must never happen, from the rules in NOTES.md. They follow from what `report` and
// `undo` claim, so no other proof rests on them. They're worded apart from those claims, so that a
// mistake in one of those would show here.
//
// Nothing calls these. They're functions because a claim can't make calls that edit the state.
part of desk

// Rule 7, for a report.
pub fn report_sends_no_truck_through(edit state: State, map: Shire, road: Road, sent: Report)
    fails Refusal {
  // No truck is sent over a metre that stopped it, unless the operator said by `open`, `repaired`
  // or `set` that it could pass there.
  claim every metre: Int, was: Surface, now: Surface, vehicle: Vehicle {
    if (old state).has(road, metre, was)
        and not allows(was.condition, vehicle)
        and state.has(road, metre, now)
        and allows(now.condition, vehicle) {
      (sent.is_set or sent.condition is :open)
        and allows(sent.condition, vehicle)
        and any span: Span { is_meant(span, road, sent.extent) and span.covers(metre) }
    }
  } by {
    one_surface_at_most(old state, road)
  }

  _ = report(edit state, map, road, sent)
}

// Rule 7, for `undo`.
pub fn undo_sends_no_truck_through(edit state: State, map: Shire, opening: Opening) fails Refusal {
  // No truck is sent over a metre that stopped it, whatever has been reported in the meantime.
  claim every metre: Int, was: Surface, now: Surface, vehicle: Vehicle {
    if map.road(opening.road) is some(road)
        and (old state).has(road, metre, was)
        and not allows(was.condition, vehicle)
        and state.has(road, metre, now) {
      not allows(now.condition, vehicle)
    }
  } by {
    if map.road(opening.road) is some(named) { one_surface_at_most(old state, named) }
  }

  _ = undo(edit state, map, opening)
}

// Rule 8, for `undo`.
pub fn undo_loses_no_estimate(edit state: State, map: Shire, opening: Opening) fails Refusal {
  // No estimate is lost. A metre has at least the work that it had a moment ago and, if it's in the
  // stretch, the work that it had before the report.
  claim every metre: Int, was: Surface, now: Surface {
    if succeeds and map.road(opening.road) is some(road) and state.has(road, metre, now) {
      is_earlier =
        opening.span.covers(metre) and stretches.has(opening.before.stretches, metre, was)
      if is_earlier or (old state).has(road, metre, was) { now.effort >= was.effort }
    }
  } by {
    if map.road(opening.road) is some(named) { one_surface_at_most(old state, named) }
  }

  _ = undo(edit state, map, opening)
}

// Rule 9.
pub fn undoes_at_once(edit state: State, map: Shire, road: Road, sent: Report) -> ProofOnly<Bool> {
  proved require map.road(road.name) == road and state.stretch_count() <= promised_stretches

  // If an `open` or `repaired` report was saved, its `undo` isn't refused, and leaves every metre
  // of every road with the condition and the work that it had.
  claim result

  spec before = state
  receipt = report(edit state, map, road, sent) catch _ { return proof_only(true) }
  some(:opening(opening)) =
    receipt.saved else return proof_only(sent.condition is not :open or receipt.saved is none)
  _ = undo(edit state, map, opening) catch _ { return proof_only(false) }
  proof_only(
    state.differs_only_on(before, road) and every metre: Int,
    surface: Surface {
      state.has(road, metre, surface) == before.has(road, metre, surface)
    },
  )
}
