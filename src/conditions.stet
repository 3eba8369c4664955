// What a piece of road is like, and how much work it needs.
import ./units { Metres }
import ./work { Effort, Estimate }

pub type Vehicle = light | hauler

pub fn Vehicle.other(self) -> Vehicle {
  if self is :light { :hauler } else { :light }
}

// A grader repairs `usual_pace` metres in a day, unless the operator gives an estimate.
pub table Condition | word: Str     | usual_pace: Int? {
  open              | "open"        | none
  light_only        | "light-only"  | 4_000
  hauler_only       | "hauler-only" | 2_000
  closed            | "closed"      | 1_000
}

// A light truck can cross ground that's too soft for a cattle hauler, and a hauler can ford water
// that's too deep for a light truck.
pub table allows(condition: Condition, vehicle: Vehicle) -> Bool {
  :open        | _       => true
  :light_only  | :light  => true
  :hauler_only | :hauler => true
  _            | _       => false
}

pub table passable_by(light: Bool, hauler: Bool) -> Condition {
  true  | true  => :open
  true  | false => :light_only
  false | true  => :hauler_only
  false | false => :closed
}

pub table open_only_to(vehicle: Vehicle) -> Condition {
  :light  => :light_only
  :hauler => :hauler_only
}

// The vehicles that at least one of the two lets through.
pub fn either(a: Condition, b: Condition) -> Condition {
  passable_by(allows(a, :light) or allows(b, :light), allows(a, :hauler) or allows(b, :hauler))
}

// The vehicles that both of the two let through.
pub fn both(a: Condition, b: Condition) -> Condition {
  passable_by(allows(a, :light) and allows(b, :light), allows(a, :hauler) and allows(b, :hauler))
}

// Whether it stops a vehicle that `wanted` would let through.
pub fn stops_any(condition: Condition, wanted: Condition) -> Bool {
  either(condition, wanted) != condition
}

// Damage always takes some work to repair, and an open road takes none.
pub data Surface { condition: Condition, effort: Effort }
  where (condition is :open) == (effort == 0)

pub const sound = Surface { condition: :open, effort: 0 }

pub fn reported_surface(condition: Condition, estimate: Estimate?, length: Metres) -> Surface {
  pace = condition.usual_pace else return sound
  effort = if estimate is some(days) {
    work.effort_for(days, length)
  } else {
    work.effort_at_pace(pace)
  }

  Surface { condition, effort }
}

// The damage of both surfaces, which stops each vehicle that either does and loses neither's work.
// Where light-only meets hauler-only, the new closure takes at least a closure's usual pace.
pub fn combined(a: Surface, b: Surface) -> Surface {
  (condition, effort) = (both(a.condition, b.condition), max(a.effort, b.effort))
  if condition == a.condition or condition == b.condition { return Surface { condition, effort } }

  pace = condition.usual_pace else panic("added damage doesn't open a road")
  Surface { condition, effort: max(effort, work.effort_at_pace(pace)) }
}

// `open`, `repaired` and `set` replace what's on record, and any other report adds to it.
pub type UpdateKind =
  | replacement
  | without_days
  | days_over_several_stretches
  | days_within_one_stretch

// What a report does to each metre that it covers.
pub data Update { kind: UpdateKind, reported: Surface }
  where kind is :replacement or reported.condition is not :open

pub fn Update.opens(self) -> Bool { @reported.condition is :open }

// `undo` always leaves a metre with the two surfaces combined. A report does too, unless it says
// nothing new of that metre, or its estimate takes the place of the old one.
pub fn Update.applied_to(self, was: Surface) -> Surface {
  total = combined(was, @reported)
  is_as_reported = total.condition == @reported.condition
  match @kind {
    :replacement => @reported
    // An estimate for part or all of one stretch corrects that stretch's, but a wider one may know
    // nothing of a washout inside it.
    :days_within_one_stretch if is_as_reported => @reported
    :days_over_several_stretches if is_as_reported => total
    else => if total.condition == was.condition { was } else { total }
  }
}
