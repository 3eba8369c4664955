// What a piece of road is like, and how much work it needs.
import ./units { Metres }
import ./work { Effort, Estimate }

// A grader repairs `usual_pace` metres in a day, unless the operator gives an estimate.
pub table Condition | word: Str     | usual_pace: Int? {
  open              | "open"        | none
  light_only        | "light-only"  | 4_000
  hauler_only       | "hauler-only" | 2_000
  closed            | "closed"      | 1_000
}

// Damage always takes some work to repair, and an open road takes none.
pub data Surface { condition: Condition, effort: Effort }
  where (condition is :open) == (effort == 0)

pub const sound = Surface { condition: :open, effort: 0 }

pub fn reported_surface(condition: Condition, estimate: Estimate?, length: Metres) -> Surface {
  pace = condition.usual_pace else return sound
  effort = if estimate is some(days) {
    work.effort_for(days, length)
  } else {
    work.effort_at_pace(pace)
  }

  Surface { condition, effort }
}
