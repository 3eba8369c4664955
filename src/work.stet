// Amounts of grader work. A stretch keeps its work per metre, so splitting and joining it never
// adds or loses any.
import ./units { Metres }

const units_per_day = 1_000_000_000
const units_per_hundredth = units_per_day / 100

// The work that one metre needs, in billionths of a day.
pub type Effort = Int where 0 <= it <= 365 * units_per_day

// A total, in the same unit.
pub type Work = i128

pub type Days = Decimal(2)
pub type Estimate = Days where 0.01 <= it <= 365

// Spreads an operator's estimate evenly over the stretch that it's for.
pub fn effort_for(estimate: Estimate, length: Metres) -> Effort {
  require length > 0

  // The stretch is read back with the estimate that was given, however long or short it is.
  claim result > 0 and days(i128(result) * length) == estimate

  (estimate.units * units_per_hundredth).ceil_div(length)
}

pub fn effort_at_pace(metres_per_day: Int) -> Effort { units_per_day / metres_per_day }

// Rounds to the nearest hundredth of a day, but no work counts as less than one hundredth.
pub fn days(work: Work) -> Days {
  Days.units(max(1, Int((work + units_per_hundredth / 2) / units_per_hundredth)))
}

expect days(1) == 0.01 and days(14_999_999) == 0.01 and days(15_000_000) == 0.02
