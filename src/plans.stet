// A plan says what a repair does to each leg of the shire.
import ./conditions { stops_any, Condition, Vehicle }
import ./work { Work }

// Clearing a leg for some vehicles opens each stretch on it that stops one of them.
pub table Clearance | vehicles: Condition {
  for_both          | :open
  for_light         | :light_only
  for_hauler        | :hauler_only
  leave_alone       | :closed
}

// It has an item for each of the shire's legs.
pub type Plan = List<Clearance>

// The work that each Clearance of one leg takes, by its position.
pub type LegWork = [Work; 4]

pub table for_only(vehicle: Vehicle) -> Clearance {
  :light  => :for_light
  :hauler => :for_hauler
}

// Clears a leg for the vehicles that this condition lets through.
pub table for_all_of(vehicles: Condition) -> Clearance {
  :open        => :for_both
  :light_only  => :for_light
  :hauler_only => :for_hauler
  :closed      => :leave_alone
}

// Clears a leg for these vehicles as well.
pub fn Clearance.plus(self, others: Condition) -> Clearance {
  for_all_of(conditions.either(@vehicles, others))
}

// Whether it would open a stretch that's in this condition.
pub fn Clearance.opens(self, condition: Condition) -> Bool { stops_any(condition, @vehicles) }
