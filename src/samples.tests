// Values that several modules' tests use.
import ./conditions { Condition, Update }
import ./stretches { Span, Stretch }
import ./units { Metres }

pub fn stretch(from: Metres, to: Metres, condition: Condition) -> Stretch {
  span = Span { from, to }
  Stretch { span, surface: conditions.reported_surface(condition, none, span.length()) }
}

// What `set` does to each metre, if it gives no days.
pub fn set_to(condition: Condition) -> Update {
  Update { kind: :replacement, reported: conditions.reported_surface(condition, none, 1) }
}
