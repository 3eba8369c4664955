// Values that several modules' tests use.
import ./conditions { Condition }
import ./stretches { Span, Stretch }
import ./units { Metres }

pub fn stretch(from: Metres, to: Metres, condition: Condition) -> Stretch {
  span = Span { from, to }
  Stretch { span, surface: conditions.reported_surface(condition, none, span.length()) }
}
