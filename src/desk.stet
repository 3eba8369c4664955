// Carries out requests and returns their replies. Nothing here waits.
import ./conditions
import ./protocol { Report }
import ./refusal { Refusal }
import ./replies
import ./roads { Road }
import ./state { State }
import ./stretches { Span, Stretch }

pub fn report(edit state: State, road: Road, report: Report) -> Text fails Refusal {
  span = match report.extent {
    :whole_road => Span { from: 0, to: road.length() }
    :measured(measurement) => road.locate(measurement)
  }

  surface = conditions.reported_surface(report.condition, report.estimate, span.length())
  stretch = Stretch { span, surface }
  before = state.survey(road)
  state.record(road, stretch)
  replies.readback(road, stretch, before, state.survey(road))
}
