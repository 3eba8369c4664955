// Carries out requests and returns their replies. Nothing here waits.
import ./protocol { Report }
import ./refusal { Refusal }
import ./replies
import ./roads { Road }
import ./state { State }
import ./stretches { Span, Stretch }

pub fn report(edit state: State, road: Road, report: Report) -> Text fails Refusal {
  span = match report.extent {
    :whole_road => Span { from: 0, to: road.length() }
    :measured(measurement) => road.locate(measurement)
  }

  stretch = Stretch { span, condition: report.condition }
  before = state.survey(road)
  state.record(road, stretch)
  replies.readback(road, stretch, before, state.survey(road))
}
