// Carries out requests and returns their replies. Nothing here waits.
import ./conditions { allows, Condition, Vehicle }
import ./protocol { Report }
import ./refusal { Refusal }
import ./replies
import ./roads { Road }
import ./shire { Shire }
import ./state { State }
import ./stretches { Span, Stretch }

pub fn report(edit state: State, map: Shire, road: Road, report: Report) -> Text fails Refusal {
  span = match report.extent {
    :whole_road => Span { from: 0, to: road.length() }
    :measured(measurement) => road.locate(measurement)
  }

  surface = conditions.reported_surface(report.condition, report.estimate, span.length())
  stretch = Stretch { span, surface }
  (survey_before, access_before) = (state.survey(road), access(state, map))
  state.record(road, stretch)
  survey = state.survey(road)
  replies.readback(road, stretch, survey_before, survey)
    + replies.access_changes(map, access_before, access(state, map))
    + if survey == survey_before {
      "OK no change to {road.name}"
    } else {
      "OK saved for {road.name}"
    }
}

pub fn list_access(state: State, map: Shire) -> Text {
  replies.access_list(map, access(state, map))
}

fn access(state: State, map: Shire) -> List<Condition> {
  claim result.size == map.properties.size
  claim every i, property in map.properties {
    every vehicle: Vehicle {
      allows(result[i], vehicle) == map.is_connected(state.surveys(map), vehicle, property.name)
    }
  }

  map.access_by_road(state.surveys(map))
}
