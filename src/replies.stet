// The wording of replies. Each has any number of lines of detail, and then one that begins with OK.
import ./roads { Road }
import ./stretches { Span, Survey }
import ./units { km }

pub fn road_conditions(road: Road, survey: Survey) -> Text {
  var reply = ""
  for stretch in survey.stretches {
    reply.add("{from_both_ends(road, stretch.span)}: {stretch.condition.word}\n")
  }

  reply + "OK {outline(road)}"
}

fn outline(road: Road) -> Text {
  "{road.name}, {km(road.length())} km from {road.start().name} to {road.end().name}"
}

// The operator may be at either end, so each stretch is read back from both.
fn from_both_ends(road: Road, span: Span) -> Text {
  from_start = "{km(span.from)} to {km(span.to)} from {road.start().name}"
  from_end =
    "{km(road.length() - span.to)} to {km(road.length() - span.from)} from {road.end().name}"
  "{from_start} ({from_end})"
}
