import ./conditions { Condition }
import ./samples { set_to, stretch }

fn survey_after(reports: [Stretch]) -> Survey {
  var survey = Survey(100)
  for report in reports { survey.record(report.span, set_to(report.surface.condition)) }
  survey
}

fn after(reports: [Stretch]) -> List<Stretch> { survey_after(reports).stretches }

test "repairing the middle of a closure leaves both ends closed" {
  expect after([stretch(0, 100, :closed), stretch(40, 60, :open)])
    == [stretch(0, 40, :closed), stretch(40, 60, :open), stretch(60, 100, :closed)]
}

test "closures that overlap or touch are joined" {
  expect after([stretch(10, 30, :closed), stretch(20, 40, :closed), stretch(40, 50, :closed)])
    == [stretch(0, 10, :open), stretch(10, 50, :closed), stretch(50, 100, :open)]
}

test "a repair that stops a metre short leaves that metre closed" {
  expect after([stretch(10, 30, :closed), stretch(0, 29, :open)])
    == [stretch(0, 29, :open), stretch(29, 30, :closed), stretch(30, 100, :open)]
}

test "restoring a span joins its damage to what's beside it, and leaves the rest of the road" {
  var survey = survey_after([stretch(10, 20, :closed)])
  survey.restore(Span { from: 20, to: 30 }, survey_after([stretch(0, 100, :closed)]))
  expect survey == survey_after([stretch(10, 30, :closed)])
}

test "restoring a span doesn't let a vehicle through damage that was reported since" {
  (earlier, since, expected): (Condition, Condition, Condition) = each(
    (:open, :closed, :closed),
    (:open, :light_only, :light_only),
    (:light_only, :closed, :closed),
    (:light_only, :hauler_only, :closed),
    (:closed, :hauler_only, :closed),
  )
  var survey = survey_after([stretch(20, 30, since)])
  survey.restore(Span { from: 0, to: 100 }, survey_after([stretch(10, 40, earlier)]))
  expect survey == survey_after([stretch(10, 40, earlier), stretch(20, 30, expected)])
}

test "two surveys are compared piece by piece, cut wherever either is and at the span's ends" {
  was = survey_after([stretch(10, 30, :closed)])
  now = survey_after([stretch(20, 30, :light_only)])
  expect side_by_side(was, now, Span { from: 15, to: 40 }) == [
    (stretch(15, 20, :closed), stretch(15, 20, :open)),
    (stretch(20, 30, :closed), stretch(20, 30, :light_only)),
    (stretch(30, 40, :open), stretch(30, 40, :open)),
  ]
}

// The road is short, so that reports often overlap.
type ShortDistance = Int where 0 <= it <= 12

test "a survey agrees with a list of every metre's condition" (
  reports: List<(ShortDistance, ShortDistance, Condition)>,
) {
  var survey = Survey(12), metres = List.filled(12, Condition.open)
  for (a, b, condition) in reports {
    if a == b { continue }
    survey.record(Span { from: min(a, b), to: max(a, b) }, set_to(condition))
    for metre in min(a, b)..max(a, b) { metres[metre] = condition }

    runs = survey.stretches.map(
      each => List.filled(each.span.to - each.span.from, each.surface.condition)
    )
    expect runs == metres.chunks_by(each => each).map(run => copy run)
  }
}
