fn ranked(candidates: [(List<Size>, Days)]) -> List<(List<Size>, Days)> {
  var best = Ranking()
  for (properties, days) in candidates { best.offer(Candidate { plan: [], days, properties }) }

  best.listed.map(candidate => (candidate.properties, candidate.days))
}

test "the rate comes first, and then the number of properties" {
  expect ranked([([1, 2, 3], 4), ([4], 1), ([5, 6], 2), ([7], 0.5)])
    == [([7], 0.5), ([5, 6], 2), ([4], 1), ([1, 2, 3], 4)]
}

test "only the quickest way to reconnect the same properties is listed" {
  expect ranked([([1], 3), ([1], 2), ([1], 4), ([1], 2)]) == [([1], 2)]
}

test "only the best ten are kept" {
  best = ranked(List.filled_by(30, i => ([i], Days.units(30 - i))))
  expect best.map(candidate => candidate.1.units) == [1, 2, 3, 4, 5, 6, 7, 8, 9, 10]
}
