// Each leg is given as its two places and its work. Only town, which is place 0, is reached. This
// returns the legs that each choice repairs.
fn weighed(legs: [(Size, Size, Work)], stranded: [Size]) -> List<List<Size>> {
  network = Network(6, 0, legs.map(((a, b, _)) => Link { a, b }))
  outlook = Outlook {
    leg_work: legs.map(((_, _, work)) => [work, work, work, 0]),
    access: List.filled_by(6, place => if place == 0 { Condition.open } else { Condition.closed }),
    is_stranded: List.filled_by(6, place => stranded.has(place)),
  }

  search = Search { network, outlook, vehicle: :light }
  search.districts().flat_map(district => search.plans_for(district)).map(plan => {
    List
      .filled_by(legs.size, leg => Size(leg))
      .filter(leg => outlook.leg_work[leg][Int(plan[leg])] > 0)
  })
}

// The best repair that starts with leg 0.
fn best(legs: [(Size, Size, Work)], stranded: [Size]) -> List<Size>? {
  weighed(legs, stranded).first_where(choice => choice[0] == 0)
}

test "closures in a row are repaired together, as far as it pays" {
  legs: List<(Size, Size, Work)> = [(0, 1, 4), (1, 2, 0), (2, 3, 4), (3, 4, 9)]
  expect best(legs, [3, 4]) == [0, 2]
  expect best(legs, [2, 4]) == [0]
  expect best(legs, [4]) == [0, 2, 3]
  expect best(legs, []) is none
}

test "a long closure takes in the small washouts on each side road behind it" {
  expect best([(0, 1, 100), (1, 2, 1), (1, 3, 2), (1, 4, 60), (1, 5, 1)], [2, 3, 4]) == [0, 1, 2]
}

test "going further at the same rate reconnects more, so it's preferred" {
  expect best([(0, 1, 5), (1, 2, 5)], [1, 2]) == [0, 1]
}

test "a gate just beyond another is included, even if it's nearer to the closure's other end" {
  expect best([(0, 1, 99), (1, 2, 2), (2, 0, 99)], [1, 2]) == [0, 1]
}

test "the cheaper way round a loop is taken" {
  expect best([(0, 1, 1), (1, 3, 9), (1, 2, 4), (3, 2, 4)], [3]) == [0, 2, 3]
}

test "of two equal ways into the same open stretch, only one is repaired" {
  expect best([(0, 1, 9), (1, 2, 1), (1, 3, 1), (2, 3, 0)], [2, 3]) == [0, 1]
}

test "another choice reaches every property whatever it takes, and skips the dead ends" {
  expect weighed([(0, 1, 1), (1, 2, 900), (1, 3, 1), (2, 4, 5)], [1, 2]) == [[0], [0, 1]]
}

test "two side roads share one way in, even if each has a shorter route of its own" {
  legs: List<(Size, Size, Work)> = [(0, 1, 10), (0, 2, 10), (1, 2, 1), (1, 3, 5), (2, 4, 5)]
  expect weighed(legs, [3, 4]).last() == [0, 2, 3, 4]
}

test "the best rate may take a shared route, and leave out a far property" {
  legs: List<(Size, Size, Work)> = [(0, 1, 5), (1, 2, 40), (1, 3, 41), (2, 3, 2), (1, 4, 900)]
  expect weighed(legs, [2, 3, 4]).has([0, 1, 3])
}
