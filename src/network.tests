// Town is place 0. Legs 0 and 1 lead through place 1 to place 2, and leg 2 goes straight there.
fn access_in_triangle(legs: [Condition]) -> List<Condition> {
  Network(3, 0, [Link { a: 0, b: 1 }, Link { a: 1, b: 2 }, Link { a: 2, b: 0 }]).access(legs)
}

test "nobody changes vehicles partway" {
  expect access_in_triangle([:light_only, :hauler_only, :closed]) == [:open, :light_only, :closed]
}

test "each class may take its own way round" {
  expect access_in_triangle([:light_only, :open, :hauler_only]) == [:open, :open, :open]
  expect access_in_triangle([:closed, :open, :hauler_only]) == [:open, :hauler_only, :hauler_only]
}
