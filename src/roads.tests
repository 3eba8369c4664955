const river = Road {
  name: "river",
  marks: [
    Mark { name: "mulga", kind: :town, at: 0 },
    Mark { name: "sandy", kind: :creek, at: 30 },
    Mark { name: "bindara", kind: :property, at: 30 },
    Mark { name: "four-ways", kind: :place, at: 80 },
  ],
}

fn locate(first: Reading, second: Reading, from: Name, toward: Name? = none) -> Span {
  river.locate(Measurement { first, second, from, toward })
}

test "a stretch is the same from either end, and from a creek in either direction" {
  span = Span { from: 32, to: 35 }
  expect locate(32, 35, "mulga") == span
  expect locate(35, 32, "mulga", "sandy") == span
  expect locate(45, 48, "four-ways") == span
  expect locate(2, 5, "sandy", "four-ways") == span
  expect locate(-5, -2, "sandy", "mulga") == span
}

test "a stretch may cross the creek that it's measured from, and reach either end" {
  expect locate(-1, 2, "sandy", "mulga") == Span { from: 28, to: 31 }
  expect locate(-30, 50, "sandy", "four-ways") == Span { from: 0, to: 80 }
}

test "a measurement that doesn't name one stretch of the road is refused" {
  expect locate(1, 2, "sandy") fails :which_way("sandy")
  expect locate(1, 2, "sandy", each("sandy", "bindara")) fails :which_way("sandy")
  expect locate(1, 2, "gidgee") fails :unknown_mark("gidgee")
  expect locate(1, 2, "sandy", "gidgee") fails :unknown_mark("gidgee")
  expect locate(5, 5, "mulga") fails :no_length
  expect locate(79, 81, each("mulga", "four-ways")) fails :off_road
  expect locate(-1, 5, each("mulga", "four-ways")) fails :off_road
  expect locate(0, 31, "sandy", "mulga") fails :off_road
}
