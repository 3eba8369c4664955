test "where either of two closures could go, the one with more work does" {
  // Two closed roads lead from town to one property.
  (first, second) = each((1, 50), (50, 1))
  outlook = Outlook {
    leg_work: [[first, first, first, 0], [second, second, second, 0]],
    access: [:open, :closed],
    is_stranded: [false, true],
  }

  var trimmer = Trimmer(Network(2, 0, [Link { a: 0, b: 1 }, Link { a: 0, b: 1 }]), outlook)
  expect trimmer.trim([:for_both, :for_both]).map(way => way is not :leave_alone)
    == [first == 1, second == 1]
}
