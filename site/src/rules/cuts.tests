import ./samples { cone, cuts_at }

expect cuts_at([80, 0, 31, 80, 55]).marks == [31, 55, 80]

test "a cut slides up to its neighbors and the stem's ends, and no further" {
  stem = cone(300, 100)
  var cuts = cuts_at([30, 60, 90])
  cuts.slide(1, 45, stem)
  expect cuts.marks == [30, 45, 90]
  cuts.slide(1, 95, stem)
  cuts.slide(0, -4, stem)
  cuts.slide(2, 500, stem)
  expect cuts.marks == [1, 89, 100]
  cuts.remove(1)
  expect cuts.marks == [1, 100]
}
