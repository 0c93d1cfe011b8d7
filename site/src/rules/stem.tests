import ./samples { cone, with_kink, with_rot }

expect cone(300, 100).length_cm() == 1007
expect cone(300, 100).quality(10, 53) == Quality { thin_end: 247, bend: 0, rot: 0 }

test "a kink bends a log most when it's in the middle, and not at all when it's at an end" {
  stem = with_kink(cone(300, 100), 40, 6)
  expect stem.quality(20, 60).bend == 60
  expect stem.quality(35, 75).bend == 27  // 26.25, rounded up.
  expect stem.quality(0, 40).bend == 0
  expect stem.quality(40, 80).bend == 0
  expect with_kink(cone(300, 100), 40, -6).quality(20, 60).bend == 60
}

test "rot counts whether it shows at an end or is hidden inside" {
  stem = with_rot(cone(300, 100), 40, 45, 30)
  expect stem.quality(0, 39).rot == 0
  expect stem.quality(0, 40).rot == 30
  expect stem.quality(20, 60).rot == 30
  expect stem.quality(45, 80).rot == 30
  expect stem.quality(46, 80).rot == 0
}
