test "a log is in the last class that begins at or below its thin end" {
  expect [170, 199, 200, 239, 240, 319, 320, 999].map(it => sawmill.price(:sawlog, 43, it))
    == [64, 64, 84, 84, 106, 106, 74, 74]
}

test "a class is unused once the minimum has reached the next" {
  (least, used) = each(
    (199, [true, true, true, true]),
    (200, [false, true, true, true]),
    (240, [false, false, true, true]),
    (999, [false, false, false, true]),
  )
  list = sawmill.with_limits(:sawlog, Limits { ..sawmill.limits_of(:sawlog), min_thin_end: least })
  expect list.classes(:sawlog).map(class => list.is_used(:sawlog, class)) == used
}
