import ./prices { standard }
import ./samples { cone, cuts_at }

test "an offcut and the top are waste, and only the logs earn anything" {
  division = divide(cone(300, 100), standard, cuts_at([43, 48, 79]))
  expect division.pieces.map(piece => piece.cents()) == [2200, 0, 734]
  expect (division.logs_cm(), division.waste_cm(), division.cents()) == (740, 267, 2934)
}

test "an uncut stem is all waste" {
  division = divide(cone(300, 55), standard, Cuts())
  expect (division.logs_cm(), division.waste_cm(), division.cents()) == (0, 557, 0)
}
