import ../rules/division { piece_between }
import ../rules/prices { Limits, sawmill, standard }
import ../rules/samples { cone, with_kink, with_rot }
import ../rules/stem { Mark, Stem }

fn reason(stem: Stem, length: Mark, list: PriceList = standard) -> Text {
  shortfall(piece_between(stem, list, 0, length), list)
}

expect reason(cone(400, 60), 31) == ""
expect reason(cone(400, 60), 32) == "3.2 m isn't on the price list"
expect reason(cone(400, 60), 37) == "Not a veneer length"
expect reason(cone(200, 60), 37) == "Too thin for sawlog"
expect reason(with_kink(cone(300, 60), 18, 4), 37) == "Too bent for sawlog"
expect reason(with_rot(cone(300, 60), 0, 1, 60), 37) == "Too much rot for pulp"
expect reason(with_rot(cone(300, 60), 0, 1, 18), 55) == "Too much rot for sawlog"

test "a grade may be passed over only for its price" {
  var list = copy standard
  list.offers[1].prices[Int(Grade.pallet)] = 100
  expect reason(cone(300, 60), 37, list: list) == "Sawlog would pay less"
}

expect reason(cone(400, 60), 55, list: sawmill) == "No sawlog price at 345 mm"
expect reason(cone(200, 60), 55, list: sawmill) == "Too thin for sawlog"

fn note(thin_end: Int, length: Mark, list: PriceList = sawmill) -> Text {
  class_note(piece_between(cone(thin_end + length, 60), list, 0, length), list)
}

// The standard sawlog, pulp and waste have no classes to speak of.
expect [note(239, 55, list: standard), note(320, 55), note(239, 54)] == ["", "", ""]

expect note(170, 43) == "170 mm class, €64/m³ · 30 mm short of the 200 mm class"
expect note(319, 43) == "240 mm class, €106/m³"

// A thinner class pays more than this one, which is no class to fall short of.
expect note(320, 43) == "320 mm class, €74/m³"

test "a thicker class that pays the same, less or nothing is passed over" {
  list = sawmill.with_price(:sawlog, 55, each(68, 67, 0), class: 200)
  expect note(199, 55, list: list) == "170 mm class, €68/m³ · 41 mm short of the 240 mm class"
}

test "the first class is named by the grade's minimum" {
  list = sawmill.with_limits(:sawlog, Limits { ..sawmill.limits_of(:sawlog), min_thin_end: 150 })
  expect note(160, 55, list: list) == "150 mm class, €68/m³ · 40 mm short of the 200 mm class"
}
