import ../rules/division { piece_between }
import ../rules/prices { sawmill, standard }
import ../rules/samples { cone, with_kink, with_rot }
import ../rules/stem { Mark, Stem }

fn reason(stem: Stem, length: Mark, list: PriceList = standard) -> Text {
  shortfall(piece_between(stem, list, 0, length), list)
}

expect reason(cone(400, 60), 31) == ""
expect reason(cone(400, 60), 32) == "3.2 m isn't on the price list"
expect reason(cone(400, 60), 37) == "Not a veneer length"
expect reason(cone(200, 60), 37) == "Too thin for sawlog"
expect reason(with_kink(cone(300, 60), 18, 4), 37) == "Too bent for sawlog"
expect reason(with_rot(cone(300, 60), 0, 1, 60), 37) == "Too much rot for pulp"
expect reason(with_rot(cone(300, 60), 0, 1, 18), 55) == "Too much rot for sawlog"

test "a grade may be passed over only for its price" {
  var list = copy standard
  list.offers[1].prices[Int(Grade.pallet)] = 100
  expect reason(cone(300, 60), 37, list: list) == "Sawlog would pay less"
}

expect reason(cone(400, 60), 55, list: sawmill) == "Not a sawlog length in the 320 mm class"
expect reason(cone(200, 60), 55, list: sawmill) == "Too thin for sawlog"
