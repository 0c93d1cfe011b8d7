import ./prices { sawmill, standard }
import ./samples { cone, with_kink, with_rot }

fn grade_of(stem: Stem, length: Mark) -> Grade? { sell(stem, standard, 0, length)?.grade }

// A 5 m log with a 200 mm thin end is paid as a cylinder of 225 mm, which holds 198.8 liters.
expect liters(200, 50) == 199

// This one's middle is taken to be 278.5 mm, which makes 262 liters at 84 euros.
expect sell(cone(300, 100), standard, 0, 43) == Sale { grade: :sawlog, price: 84, cents: 2200 }

test "a log that's exactly on a limit keeps its grade, and one that's just past it doesn't" {
  expect grade_of(cone(291, 60), 31) == Grade.veneer
  expect grade_of(cone(290, 60), 31) == Grade.pallet
  expect grade_of(with_rot(cone(250, 60), 5, 5, 20), 37) == Grade.pallet
  expect grade_of(with_rot(cone(250, 60), 5, 5, 21), 37) == Grade.pulp

  var bowed = cone(250, 60)
  bowed.discs[20].offset = 30
  expect grade_of(bowed, 37) == Grade.sawlog

  // Moving one end puts the bend less than half a millimeter over the limit.
  bowed.discs[0].offset = -1
  expect grade_of(bowed, 37) == Grade.pallet
}

test "a piece that no grade takes is waste" {
  expect grade_of(cone(300, 60), 44) is none
  expect grade_of(cone(90, 60), 31) is none
  expect grade_of(with_rot(cone(300, 60), 0, 3, 51), 31) is none
  expect grade_of(with_kink(cone(300, 60), 27, 10), 55) is none
}

test "a log sells as the grade that pays most, even if that's the humblest" {
  var list = copy standard
  list.offers[0].prices[Int(Grade.pulp)] = 200
  expect sell(cone(400, 60), list, 0, 31)?.grade == Grade.pulp
}

test "of two grades that pay the same, a log gets the one that's listed first" {
  list = standard.with_price(:pulp, 37, 78)
  expect sell(cone(400, 60), list, 0, 37)?.grade == Grade.sawlog
}

test "a log earns its own class's price, and a blank there sends it to another grade" {
  sales = [254, 255, 294, 295, 374, 375].map(butt => sell(cone(butt, 60), sawmill, 0, 55))
  expect sales.map(sale => sale?.price else 0) == [68, 88, 88, 102, 102, 34]
  expect sales[5]?.grade == Grade.pulp
}

test "a class that pays little loses its logs to a humbler grade" {
  list = sawmill.with_price(:sawlog, 43, 57, class: 320)
  expect sell(cone(363, 60), list, 0, 43)?.grade == Grade.pallet
  expect sell(cone(362, 60), list, 0, 43)?.grade == Grade.sawlog
}

test "a class below the grade's minimum buys nothing that's thinner than that" {
  list = sawmill.with_limits(:sawlog, Limits { ..sawmill.limits_of(:sawlog), min_thin_end: 210 })
  expect sell(cone(264, 60), list, 0, 55)?.grade == Grade.pulp
  expect sell(cone(265, 60), list, 0, 55)?.price == 88
}
