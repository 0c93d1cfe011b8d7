import ./prices { Offer, Price, standard }
import ./samples { SampleClass, cone, with_classes, with_kink, with_rot }
import ./stem { Percent }

type Place = Int where 0 <= it <= 60
type Slope = Int where -9 <= it <= 9
type Butt = Int where 100 <= it <= 400

// Tries every way to lay logs along the stem, and remembers nothing.
fn most_by_trial(stem: Stem, list: PriceList, from: Mark) -> Int {
  var most = 0
  for start in from..stem.last_mark() {
    for offer in list.offers {
      end = start + offer.length
      if end > stem.last_mark() { continue }
      most = max(most, worth(stem, list, start, end) + most_by_trial(stem, list, end))
    }
  }

  most
}

test "the best value is what trying everything finds" (
  butt: Butt,
  kink: Place,
  slope: Slope,
  patch: Place,
  rot: Percent,
  short_prices: [Price; 4],
  classes: List<SampleClass>,
) {
  stem = with_rot(with_kink(cone(butt, 70), kink, slope), patch, patch + 4, rot)
  offers = [Offer { length: 22, prices: short_prices }] + standard.offers
  list = with_classes(PriceList { ..standard, offers }, classes)
  solution = solve(stem, list)
  expect solution.best_cents() == most_by_trial(stem, list, 0)
  expect divide(stem, list, solution.best_cuts()).cents() == solution.best_cents()
}

test "a rotten butt is trimmed off in one piece" {
  stem = with_rot(cone(250, 60), 0, 4, 60)
  expect solve(stem, standard).best_cuts().marks == [5, 60]
}

test "the best cut is at the kink" {
  expect solve(with_kink(cone(280, 86), 43, 9), standard).best_cuts().marks == [43, 86]
}

test "a stem that nobody would buy is left whole" {
  solution = solve(cone(300, 100), PriceList { ..standard, offers: [] })
  expect solution.best_cents() == 0 and solution.best_cuts().marks.is_empty()
}
