// Stems that are simple enough to work out by hand, and lists to sell them by.
import ./cuts { Cuts }
import ./habits { Habit }
import ./prices { Grade, Offer, Price, PriceList, sawmill, standard }
import ./stem { Disc, Mark, Percent, Stem }

// A straight, sound stem that loses a millimeter of diameter at each mark.
pub fn cone(butt: Int, last_mark: Mark) -> Stem {
  Stem { discs: List.filled_by(last_mark + 1, mark => Disc { diameter: butt - mark }), tip_cm: 7 }
}

// Past `at`, the center moves `slope` millimeters further aside at each mark.
pub fn with_kink(take stem: Stem, at: Mark, slope: Int) -> Stem {
  for mark in at..stem.discs.size { stem.discs[mark].offset += (mark - at) * slope }
  stem
}

pub fn with_rot(take stem: Stem, from: Mark, to: Mark, rot: Percent) -> Stem {
  for mark in from..=to { stem.discs[mark].rot = rot }
  stem
}

pub fn cuts_at(marks: [Mark]) -> Cuts {
  var cuts = Cuts()
  for mark in marks { cuts.add(mark) }
  cuts
}

pub fn with_offer(list: PriceList, added: Offer) -> PriceList {
  var longer = list.with_length(added.length)
  if longer == list { return longer }
  for grade in Grade.all {
    for class in list.classes(grade) {
      longer = longer.with_price(grade, added.length, added.prices[Int(grade)], class: class)
    }
  }

  longer
}

// The standard list has no class to drop.
pub fn list_to_try(habit: Habit) -> PriceList {
  if habit == :drops_class { sawmill } else { standard }
}

// A class for tests to generate, at a diameter that stems have. Its prices repeat along the
// lengths.
pub type Diameter = Int where 100 <= it <= 360
pub data SampleClass { grade: Grade, from: Diameter, prices: [Price; 3] }

pub fn with_classes(take list: PriceList, classes: [SampleClass]) -> PriceList {
  for class in classes {
    _ = list.add_class(class.grade, class.from)
    for at, offer in copy list.offers {
      list = list.with_price(class.grade, offer.length, class.prices[at % 3], class: class.from)
    }
  }

  list
}

// What sawlog pays for a length, from its first class to its last.
pub fn sawlog_prices(list: PriceList, length: Int) -> List<Price> {
  list.classes(:sawlog).map(class => list.price(:sawlog, length, class))
}

// Every grade has 12 classes and 9 lengths, and every price has three digits.
pub fn largest_list() -> PriceList {
  var list = standard.with_length(20).with_length(25).with_length(61).with_length(80)
  for grade in Grade.all {
    for step in 1..12 {
      _ = list.add_class(grade, list.limits_of(grade).min_thin_end + 15 * step)
    }

    for class in list.classes(grade) {
      for offer in copy list.offers {
        price = 500 - 100 * Int(grade) + class + offer.length % 7
        list = list.with_price(grade, offer.length, price, class: class)
      }
    }
  }

  list
}
