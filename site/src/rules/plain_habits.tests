// A slow, plain description of each habit, to compare the code with.
import ./grading { sell }
import ./habits { Habit }
import ./prices { PriceList }
import ./samples { with_rot }
import ./stem { Disc, Mark, Stem }

// Says of a single cut whether it follows a habit. To see what a defect costs, it sells the same
// log from a stem that hasn't got it.
pub fn follows(habit: Habit, stem: Stem, list: PriceList, from: Mark, to: Mark) -> Bool {
  price = price_between(stem, list, from, to)
  var shorter = List<Int>(), longer = List<Int>()
  for other in from + 1..=stem.last_mark() {
    paid = price_between(stem, list, from, other)
    if paid > 0 and other < to { shorter.push(paid) }
    if paid > 0 and other > to { longer.push(paid) }
  }

  match habit {
    :longest => price > 0 and longer.is_empty() and not shorter.is_empty()
    :shortest => price > 0 and shorter.is_empty() and not longer.is_empty()
    :top_price =>
      (shorter + longer).all(it => it <= price) and (shorter + longer).any(it => it < price)
    :past_bends => {
      straight = Stem { ..stem, discs: stem.discs.map(disc => Disc { ..disc, offset: 0 }) }
      price_between(straight, list, from, to) > price
    }
    :keeps_rot => price_between(with_rot(stem, from, to, 0), list, from, to) > price
    :dumps_rot => price == 0 and waste_dumps_rot(stem, list, from, to)
    :drops_class => drops_a_class(stem, list, from, to)
  }
}

fn drops_a_class(stem: Stem, list: PriceList, from: Mark, to: Mark) -> Bool {
  sale = sell(stem, list, from, to) else return false
  for end in from + 1..to {
    if sell(stem, list, from, end)?.grade != sale.grade { continue }
    thin_end = min(stem.discs[from].diameter, stem.discs[end].diameter)
    if list.price(sale.grade, to - from, thin_end) > sale.price { return true }
  }

  false
}

pub fn waste_dumps_rot(stem: Stem, list: PriceList, from: Mark, to: Mark) -> Bool {
  discs = stem.discs[from..=to]
  shortest = list.offers[0].length
  holds_a_sound_log = any start in 0..max(0, discs.size - shortest) {
    discs[start..=start + shortest].all(disc => disc.rot == 0)
  }

  discs.any(disc => disc.rot > 0) and stem.discs[to].rot == 0 and not holds_a_sound_log
}

fn price_between(stem: Stem, list: PriceList, from: Mark, to: Mark) -> Int {
  sell(stem, list, from, to)?.price else 0
}
