import ./prices { Limits, sawmill }
import ./samples { sawlog_prices }

fn remove(edit list: PriceList, part: Part, pending: [Removal] = []) -> Removal {
  Removal(part, replace(edit list, part.taken_off(list)), pending)
}

test "a length that's put back is as it was" {
  var list = copy sawmill
  removal = remove(edit list, :length(each(sawmill.offers).length))
  expect removal.put_back(edit list) and list == sawmill
}

const parts: List<Part> = [
  :length(43), :length(55), :length(31), :class(:sawlog, 200), :class(:sawlog, 240),
  :class(:sawlog, 320),
]

type Choice = Int where 0 <= it < 6

test "whatever is removed and put back, in any order, no price is lost" (choices: [Choice; 16]) {
  var list = copy sawmill, pending = List<Removal>()
  for choice in choices {
    if pending.find_where(it => it.part == parts[choice]) is some(at) {
      expect pending.remove(at).put_back(edit list)
    } else {
      pending.push(remove(edit list, parts[choice], pending: pending))
    }
  }

  for removal in pending { expect removal.put_back(edit list) }
  expect list == sawmill
}

// Nine lengths and twelve classes of sawlog, where no two neighbors pay the same.
fn crowded_list() -> PriceList {
  var list = sawmill.with_length(25).with_length(61).with_length(67).with_length(73)
  for from in 400..408 { _ = list.add_class(:sawlog, from) }
  for row, class in list.classes(:sawlog) {
    for column, offer in copy list.offers {
      list = list.with_price(:sawlog, offer.length, 10 * row + column + 1, class: class)
    }
  }

  list
}

// The last two aren't on the crowded list, and fill it up again.
const crowded_parts: List<Part> = [
  :length(43), :length(49), :class(:sawlog, 200), :class(:sawlog, 240), :length(40),
  :class(:sawlog, 250),
]

test "a price is the same each time that it's on the list, however full that has been" (
  choices: [Choice; 30],
) {
  var list = crowded_list(), pending = List<Removal>(), seen = Map<(Int, Int), Int>()
  for choice in choices {
    for class in list.classes(:sawlog) {
      for offer in list.offers {
        price = list.price(:sawlog, offer.length, class)
        expect price == seen.get_or_insert((class, offer.length), price)
      }
    }

    part = crowded_parts[choice]
    if pending.find_where(it => it.part == part) is some(at) {
      if pending[at].put_back(edit list) { _ = pending.remove(at) }
    } else if part.is_on(list) {
      pending.push(remove(edit list, part, pending: pending))
    } else {
      match part {
        :length(length) => list = list.with_length(length)
        :class(grade, from) => _ = list.add_class(grade, from)
      }
    }
  }
}

test "a class that's put back prices a new length like its nearest, and ignores the minimum" {
  var list = copy sawmill
  removal = remove(edit list, :class(:sawlog, 240))
  list = list.with_length(44).with_limits(:sawlog, Limits { ..list.limits[1], min_thin_end: 400 })
  expect removal.put_back(edit list) and sawlog_prices(list, 44) == [64, 84, 106, 74]
}

test "a length that's put back prices a new class like the one that it split" {
  var list = copy sawmill
  removal = remove(edit list, :length(55))
  list = list.without_class(:sawlog, 240)
  for from in [185, 250] { expect list.add_class(:sawlog, from) is none }
  expect removal.put_back(edit list) and sawlog_prices(list, 55) == [68, 68, 88, 88, 0]
}
