import ./prices { Limits, sawmill }

fn remove(edit list: PriceList, part: Part, pending: [Removal] = []) -> Removal {
  Removal(part, replace(edit list, part.taken_off(list)), pending)
}

fn sawlog_prices(list: PriceList, length: Int) -> List<Int> {
  list.classes(:sawlog).map(class => list.price(:sawlog, length, class))
}

const parts: List<Part> = [
  :length(43), :length(55), :length(31), :class(:sawlog, 200), :class(:sawlog, 240),
  :class(:sawlog, 320),
]

type Choice = Int where 0 <= it < 6

test "whatever is removed and put back, in any order, no price is lost" (choices: [Choice; 16]) {
  var list = copy sawmill, pending = List<Removal>()
  for choice in choices {
    if pending.find_where(it => it.part == parts[choice]) is some(at) {
      expect pending.remove(at).put_back(edit list)
    } else {
      pending.push(remove(edit list, parts[choice], pending: pending))
    }
  }

  for removal in pending { expect removal.put_back(edit list) }
  expect list == sawmill
}

test "a class that's put back prices a new length like its nearest, and ignores the minimum" {
  var list = copy sawmill
  removal = remove(edit list, :class(:sawlog, 240))
  list = list.with_length(44).with_limits(:sawlog, Limits { ..list.limits[1], min_thin_end: 400 })
  expect removal.put_back(edit list) and sawlog_prices(list, 44) == [64, 84, 106, 74]
}

test "a length that's put back prices a new class like the one that it split" {
  var list = copy sawmill
  removal = remove(edit list, :length(55))
  list = list.without_class(:sawlog, 240)
  for from in [185, 250] { expect list.add_class(:sawlog, from) is none }
  expect removal.put_back(edit list) and sawlog_prices(list, 55) == [68, 68, 88, 88, 0]
}
