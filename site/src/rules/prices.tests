import ./samples { sawlog_prices, with_offer }

fn lengths(list: PriceList) -> List<Int> { list.offers.map(offer => offer.length) }

test "a new length copies the nearest one's prices, or the shorter one's if two are as near" {
  expect standard.with_length(48).offers[3] == Offer { length: 48, prices: [140, 88, 0, 34] }
  expect standard.with_length(34).offers[1] == Offer { length: 34, prices: [135, 0, 54, 34] }
  expect PriceList { ..standard, offers: [] }.with_length(40).offers
    == [Offer { length: 40, prices: [0, 0, 0, 0] }]
}

test "a length that's listed already, or a tenth one, changes nothing" {
  expect with_offer(standard, Offer { length: 43, prices: [1, 2, 3, 4] }) == standard
  full = standard.with_length(80).with_length(20).with_length(44).with_length(60)
  expect lengths(full) == [20, 31, 37, 43, 44, 49, 55, 60, 80]
  expect full.with_length(70) == full
}

test "a log is in the last class that begins at or below its thin end" {
  expect [170, 199, 200, 239, 240, 319, 320, 999].map(it => sawmill.price(:sawlog, 43, it))
    == [64, 64, 84, 84, 106, 106, 74, 74]
}

test "a new length copies the nearest one in every class" {
  expect sawlog_prices(sawmill.with_length(44), 44) == [64, 84, 106, 74]
}

test "a class is unused once the minimum has reached the next" {
  (least, used) = each(
    (199, [true, true, true, true]),
    (200, [false, true, true, true]),
    (240, [false, false, true, true]),
    (999, [false, false, false, true]),
  )
  list = sawmill.with_limits(:sawlog, Limits { ..sawmill.limits_of(:sawlog), min_thin_end: least })
  expect list.classes(:sawlog).map(class => list.is_used(:sawlog, class)) == used
}

test "a price for a class that has gone changes no other" {
  expect sawmill.with_price(:sawlog, 43, 1, class: 250) == sawmill
}

test "a new class starts with the prices of the one that it splits" {
  var list = copy sawmill
  for from in [185, 999, 241] { expect list.add_class(:sawlog, from) is none }
  expect list.classes(:sawlog) == [first_class, 185, 200, 240, 241, 320, 999]
  expect sawlog_prices(list, 55) == [68, 68, 88, 102, 102, 0, 0]
}

test "a class is refused if it's there, isn't above the minimum, or would be the thirteenth" {
  var list = copy sawmill
  expect list.add_class(:sawlog, 200) == ClassRefusal.already_there
  expect list.add_class(:sawlog, each(1, 170)) == ClassRefusal.not_above_minimum
  expect list == sawmill
  for from in 171..=178 { expect list.add_class(:sawlog, from) is none }
  expect list.add_class(:sawlog, 179) == ClassRefusal.full and list.classes(:sawlog).size == 12
  expect list.add_class(:pulp, 179) is none
}

// A slow, plain model of a price list, with a figure for each grade, class and length.
type Sheet {
  least: List<Int> = [260, 170, 120, 60],
  classes: List<(Grade, Int)> = [(:veneer, 0), (:sawlog, 0), (:pallet, 0), (:pulp, 0)],
  lengths: List<Int> = [],
  cells: Map<(Grade, Int, Int), Int> = Map(),
}

fn Sheet.price(self, grade: Grade, length: Int, thin_end: Int) -> Int {
  class = @classes.filter(it => it.0 == grade and it.1 <= thin_end).map(it => it.1).max() else 0
  @cells.get((grade, class, length)) else 0
}

fn Sheet.apply(edit self, change: Change) {
  match change {
    :add_class(grade, step) => {
      from = 50 * step
      if @classes.has((grade, from)) or from <= @least[Int(grade)] { return }
      for length in copy @lengths { @cells[(grade, from, length)] = @price(grade, length, from) }
      @classes.push((grade, from))
    }
    :remove_class(grade, step) => @classes.retain(it => it != (grade, 50 * step))
    :add_length(step) => {
      length = 10 * step + 10
      if @lengths.has(length) { return }
      nearest = @lengths.min_by(it => ((it - length).abs(), it)) else 0
      for (grade, class) in copy @classes {
        @cells[(grade, class, length)] = @price(grade, nearest, class)
      }

      @lengths.push(length)
    }
    :remove_length(step) => {
      @lengths.retain(it => it != 10 * step + 10)
      @cells.retain((key, _) => key.2 != 10 * step + 10)
    }
    :set_minimum(grade, step) => @least[Int(grade)] = 50 * step
    :fill(grade, seed) => for (of, class) in copy @classes {
      for length in copy @lengths {
        if of == grade {
          @cells[(grade, class, length)] = (seed + class + length / 10) % 1000
        }
      }
    }
  }
}

// There are few diameters and lengths, so that changes often meet.
type Step = Int where 1 <= it <= 7

type Change =
  | add_class(Grade, Step)
  | remove_class(Grade, Step)
  | add_length(Step)
  | remove_length(Step)
  | set_minimum(Grade, Step)
  | fill(Grade, Price)

test "any run of changes leaves the prices that a plain sheet of figures has" (
  changes: [Change; 30],
) {
  var list = PriceList { ..standard, offers: [] }, sheet = Sheet {}
  for change in changes {
    sheet.apply(change)
    match change {
      :add_class(grade, step) => _ = list.add_class(grade, 50 * step)
      :remove_class(grade, step) => list = list.without_class(grade, 50 * step)
      :add_length(step) => list = list.with_length(10 * step + 10)
      :remove_length(step) => list = list.without_length(10 * step + 10)
      :set_minimum(grade, step) =>
        list = list.with_limits(grade, Limits { ..list.limits_of(grade), min_thin_end: 50 * step })
      :fill(grade, seed) => for class in list.classes(grade) {
        for length in lengths(list) {
          list = list.with_price(grade, length, (seed + class + length / 10) % 1000, class: class)
        }
      }
    }
  }

  expect lengths(list) == sheet.lengths.sorted()
  for grade in Grade.all {
    expect list.classes(grade).size == sheet.classes.count(it => it.0 == grade)
    for length in 20..=80 by 10 {
      for thin_end in 0..=350 by 50 {
        expect list.price(grade, length, thin_end) == sheet.price(grade, length, thin_end)
      }
    }
  }
}
