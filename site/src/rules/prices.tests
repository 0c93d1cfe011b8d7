fn lengths(list: PriceList) -> List<Int> { list.offers.map(offer => offer.length) }

// A slow, plain model of a price list, with a figure for each grade, class and length.
type Sheet {
  least: List<Int> = [260, 170, 120, 60],
  classes: List<(Grade, Int)> = [(:veneer, 0), (:sawlog, 0), (:pallet, 0), (:pulp, 0)],
  lengths: List<Int> = [],
  cells: Map<(Grade, Int, Int), Int> = Map(),
}

fn Sheet.price(self, grade: Grade, length: Int, thin_end: Int) -> Int {
  class = @classes.filter(it => it.0 == grade and it.1 <= thin_end).map(it => it.1).max() else 0
  @cells.get((grade, class, length)) else 0
}

fn Sheet.apply(edit self, change: Change) {
  match change {
    :add_class(grade, step) => {
      from = 50 * step
      if @classes.has((grade, from)) or from <= @least[Int(grade)] { return }
      for length in copy @lengths { @cells[(grade, from, length)] = @price(grade, length, from) }
      @classes.push((grade, from))
    }
    :remove_class(grade, step) => @classes.retain(it => it != (grade, 50 * step))
    :add_length(step) => {
      length = 10 * step + 10
      if @lengths.has(length) { return }
      nearest = @lengths.min_by(it => ((it - length).abs(), it)) else 0
      for (grade, class) in copy @classes {
        @cells[(grade, class, length)] = @price(grade, nearest, class)
      }

      @lengths.push(length)
    }
    :remove_length(step) => {
      @lengths.retain(it => it != 10 * step + 10)
      @cells.retain((key, _) => key.2 != 10 * step + 10)
    }
    :set_minimum(grade, step) => @least[Int(grade)] = 50 * step
    :fill(grade, seed) => for (of, class) in copy @classes {
      for length in copy @lengths {
        if of == grade {
          @cells[(grade, class, length)] = (seed + class + length / 10) % 1000
        }
      }
    }
  }
}

// There are few diameters and lengths, so that changes often meet.
type Step = Int where 1 <= it <= 7

type Change =
  | add_class(Grade, Step)
  | remove_class(Grade, Step)
  | add_length(Step)
  | remove_length(Step)
  | set_minimum(Grade, Step)
  | fill(Grade, Price)

test "any run of changes leaves the prices that a plain sheet of figures has" (
  changes: [Change; 30],
) {
  var list = PriceList { ..standard, offers: [] }, sheet = Sheet {}
  for change in changes {
    sheet.apply(change)
    match change {
      :add_class(grade, step) => _ = list.add_class(grade, 50 * step)
      :remove_class(grade, step) => list = list.without_class(grade, 50 * step)
      :add_length(step) => list = list.with_length(10 * step + 10)
      :remove_length(step) => list = list.without_length(10 * step + 10)
      :set_minimum(grade, step) =>
        list = list.with_limits(grade, Limits { ..list.limits_of(grade), min_thin_end: 50 * step })
      :fill(grade, seed) => for class in list.classes(grade) {
        for length in lengths(list) {
          list = list.with_price(grade, length, (seed + class + length / 10) % 1000, class: class)
        }
      }
    }
  }

  expect lengths(list) == sheet.lengths.sorted()
  for grade in Grade.all {
    expect list.classes(grade).size == sheet.classes.count(it => it.0 == grade)
    for length in 20..=80 by 10 {
      for thin_end in 0..=350 by 50 {
        expect list.price(grade, length, thin_end) == sheet.price(grade, length, thin_end)
      }
    }
  }
}
