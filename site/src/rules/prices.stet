// The mill's price list: what each grade demands of a log, and what it pays for each length in
// each diameter class.
import json { Json }
import ./stem { Millimeters, Percent }

pub table Grade | label: Str {
  veneer        | "Veneer"
  sawlog        | "Sawlog"
  pallet        | "Pallet"
  pulp          | "Pulp"
}

// Euros for a cubic meter. A price of 0 means that the mill doesn't buy such a log as that grade.
pub type Price = Int where 0 <= it <= 999, "Enter a whole number from 0 to 999."

// A log's length is counted in marks, so this is from 2 m to 8 m.
pub type LogLength = Int where 20 <= it <= 80

// The keyboard has a digit for each length.
pub const max_lengths = 9

pub const max_classes = 12

// A class is known by the thin end at which it begins. A grade's first class moves with the grade's
// minimum, so that one is known as 0.
pub type ClassStart = Int where 1 <= it <= 999
pub const first_class = 0

pub data Limits is Json { min_thin_end: Millimeters, max_bend: Millimeters, max_rot: Percent }

// One length, with a price for each grade's first class.
pub data Offer is Json { length: LogLength, prices: [Price; 4] }

// A class above the first, with a price for each of the list's offers.
pub data UpperClass is Json { from: ClassStart, prices: List<Price> }

// The offers run from the shortest length to the longest, and each grade's classes from the
// thinnest to the thickest, so no log has two prices.
pub data PriceList is Json {
  limits: [Limits; 4],
  offers: List<Offer>,
  upper_classes: [List<UpperClass>; 4] = [[], [], [], []],
}
  where offers.size <= max_lengths
    and (every at in 1..offers.size { offers[at - 1].length < offers[at].length })
    and (every classes in upper_classes {
      classes.size < max_classes
        and (every at in 1..classes.size { classes[at - 1].from < classes[at].from })
        and (every class in classes { class.prices.size == offers.size })
    })

pub type ClassRefusal = already_there | not_above_minimum | full

pub const standard = PriceList {
  limits: [
    Limits { min_thin_end: 260, max_bend: 15, max_rot: 0 },
    Limits { min_thin_end: 170, max_bend: 30, max_rot: 0 },
    Limits { min_thin_end: 120, max_bend: 50, max_rot: 20 },
    Limits { min_thin_end: 60, max_bend: 120, max_rot: 50 },
  ],
  offers: [
    Offer { length: 31, prices: [135, 0, 54, 34] },
    Offer { length: 37, prices: [0, 78, 56, 34] },
    Offer { length: 43, prices: [0, 84, 58, 34] },
    Offer { length: 49, prices: [140, 88, 0, 34] },
    Offer { length: 55, prices: [0, 92, 0, 34] },
  ],
}

pub const sawmill = PriceList {
  limits: standard.limits,
  offers: [
    Offer { length: 31, prices: [135, 0, 54, 34] },
    Offer { length: 37, prices: [0, 60, 56, 34] },
    Offer { length: 43, prices: [0, 64, 58, 34] },
    Offer { length: 49, prices: [140, 66, 0, 34] },
    Offer { length: 55, prices: [0, 68, 0, 34] },
  ],
  upper_classes: [
    [],
    [
      UpperClass { from: 200, prices: [0, 78, 84, 86, 88] },
      UpperClass { from: 240, prices: [0, 98, 106, 104, 102] },
      UpperClass { from: 320, prices: [0, 70, 74, 0, 0] },
    ],
    [],
    [],
  ],
}

pub fn PriceList.limits_of(self, grade: Grade) -> Limits { @limits[Int(grade)] }

pub fn PriceList.has_length(self, length: Int) -> Bool {
  @offers.any(offer => offer.length == length)
}

pub fn PriceList.classes(self, grade: Grade) -> List<Millimeters> {
  [Millimeters(first_class)] + @upper_classes[Int(grade)].map(it => Millimeters(it.from))
}

pub fn PriceList.has_class(self, grade: Grade, class: Int) -> Bool {
  class == first_class or @upper_classes[Int(grade)].any(it => it.from == class)
}

// A log is in the last class that begins at or below its thin end.
pub fn PriceList.class_of(self, grade: Grade, thin_end: Millimeters) -> Millimeters {
  claim @has_class(grade, result) and result <= thin_end
  claim every class in @upper_classes[Int(grade)] { not result < class.from <= thin_end }

  @upper_classes[Int(grade)].last_where(it => it.from <= thin_end)?.from else first_class
}

// A class is unused once the grade's minimum has been raised as far as the next one.
pub fn PriceList.is_used(self, grade: Grade, class: Millimeters) -> Bool {
  spec least = @limits_of(grade).min_thin_end
  claim result
    == (any thin_end: Millimeters { thin_end >= least and @class_of(grade, thin_end) == class })

  @class_of(grade, max(class, @limits_of(grade).min_thin_end)) == class
}

pub fn PriceList.price(self, grade: Grade, length: Int, thin_end: Millimeters) -> Price {
  claim if not @has_length(length) { result == 0 }

  // It's the figure for this length in the log's own class, and no other's.
  claim every offer in @offers {
    if offer.length == length and @class_of(grade, thin_end) == first_class {
      result == offer.prices[Int(grade)]
    }
  }

  claim every at, offer in @offers {
    every class in @upper_classes[Int(grade)] {
      if offer.length == length and @class_of(grade, thin_end) == class.from {
        result == class.prices[at]
      }
    }
  }

  @class_price(grade, length, @class_of(grade, thin_end))
}

fn PriceList.class_price(self, grade: Grade, length: Int, class: Millimeters) -> Price {
  require @has_class(grade, class)

  at = @offers.find_where(offer => offer.length == length) else return 0
  match @upper_classes[Int(grade)].find_where(it => it.from == class) {
    some(row) => @upper_classes[Int(grade)][row].prices[at]
    none => @offers[at].prices[Int(grade)]
  }
}

// The nearest thicker class that pays more for this length than a log's own does.
pub fn PriceList.better_class(
  self,
  grade: Grade,
  length: Int,
  thin_end: Millimeters,
) -> ClassStart? {
  spec paid = @price(grade, length, thin_end)
  claim if result is some(from) { from > thin_end and @price(grade, length, from) > paid }

  // No log that's thicker by less than that would get a higher price.
  claim every thicker: Millimeters {
    if thin_end < thicker < (result else 1000) { @price(grade, length, thicker) <= paid }
  }

  for class in @upper_classes[Int(grade)] {
    if class.from > thin_end
        and @price(grade, length, class.from) > @price(grade, length, thin_end) {
      return class.from
    }
  }

  none
}

// What a grade pays for a length, in each class that buys it and that a log can reach.
pub fn PriceList.prices_paid(self, grade: Grade, length: Int) -> List<Price> {
  used = @classes(grade).filter(class => @is_used(grade, class))
  used.map(class => @price(grade, length, class)).filter(price => price > 0)
}

// The price for the listed length that's nearest to this one, or the shorter of two.
fn PriceList.nearest_price(self, grade: Grade, length: LogLength, thin_end: Millimeters) -> Price {
  claim if @has_length(length) { result == @price(grade, length, thin_end) }

  nearest = @offers.min_by(offer => (offer.length - length).abs()) else return 0
  @price(grade, nearest.length, thin_end)
}

// Whether two lists have the same classes, whatever those pay.
spec fn PriceList.has_classes_of(self, other: PriceList) -> Bool {
  every grade: Grade {
    every class: Millimeters { @has_class(grade, class) == other.has_class(grade, class) }
  }
}

// Whether two lists pay the same for a length, in every grade and at every thin end.
pub spec fn PriceList.pays_like(self, other: PriceList, length: Int) -> Bool {
  every grade: Grade {
    every thin_end: Millimeters {
      @price(grade, length, thin_end) == other.price(grade, length, thin_end)
    }
  }
}

pub fn PriceList.with_limits(take self, grade: Grade, limits: Limits) -> PriceList {
  claim result.offers == old @offers and result.upper_classes == old @upper_classes
  claim every other: Grade {
    result.limits_of(other) == if other == grade { limits } else { (old self).limits_of(other) }
  }

  @limits[Int(grade)] = limits
  self
}

// Nothing changes if the length or the class isn't on the list.
pub fn PriceList.with_price(
  take self,
  grade: Grade,
  length: Int,
  price: Price,
  class: Millimeters = first_class,
) -> PriceList {
  claim result.limits == old @limits and result.has_classes_of(old self)
  claim every size: LogLength { result.has_length(size) == (old self).has_length(size) }
  claim every other: Grade {
    every size: LogLength {
      every thin_end: Millimeters {
        is_edited = other == grade
          and size == length
          and result.has_length(size)
          and (old self).class_of(grade, thin_end) == class
        result.price(other, size, thin_end)
          == if is_edited { price } else { (old self).price(other, size, thin_end) }
      }
    }
  }

  at = @offers.find_where(offer => offer.length == length) else return self
  if class == first_class {
    @offers[at].prices[Int(grade)] = price
  } else if @upper_classes[Int(grade)].find_where(it => it.from == class) is some(row) {
    @upper_classes[Int(grade)][row].prices[at] = price
  }

  self
}

// A new length starts with the prices of the nearest one. Nothing changes if the length is already
// listed, or the list is full.
pub fn PriceList.with_length(self, length: LogLength) -> PriceList {
  spec is_refused = @has_length(length) or @offers.size == 9
  claim if is_refused { result == self }
  claim result.limits == @limits and result.has_classes_of(self)
  claim every size: LogLength {
    result.has_length(size) == (@has_length(size) or (size == length and not is_refused))
  }

  claim every offer in @offers { result.offers.has(offer) }
  claim every offer in result.offers { @offers.has(offer) or offer.length == length }
  claim every size: LogLength { size == length or result.pays_like(self, size) }
  claim every grade: Grade {
    every thin_end: Millimeters {
      is_refused or result.price(grade, length, thin_end) == @nearest_price(grade, length, thin_end)
    }
  }

  if @has_length(length) or @offers.size == max_lengths { return self }
  at = @offers.find_where(offer => offer.length > length) else @offers.size
  var added = Offer { length, prices: [0, 0, 0, 0] }, upper_classes = copy @upper_classes
  for index, grade in Grade.all {
    // The grades so far have their new prices.
    invariant every done in Grade.all[..index] {
      added.prices[Int(done)] == @nearest_price(done, length, first_class)
        and upper_classes[Int(done)] == @lengthened_classes(done, length, at)
    }

    added.prices[Int(grade)] = @nearest_price(grade, length, first_class)
    upper_classes[Int(grade)] = @lengthened_classes(grade, length, at)
  }

  list = PriceList { ..self, offers: @offers[..at] + [added] + @offers[at..], upper_classes }
  prove every grade: Grade {
    list.upper_classes[Int(grade)] == @lengthened_classes(grade, length, at)
  }

  prove every grade: Grade {
    every thin_end: Millimeters {
      list.price(grade, length, thin_end) == @nearest_price(grade, length, thin_end)
    }
  } by {
    new_length_is_priced(self, list, grade, length, at, thin_end)
  }

  prove every size: LogLength {
    every grade: Grade {
      every thin_end: Millimeters {
        size == length or list.price(grade, size, thin_end) == @price(grade, size, thin_end)
      }
    }
  } by {
    other_lengths_stay(self, list, grade, length, at, size, thin_end)
  }

  list
}

proof fn new_length_is_priced(
  before: PriceList,
  after: PriceList,
  grade: Grade,
  length: LogLength,
  at: Int,
  thin_end: Millimeters,
) {
  require 0 <= at <= before.offers.size
    and at < after.offers.size
    and after.offers[at].length == length
  require after.offers[at].prices[Int(grade)] == before.nearest_price(grade, length, first_class)
  require after.upper_classes[Int(grade)] == before.lengthened_classes(grade, length, at)
  claim after.price(grade, length, thin_end) == before.nearest_price(grade, length, thin_end)

  prove after.class_of(grade, thin_end) == before.class_of(grade, thin_end)
}

proof fn other_lengths_stay(
  before: PriceList,
  after: PriceList,
  grade: Grade,
  length: LogLength,
  at: Int,
  size: LogLength,
  thin_end: Millimeters,
) {
  require 0 <= at <= before.offers.size
    and at < after.offers.size
    and after.offers[at].length == length
  require after.offers == before.offers[..at] + [after.offers[at]] + before.offers[at..]
  require after.upper_classes[Int(grade)] == before.lengthened_classes(grade, length, at)
  claim size == length or after.price(grade, size, thin_end) == before.price(grade, size, thin_end)

  prove after.class_of(grade, thin_end) == before.class_of(grade, thin_end)
}

fn PriceList.lengthened_classes(
  self,
  grade: Grade,
  length: LogLength,
  at: Int,
) -> List<UpperClass> {
  require 0 <= at <= @offers.size

  @upper_classes[Int(grade)].map(class => {
    price = @nearest_price(grade, length, class.from)
    UpperClass { ..class, prices: class.prices[..at] + [price] + class.prices[at..] }
  })
}

pub fn PriceList.without_length(self, length: Int) -> PriceList {
  claim result.limits == @limits and result.has_classes_of(self)
  claim every offer: Offer {
    result.offers.has(offer) == (@offers.has(offer) and offer.length != length)
  }

  claim every size: LogLength { size == length or result.pays_like(self, size) }

  at = @offers.find_where(offer => offer.length == length) else return self
  var offers = copy @offers, upper_classes = copy @upper_classes
  _ = offers.remove(at)
  for edit classes in upper_classes {
    classes = classes.map(it => UpperClass { ..it, prices: it.prices[..at] + it.prices[at + 1..] })
  }

  PriceList { ..self, offers, upper_classes }
}

// Whether two lists have the same limits and lengths, and pay the same for every log.
pub spec fn PriceList.sells_like(self, other: PriceList) -> Bool {
  @limits == other.limits
    and @offers == other.offers
    and (every length: LogLength { @pays_like(other, length) })
}

// A new class starts with the prices of the one that it splits. Returns why, if it's refused.
pub fn PriceList.add_class(edit self, grade: Grade, from: ClassStart) -> ClassRefusal? {
  spec before = old self
  claim (result is none)
    == (not before.has_class(grade, from)
      and from > before.limits_of(grade).min_thin_end
      and before.classes(grade).size < 12)
  claim if result is none { @has_class(grade, from) } else { self == before }
  claim @sells_like(before)

  if @has_class(grade, from) { return ClassRefusal.already_there }
  if from <= @limits_of(grade).min_thin_end { return ClassRefusal.not_above_minimum }
  if @classes(grade).size == max_classes { return ClassRefusal.full }
  self = @with_class(grade, from)
  none
}

// Adds a class even if the minimum has passed it. Nothing changes if it's already there, or the
// grade is full.
pub fn PriceList.with_class(self, grade: Grade, from: ClassStart) -> PriceList {
  spec is_refused = @has_class(grade, from) or @classes(grade).size == 12
  claim if is_refused { result == self }
  claim result.limits == @limits and result.offers == @offers
  claim every other: Grade {
    every class: Millimeters {
      is_added = other == grade and class == from and not is_refused
      result.has_class(other, class) == (@has_class(other, class) or is_added)
    }
  }

  claim every other: Grade {
    every length: LogLength {
      every thin_end: Millimeters {
        is_in_it = other == grade and result.class_of(grade, thin_end) == from and not is_refused
        result.price(other, length, thin_end)
          == if is_in_it and @has_length(length) {
            @price(grade, length, from)
          } else {
            @price(other, length, thin_end)
          }
      }
    }
  }

  if @has_class(grade, from) or @classes(grade).size == max_classes { return self }
  prices = @offers.map(offer => @price(grade, offer.length, from))
  var list = copy self
  edit classes = list.upper_classes[Int(grade)]
  classes.insert(classes.find_where(it => it.from > from) else classes.size, UpperClass {
    from,
    prices,
  })

  list
}

// The class's logs fall to the class below.
pub fn PriceList.without_class(self, grade: Grade, from: ClassStart) -> PriceList {
  claim result.limits == @limits and result.offers == @offers
  claim every other: Grade {
    every class: Millimeters {
      is_removed = other == grade and class == from
      result.has_class(other, class) == (@has_class(other, class) and not is_removed)
    }
  }

  claim every other: Grade {
    every length: LogLength {
      every thin_end: Millimeters {
        was_in_it = other == grade and @class_of(grade, thin_end) == from
        result.price(other, length, thin_end)
          == @price(other, length, if was_in_it { from - 1 } else { thin_end })
      }
    }
  }

  row = @upper_classes[Int(grade)].find_where(it => it.from == from) else return self
  var list = copy self
  _ = list.upper_classes[Int(grade)].remove(row)
  list
}
