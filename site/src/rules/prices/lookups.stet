// What a list says about a length, a class or a log.
part of prices

pub fn PriceList.limits_of(self, grade: Grade) -> Limits { @limits[Int(grade)] }

pub fn PriceList.has_length(self, length: Int) -> Bool {
  @offers.any(offer => offer.length == length)
}

pub fn PriceList.classes(self, grade: Grade) -> List<Millimeters> {
  [Millimeters(first_class)] + @upper_classes[Int(grade)].map(it => Millimeters(it.from))
}

pub fn PriceList.has_class(self, grade: Grade, class: Int) -> Bool {
  class == first_class or @upper_classes[Int(grade)].any(it => it.from == class)
}

// A log is in the last class that begins at or below its thin end.
pub fn PriceList.class_of(self, grade: Grade, thin_end: Millimeters) -> Millimeters {
  claim @has_class(grade, result) and result <= thin_end
  claim every class in @upper_classes[Int(grade)] { not result < class.from <= thin_end }

  @upper_classes[Int(grade)].last_where(it => it.from <= thin_end)?.from else first_class
}

// A class is unused once the grade's minimum has been raised as far as the next one.
pub fn PriceList.is_used(self, grade: Grade, class: Millimeters) -> Bool {
  spec least = @limits_of(grade).min_thin_end
  claim result
    == (any thin_end: Millimeters { thin_end >= least and @class_of(grade, thin_end) == class })

  @class_of(grade, max(class, @limits_of(grade).min_thin_end)) == class
}

pub fn PriceList.price(self, grade: Grade, length: Int, thin_end: Millimeters) -> Price {
  claim if not @has_length(length) { result == 0 }

  // It's the figure for this length in the log's own class, and no other's.
  claim every offer in @offers {
    if offer.length == length and @class_of(grade, thin_end) == first_class {
      result == offer.prices[Int(grade)]
    }
  }

  claim every at, offer in @offers {
    every class in @upper_classes[Int(grade)] {
      if offer.length == length and @class_of(grade, thin_end) == class.from {
        result == class.prices[at]
      }
    }
  }

  @class_price(grade, length, @class_of(grade, thin_end))
}

fn PriceList.class_price(self, grade: Grade, length: Int, class: Millimeters) -> Price {
  require @has_class(grade, class)

  at = @offers.find_where(offer => offer.length == length) else return 0
  match @upper_classes[Int(grade)].find_where(it => it.from == class) {
    some(row) => @upper_classes[Int(grade)][row].prices[at]
    none => @offers[at].prices[Int(grade)]
  }
}

// The nearest thicker class that pays more for this length than a log's own does.
pub fn PriceList.better_class(
  self,
  grade: Grade,
  length: Int,
  thin_end: Millimeters,
) -> ClassStart? {
  spec paid = @price(grade, length, thin_end)
  claim if result is some(from) { from > thin_end and @price(grade, length, from) > paid }

  // No log that's thicker by less than that would get a higher price.
  claim every thicker: Millimeters {
    if thin_end < thicker < (result else 1000) { @price(grade, length, thicker) <= paid }
  }

  for class in @upper_classes[Int(grade)] {
    if class.from > thin_end
        and @price(grade, length, class.from) > @price(grade, length, thin_end) {
      return class.from
    }
  }

  none
}

// What a grade pays for a length, in each class that buys it and that a log can reach.
pub fn PriceList.prices_paid(self, grade: Grade, length: Int) -> List<Price> {
  used = @classes(grade).filter(class => @is_used(grade, class))
  used.map(class => @price(grade, length, class)).filter(price => price > 0)
}

// The price for the listed length that's nearest to this one, or the shorter of two.
fn PriceList.nearest_price(self, grade: Grade, length: LogLength, thin_end: Millimeters) -> Price {
  claim if @has_length(length) { result == @price(grade, length, thin_end) }

  nearest = @offers.min_by(offer => (offer.length - length).abs()) else return 0
  @price(grade, nearest.length, thin_end)
}
