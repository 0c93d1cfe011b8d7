// Adding and removing a length.
part of prices

// A new length starts with the prices of the nearest one. Nothing changes if the length is already
// listed, or the list is full.
pub fn PriceList.with_length(self, length: LogLength) -> PriceList {
  spec is_refused = @has_length(length) or @offers.size == 9
  claim if is_refused { result == self }
  claim result.limits == @limits and result.has_classes_of(self)
  claim every size: LogLength {
    result.has_length(size) == (@has_length(size) or (size == length and not is_refused))
  }

  claim every offer in @offers { result.offers.has(offer) }
  claim every offer in result.offers { @offers.has(offer) or offer.length == length }
  claim every size: LogLength { size == length or result.pays_like(self, size) }
  claim every grade: Grade {
    every thin_end: Millimeters {
      is_refused or result.price(grade, length, thin_end) == @nearest_price(grade, length, thin_end)
    }
  }

  if @has_length(length) or @offers.size == max_lengths { return self }
  at = @offers.find_where(offer => offer.length > length) else @offers.size
  var added = Offer { length, prices: [0, 0, 0, 0] }, upper_classes = copy @upper_classes
  for index, grade in Grade.all {
    // The grades so far have their new prices.
    invariant every done in Grade.all[..index] {
      added.prices[Int(done)] == @nearest_price(done, length, first_class)
        and upper_classes[Int(done)] == @lengthened_classes(done, length, at)
    }

    added.prices[Int(grade)] = @nearest_price(grade, length, first_class)
    upper_classes[Int(grade)] = @lengthened_classes(grade, length, at)
  }

  list = PriceList { ..self, offers: @offers[..at] + [added] + @offers[at..], upper_classes }
  prove every grade: Grade {
    list.upper_classes[Int(grade)] == @lengthened_classes(grade, length, at)
  }

  prove every grade: Grade {
    every thin_end: Millimeters {
      list.price(grade, length, thin_end) == @nearest_price(grade, length, thin_end)
    }
  } by {
    new_length_is_priced(self, list, grade, length, at, thin_end)
  }

  prove every size: LogLength {
    every grade: Grade {
      every thin_end: Millimeters {
        size == length or list.price(grade, size, thin_end) == @price(grade, size, thin_end)
      }
    }
  } by {
    other_lengths_stay(self, list, grade, length, at, size, thin_end)
  }

  list
}

// A grade's upper classes, each with a price for a new length at place `at`.
fn PriceList.lengthened_classes(
  self,
  grade: Grade,
  length: LogLength,
  at: Int,
) -> List<UpperClass> {
  require 0 <= at <= @offers.size

  @upper_classes[Int(grade)].map(class => {
    price = @nearest_price(grade, length, class.from)
    UpperClass { ..class, prices: class.prices[..at] + [price] + class.prices[at..] }
  })
}

pub fn PriceList.without_length(self, length: Int) -> PriceList {
  claim result.limits == @limits and result.has_classes_of(self)
  claim every offer: Offer {
    result.offers.has(offer) == (@offers.has(offer) and offer.length != length)
  }

  claim every size: LogLength { size == length or result.pays_like(self, size) }

  at = @offers.find_where(offer => offer.length == length) else return self
  var offers = copy @offers, upper_classes = copy @upper_classes
  _ = offers.remove(at)
  for edit classes in upper_classes {
    classes = classes.map(it => UpperClass { ..it, prices: it.prices[..at] + it.prices[at + 1..] })
  }

  PriceList { ..self, offers, upper_classes }
}

// This lemma and the next prove `with_length`'s claims on prices, for one grade and thin end.
proof fn new_length_is_priced(
  before: PriceList,
  after: PriceList,
  grade: Grade,
  length: LogLength,
  at: Int,
  thin_end: Millimeters,
) {
  require 0 <= at <= before.offers.size
    and at < after.offers.size
    and after.offers[at].length == length
  require after.offers[at].prices[Int(grade)] == before.nearest_price(grade, length, first_class)
  require after.upper_classes[Int(grade)] == before.lengthened_classes(grade, length, at)
  claim after.price(grade, length, thin_end) == before.nearest_price(grade, length, thin_end)

  prove after.class_of(grade, thin_end) == before.class_of(grade, thin_end)
}

proof fn other_lengths_stay(
  before: PriceList,
  after: PriceList,
  grade: Grade,
  length: LogLength,
  at: Int,
  size: LogLength,
  thin_end: Millimeters,
) {
  require 0 <= at <= before.offers.size
    and at < after.offers.size
    and after.offers[at].length == length
  require after.offers == before.offers[..at] + [after.offers[at]] + before.offers[at..]
  require after.upper_classes[Int(grade)] == before.lengthened_classes(grade, length, at)
  claim size == length or after.price(grade, size, thin_end) == before.price(grade, size, thin_end)

  prove after.class_of(grade, thin_end) == before.class_of(grade, thin_end)
}
