// Adding and removing a diameter class.
part of prices

pub type ClassRefusal = already_there | not_above_minimum | full

// A new class starts with the prices of the one that it splits. Returns why, if it's refused.
pub fn PriceList.add_class(edit self, grade: Grade, from: ClassStart) -> ClassRefusal? {
  spec before = old self
  claim (result is none)
    == (not before.has_class(grade, from)
      and from > before.limits_of(grade).min_thin_end
      and before.classes(grade).size < 12)
  claim if result is none { @has_class(grade, from) } else { self == before }
  claim @sells_like(before)

  if @has_class(grade, from) { return ClassRefusal.already_there }
  if from <= @limits_of(grade).min_thin_end { return ClassRefusal.not_above_minimum }
  if @classes(grade).size == max_classes { return ClassRefusal.full }
  self = @with_class(grade, from)
  none
}

// Adds a class even if the minimum has passed it. Nothing changes if it's already there, or the
// grade is full.
pub fn PriceList.with_class(self, grade: Grade, from: ClassStart) -> PriceList {
  spec is_refused = @has_class(grade, from) or @classes(grade).size == 12
  claim if is_refused { result == self }
  claim result.limits == @limits and result.offers == @offers
  claim every other: Grade {
    every class: Millimeters {
      is_added = other == grade and class == from and not is_refused
      result.has_class(other, class) == (@has_class(other, class) or is_added)
    }
  }

  // It starts with the prices of the class that it splits, so no log's price changes.
  claim every length: LogLength { result.pays_like(self, length) }

  if @has_class(grade, from) or @classes(grade).size == max_classes { return self }
  prices = @offers.map(offer => @price(grade, offer.length, from))
  var list = copy self
  edit classes = list.upper_classes[Int(grade)]
  classes.insert(classes.find_where(it => it.from > from) else classes.size, UpperClass {
    from,
    prices,
  })

  // A log in the new class was in the one that it splits, and any other stays where it was.
  prove every thin_end: Millimeters {
    class = list.class_of(grade, thin_end)
    @class_of(grade, thin_end) == if class == from { @class_of(grade, from) } else { class }
  }

  list
}

// The class's logs fall to the class below.
pub fn PriceList.without_class(self, grade: Grade, from: ClassStart) -> PriceList {
  claim result.limits == @limits and result.offers == @offers
  claim every other: Grade {
    every class: Millimeters {
      is_removed = other == grade and class == from
      result.has_class(other, class) == (@has_class(other, class) and not is_removed)
    }
  }

  claim every other: Grade {
    every length: LogLength {
      every thin_end: Millimeters {
        was_in_it = other == grade and @class_of(grade, thin_end) == from
        result.price(other, length, thin_end)
          == @price(other, length, if was_in_it { from - 1 } else { thin_end })
      }
    }
  }

  row = @upper_classes[Int(grade)].find_where(it => it.from == from) else return self
  var list = copy self
  _ = list.upper_classes[Int(grade)].remove(row)
  list
}
