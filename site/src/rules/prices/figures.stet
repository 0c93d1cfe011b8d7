// Changing a limit or a price.
part of prices

pub fn PriceList.with_limits(take self, grade: Grade, limits: Limits) -> PriceList {
  claim result.offers == old @offers and result.upper_classes == old @upper_classes
  claim every other: Grade {
    result.limits_of(other) == if other == grade { limits } else { (old self).limits_of(other) }
  }

  @limits[Int(grade)] = limits
  self
}

// Nothing changes if the length or the class isn't on the list.
pub fn PriceList.with_price(
  take self,
  grade: Grade,
  length: Int,
  price: Price,
  class: Millimeters = first_class,
) -> PriceList {
  claim result.limits == old @limits and result.has_classes_of(old self)
  claim every size: LogLength { result.has_length(size) == (old self).has_length(size) }
  claim every other: Grade {
    every size: LogLength {
      every thin_end: Millimeters {
        is_edited = other == grade
          and size == length
          and result.has_length(size)
          and (old self).class_of(grade, thin_end) == class
        result.price(other, size, thin_end)
          == if is_edited { price } else { (old self).price(other, size, thin_end) }
      }
    }
  }

  at = @offers.find_where(offer => offer.length == length) else return self
  if class == first_class {
    @offers[at].prices[Int(grade)] = price
  } else if @upper_classes[Int(grade)].find_where(it => it.from == class) is some(row) {
    @upper_classes[Int(grade)][row].prices[at] = price
  }

  self
}
