// Ways in which two lists can be alike, by which the edits' claims say what stays the same.
part of prices

// Whether two lists have the same classes, whatever those pay.
spec fn PriceList.has_classes_of(self, other: PriceList) -> Bool {
  every grade: Grade {
    every class: Millimeters { @has_class(grade, class) == other.has_class(grade, class) }
  }
}

// Whether two lists pay the same for a length, in every grade and at every thin end.
pub spec fn PriceList.pays_like(self, other: PriceList, length: Int) -> Bool {
  every grade: Grade {
    every thin_end: Millimeters {
      @price(grade, length, thin_end) == other.price(grade, length, thin_end)
    }
  }
}

// Whether two lists have the same limits and lengths, and pay the same for every log.
pub spec fn PriceList.sells_like(self, other: PriceList) -> Bool {
  @limits == other.limits
    and @offers == other.offers
    and (every length: LogLength { @pays_like(other, length) })
}
