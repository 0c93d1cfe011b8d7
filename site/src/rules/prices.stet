// The mill's price list: what each grade demands of a log, and what it pays for each length.
import json { Json }
import ./stem { Millimeters, Percent }

pub table Grade | label: Str {
  veneer        | "Veneer"
  sawlog        | "Sawlog"
  pallet        | "Pallet"
  pulp          | "Pulp"
}

// Euros for a cubic meter. A price of 0 means that the mill doesn't buy that grade in that length.
pub type Price = Int where 0 <= it <= 999, "Enter a whole number from 0 to 999."

// A log's length is counted in marks, so this is from 2 m to 8 m.
pub type LogLength = Int where 20 <= it <= 80

// The keyboard has a digit for each length.
pub const max_lengths = 9

pub data Limits is Json { min_thin_end: Millimeters, max_bend: Millimeters, max_rot: Percent }

// One length, with a price for each grade.
pub data Offer is Json { length: LogLength, prices: [Price; 4] }

// The offers run from the shortest length to the longest, so no length has two prices.
pub data PriceList is Json { limits: [Limits; 4], offers: List<Offer> }
  where offers.size <= max_lengths
    and (every at in 1..offers.size { offers[at - 1].length < offers[at].length })

pub const standard = PriceList {
  limits: [
    Limits { min_thin_end: 260, max_bend: 15, max_rot: 0 },
    Limits { min_thin_end: 170, max_bend: 30, max_rot: 0 },
    Limits { min_thin_end: 120, max_bend: 50, max_rot: 20 },
    Limits { min_thin_end: 60, max_bend: 120, max_rot: 50 },
  ],
  offers: [
    Offer { length: 31, prices: [135, 0, 54, 34] },
    Offer { length: 37, prices: [0, 78, 56, 34] },
    Offer { length: 43, prices: [0, 84, 58, 34] },
    Offer { length: 49, prices: [140, 88, 0, 34] },
    Offer { length: 55, prices: [0, 92, 0, 34] },
  ],
}

pub fn PriceList.limits_of(self, grade: Grade) -> Limits { @limits[Int(grade)] }

pub fn PriceList.has_length(self, length: Int) -> Bool {
  @offers.any(offer => offer.length == length)
}

pub fn PriceList.price(self, grade: Grade, length: Int) -> Price {
  claim if not @has_length(length) { result == 0 }
  claim if @has_length(length) {
    any offer in @offers {
      offer.length == length and offer.prices[Int(grade)] == result
    }
  }

  for offer in @offers {
    if offer.length == length { return offer.prices[Int(grade)] }
  }

  0
}

pub fn PriceList.with_limits(take self, grade: Grade, limits: Limits) -> PriceList {
  claim result.offers == old @offers
  claim every other: Grade {
    result.limits_of(other) == if other == grade { limits } else { (old self).limits_of(other) }
  }

  @limits[Int(grade)] = limits
  self
}

pub fn PriceList.with_price(take self, grade: Grade, length: Int, price: Price) -> PriceList {
  claim result.limits == old @limits
  claim every size: LogLength { result.has_length(size) == (old self).has_length(size) }
  claim every other: Grade {
    every size: LogLength {
      is_edited = other == grade and size == length and result.has_length(size)
      result.price(other, size) == if is_edited { price } else { (old self).price(other, size) }
    }
  }

  if @offers.find_where(offer => offer.length == length) is some(at) {
    @offers[at].prices[Int(grade)] = price
  }

  self
}

// A new length starts with the prices of the nearest one.
pub fn PriceList.with_length(take self, length: LogLength) -> PriceList {
  claim result.limits == old @limits
  claim every offer in old @offers { result.offers.has(offer) }
  claim every offer in result.offers { old @offers.has(offer) or offer.length == length }
  claim old @offers.size == 9 or result.has_length(length)

  prices = @offers.min_by(offer => (offer.length - length).abs())?.prices else [0, 0, 0, 0]
  @with_offer(Offer { length, prices })
}

// Nothing changes if the length is already listed, or the list is full.
pub fn PriceList.with_offer(take self, added: Offer) -> PriceList {
  spec is_refused = (old self).has_length(added.length) or old @offers.size == 9
  claim result.limits == old @limits
  claim every offer: Offer {
    result.offers.has(offer) == (old @offers.has(offer) or (offer == added and not is_refused))
  }

  if @has_length(added.length) or @offers.size == max_lengths { return self }
  at = @offers.find_where(offer => offer.length > added.length) else @offers.size
  @offers.insert(at, added)
  self
}

pub fn PriceList.without_length(take self, length: Int) -> PriceList {
  claim result.limits == old @limits
  claim every offer: Offer {
    result.offers.has(offer) == (old @offers.has(offer) and offer.length != length)
  }

  @offers.retain(offer => offer.length != length)
  self
}
