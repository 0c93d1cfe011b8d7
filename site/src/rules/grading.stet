// What one piece of a stem sells as, and what it earns.
import ./prices { Grade, Limits, Price, PriceList }
import ./stem { Mark, Millimeters, Quality, Stem }

// The upper limit is more than the thickest, longest log could earn at the highest price.
pub type Cents = Int where 0 <= it <= 10_000_000

pub data Sale { grade: Grade, price: Price, cents: Cents }

// Whether a log is within some limits, in terms of the stem's discs and not of what the code
// measures.
pub spec fn keeps_limits(stem: Stem, from: Mark, to: Mark, limits: Limits) -> Bool {
  require from < to <= stem.last_mark()

  (first, last) = (stem.discs[from], stem.discs[to])
  first.diameter >= limits.min_thin_end
    and last.diameter >= limits.min_thin_end
    and (every mark in from..=to { stem.discs[mark].rot <= limits.max_rot })
    and (every mark in from..=to { stem.is_near_line(from, to, mark, limits.max_bend) })
}

fn meets(quality: Quality, limits: Limits) -> Bool {
  quality.thin_end >= limits.min_thin_end
    and quality.bend <= limits.max_bend
    and quality.rot <= limits.max_rot
}

// The mill measures only the thin end. It takes a log to thicken by 10 mm a meter from there, and
// pays for a cylinder as thick as that would make its middle, to the nearest liter.
pub fn liters(thin_end: Millimeters, length: Mark) -> Int {
  claim 0 <= result <= 50_000

  // The cylinder holds pi/4 * diameter^2 * length. Here both it and the error are in cubic
  // millimeters, times 16 * 113, so that nothing is rounded.
  spec exact = 355 * (2 * thin_end + length) * (2 * thin_end + length) * (100 * length)
  claim (result * 1_000_000 * 16 * 113 - exact).abs() <= 500_000 * 16 * 113

  // This is in half millimeters, and 355/113 stands for pi.
  middle = 2 * thin_end + length
  divisor = 113 * 160_000
  (355 * middle * middle * length + divisor / 2) / divisor
}

// Returns the best-paying grade that takes the piece, or none if it's waste.
pub fn sell(stem: Stem, list: PriceList, from: Mark, to: Mark) -> Sale? {
  require from < to <= stem.last_mark()
  spec thin_end = min(stem.discs[from].diameter, stem.discs[to].diameter)

  // A log that breaks a grade's limits never earns that grade's price, and it earns only the price
  // of the class that its thin end is in.
  claim if result is some(sale) { keeps_limits(stem, from, to, list.limits_of(sale.grade)) }
  claim if result is some(sale) {
    sale.price == list.price(sale.grade, to - from, thin_end) > 0
  }

  claim if result is some(sale) { sale.cents == liters(thin_end, to - from) * sale.price / 10 }

  // Nor is a log ever sold for less than it could be, or thrown away when someone would buy it.
  claim every grade: Grade {
    if keeps_limits(stem, from, to, list.limits_of(grade)) {
      list.price(grade, to - from, thin_end) <= (result?.price else 0)
    }
  }

  // Most pieces that the search tries aren't of a length that sells, and needn't be measured.
  if not list.has_length(to - from) { return none }
  quality = stem.quality(from, to)
  grade = try best_grade(list, quality, to - from)
  price = list.price(grade, to - from, quality.thin_end)
  Sale { grade, price, cents: liters(quality.thin_end, to - from) * price / 10 }
}

// If two grades pay the same, the log gets the one that's listed first.
pub fn best_grade(list: PriceList, quality: Quality, length: Int) -> Grade? {
  claim if result is some(best) {
    meets(quality, list.limits_of(best)) and list.price(best, length, quality.thin_end) > 0
  }

  claim every grade: Grade {
    if meets(quality, list.limits_of(grade)) {
      list.price(grade, length, quality.thin_end)
        <= if result is some(best) { list.price(best, length, quality.thin_end) } else { 0 }
    }
  }

  claim every grade: Grade {
    if result is some(best) and Int(grade) < Int(best) and meets(quality, list.limits_of(grade)) {
      list.price(grade, length, quality.thin_end) < list.price(best, length, quality.thin_end)
    }
  }

  var best: Grade? = none, best_price = 0
  for grade in Grade.all {
    price = list.price(grade, length, quality.thin_end)
    if price > best_price and meets(quality, list.limits_of(grade)) {
      best = grade
      best_price = price
    }
  }

  best
}

pub fn worth(stem: Stem, list: PriceList, from: Mark, to: Mark) -> Cents {
  require from < to <= stem.last_mark()

  sell(stem, list, from, to)?.cents else 0
}
