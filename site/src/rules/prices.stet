// The mill's price list: what each grade demands of a log, and what it pays for each length in
// each diameter class. This file has its types, and prices/ has the rest of the module.
import json { Json }
import ./stem { Millimeters, Percent }

part prices/built_in, prices/lookups, prices/likeness
part prices/figures, prices/lengths, prices/classes

pub table Grade | label: Str {
  veneer        | "Veneer"
  sawlog        | "Sawlog"
  pallet        | "Pallet"
  pulp          | "Pulp"
}

// Euros for a cubic meter. A price of 0 means that the mill doesn't buy such a log as that grade.
pub type Price = Int where 0 <= it <= 999, "Enter a whole number from 0 to 999."

// A log's length is counted in marks, so this is from 2 m to 8 m.
pub type LogLength = Int where 20 <= it <= 80

// The keyboard has a digit for each length.
pub const max_lengths = 9

pub const max_classes = 12

// A class is known by the thin end at which it begins. A grade's first class moves with the grade's
// minimum, so that one is known as 0.
pub type ClassStart = Int where 1 <= it <= 999
pub const first_class = 0

pub data Limits is Json { min_thin_end: Millimeters, max_bend: Millimeters, max_rot: Percent }

// One length, with a price for each grade's first class. Those prices are here, and not with the
// other classes', because lists that were saved before there were classes have them here, and no
// `upper_classes`. Such a list still opens, with one class in each grade.
pub data Offer is Json { length: LogLength, prices: [Price; 4] }

// A class above the first, with a price for each of the list's offers.
pub data UpperClass is Json { from: ClassStart, prices: List<Price> }

// The offers run from the shortest length to the longest, and each grade's classes from the
// thinnest to the thickest, so no log has two prices.
pub data PriceList is Json {
  limits: [Limits; 4],
  offers: List<Offer>,
  upper_classes: [List<UpperClass>; 4] = [[], [], [], []],
}
  where offers.size <= max_lengths
    and (every at in 1..offers.size { offers[at - 1].length < offers[at].length })
    and (every classes in upper_classes {
      classes.size < max_classes
        and (every at in 1..classes.size { classes[at - 1].from < classes[at].from })
        and (every class in classes { class.prices.size == offers.size })
    })
