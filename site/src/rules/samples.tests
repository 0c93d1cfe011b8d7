// Stems that are simple enough to work out by hand, and lists to sell them by.
import ./prices { Offer, PriceList, standard }
import ./stem { Disc, Mark, Percent, Stem }

// A straight, sound stem that loses a millimeter of diameter at each mark.
pub fn cone(butt: Int, last_mark: Mark) -> Stem {
  Stem { discs: List.filled_by(last_mark + 1, mark => Disc { diameter: butt - mark }), tip_cm: 7 }
}

// Past `at`, the center moves `slope` millimeters further aside at each mark.
pub fn with_kink(take stem: Stem, at: Mark, slope: Int) -> Stem {
  for mark in at..stem.discs.size { stem.discs[mark].offset += (mark - at) * slope }
  stem
}

pub fn with_rot(take stem: Stem, from: Mark, to: Mark, rot: Percent) -> Stem {
  for mark in from..=to { stem.discs[mark].rot = rot }
  stem
}

pub fn with_offer(list: PriceList, added: Offer) -> PriceList {
  list.with_length_from(PriceList { ..standard, offers: [added] }, added.length)
}
