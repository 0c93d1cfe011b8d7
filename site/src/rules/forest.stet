// Grows spruce stems. A stem is known by its number, and the same number always gives the same one.
import random { Rng }
import unicode
import ./stem { Disc, Mark, Stem }

pub const max_number = 999_999

pub type StemNumber = Int where 1 <= it <= max_number, "Enter a number from 1 to 999999."

// Every stem has narrowed to this many millimeters by its last mark.
const top_diameter = 45

// A bend turns the stem gradually, over this many marks on each side of its middle.
const bend_reach = 3

// Reads a number as someone has typed it or put it in a link.
pub fn read_number(text: Str) -> StemNumber? {
  spec digits = unicode.trim(text).bytes
  claim if result is some(number) { digits.parse_digits(10) == number and 1 <= number <= 999_999 }
  claim if digits.parse_digits(10) is some(1..=999_999) { result is not none }

  StemNumber.of(try unicode.trim(text).bytes.parse_digits(10))
}

pub fn grow(number: StemNumber) -> Stem {
  var rng = random.new(number)
  var stem = sound_stem(edit rng)
  last = stem.last_mark()

  // A tree that has leaned one way grows back the other.
  side = if chance(edit rng, 0.5) { 1 } else { -1 }
  if chance(edit rng, 0.8) {
    add_bend(edit stem, between(edit rng, 12, last / 3), side * between(edit rng, 35, 90))
  }

  if chance(edit rng, 0.6) {
    add_bend(
      edit stem,
      between(edit rng, last / 3 + 10, last * 2 / 3),
      -side * between(edit rng, 35, 80),
    )
  }

  if chance(edit rng, 0.45) {
    add_rot(edit stem, 0, between(edit rng, 6, 34), between(edit rng, 15, 75))
  }

  if chance(edit rng, 0.35) {
    add_rot(
      edit stem,
      between(edit rng, 35, last * 2 / 3),
      between(edit rng, 4, 12),
      between(edit rng, 15, 65),
    )
  }

  lay_level(edit stem)
  stem
}

// Thicker trees are taller. Each flares at the butt, and tapers fastest inside its crown.
fn sound_stem(edit rng: Rng) -> Stem {
  thickness = between(edit rng, 240, 400)
  last = 85 + thickness / 4 + between(edit rng, 0, 35)
  even_taper = between(edit rng, 40, 70)
  discs = List.filled_by(last + 1, mark => {
    narrowing = even_taper * mark * last * last + (100 - even_taper) * mark.pow(3)
    lost = (thickness - top_diameter) * narrowing / (100 * last.pow(3))
    flare = thickness * max(0, 10 - mark).pow(2) / 700
    Disc { diameter: thickness - lost + flare }
  })

  Stem { discs, tip_cm: between(edit rng, 1, 10) }
}

// `turn` is how far the stem changes course, in millimeters for each meter.
fn add_bend(edit stem: Stem, middle: Mark, turn: Int) {
  for mark in middle - bend_reach..stem.discs.size {
    stem.discs[mark].offset += if mark < middle + bend_reach {
      turn * (mark - middle + bend_reach).pow(2) / (40 * bend_reach)
    } else {
      turn * (mark - middle) / 10
    }
  }
}

// Rot is widest at `middle`, and dies away within `reach` marks on each side.
fn add_rot(edit stem: Stem, middle: Mark, reach: Int, percent: Int) {
  for mark in max(0, middle - reach)..min(middle + reach, stem.discs.size) {
    rot = percent * (reach.pow(2) - (mark - middle).pow(2)) / reach.pow(2)
    stem.discs[mark].rot = max(stem.discs[mark].rot, rot)
  }
}

// Turns the stem so that its top is in line with its butt, and it fits a wide picture.
fn lay_level(edit stem: Stem) {
  last = stem.last_mark()
  drift = stem.discs[last].offset
  for mark in 0..=last { stem.discs[mark].offset -= drift * mark / last }
}

// `random` promises the same `below` and `float` in every release, but not `between` or `chance`.
fn between(edit rng: Rng, low: Int, high: Int) -> Int { low + rng.below(high - low + 1) }

fn chance(edit rng: Rng, probability: F64) -> Bool { rng.float() < probability }
