// Where each part of a stem goes in its picture. Thickness and bends are drawn larger than life.
import ../rules/stem { Disc, Mark, Stem, cm_per_mark, max_mark }

pub const width = 960.0

const butt_x = 26.0
const tip_x = 926.0
const units_per_mm = 0.2
const sky_height = 62.0
const ruler_height = 46.0
const gap_above_ruler = 34.0

// `axis` is the height in the picture of a disc that has no offset.
pub data Layout { units_per_mark: F64, axis: F64, height: F64 }

pub fn Layout.new(stem: Stem) -> Layout {
  var highest = 0, lowest = 0
  for disc in stem.discs {
    highest = max(highest, disc.offset + disc.diameter / 2)
    lowest = min(lowest, disc.offset - disc.diameter / 2)
  }

  Layout {
    units_per_mark: (tip_x - butt_x) * F64(cm_per_mark) / F64(stem.length_cm()),
    axis: sky_height + F64(highest) * units_per_mm,
    height: sky_height + F64(highest - lowest) * units_per_mm + gap_above_ruler + ruler_height,
  }
}

pub fn Layout.x(self, mark: Int) -> F64 { butt_x + F64(mark) * @units_per_mark }

// How far across the picture a mark is, for what's laid over it.
pub fn Layout.percent(self, mark: Int) -> F64 { @x(mark) * 100.0 / width }

// The mark that's nearest to a point, given as a share of the picture's width. It may be off the
// stem.
pub fn Layout.mark_at(self, share: F64) -> Int {
  ((share * width - butt_x) / @units_per_mark).round().to_int_clamped(0, max_mark)
}

pub fn Layout.y(self, millimeters: Int) -> F64 { @axis - F64(millimeters) * units_per_mm }

pub fn Layout.ruler_y(self) -> F64 { @height - ruler_height }

// The corners of a shape that follows the stem's center, and is `thickness` millimeters across.
pub fn Layout.band(self, stem: Stem, from: Mark, to: Mark, thickness: fn(Disc) -> Int) -> Text {
  var upper = List<Text>(), lower = List<Text>()
  for mark in from..=to {
    disc = stem.discs[mark]
    half = F64(thickness(disc)) * units_per_mm / 2.0
    upper.push(point(@x(mark), @y(disc.offset) - half))
    lower.push(point(@x(mark), @y(disc.offset) + half))
  }

  (upper + lower.reversed()).join(" ")
}

fn point(x: F64, y: F64) -> Text { "{x.to_fixed(1)},{y.to_fixed(1)}" }
