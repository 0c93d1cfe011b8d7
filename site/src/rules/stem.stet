// A felled stem, as the harvester head measures it, and the measurements of a piece of it.

// The saw can only stop at a mark. Marks are this far apart, and mark 0 is the butt.
pub const cm_per_mark = 10

// No stem in the drill is longer than 40 m.
pub const max_mark = 400

pub type Mark = Int where 0 <= it <= max_mark
pub type Millimeters = Int where 0 <= it <= 999, "Enter a whole number from 0 to 999."
pub type Percent = Int where 0 <= it <= 100, "Enter a whole number from 0 to 100."
pub type Offset = Int where -9999 <= it <= 9999
pub type TipLength = Int where 1 <= it <= cm_per_mark

// The cross-section at one mark. `offset` is how many millimeters its center lies to one side, and
// `rot` is the share of its diameter that's rotten.
pub data Disc { diameter: Millimeters, offset: Offset = 0, rot: Percent = 0 }

// There's a disc for each mark, and the stem goes on for `tip_cm` past the last one.
pub data Stem { discs: List<Disc>, tip_cm: TipLength } where 1 <= discs.size <= max_mark + 1

// What a buyer looks at, apart from the length. The thin end and the bend are in millimeters.
pub data Quality { thin_end: Millimeters, bend: Int, rot: Percent }

pub fn Stem.last_mark(self) -> Mark { @discs.size - 1 }

pub fn Stem.length_cm(self) -> Int { @last_mark() * cm_per_mark + @tip_cm }

// Whether the center at `mark` is within `limit` of the straight line between the centers at `from`
// and `to`. Both sides are multiplied by the length, so nothing is rounded.
pub spec fn Stem.is_near_line(self, from: Mark, to: Mark, mark: Mark, limit: Int) -> Bool {
  require from < to <= @last_mark() and from <= mark <= to

  moved = @discs[mark].offset - @discs[from].offset
  line_moved = @discs[to].offset - @discs[from].offset
  (moved * (to - from) - line_moved * (mark - from)).abs() <= limit * (to - from)
}

// How far the center at `mark` is from the straight line between the centers at `from` and `to`.
// It's rounded up, so that rounding never lets a log slip under a limit.
pub fn Stem.bend_at(self, from: Mark, to: Mark, mark: Mark) -> Int {
  require from < to <= @last_mark() and from <= mark <= to
  claim every limit: Millimeters { (result <= limit) == @is_near_line(from, to, mark, limit) }

  line = @discs[from].offset * (to - mark) + @discs[to].offset * (mark - from)
  (@discs[mark].offset * (to - from) - line).abs().ceil_div(to - from)
}

// A piece is as bent and as rotten as it is at its worst mark, and both its ends count.
pub fn Stem.quality(self, from: Mark, to: Mark) -> Quality {
  require from < to <= @last_mark()
  claim result.thin_end == min(@discs[from].diameter, @discs[to].diameter)
  claim every mark in from..=to { @discs[mark].rot <= result.rot }
  claim any mark in from..=to { @discs[mark].rot == result.rot }
  claim every mark in from..=to { @bend_at(from, to, mark) <= result.bend }
  claim any mark in from..=to { @bend_at(from, to, mark) == result.bend }

  var bend = @bend_at(from, to, from), rot = @discs[from].rot
  for mark in from + 1..=to {
    bend = max(bend, @bend_at(from, to, mark))
    rot = max(rot, @discs[mark].rot)
  }

  Quality { thin_end: min(@discs[from].diameter, @discs[to].diameter), bend, rot }
}
