// The marks at which a stem is to be cut.
import json { Json }
import ./stem { Mark, Stem }

// The cuts run from the butt to the top. None is at the butt itself, and no two are at one mark.
pub type Cuts { pub readonly marks: List<Mark> }
  claim every mark in @marks { mark > 0 }
  // allow(slow-guard): No more than 400 marks can be in order.
  claim every later in 0..@marks.size {
    every earlier in 0..later { @marks[earlier] < @marks[later] }
  }

pub Cuts is Json

pub fn Cuts.new() -> Cuts { Cuts { marks: [] } }

// Where the piece that ends at cut number `index` begins.
pub fn Cuts.start_of(self, index: Int) -> Mark {
  require 0 <= index <= @marks.size

  if index == 0 { 0 } else { @marks[index - 1] }
}

// Where the uncut top of the stem begins.
pub fn Cuts.end(self) -> Mark { @start_of(@marks.size) }

pub fn Cuts.fits(self, stem: Stem) -> Bool { @end() <= stem.last_mark() }

pub fn Cuts.add(edit self, mark: Mark) {
  claim every other: Mark {
    @marks.has(other) == (old @marks.has(other) or other == mark > 0)
  }

  claim if mark > old @end() { @marks == old @marks + [mark] }

  if mark == 0 or @marks.has(mark) { return }
  @marks.insert(@marks.find_where(other => other > mark) else @marks.size, mark)
}

pub fn Cuts.remove(edit self, index: Int) {
  require 0 <= index < @marks.size
  claim @marks == (old @marks)[..index] + (old @marks)[index + 1..]

  _ = @marks.remove(index)
}

// Moves a cut as near to `target` as it can go without meeting a neighbor or leaving the stem.
pub fn Cuts.slide(edit self, index: Int, target: Int, stem: Stem) {
  require 0 <= index < @marks.size and @fits(stem)
  claim @fits(stem) and @marks.size == old @marks.size
  claim every other in 0..@marks.size { other == index or @marks[other] == (old @marks)[other] }

  // No free mark between its neighbors is nearer to the target.
  claim every mark in 1..=stem.last_mark() {
    is_between = (index == 0 or @marks[index - 1] < mark)
      and (index + 1 == @marks.size or mark < @marks[index + 1])
    if is_between { (@marks[index] - target).abs() <= (mark - target).abs() }
  }

  highest = if index + 1 < @marks.size { @marks[index + 1] - 1 } else { stem.last_mark() }
  @marks[index] = target.clamp(@start_of(index) + 1, highest)
}
