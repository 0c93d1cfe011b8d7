// Where a trainee has got to: the stem in front of her, and her cuts on it.
import json { Json }
import ./cuts { Cuts }
import ./forest { StemNumber, grow }

// Everyone starts on this stem, since it has rot, a bend and a log of every grade.
const first_stem = 70

pub type Drill {
  pub readonly number: StemNumber,
  pub readonly cuts: Cuts,
  pub readonly is_checked: Bool = false,
}
  where cuts.fits(grow(number))

pub Drill is Json

pub fn Drill.new() -> Drill { Drill { number: first_stem, cuts: Cuts() } }

pub fn Drill.place(edit self, cuts: Cuts) {
  if not @is_checked and cuts.fits(grow(@number)) { @cuts = cuts }
}

pub fn Drill.check(edit self) { @is_checked = true }

pub fn Drill.try_again(edit self) { @is_checked = false }

pub fn Drill.begin(edit self, number: StemNumber) {
  @cuts = Cuts()
  @number = number
  @is_checked = false
}
