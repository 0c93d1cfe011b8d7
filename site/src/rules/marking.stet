// How a trainee's division compares with the best one.
import json { Json }
import ./best { Solution }
import ./cuts { Cuts }
import ./division { divide }

pub const full_marks = 100

// Both sums are in cents.
pub data Score is Json { earned: Int, best: Int } where 0 <= earned <= best

pub fn Score.lost(self) -> Int { @best - @earned }

// The share of the best value that was earned. It's rounded down, so one lost cent costs a mark.
pub fn Score.marks(self) -> Int {
  claim 0 <= result <= full_marks
  claim (result == full_marks) == (@earned == @best)
  claim if @best > 0 { result * @best <= 100 * @earned < (result + 1) * @best }

  if @earned == @best { full_marks } else { @earned * full_marks / @best }
}

pub fn score(solution: Solution, cuts: Cuts) -> Score {
  require cuts.fits(solution.stem)
  claim terminates
  claim never panics
  spec value = divide(solution.stem, solution.list, cuts).cents()
  claim result.earned == value and result.best == solution.best_cents()

  // Any division that matches the best value gets full marks, wherever its cuts are.
  claim (result.marks() == 100) == (value == solution.best_cents())
  claim result.lost() == solution.costs(cuts).sum() + solution.most_above(cuts.end())

  // No cut has a negative cost, so she can't have earned more than the best.
  prove solution.costs(cuts).sum() >= 0
  Score { earned: divide(solution.stem, solution.list, cuts).cents(), best: solution.best_cents() }
}
