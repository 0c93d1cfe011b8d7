// Tests a trainee's cuts against a habit.
import json { Json }
import ./best { Solution }
import ./cuts { Cuts }
import ./division { divide }
import ./habits { Habit }

// Nobody could judge a smaller loss than this many cents by eye.
const least_telling_cost = 20

// A chance is a point where following the habit was sure to lose money. `followed` counts those at
// which she followed it anyway, and `cents` is what those cuts cost her.
pub data Evidence is Json { chances: Int = 0, followed: Int = 0, cents: Int = 0 }
  where 0 <= followed <= chances and cents >= 0

pub fn Evidence.plus(self, other: Evidence) -> Evidence {
  Evidence {
    chances: @chances + other.chances,
    followed: @followed + other.followed,
    cents: @cents + other.cents,
  }
}

// Once may be a slip.
pub fn Evidence.shows_habit(self) -> Bool { @followed >= 2 and @followed > @chances / 2 }

pub fn examine(solution: Solution, cuts: Cuts, habit: Habit) -> Evidence {
  require cuts.fits(solution.stem)
  spec earned = divide(solution.stem, solution.list, cuts).cents()

  // A habit is never blamed for more than was lost, nor found in cuts that got full marks.
  claim result.cents <= solution.best_cents() - earned
  claim if earned == solution.best_cents() { result.followed == 0 }

  costs = solution.costs(cuts)
  var chances = 0, followed = 0, cents = 0
  for index, cost in costs {
    invariant 0 <= followed <= chances and followed <= cents <= costs[..index].sum()

    from = cuts.start_of(index)
    habitual = habit.next_cuts(solution.stem, solution.list, from)
    if habitual.is_empty() or habitual.any(to => solution.cost(from, to) < least_telling_cost) {
      continue
    }

    chances += 1
    if habitual.has(cuts.marks[index]) {
      followed += 1
      cents += cost
    }
  }

  Evidence { chances, followed, cents }
}
