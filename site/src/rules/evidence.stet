// Tests a trainee's cuts against a habit.
import json { Json }
import ./best { Solution }
import ./cuts { Cuts }
import ./division { divide }
import ./habits { Habit }
import ./stem { Mark }

// Nobody could judge a smaller loss than this many cents by eye.
const least_telling_cost = 20

// A chance is a point where following the habit was sure to lose money. `followed` counts those at
// which she followed it anyway, and `cents` is what those cuts cost her.
pub data Evidence is Json { chances: Int = 0, followed: Int = 0, cents: Int = 0 }
  where 0 <= followed <= chances and cents >= 0

pub fn Evidence.plus(self, other: Evidence) -> Evidence {
  Evidence {
    chances: @chances + other.chances,
    followed: @followed + other.followed,
    cents: @cents + other.cents,
  }
}

// Once may be a slip.
pub fn Evidence.shows_habit(self) -> Bool {
  claim result == (@followed >= 2 and @followed > @chances - @followed)

  @followed >= 2 and @followed > @chances / 2
}

// Whether a habit allows some cut from a mark, and each one that it allows loses at least 20 cents.
// The 20 is README.md's, and not the code's.
spec fn is_trap(solution: Solution, habit: Habit, from: Mark) -> Bool {
  require from <= solution.stem.last_mark()

  habitual = habit.next_cuts(solution.stem, solution.list, from)
  habitual.size > 0 and (every to in habitual { solution.cost(from, to) >= 20 })
}

// Whether her cut number `index` followed the habit into a trap.
spec fn falls_for(solution: Solution, cuts: Cuts, habit: Habit, index: Int) -> Bool {
  require cuts.fits(solution.stem) and 0 <= index < cuts.marks.size

  from = cuts.start_of(index)
  is_trap(solution, habit, from)
    and habit.next_cuts(solution.stem, solution.list, from).has(cuts.marks[index])
}

spec fn blame(solution: Solution, cuts: Cuts, habit: Habit, index: Int) -> Int {
  require cuts.fits(solution.stem) and 0 <= index < cuts.marks.size

  cost = solution.cost(cuts.start_of(index), cuts.marks[index])
  if falls_for(solution, cuts, habit, index) { cost } else { 0 }
}

pub fn examine(solution: Solution, cuts: Cuts, habit: Habit) -> Evidence {
  require cuts.fits(solution.stem)
  spec earned = divide(solution.stem, solution.list, cuts).cents()

  // A habit is never blamed for more than was lost, nor found in cuts that got full marks.
  claim result.cents <= solution.best_cents() - earned
  claim if earned == solution.best_cents() { result.followed == 0 }

  // Every trap at one of her cuts is counted, and nothing else is.
  spec indexes = range_list(0, cuts.marks.size)
  claim result.chances == indexes.count(at => is_trap(solution, habit, cuts.start_of(at)))
  claim result.followed == indexes.count(at => falls_for(solution, cuts, habit, at))
  claim result.cents == indexes.sum(at => blame(solution, cuts, habit, at))

  costs = solution.costs(cuts)
  var chances = 0, followed = 0, cents = 0
  for index, cost in costs {
    invariant 0 <= followed <= chances and followed <= cents <= costs[..index].sum()
    invariant followed == range_list(0, index).count(at => falls_for(solution, cuts, habit, at))
    invariant cents == range_list(0, index).sum(at => blame(solution, cuts, habit, at))

    from = cuts.start_of(index)
    habitual = habit.next_cuts(solution.stem, solution.list, from)
    if habitual.is_empty() or habitual.any(to => solution.cost(from, to) < least_telling_cost) {
      continue
    }

    chances += 1
    if habitual.has(cuts.marks[index]) {
      followed += 1
      cents += cost
    }
  }

  Evidence { chances, followed, cents }
}
