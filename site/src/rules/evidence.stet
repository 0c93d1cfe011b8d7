// Tests a trainee's cuts against a habit.
import json { Json }
import ./best { Solution }
import ./cuts { Cuts }
import ./division { divide }
import ./habits { Habit }
import ./marking { score }
import ./spans { Span, join_offcuts, slices_an_offcut, slicing_keeps_the_spans }
import ./stem { Mark }

// Nobody could judge a smaller loss than this many cents by eye.
const least_telling_cost = 20

// A chance is a point where following the habit was sure to lose money. `followed` counts those at
// which she followed it anyway, and `cents` is what those cuts cost her.
pub data Evidence is Json { chances: Int = 0, followed: Int = 0, cents: Int = 0 }
  where 0 <= followed <= chances and cents >= 0

pub fn Evidence.plus(self, other: Evidence) -> Evidence {
  Evidence {
    chances: @chances + other.chances,
    followed: @followed + other.followed,
    cents: @cents + other.cents,
  }
}

// Once may be a slip.
pub fn Evidence.shows_habit(self) -> Bool {
  claim result == (@followed >= 2 and @followed > @chances - @followed)

  @followed >= 2 and @followed > @chances / 2
}

// Whether a habit can be followed from a mark, and each way of following it loses at least 20
// cents. The 20 is README.md's, and not the code's.
spec fn is_trap(solution: Solution, habit: Habit, from: Mark) -> Bool {
  require from <= solution.stem.last_mark()

  habitual = habit.next_spans(solution.stem, solution.list, from)
  habitual.size > 0 and (every span in habitual { span.cost(solution) >= 20 })
}

// Whether a span of hers followed the habit into a trap.
spec fn falls_for(solution: Solution, habit: Habit, span: Span) -> Bool {
  require span.to <= solution.stem.last_mark()

  is_trap(solution, habit, span.from)
    and habit.next_spans(solution.stem, solution.list, span.from).has(span)
}

spec fn blame(solution: Solution, habit: Habit, span: Span) -> Int {
  require span.to <= solution.stem.last_mark()

  if falls_for(solution, habit, span) { span.cost(solution) } else { 0 }
}

pub fn examine(solution: Solution, cuts: Cuts, habit: Habit) -> Evidence {
  require cuts.fits(solution.stem)
  spec earned = divide(solution.stem, solution.list, cuts).cents()

  // A habit is never blamed for more than was lost, nor found in cuts that got full marks.
  claim result.cents <= solution.best_cents() - earned
  claim if earned == solution.best_cents() { result.followed == 0 }

  // Every trap at the start of one of her spans is counted, and nothing else is.
  spec hers = join_offcuts(solution, cuts)
  claim result.chances == hers.count(span => is_trap(solution, habit, span.from))
  claim result.followed == hers.count(span => falls_for(solution, habit, span))
  claim result.cents == hers.sum(span => blame(solution, habit, span))

  var chances = 0, followed = 0, cents = 0
  for index, span in join_offcuts(solution, cuts) {
    invariant 0 <= followed <= chances
      and followed <= cents <= hers[..index].sum(it => it.cost(solution))
    invariant chances == hers[..index].count(it => is_trap(solution, habit, it.from))
    invariant followed == hers[..index].count(it => falls_for(solution, habit, it))
    invariant cents == hers[..index].sum(it => blame(solution, habit, it))

    habitual = habit.next_spans(solution.stem, solution.list, span.from)
    if habitual.is_empty() or habitual.any(it => it.cost(solution) < least_telling_cost) {
      continue
    }

    chances += 1
    if habitual.has(span) {
      followed += 1
      cents += span.cost(solution)
    }
  }

  Evidence { chances, followed, cents }
}

// Slicing an offcut in two changes neither her score nor the evidence of any habit.
pub proof fn slicing_changes_nothing(
  solution: Solution,
  whole: Cuts,
  sliced: Cuts,
  index: Int,
  habit: Habit,
) {
  require whole.fits(solution.stem) and slices_an_offcut(solution.list, whole, sliced, index)
  claim score(solution, sliced) == score(solution, whole)
  claim if examine(solution, whole, habit) returns before
      and examine(solution, sliced, habit) returns after {
    after == before
  }

  slicing_keeps_the_spans(solution, whole, sliced, index)
}

// The evidence depends on the prices only through her spans, the habit's spans and what cuts cost.
// This is the last step in splitting.stet's proof that adding a class changes no habit's traps or
// loss, and is here since it has to name this file's private spec functions.
pub proof fn evidence_agrees(one: Solution, other: Solution, cuts: Cuts, habit: Habit) {
  require one.stem == other.stem and cuts.fits(one.stem)
  require join_offcuts(one, cuts) == join_offcuts(other, cuts)
  require every from in 0..=one.stem.last_mark() {
    habit.next_spans(one.stem, one.list, from) == habit.next_spans(one.stem, other.list, from)
  }

  require every span: Span {
    span.to > one.stem.last_mark() or span.cost(one) == span.cost(other)
  }

  claim if examine(one, cuts, habit) returns found and examine(other, cuts, habit) returns again {
    found == again
  }

  hers = join_offcuts(one, cuts)
  prove every span in hers { span.to <= one.stem.last_mark() }
  prove every span in hers {
    is_trap(one, habit, span.from) == is_trap(other, habit, span.from)
  }

  prove every span in hers { falls_for(one, habit, span) == falls_for(other, habit, span) }
  prove every span in hers { blame(one, habit, span) == blame(other, habit, span) }
  prove hers.count(it => is_trap(one, habit, it.from))
    == hers.count(it => is_trap(other, habit, it.from))
  prove hers.count(it => falls_for(one, habit, it)) == hers.count(it => falls_for(other, habit, it))
  prove hers.sum(it => blame(one, habit, it)) == hers.sum(it => blame(other, habit, it))
}
