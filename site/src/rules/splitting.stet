// The proof that adding a class changes nothing for a trainee, until its prices are changed. That's
// `adding_a_class_changes_nothing`, at the end. The new list sells like the old one, and the lemmas
// carry that up from grades to sales, best values, scores and habits.
//
// Two more of its lemmas are beside the private code that they're about: `next_cuts_agree` in
// habits.stet, and `evidence_agrees` in evidence.stet.
import ./best { Solution, solve }
import ./cuts { Cuts }
import ./division { divide, piece_between }
import ./evidence { evidence_agrees, examine }
import ./grading { best_grade, sell, worth }
import ./habits { Habit, next_cuts_agree }
import ./marking { score }
import ./prices { ClassStart, Grade, PriceList }
import ./spans { join_offcuts }
import ./stem { Mark, Quality, Stem }

// The list that `add_class` leaves, whether or not it refuses.
spec fn after_adding_class(list: PriceList, grade: Grade, from: ClassStart) -> PriceList {
  var split = list
  _ = split.add_class(grade, from)
  split
}

spec fn are_alike(one: Solution, other: Solution) -> Bool {
  one.stem == other.stem and one.list.sells_like(other.list)
}

proof fn grades_agree(list: PriceList, other: PriceList, quality: Quality, length: Int) {
  require list.sells_like(other)
  claim best_grade(list, quality, length) == best_grade(other, quality, length)
}

proof fn sales_agree(stem: Stem, list: PriceList, other: PriceList, from: Mark, to: Mark) {
  require list.sells_like(other) and from < to <= stem.last_mark()
  claim sell(stem, list, from, to) == sell(stem, other, from, to)

  grades_agree(list, other, stem.quality(from, to), to - from)
}

// By induction from the top: either list's best next cut earns as much on the other.
proof fn best_values_agree(one: Solution, other: Solution, from: Mark) {
  require are_alike(one, other) and from <= one.stem.last_mark()
  decreases one.stem.last_mark() - from
  claim every mark in from..=one.stem.last_mark() { one.most_above(mark) == other.most_above(mark) }

  if from < one.stem.last_mark() { best_values_agree(one, other, from + 1) }
  if one.best_next(from) is some(to) {
    sales_agree(one.stem, one.list, other.list, from, to)
    prove other.cost(from, to) >= 0
  }

  if other.best_next(from) is some(to) {
    sales_agree(one.stem, one.list, other.list, from, to)
    prove one.cost(from, to) >= 0
  }
}

proof fn scores_agree(one: Solution, other: Solution, cuts: Cuts) {
  require are_alike(one, other) and cuts.fits(one.stem)
  claim divide(one.stem, one.list, cuts).pieces == divide(other.stem, other.list, cuts).pieces
  claim score(one, cuts) == score(other, cuts)

  best_values_agree(one, other, 0)

  // Each of her pieces sells as it did.
  prove every index, to in cuts.marks {
    sell(one.stem, one.list, cuts.start_of(index), to)
      == sell(one.stem, other.list, cuts.start_of(index), to)
  } by {
    sales_agree(one.stem, one.list, other.list, cuts.start_of(index), to)
  }
}

proof fn habits_agree(habit: Habit, stem: Stem, list: PriceList, other: PriceList, from: Mark) {
  require list.sells_like(other) and from <= stem.last_mark()
  claim habit.next_cuts(stem, list, from) == habit.next_cuts(stem, other, from)
  claim habit.next_spans(stem, list, from) == habit.next_spans(stem, other, from)

  // Each piece that the habit could make sells as it did.
  prove every to in from + 1..=stem.last_mark() {
    sell(stem, list, from, to) == sell(stem, other, from, to)
  } by {
    sales_agree(stem, list, other, from, to)
  }

  next_cuts_agree(habit, stem, list, other, from)
}

pub proof fn adding_a_class_changes_nothing(
  stem: Stem,
  list: PriceList,
  grade: Grade,
  from: ClassStart,
  cuts: Cuts,
  habit: Habit,
) {
  require cuts.fits(stem)

  spec before = solve(stem, list)
  spec after = solve(stem, after_adding_class(list, grade, from))
  claim divide(stem, after.list, cuts).pieces == divide(stem, list, cuts).pieces
  claim score(after, cuts) == score(before, cuts)
  claim if examine(before, cuts, habit) returns found
      and examine(after, cuts, habit) returns again {
    again == found
  }

  scores_agree(after, before, cuts)
  best_values_agree(after, before, 0)
  prove every mark in 0..=stem.last_mark() {
    habit.next_spans(stem, after.list, mark) == habit.next_spans(stem, list, mark)
  } by {
    habits_agree(habit, stem, after.list, list, mark)
  }

  prove every start in 0..stem.last_mark() {
    every to in start + 1..=stem.last_mark() { after.cost(start, to) == before.cost(start, to) }
  } by {
    sales_agree(stem, after.list, list, start, to)
  }

  prove join_offcuts(after, cuts) == join_offcuts(before, cuts)
  evidence_agrees(after, before, cuts, habit)
}
