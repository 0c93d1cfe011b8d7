// Rules of thumb that operators fall into, and the cuts that each one leads to.
import json { Json }
import ./best { Solution }
import ./cuts { Cuts }
import ./division { Piece, piece_between }
import ./grading { best_grade, sell }
import ./prices { PriceList }
import ./spans { Span, one_piece }
import ./stem { Mark, Quality, Stem }

pub table Habit | label: Str {
  longest       | "Longest log first"
  shortest      | "Shortest log first"
  top_price     | "Top price first"
  past_bends    | "Cutting past bends"
  keeps_rot     | "Leaving rot in"
  dumps_rot     | "Dumping all rot"
  drops_class   | "Dropping a class"
}

pub Habit is Json

// Whether a log sells, and a shorter one would have sold as the same grade, in a class that pays
// more for the log's length than its own does.
spec fn drops_a_class(stem: Stem, list: PriceList, from: Mark, to: Mark) -> Bool {
  require from < to <= stem.last_mark()

  sell(stem, list, from, to) is some(sale)
    and (any end in from + 1..to {
      sell(stem, list, from, end)?.grade == sale.grade
        and list.price(sale.grade, to - from, stem.quality(from, end).thin_end) > sale.price
    })
}

// The next cuts from `from` that would follow the habit. There are none where it has nothing to
// say.
pub fn Habit.next_cuts(self, stem: Stem, list: PriceList, from: Mark) -> List<Mark> {
  require from <= stem.last_mark()
  claim every to in result { from < to <= stem.last_mark() }
  claim every to in result { self == :dumps_rot or list.has_length(to - from) }
  claim every to in from + 1..=stem.last_mark() {
    if self == :drops_class { result.has(to) == drops_a_class(stem, list, from, to) }
  }

  pieces = listed_pieces(stem, list, from)
  logs = pieces.filter(piece => piece.sale is not none)
  prove every log in logs {
    is_outclassed(log, logs, list) == drops_a_class(stem, list, from, log.to)
  }

  prove every to in from + 1..=stem.last_mark() {
    sell(stem, list, from, to) is none or logs.has(piece_between(stem, list, from, to))
  }

  prove every to in from + 1..=stem.last_mark() {
    not drops_a_class(stem, list, from, to)
      or logs.filter(log => is_outclassed(log, logs, list)).has(piece_between(stem, list, from, to))
  }

  match self {
    // Taking the only log that sells shows no preference.
    :longest | :shortest if logs.size < 2 => []
    :longest => [logs[logs.size - 1].to]
    :shortest => [logs[0].to]
    :top_price => ends(dearest(logs))
    :past_bends =>
      ends(pieces.filter(it => would_pay_more(it, list, Quality { ..it.quality, bend: 0 })))
    :keeps_rot =>
      ends(pieces.filter(it => would_pay_more(it, list, Quality { ..it.quality, rot: 0 })))
    :dumps_rot => ends_past_rot(stem, list, from).filter(to => sell(stem, list, from, to) is none)
    :drops_class => ends(logs.filter(log => is_outclassed(log, logs, list)))
  }
}

// Every way to follow the habit from `from`. Rot can also be dumped in slices, even as far as a
// mark where a single cut would have made a log that sells.
pub fn Habit.next_spans(self, stem: Stem, list: PriceList, from: Mark) -> List<Span> {
  require from <= stem.last_mark()
  claim every span in result { span.from == from and span.to <= stem.last_mark() }
  claim every span in result { self == :dumps_rot or not span.is_offcut }

  whole = @next_cuts(stem, list, from).map(to => one_piece(list, from, to))
  if self != :dumps_rot { return whole }
  whole + ends_past_rot(stem, list, from).map(to => Span { from, to, is_offcut: true })
}

// A piece of each listed length that the stem has room for, from the shortest to the longest.
fn listed_pieces(stem: Stem, list: PriceList, from: Mark) -> List<Piece> {
  claim every piece in result {
    from < piece.to <= stem.last_mark()
      and list.has_length(piece.to - from)
      and piece == piece_between(stem, list, from, piece.to)
  }

  claim every to in from + 1..=stem.last_mark() {
    if list.has_length(to - from) { result.has(piece_between(stem, list, from, to)) }
  }

  lengths =
    list.offers.map(offer => offer.length).filter(length => from + length <= stem.last_mark())
  lengths.map(length => piece_between(stem, list, from, from + length))
}

fn ends(pieces: [Piece]) -> List<Mark> { pieces.map(piece => piece.to) }

fn price_of(piece: Piece) -> Int { piece.sale?.price else 0 }

// The logs with the highest price for a cubic meter, unless they all have the same.
fn dearest(logs: [Piece]) -> List<Piece> {
  highest = logs.map(price_of).max() else return []
  found = logs.filter(log => price_of(log) == highest)
  if found.size == logs.size { [] } else { found }
}

fn would_pay_more(piece: Piece, list: PriceList, mended: Quality) -> Bool {
  length = piece.to - piece.from
  best_grade(list, mended, length) is some(grade)
    and list.price(grade, length, mended.thin_end) > price_of(piece)
}

// Both classes are priced at this log's length, so a list that only pays more for short logs has no
// class to drop.
fn is_outclassed(log: Piece, logs: [Piece], list: PriceList) -> Bool {
  sale = log.sale else return false
  logs.any(shorter => {
    shorter.to < log.to
      and shorter.sale?.grade == sale.grade
      and list.price(sale.grade, log.to - log.from, shorter.quality.thin_end) > sale.price
  })
}

// Waste dumps rot if it holds some, ends in sound wood, and has no sound stretch as long as the
// shortest log. So it may begin below the rot, where the last log ended.
fn ends_past_rot(stem: Stem, list: PriceList, from: Mark) -> List<Mark> {
  shortest = list.offers.first()?.length else return []
  var marks = List<Mark>(), sound_from = from
  for to in from..=stem.last_mark() {
    if stem.discs[to].rot > 0 {
      sound_from = to + 1
    } else if to - sound_from >= shortest {
      break
    } else if from < sound_from {
      marks.push(to)
    }
  }

  marks
}

// Whether this cut is the cheapest that follows the habit, or a perfect one where it doesn't apply.
spec fn Habit.is_only_fault(self, solution: Solution, from: Mark, to: Mark) -> Bool {
  require from < to <= solution.stem.last_mark()

  habitual = @next_cuts(solution.stem, solution.list, from)
  if habitual.is_empty() { return solution.cost(from, to) == 0 }
  habitual.has(to)
    and (every other in habitual { solution.cost(from, to) <= solution.cost(from, other) })
}

// The cuts of an operator who follows the habit wherever it applies, and has no other fault. Where
// it leaves her a choice, she makes the cut that costs least.
pub fn Habit.cuts(self, solution: Solution) -> Cuts {
  claim terminates
  claim result.fits(solution.stem)
  claim every index, to in result.marks { @is_only_fault(solution, result.start_of(index), to) }

  // She stops only when the habit has nothing more to say, and nothing in the top would sell.
  claim @next_cuts(solution.stem, solution.list, result.end()).is_empty()
  claim solution.most_above(result.end()) == 0

  var cuts = Cuts()
  loop {
    decreases solution.stem.last_mark() - cuts.end()

    // Each cut so far is one that she would make.
    invariant every index, to in cuts.marks { @is_only_fault(solution, cuts.start_of(index), to) }

    from = cuts.end()
    habitual = @next_cuts(solution.stem, solution.list, from).min_by(to => solution.cost(from, to))
    cuts.add(habitual else solution.best_next(from) else return cuts)
  }
}

// Habits see a list only through what it pays. This is a step in splitting.stet's proof that adding
// a class changes no habit's traps, and is here since it has to name this file's private helpers.
// Each habit that picks its cuts by a filter needs a branch, which shows that the filters agree.
pub proof fn next_cuts_agree(
  habit: Habit,
  stem: Stem,
  list: PriceList,
  other: PriceList,
  from: Mark,
) {
  require from <= stem.last_mark() and list.offers == other.offers
  require every length: Int { list.pays_like(other, length) }
  require every length: Int {
    every quality: Quality {
      best_grade(list, quality, length) == best_grade(other, quality, length)
    }
  }

  require every to in from + 1..=stem.last_mark() {
    sell(stem, list, from, to) == sell(stem, other, from, to)
  }

  claim habit.next_cuts(stem, list, from) == habit.next_cuts(stem, other, from)

  pieces = listed_pieces(stem, list, from)
  logs = pieces.filter(piece => piece.sale is not none)
  prove pieces == listed_pieces(stem, other, from)
  prove ends_past_rot(stem, list, from) == ends_past_rot(stem, other, from)
  (cuts, others) = (habit.next_cuts(stem, list, from), habit.next_cuts(stem, other, from))
  if habit == :past_bends {
    prove cuts
      == ends(pieces.filter(it => would_pay_more(it, list, Quality { ..it.quality, bend: 0 })))
    prove others
      == ends(pieces.filter(it => would_pay_more(it, other, Quality { ..it.quality, bend: 0 })))
    filter_same(
      pieces,
      it => would_pay_more(it, list, Quality { ..it.quality, bend: 0 }),
      it => would_pay_more(it, other, Quality { ..it.quality, bend: 0 }),
    )
  } else if habit == :keeps_rot {
    prove cuts
      == ends(pieces.filter(it => would_pay_more(it, list, Quality { ..it.quality, rot: 0 })))
    prove others
      == ends(pieces.filter(it => would_pay_more(it, other, Quality { ..it.quality, rot: 0 })))
    filter_same(
      pieces,
      it => would_pay_more(it, list, Quality { ..it.quality, rot: 0 }),
      it => would_pay_more(it, other, Quality { ..it.quality, rot: 0 }),
    )
  } else if habit == :dumps_rot {
    marks = ends_past_rot(stem, list, from)
    prove cuts == marks.filter(to => sell(stem, list, from, to) is none)
    prove others == marks.filter(to => sell(stem, other, from, to) is none)
    filter_same(
      marks,
      to => sell(stem, list, from, to) is none,
      to => sell(stem, other, from, to) is none,
    )
  } else if habit == :drops_class {
    prove cuts == ends(logs.filter(it => is_outclassed(it, logs, list)))
    prove others == ends(logs.filter(it => is_outclassed(it, logs, other)))
    filter_same(logs, it => is_outclassed(it, logs, list), it => is_outclassed(it, logs, other))
  } else {
    prove cuts == others
  }
}
