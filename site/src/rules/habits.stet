// Rules of thumb that operators fall into, and the cuts that each one leads to.
import json { Json }
import ./best { Solution }
import ./cuts { Cuts }
import ./division { Piece, piece_between }
import ./grading { best_grade, sell }
import ./prices { PriceList }
import ./spans { Span, one_piece }
import ./stem { Mark, Quality, Stem }

pub table Habit | label: Str {
  longest       | "Longest log first"
  shortest      | "Shortest log first"
  top_price     | "Top price first"
  past_bends    | "Cutting past bends"
  keeps_rot     | "Leaving rot in"
  dumps_rot     | "Dumping all rot"
  drops_class   | "Dropping a class"
}

pub Habit is Json

// The next cuts from `from` that would follow the habit. There are none where it has nothing to
// say.
pub fn Habit.next_cuts(self, stem: Stem, list: PriceList, from: Mark) -> List<Mark> {
  require from <= stem.last_mark()
  claim every to in result { from < to <= stem.last_mark() }
  claim every to in result { self == :dumps_rot or list.has_length(to - from) }

  lengths =
    list.offers.map(offer => offer.length).filter(length => from + length <= stem.last_mark())
  pieces = lengths.map(length => piece_between(stem, list, from, from + length))
  logs = pieces.filter(piece => piece.sale is not none)
  match self {
    // Taking the only log that sells shows no preference.
    :longest | :shortest if logs.size < 2 => []
    :longest => [logs[logs.size - 1].to]
    :shortest => [logs[0].to]
    :top_price => ends(dearest(logs))
    :past_bends =>
      ends(pieces.filter(it => would_pay_more(it, list, Quality { ..it.quality, bend: 0 })))
    :keeps_rot =>
      ends(pieces.filter(it => would_pay_more(it, list, Quality { ..it.quality, rot: 0 })))
    :dumps_rot => ends_past_rot(stem, list, from).filter(to => sell(stem, list, from, to) is none)
    :drops_class =>
      ends(logs.filter(log => logs.any(other => keeps_a_better_class(other, log, list))))
  }
}

// Every way to follow the habit from `from`. Rot can also be dumped in slices, even as far as a
// mark where a single cut would have made a log that sells.
pub fn Habit.next_spans(self, stem: Stem, list: PriceList, from: Mark) -> List<Span> {
  require from <= stem.last_mark()
  claim every span in result { span.from == from and span.to <= stem.last_mark() }
  claim every span in result { self == :dumps_rot or not span.is_offcut }

  whole = @next_cuts(stem, list, from).map(to => one_piece(list, from, to))
  if self != :dumps_rot { return whole }
  whole + ends_past_rot(stem, list, from).map(to => Span { from, to, is_offcut: true })
}

fn ends(pieces: [Piece]) -> List<Mark> { pieces.map(piece => piece.to) }

fn price_of(piece: Piece) -> Int { piece.sale?.price else 0 }

// The logs with the highest price for a cubic meter, unless they all have the same.
fn dearest(logs: [Piece]) -> List<Piece> {
  highest = logs.map(price_of).max() else return []
  found = logs.filter(log => price_of(log) == highest)
  if found.size == logs.size { [] } else { found }
}

fn would_pay_more(piece: Piece, list: PriceList, mended: Quality) -> Bool {
  length = piece.to - piece.from
  best_grade(list, mended, length) is some(grade)
    and list.price(grade, length, mended.thin_end) > price_of(piece)
}

// Both classes are priced at the longer log's length, so a list that only pays more for short logs
// has no class to drop.
fn keeps_a_better_class(shorter: Piece, log: Piece, list: PriceList) -> Bool {
  shorter.to < log.to
    and log.sale is some(sale)
    and shorter.sale?.grade == sale.grade
    and list.price(sale.grade, log.to - log.from, shorter.quality.thin_end) > sale.price
}

// Waste dumps rot if it holds some, ends in sound wood, and has no sound stretch as long as the
// shortest log. So it may begin below the rot, where the last log ended.
fn ends_past_rot(stem: Stem, list: PriceList, from: Mark) -> List<Mark> {
  shortest = list.offers.first()?.length else return []
  var marks = List<Mark>(), sound_from = from
  for to in from..=stem.last_mark() {
    if stem.discs[to].rot > 0 {
      sound_from = to + 1
    } else if to - sound_from >= shortest {
      break
    } else if from < sound_from {
      marks.push(to)
    }
  }

  marks
}

// Whether this cut is the cheapest that follows the habit, or a perfect one where it doesn't apply.
spec fn Habit.is_only_fault(self, solution: Solution, from: Mark, to: Mark) -> Bool {
  require from < to <= solution.stem.last_mark()

  habitual = @next_cuts(solution.stem, solution.list, from)
  if habitual.is_empty() { return solution.cost(from, to) == 0 }
  habitual.has(to)
    and (every other in habitual { solution.cost(from, to) <= solution.cost(from, other) })
}

// The cuts of an operator who follows the habit wherever it applies, and has no other fault. Where
// it leaves her a choice, she makes the cut that costs least.
pub fn Habit.cuts(self, solution: Solution) -> Cuts {
  claim terminates
  claim result.fits(solution.stem)
  claim every index, to in result.marks { @is_only_fault(solution, result.start_of(index), to) }

  // She stops only when the habit has nothing more to say, and nothing in the top would sell.
  claim @next_cuts(solution.stem, solution.list, result.end()).is_empty()
  claim solution.most_above(result.end()) == 0

  var cuts = Cuts()
  loop {
    decreases solution.stem.last_mark() - cuts.end()

    // Each cut so far is one that she would make.
    invariant every index, to in cuts.marks { @is_only_fault(solution, cuts.start_of(index), to) }

    from = cuts.end()
    habitual = @next_cuts(solution.stem, solution.list, from).min_by(to => solution.cost(from, to))
    cuts.add(habitual else solution.best_next(from) else return cuts)
  }
}
