// The most that a stem can earn, and a division that earns it.
import ./cuts { Cuts }
import ./division { divide }
import ./grading { worth }
import ./prices { PriceList }
import ./stem { Mark, Stem }

// A stem and a price list, with the most that can be earned above each mark.
pub type Solution { pub readonly stem: Stem, pub readonly list: PriceList, most: List<Int> }
  claim @most.size == @stem.discs.size
  claim every from in 0..@most.size { is_settled(@stem, @list, @most, from) }

// No next cut from this mark leads to more than `most` says, and one leads to just that.
spec fn is_settled(stem: Stem, list: PriceList, most: [Int], from: Mark) -> Bool {
  require from < most.size == stem.discs.size

  most[from] >= 0
    and (every to in from + 1..most.size { worth(stem, list, from, to) + most[to] <= most[from] })
    and (most[from] == 0
      or (any to in from + 1..most.size { worth(stem, list, from, to) + most[to] == most[from] }))
}

// Works down from the top, trying every next cut from every mark.
pub fn solve(stem: Stem, list: PriceList) -> Solution {
  claim result.stem == stem and result.list == list
  claim terminates
  claim never panics

  var most = List.filled(stem.discs.size, 0)
  for from in reverse 0..stem.discs.size {
    // Every mark above this one already has its exact value.
    invariant every mark in from + 1..most.size { is_settled(stem, list, most, mark) }

    var found = 0
    for to in from + 1..most.size { found = max(found, worth(stem, list, from, to) + most[to]) }
    most[from] = found
  }

  Solution { stem, list, most }
}

pub fn Solution.most_above(self, mark: Mark) -> Int {
  require mark <= @stem.last_mark()
  claim result >= 0

  @most[mark]
}

pub fn Solution.best_cents(self) -> Int { @most_above(0) }

// What it costs to cut next at `to`, even if every later cut is perfect.
pub fn Solution.cost(self, from: Mark, to: Mark) -> Int {
  require from < to <= @stem.last_mark()
  claim result >= 0

  @most[from] - worth(@stem, @list, from, to) - @most[to]
}

// The same, if nothing between the two marks is sold.
pub fn Solution.cost_of_wasting(self, from: Mark, to: Mark) -> Int {
  require from < to <= @stem.last_mark()
  claim result >= @cost(from, to)

  @most[from] - @most[to]
}

// Returns none if nothing above `from` would sell. Of several perfect cuts it takes the furthest,
// so that waste comes off in one piece.
pub fn Solution.best_next(self, from: Mark) -> Mark? {
  require from <= @stem.last_mark()
  claim (result is none) == (@most_above(from) == 0)
  claim if result is some(to) { from < to <= @stem.last_mark() and @cost(from, to) == 0 }

  if @most[from] == 0 { return none }
  for to in reverse from + 1..@most.size {
    if @cost(from, to) == 0 { return to }
  }

  none
}

// What each cut costs. With what's left in the top, that accounts for every cent that's lost.
pub fn Solution.costs(self, cuts: Cuts) -> List<Int> {
  require cuts.fits(@stem)
  spec pieces = divide(@stem, @list, cuts).pieces
  claim result.size == cuts.marks.size
  claim every index, cost in result { cost == @cost(cuts.start_of(index), cuts.marks[index]) >= 0 }
  claim divide(@stem, @list, cuts).cents() + result.sum() + @most_above(cuts.end()) == @best_cents()

  var costs = List<Int>()
  for index, mark in cuts.marks {
    invariant pieces[..index].sum(piece => piece.cents()) + costs.sum()
      == @best_cents() - @most_above(cuts.start_of(index))

    costs.push(@cost(cuts.start_of(index), mark))
  }

  costs
}

pub fn Solution.best_cuts(self) -> Cuts {
  claim terminates
  claim never panics
  claim result.fits(@stem) and divide(@stem, @list, result).cents() == @best_cents()

  var cuts = Cuts()
  while @best_next(cuts.end()) is some(mark) {
    decreases @stem.last_mark() - cuts.end()
    invariant every index, to in cuts.marks { @cost(cuts.start_of(index), to) == 0 }

    cuts.add(mark)
  }

  prove @costs(cuts).sum() == 0
  cuts
}

// No way of cutting the stem at its marks earns more than the best value.
pub proof fn nothing_beats_the_best(stem: Stem, list: PriceList, cuts: Cuts) {
  require cuts.fits(stem)
  claim divide(stem, list, cuts).cents() <= solve(stem, list).best_cents()

  prove solve(stem, list).costs(cuts).sum() >= 0
}
