// The stretches of a stem that a trainee's habits are judged by.
import ./best { Solution }
import ./cuts { Cuts }
import ./prices { PriceList }
import ./stem { Mark }

// An offcut is a piece whose length isn't on the price list. A span is either one log, sold or
// spoiled, or offcuts that lie end to end. Those stay waste, whatever length they add up to.
pub data Span { from: Mark, to: Mark, is_offcut: Bool } where from < to

pub fn one_piece(list: PriceList, from: Mark, to: Mark) -> Span {
  require from < to

  Span { from, to, is_offcut: not list.has_length(to - from) }
}

pub fn Span.cost(self, solution: Solution) -> Int {
  require @to <= solution.stem.last_mark()
  claim result >= 0

  if @is_offcut { solution.cost_of_wasting(@from, @to) } else { solution.cost(@from, @to) }
}

// Whether every piece in the span is an offcut, or else the span is just one log.
spec fn Span.is_made_by(self, list: PriceList, cuts: Cuts) -> Bool {
  cuts.marks.has(@to)
    and (every index, to in cuts.marks {
      from = cuts.start_of(index)
      if @from < to <= @to {
        if list.has_length(to - from) {
          not @is_offcut and @from == from and @to == to
        } else {
          @is_offcut
        }
      }
    })
}

pub fn join_offcuts(solution: Solution, cuts: Cuts) -> List<Span> {
  require cuts.fits(solution.stem)

  // The spans lie end to end, from the butt to the last cut.
  claim every at, span in result {
    span.from == (if at == 0 { 0 } else { result[at - 1].to })
  }

  claim (result.last()?.to else 0) == cuts.end()

  // A log is never joined to anything, and offcuts that meet always are.
  claim every span in result { span.is_made_by(solution.list, cuts) }
  claim every at in 1..result.size { not (result[at - 1].is_offcut and result[at].is_offcut) }

  // Joining changes no loss.
  claim result.sum(span => span.cost(solution)) == solution.costs(cuts).sum()

  var spans = List<Span>()
  for index, to in cuts.marks {
    invariant spans.sum(span => span.cost(solution)) == solution.costs(cuts)[..index].sum()

    piece = one_piece(solution.list, cuts.start_of(index), to)
    if piece.is_offcut and spans.last() is some(last) and last.is_offcut {
      prove Span { ..last, to }.cost(solution)
        == last.cost(solution) + solution.cost(piece.from, to)
      spans[spans.size - 1].to = to
    } else {
      spans.push(piece)
    }
  }

  spans
}
