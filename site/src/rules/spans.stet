// The stretches of a stem that a trainee's habits are judged by.
import ./best { Solution }
import ./cuts { Cuts }
import ./prices { PriceList }
import ./stem { Mark }

// An offcut is a piece whose length isn't on the price list. A span is either one log, sold or
// spoiled, or offcuts that lie end to end. Those stay waste, whatever length they add up to.
pub data Span { from: Mark, to: Mark, is_offcut: Bool } where from < to

pub fn one_piece(list: PriceList, from: Mark, to: Mark) -> Span {
  require from < to

  Span { from, to, is_offcut: not list.has_length(to - from) }
}

pub fn Span.cost(self, solution: Solution) -> Int {
  require @to <= solution.stem.last_mark()
  claim result >= 0

  if @is_offcut { solution.cost_of_wasting(@from, @to) } else { solution.cost(@from, @to) }
}

// Whether every piece in the span is an offcut, or else the span is just one log.
spec fn Span.is_made_by(self, list: PriceList, cuts: Cuts) -> Bool {
  cuts.marks.has(@to)
    and (every index, to in cuts.marks {
      from = cuts.start_of(index)
      if @from < to <= @to {
        if list.has_length(to - from) {
          not @is_offcut and @from == from and @to == to
        } else {
          @is_offcut
        }
      }
    })
}

// Whether the spans lie end to end from the butt to the last cut, no log is joined to anything, and
// offcuts that meet always are.
spec fn is_joining(list: PriceList, cuts: Cuts, spans: [Span]) -> Bool {
  (every at, span in spans {
    span.from == (if at == 0 { 0 } else { spans[at - 1].to })
  })
    and (spans.last()?.to else 0) == cuts.end()
    and (every span in spans { span.is_made_by(list, cuts) })
    and (every at in 1..spans.size { not (spans[at - 1].is_offcut and spans[at].is_offcut) })
}

pub fn join_offcuts(solution: Solution, cuts: Cuts) -> List<Span> {
  require cuts.fits(solution.stem)
  claim is_joining(solution.list, cuts, result)

  // Joining changes no loss.
  claim result.sum(span => span.cost(solution)) == solution.costs(cuts).sum()

  var spans = List<Span>()
  for index, to in cuts.marks {
    invariant spans.sum(span => span.cost(solution)) == solution.costs(cuts)[..index].sum()

    piece = one_piece(solution.list, cuts.start_of(index), to)
    if piece.is_offcut and spans.last() is some(last) and last.is_offcut {
      prove Span { ..last, to }.cost(solution)
        == last.cost(solution) + solution.cost(piece.from, to)
      spans[spans.size - 1].to = to
    } else {
      spans.push(piece)
    }
  }

  spans
}

// Whether `sliced` has one more cut than `whole`, which makes two offcuts of offcut number `index`.
pub spec fn slices_an_offcut(list: PriceList, whole: Cuts, sliced: Cuts, index: Int) -> Bool {
  0 <= index < whole.marks.size
    and sliced.marks.size == whole.marks.size + 1
    and whole.marks == sliced.marks[..index] + sliced.marks[index + 1..]
    and not list.has_length(whole.marks[index] - whole.start_of(index))
    and not list.has_length(sliced.marks[index] - sliced.start_of(index))
    and not list.has_length(sliced.marks[index + 1] - sliced.marks[index])
}

pub proof fn slicing_keeps_the_spans(solution: Solution, whole: Cuts, sliced: Cuts, index: Int) {
  require whole.fits(solution.stem) and slices_an_offcut(solution.list, whole, sliced, index)
  claim sliced.end() == whole.end()
  claim join_offcuts(solution, sliced) == join_offcuts(solution, whole)

  (before, after) = (join_offcuts(solution, whole), join_offcuts(solution, sliced))
  prove every span in before { span.is_made_by(solution.list, sliced) } by {
    span_survives_slicing(solution.list, whole, sliced, index, span)
  }

  joinings_agree(solution.list, sliced, before, after, min(before.size, after.size))
}

proof fn span_survives_slicing(list: PriceList, whole: Cuts, sliced: Cuts, index: Int, span: Span) {
  require slices_an_offcut(list, whole, sliced, index) and span.is_made_by(list, whole)
  claim span.is_made_by(list, sliced)
}

// There's only one way to join the same cuts.
proof fn joinings_agree(list: PriceList, cuts: Cuts, spans: [Span], others: [Span], count: Int) {
  require is_joining(list, cuts, spans) and is_joining(list, cuts, others)
  require 0 <= count <= min(spans.size, others.size)
  claim every at in 0..count { spans[at] == others[at] }

  if count > 0 {
    joinings_agree(list, cuts, spans, others, count - 1)
    none_goes_further(list, cuts, spans, count - 1, others[count - 1])
    none_goes_further(list, cuts, others, count - 1, spans[count - 1])
  }
}

// After a run of offcuts comes a log or the top, so no span from the same mark can be longer.
proof fn none_goes_further(list: PriceList, cuts: Cuts, spans: [Span], at: Int, other: Span) {
  require is_joining(list, cuts, spans) and 0 <= at < spans.size
  require other.is_made_by(list, cuts) and other.from == spans[at].from
  claim if other.to >= spans[at].to { other == spans[at] }
}
