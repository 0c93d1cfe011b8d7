// The logs and the waste that some cuts make of a stem.
import ./cuts { Cuts }
import ./grading { Cents, Sale, keeps_limits, sell }
import ./prices { PriceList }
import ./stem { Mark, Quality, Stem, cm_per_mark, max_mark }

// A piece that has no sale is waste.
pub data Piece { from: Mark, to: Mark, quality: Quality, sale: Sale? }

// The top is what's left past the last cut. It still has its crown, so it's always waste.
pub data Division { pieces: List<Piece>, top_cm: Int } where pieces.size <= max_mark

pub fn Piece.length_cm(self) -> Int { (@to - @from) * cm_per_mark }

pub fn Piece.cents(self) -> Cents { @sale?.cents else 0 }

pub fn Division.cents(self) -> Int { @pieces.sum(piece => piece.cents()) }

pub fn Division.logs_cm(self) -> Int {
  @pieces.sum(piece => if piece.sale is none { 0 } else { piece.length_cm() })
}

pub fn Division.waste_cm(self) -> Int {
  @pieces.sum(piece => if piece.sale is none { piece.length_cm() } else { 0 }) + @top_cm
}

pub fn piece_between(stem: Stem, list: PriceList, from: Mark, to: Mark) -> Piece {
  require from < to <= stem.last_mark()
  claim result.from == from and result.to == to
  claim result.quality == stem.quality(from, to) and result.sale == sell(stem, list, from, to)

  Piece { from, to, quality: stem.quality(from, to), sale: sell(stem, list, from, to) }
}

pub fn divide(stem: Stem, list: PriceList, cuts: Cuts) -> Division {
  require cuts.fits(stem)
  claim terminates
  claim never panics

  // Logs and waste always add up to the stem's exact length. The second claim works that out
  // afresh, so that a slip in `length_cm` can't hide.
  claim result.logs_cm() + result.waste_cm() == stem.length_cm()
  claim result.logs_cm() + result.waste_cm() == (stem.discs.size - 1) * 10 + stem.tip_cm

  // No length is negative, and no wood is sold twice, since each piece begins where the last ended.
  claim result.top_cm > 0 and (every piece in result.pieces { piece.length_cm() > 0 })
  claim result.pieces.size == cuts.marks.size
  claim every index, piece in result.pieces {
    piece == piece_between(stem, list, cuts.start_of(index), cuts.marks[index])
  }

  claim every index, piece in result.pieces {
    piece.from == (if index == 0 { 0 } else { result.pieces[index - 1].to })
      and piece.to == cuts.marks[index]
  }

  // No piece of any division earns the price of a grade whose limits it breaks, and waste earns
  // nothing.
  claim every piece in result.pieces {
    if piece.sale is some(sale) {
      keeps_limits(stem, piece.from, piece.to, list.limits[Int(sale.grade)])
        and piece.cents() == sale.cents
    } else {
      piece.cents() == 0
    }
  }

  // There are no more cuts than marks, so the sums over the pieces can't overflow.
  prove every index in 0..cuts.marks.size { cuts.marks[index] > index }
  prove cuts.end() >= cuts.marks.size
  var pieces = List<Piece>()
  for index, mark in cuts.marks {
    // The pieces so far, sold or not, reach to the last cut that's been made.
    invariant pieces.sum(piece => if piece.sale is none { 0 } else { piece.length_cm() })
        + pieces.sum(piece => if piece.sale is none { piece.length_cm() } else { 0 })
      == cuts.start_of(index) * cm_per_mark

    pieces.push(piece_between(stem, list, cuts.start_of(index), mark))
  }

  Division { pieces, top_cm: stem.length_cm() - cuts.end() * cm_per_mark }
}
