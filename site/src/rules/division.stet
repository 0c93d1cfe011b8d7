// The logs and the waste that some cuts make of a stem.
import ./cuts { Cuts }
import ./grading { Cents, Sale, sell }
import ./prices { PriceList }
import ./stem { Mark, Quality, Stem, cm_per_mark }

// A piece that has no sale is waste.
pub data Piece { from: Mark, to: Mark, quality: Quality, sale: Sale? }

// The top is what's left past the last cut. It still has its crown, so it's always waste.
pub data Division { pieces: List<Piece>, top_cm: Int }

pub fn Piece.length_cm(self) -> Int { (@to - @from) * cm_per_mark }

pub fn Piece.cents(self) -> Cents { @sale?.cents else 0 }

pub fn Division.cents(self) -> Int { @pieces.sum(piece => piece.cents()) }

pub fn Division.logs_cm(self) -> Int {
  @pieces.sum(piece => if piece.sale is none { 0 } else { piece.length_cm() })
}

pub fn Division.waste_cm(self) -> Int {
  @pieces.sum(piece => if piece.sale is none { piece.length_cm() } else { 0 }) + @top_cm
}

pub fn piece_between(stem: Stem, list: PriceList, from: Mark, to: Mark) -> Piece {
  require from < to <= stem.last_mark()

  Piece { from, to, quality: stem.quality(from, to), sale: sell(stem, list, from, to) }
}

pub fn divide(stem: Stem, list: PriceList, cuts: Cuts) -> Division {
  require cuts.fits(stem)

  // Logs and waste always add up to the stem's exact length.
  claim result.logs_cm() + result.waste_cm() == stem.length_cm()

  // No length is negative, and no wood is sold twice, since each piece begins where the last ended.
  claim result.top_cm > 0 and (every piece in result.pieces { piece.length_cm() > 0 })
  claim result.pieces.size == cuts.marks.size
  claim every index, piece in result.pieces {
    piece == piece_between(stem, list, cuts.start_of(index), cuts.marks[index])
  }

  var pieces = List<Piece>()
  for index, mark in cuts.marks {
    pieces.push(piece_between(stem, list, cuts.start_of(index), mark))
  }

  Division { pieces, top_cm: stem.length_cm() - cuts.end() * cm_per_mark }
}
