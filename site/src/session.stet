// The page's state, and every change that the trainee can make to it.
import storage
import extra/undo { History }
import ./rules/cuts { Cuts }
import ./rules/division { Piece, divide, piece_between }
import ./rules/drill { Drill }
import ./rules/forest { grow }
import ./rules/prices { standard }

var history = History<Cuts>.new()

live saved_drill = storage.slot("drill", Drill(), on.outside_change: @history.clear())

pub live drill = @saved_drill.value
pub live price_list = standard
live number = @drill.number
pub live stem = grow(@number)
pub live cuts = @drill.cuts
pub live division = divide(@stem, @price_list, @cuts)
pub live can_undo = @history.can_undo()

// The piece that a new cut at `mark` would end, or none if there can't be a new cut there.
pub fn piece_ending_at(mark: Int) -> Piece? {
  if not 0 < mark <= @stem.last_mark() or @cuts.marks.has(mark) { return none }
  piece_between(@stem, @price_list, @cuts.marks.last_where(other => other < mark) else 0, mark)
}

pub fn cut_at(mark: Int) {
  if 0 < mark <= @stem.last_mark() { change_cuts(it => it.add(mark)) }
}

pub fn cut_next(length: Int) { cut_at(@cuts.end() + length) }

// Wastes one more mark of wood. If the last piece is already waste, that piece grows.
pub fn trim() {
  if @division.pieces.last() is some(last) and last.sale is none {
    change_cuts(it => it.slide(it.marks.size - 1, it.end() + 1, @stem))
  } else {
    cut_next(1)
  }
}

pub fn clear_cuts() { change_cuts(it => it = Cuts()) }

pub fn undo() {
  var earlier = copy @cuts
  if @history.undo(edit earlier) { save_cuts(earlier) }
}

fn change_cuts(change: fn(edit Cuts)) {
  var changed = copy @cuts
  change(edit changed)
  if changed == @cuts { return }
  @history.record(@cuts)
  save_cuts(changed)
}

fn save_cuts(changed: Cuts) { @saved_drill.change(it => it.place(changed)) }
