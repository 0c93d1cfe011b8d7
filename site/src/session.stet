// The page's state, and every change that the trainee can make to it.
import storage
import extra/undo { History }
import widgets/dialog
import widgets/toasts
import ./rules/best { solve }
import ./rules/coach { most_punishing, next_target }
import ./rules/cuts { Cuts }
import ./rules/division { Piece, divide, piece_between }
import ./rules/drill { Drill }
import ./rules/forest { StemNumber, grow, max_number }
import ./rules/habits { Habit }
import ./rules/prices { PriceList, standard }

// This many stems are grown and solved to find one that punishes a habit.
const candidate_count = 40

// A cut that's being dragged, and the finger or mouse that holds it. It's saved when it's let go.
data Drag { pointer: Int, index: Int, cuts: Cuts }

// What a finger or the mouse can do. A cut that's there already is known by its index.
pub type Gesture = cut_at(Int) | remove(Int) | take_hold(Int) | drag_to(Int) | let_go | cancel

// A stem is either served by the page, perhaps to punish a habit, or opened by its number.
type Step =
  | place(Cuts)
  | check(PriceList)
  | try_again
  | serve(StemNumber, Habit?)
  | open(StemNumber)

var drag: Drag? = none
var history = History<Cuts>.new()

// Any step saves over a drill that couldn't be read. But a link's stem is opened as the page loads,
// before she can have seen the notice of that, so after an opening it stays for one more step.
var is_notice_held = false

live saved_drill = storage.slot("drill", Drill(), on.outside_change: forget_gestures())

live saved_prices = storage.slot("prices", standard)

pub live drill = @saved_drill.value
pub live price_list = @saved_prices.value
pub live is_drill_unreadable = @saved_drill.is_unreadable or @is_notice_held
pub live are_prices_unreadable = @saved_prices.is_unreadable
live number = @drill.number
pub live stem = grow(@number)
pub live cuts = @drag?.cuts else @drill.cuts
pub live dragged_mark = @drag.map(held => held.cuts.marks[held.index])
pub live division = divide(@stem, @price_list, @cuts)
pub live solution = solve(@stem, @price_list)
pub live best_division = divide(@stem, @price_list, @solution.best_cuts())
pub live can_undo = @history.can_undo()

// The piece that a cut at `mark` ends or would end, or none if there can't be a cut there.
pub fn piece_ending_at(mark: Int) -> Piece? {
  if not 0 < mark <= @stem.last_mark() { return none }
  piece_between(@stem, @price_list, @cuts.marks.last_where(other => other < mark) else 0, mark)
}

fn cut_at(mark: Int) {
  if 0 < mark <= @stem.last_mark() { change_cuts(it => it.add(mark)) }
}

pub fn cut_next(length: Int) {
  cancel_drag()
  cut_at(@cuts.end() + length)
}

// Wastes one more mark of wood. If the last piece is already waste, that piece grows.
pub fn trim() {
  cancel_drag()
  if @division.pieces.last() is some(last) and last.sale is none {
    nudge_cut(@cuts.marks.size - 1, 1)
  } else {
    cut_next(1)
  }
}

pub fn nudge_cut(index: Int, marks: Int) {
  change_cuts(it => it.slide(index, it.marks[index] + marks, @stem))
}

pub fn remove_cut(index: Int) { change_cuts(it => it.remove(index)) }

// A finger or the mouse changes the cuts only through this. While one of them holds a cut, the
// others move, make and remove none. Returns whether the gesture was heeded.
pub fn use_pointer(pointer: Int, gesture: Gesture) -> ignorable Bool {
  if @drag is some(held) and held.pointer != pointer { return false }
  match gesture {
    :cut_at(mark) => cut_at(mark)
    :remove(index) => remove_cut(index)
    :take_hold(index) => @drag = Drag { pointer, index, cuts: @drill.cuts }
    :drag_to(mark) => drag_to(mark)
    :let_go => end_drag()
    :cancel => cancel_drag()
  }

  true
}

fn drag_to(mark: Int) {
  var held = @drag else return
  held.cuts.slide(held.index, mark, @stem)
  @drag = held
}

fn end_drag() {
  held = @drag.take() else return
  change_cuts(it => it = held.cuts)
}

pub fn cancel_drag() { @drag = none }

pub fn clear_cuts() { change_cuts(it => it = Cuts()) }

pub fn undo() {
  cancel_drag()
  var earlier = copy @cuts
  if @history.undo(edit earlier) { take_step(:place(earlier)) }
}

pub fn check() {
  cancel_drag()
  take_step(:check(prices_in_force()))
}

pub fn try_again() { take_step(:try_again) }

pub fn next_stem() { serve(next_target(@drill.attempts)) }

// Begins a stem that punishes the habit, or an ordinary one if there's no habit or no such stem.
pub action serve(target: Habit?) {
  skip if running

  if not await may_leave_stem() { return }
  forget_gestures()
  candidates = draw_numbers()
  if target is some(habit) {
    if most_punishing(habit, prices_in_force(), candidates) is some(chosen) {
      take_step(:serve(chosen, habit))
      return
    }

    toasts.show(
      "At these prices, no stem was found to punish “{habit.label}”. Here's an ordinary one."
    )
  }

  take_step(:serve(candidates[0], none))
}

fn draw_numbers() -> List<StemNumber> {
  claim result.size == candidate_count

  List.filled_by(candidate_count, _ => StemNumber(1 + Random.below(max_number)))
}

// Begins the stem that she has asked for, unless she's on it. Returns whether she's on it now.
pub fn open_stem(wanted: StemNumber) -> Bool {
  // Her price list is left alone.
  claim never uses change_prices

  if not is_on_screen(wanted) and not await may_leave_stem() { return false }

  // Another tab may have opened it while she was being asked.
  if not is_on_screen(wanted) {
    forget_gestures()
    take_step(:open(wanted))
  }

  is_on_screen(wanted)
}

// The claims in app.stet can name a call of this, though they can't read the drill itself.
fn is_on_screen(wanted: StemNumber) -> Bool {
  claim result == (wanted == @saved_drill.value.number)

  wanted == @number
}

fn may_leave_stem() -> Bool {
  if not @drill.has_unchecked_cuts() { return true }
  await dialog.confirm(
    "Leave this stem?",
    detail: "Your cuts on it haven't been checked, and will be lost.",
    accept: "Leave it",
    decline: "Keep cutting",
  )
}

pub fn start_over() {
  forget_gestures()
  @saved_drill.set(Drill())
}

// The change is made to the newest saved list, which may not be the one that this tab shows.
pub fn change_prices<R: Owned>(change: pure fn(edit PriceList) -> R) -> R {
  @saved_prices.change(change)
}

// Returns the list that was there, whatever work had gone into it.
pub fn overwrite_prices(list: PriceList) -> PriceList {
  change_prices(it => replace(edit it, list))
}

// The claims in app.stet can name a call of this, though they can't read the price list itself.
fn prices_in_force() -> PriceList {
  claim result == @saved_prices.value

  @price_list
}

fn change_cuts(change: fn(edit Cuts)) {
  cancel_drag()
  var changed = copy @cuts
  change(edit changed)
  if changed == @cuts { return }
  @history.record(@cuts)
  take_step(:place(changed))
}

fn forget_gestures() {
  cancel_drag()
  @history.clear()
}

// A tab that was frozen may be showing an older drill than the one that's saved. A step was meant
// for what she saw, so it's then dropped.
fn take_step(step: Step) {
  @is_notice_held = step is :open(_) and @saved_drill.is_unreadable
  seen = copy @drill
  is_taken = @saved_drill.change(it => {
    if it != seen { return false }
    match step {
      :place(placed) => it.place(placed)
      :check(list) => it.check(list)
      :try_again => it.try_again()
      :serve(chosen, target) => it.begin(chosen, target)
      :open(wanted) => it.begin(wanted, none)
    }

    true
  })

  if not is_taken {
    forget_gestures()
    toasts.show("Another tab has changed the drill. Here's where it has got to.")
  }
}
