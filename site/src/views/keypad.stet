// The length buttons of a harvester's cab. Each one cuts the next log, and says what that would be.
import icons { Icon }
import ../session
import ./bench { show_wood_ahead }
import ./words { euros, grade_style, grade_label, meters }

pub view Keypad(on.aim: Int?) {
  <div class="controls">
    <div class="lengths" role="group" aria-label="Cut the next log">
      for offer in session.price_list.offers key offer.length {
        <LengthKey
          length={offer.length}
          on.pointerenter={on.aim(offer.length)}
          on.pointerleave={on.aim(none)}
        />
      }
      <button
        class="key grade-waste"
        aria-label="Trim 0.1 m"
        disabled={session.cuts.end() == session.stem.last_mark()}
        on.click={session.trim()}
      >
        <b>"Trim"</b>
        <small>"0.1 m of waste"</small>
      </button>
    </div>
    <div class="row">
      <button class="ghost" disabled={not session.can_undo} on.click={session.undo()}>
        <Icon name={icons.undo_2}/>"Undo"
      </button>
      <button
        class="ghost"
        disabled={session.cuts.marks.is_empty()}
        on.click={session.clear_cuts()}
      >
        "Clear"
      </button>
      <button class="primary" disabled={session.cuts.marks.is_empty()} on.click={session.check()}>
        "Check my cuts"
      </button>
    </div>
  </div>
}

view LengthKey(length: Int, ...button) {
  live next = session.piece_ending_at(session.cuts.end() + length)
  live color: HtmlName = if @next is some(piece) { grade_style(piece) } else { "grade-waste" }
  live outcome = if @next is some(piece) {
    "{grade_label(piece)} {euros(piece.cents())}"
  } else {
    "Too long"
  }

  <button
    class="key {@color}"
    aria-label="Cut {meters(length)}"
    aria-description={@outcome}
    disabled={@next is none}
    on.click={
      session.cut_next(length)
      show_wood_ahead()
    }
    ...
  >
    <b>{meters(length)}</b>
    <small>{@outcome}</small>
  </button>
}
