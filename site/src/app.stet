import widgets/dialog
import widgets/toasts
import ./address  // Its tasks run the page's address.
import ./rules/coach
import ./rules/drill { Drill }
import ./session
import ./views/commands
import ./views/habit_list { HabitList, Lessons }
import ./views/log_list { LogList }
import ./views/price_editor { PriceEditor }
import ./views/record { Record }
import ./views/scene { Scene }

// Whichever handler checks her cuts, it does so at her own prices.
claim before Drill.check(_, list) { session.prices_in_force returned list }

// A stem is called "Picked to punish" only if it's the worst of 40 for that habit, at her prices.
claim before Drill.begin(_, number, target) {
  if target is some(habit) {
    any coach.most_punishing(punished, list, candidates) returned chosen {
      punished == habit
        and chosen == number
        and candidates.size == 40
        and session.prices_in_force returned list
    }
  }
}

// Cuts that she hasn't checked are given up for a new stem only when she has agreed to that.
claim before Drill.begin(_, _, _) {
  Drill.has_unchecked_cuts returned false or dialog.confirm(title: "Leave this stem?") returned true
}

// Unless a stem was drawn at random, it isn't picked for a habit, and isn't the one that she's on.
claim before Drill.begin(_, number, target) {
  session.draw_numbers returned _
    or (target is none and session.is_on_screen(number) returned false)
}

// Her price list is overwritten only when she has agreed to that.
claim before session.overwrite_prices(_) {
  dialog.confirm(title: "Replace your price list?") returned true
    or dialog.confirm(title: "Put your earlier prices back?") returned true
}

// Her record is erased only when she has agreed to that.
claim before session.start_over() { dialog.confirm(title: "Start over?") returned true }
claim never uses Drill.new except [session.start_over, session.saved_drill]

// Nothing else writes to the browser's storage, so no handler can go around the drill's methods.
// `write_address` claims to keep to this tab's own area.
// `is_loaded_ahead` only reads a property, but does so by name, which the compiler can't see into.
claim never uses Storage.set except [
  session.take_step,
  session.change_prices,
  session.start_over,
  address.write_address,
  address.is_loaded_ahead,
]

view Page() {
  <main on.keydown={commands.hear(event)}>
    <header class="masthead">
      <h1>"Where to Cut the Stem"</h1>
      <p>"A drill for harvester operators"</p>
      <commands.KeysButton/>
    </header>
    if session.is_drill_unreadable {
      <Unreadable what="cuts and record">"This is a new drill."</Unreadable>
    }
    if session.are_prices_unreadable {
      <Unreadable what="prices">"These are the standard ones."</Unreadable>
    }
    <div class="desk">
      <div><Scene/><Lessons/><LogList/><Record/></div>
      <div><PriceEditor/><HabitList/></div>
    </div>
    <dialog.ConfirmDialog/>
    <toasts.ToastList/>
  </main>
}

view Unreadable(what: Str, children: view()) {
  <p class="unreadable" role="alert">
    <b class="danger">"Your saved {what} couldn't be read."</b>" " children()
  </p>
}
