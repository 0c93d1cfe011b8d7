// The top of the page, where a stem is first cut and then reviewed.
import ../rules/coach { habit_score }
import ../session
import ./bench { Bench }
import ./gauge { Gauge }
import ./keypad { Keypad }
import ./opener { Opener }
import ./picture { Overview }
import ./review { Review }
import ./words { euros, exact_meters }

pub view Scene() {
  <section id="scene" class="scene dark" aria-label="The stem" tabindex="-1">
    <header>
      <div class="title">
        <h2>"Spruce no. {session.drill.number}"</h2>
        <Opener/>
        <Brief/>
      </div>
      <Tally/>
    </header>
    <Overview stem={session.stem} pieces={session.division.pieces}/>
    if session.drill.is_checked { <Review/> } else { <Cutting key={session.drill.number}/> }
  </section>
}

view Brief() {
  live number = session.drill.number
  live target = session.drill.target
  live punishes =
    @target is some(habit) and habit_score(habit, session.price_list, @number).lost() > 0

  <p class="brief">
    if session.drill.has_seen_best and not session.drill.is_checked {
      "This go is for practice. Only your first is recorded."
    } else if @target is some(habit) {
      if @punishes { "Picked to punish " } else { "At your new prices, this stem doesn't punish " }
      <b>{habit.label}</b>
    } else {
      "Divide it into the logs that earn the most."
    }
  </p>
}

view Cutting() {
  // The trainee can aim at a mark by pointing at the stem, or at the key for a length.
  var pointed_mark: Int? = none
  var next_length: Int? = none
  live aim = session.dragged_mark
    else @pointed_mark
    else @next_length.map(length => session.cuts.end() + length)

  task come_into_sight { Window.scroll_into_view("scene") }

  <div class="scroller">
    <Bench aim={@aim} on.aim={(@pointed_mark, @next_length) = (value, none)}/>
  </div>
  <Gauge mark={@aim else session.cuts.end()}/>
  <Keypad on.aim={(@pointed_mark, @next_length) = (none, value)}/>
}

view Tally() {
  <dl class="tally figures">
    <div><dt>"Stem"</dt><dd>{exact_meters(session.stem.length_cm())}</dd></div>
    <div><dt>"Logs"</dt><dd>{exact_meters(session.division.logs_cm())}</dd></div>
    <div><dt>"Waste and top"</dt><dd>{exact_meters(session.division.waste_cm())}</dd></div>
    <div><dt>"Your value"</dt><dd>{euros(session.division.cents())}</dd></div>
  </dl>
}
