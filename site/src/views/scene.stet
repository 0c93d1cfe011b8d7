// The top of the page, where the stem is cut.
import ../session
import ./bench { Bench }
import ./gauge { Gauge }
import ./keypad { Keypad }
import ./words { euros, exact_meters }

pub view Scene() {
  // The trainee can aim at a mark by pointing at the stem, or at the key for a length.
  var pointed_mark: Int? = none
  var next_length: Int? = none
  live aim = session.dragged_mark
    else @next_length.map(length => session.cuts.end() + length)
    else @pointed_mark

  <section class="scene dark" aria-label="The stem">
    <header>
      <h2>"Spruce no. {session.drill.number}"</h2>
      <Tally/>
    </header>
    <div class="scroller"><Bench aim={@aim} on.aim={@pointed_mark = value}/></div>
    <Gauge mark={@aim else session.cuts.end()}/>
    <Keypad on.aim={@next_length = value}/>
  </section>
}

view Tally() {
  <dl class="tally figures">
    <div><dt>"Stem"</dt><dd>{exact_meters(session.stem.length_cm())}</dd></div>
    <div><dt>"Logs"</dt><dd>{exact_meters(session.division.logs_cm())}</dd></div>
    <div><dt>"Waste and top"</dt><dd>{exact_meters(session.division.waste_cm())}</dd></div>
    <div><dt>"Your value"</dt><dd>{euros(session.division.cents())}</dd></div>
  </dl>
}
