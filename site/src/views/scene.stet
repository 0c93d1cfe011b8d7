// The top of the page, where the stem is cut.
import ../session
import ./keypad { Keypad }
import ./picture { StemPicture }
import ./words { euros, exact_meters }

pub view Scene() {
  <section class="scene dark" aria-label="The stem">
    <header>
      <h2>"Spruce no. {session.drill.number}"</h2>
      <Tally/>
    </header>
    <StemPicture
      stem={session.stem}
      pieces={session.division.pieces}
      aria-label="The stem"
    ></StemPicture>
    <Keypad/>
  </section>
}

view Tally() {
  <dl class="tally">
    <div><dt>"Stem"</dt><dd>{exact_meters(session.stem.length_cm())}</dd></div>
    <div><dt>"Logs"</dt><dd>{exact_meters(session.division.logs_cm())}</dd></div>
    <div><dt>"Waste and top"</dt><dd>{exact_meters(session.division.waste_cm())}</dd></div>
    <div><dt>"Your value"</dt><dd>{euros(session.division.cents())}</dd></div>
  </dl>
}
