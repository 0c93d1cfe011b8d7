// The trainee's division above the best one, with what each of her cuts cost.
import icons { Icon }
import ../rules/marking { Score, full_marks, score }
import ../session
import ./layout { Layout }
import ./picture { StemPicture }
import ./words { euros }

pub view Review() {
  live result = score(session.solution, session.cuts)

  task come_into_sight { Window.scroll_into_view("outcome") }

  <div class="scroller">
    <h3>"Your cuts " <span>"The red figures show where the money was lost."</span></h3>
    <StemPicture stem={session.stem} pieces={session.division.pieces} aria-label="Your division">
      <Losses/>
    </StemPicture>
    <h3>"The best cuts " <span>{euros(@result.best)}</span></h3>
    <StemPicture
      class="best"
      stem={session.stem}
      pieces={session.best_division.pieces}
      aria-label="The best division"
    ></StemPicture>
  </div>
  <div id="outcome" class="controls">
    <Verdict outcome={@result}/>
    <div class="row">
      <button class="ghost" on.click={session.try_again()}>"Try this stem again"</button>
      <button class="primary" on.click={session.next_stem()}>
        "Next stem"<Icon name={icons.arrow_right}/>
      </button>
    </div>
  </div>
}

view Verdict(outcome: Score) {
  <div class="verdict" class.perfect={outcome.marks() == full_marks} role="status">
    <b class="marks">"{outcome.marks()}"<small>"/{full_marks}"</small></b>
    <p>
      if outcome.marks() == full_marks {
        <strong>"Full marks"</strong>
        <span>"No division earns more than your {euros(outcome.earned)}."</span>
      } else {
        <strong>"You lost {euros(outcome.lost())}"</strong>
        <span>"Your logs earn {euros(outcome.earned)} of a possible {euros(outcome.best)}."</span>
      }
    </p>
  </div>
}

// A piece of fewer marks than this is narrower than its label, so such labels are staggered.
const short_piece = 16

view Losses() {
  place = Layout(session.stem)
  end = session.cuts.end()

  for index, piece in session.division.pieces key piece.from {
    <Loss
      place={place}
      from={piece.from}
      to={piece.to}
      cents={session.solution.cost(piece.from, piece.to)}
      level={if piece.to - piece.from < short_piece { index % 3 } else { 0 }}
    />
  }
  <Loss
    place={place}
    from={end}
    to={session.stem.last_mark()}
    cents={session.solution.most_above(end)}
  />
}

view Loss(place: Layout, from: Int, to: Int, cents: Int, level: Int = 0) {
  if cents == 0 { return }

  (x, y) = ((place.x(from) + place.x(to)) / 2.0, place.ruler_y() - 26.0 - 23.0 * F64(level))

  <g class="loss">
    <rect x={x - 32.0} y={y} width="64" height="21" rx="10"/>
    <text x={x} y={y + 15.0}>"−{euros(cents)}"</text>
  </g>
}
