// The measurements of the piece that ends at a mark, beside the face that the saw leaves there.
import ../rules/stem { Disc }
import ../session
import ./words { class_note, euros, grade_style, grade_label, meters, shortfall }

pub view Gauge(mark: Int) {
  live has_classes = session.price_list.upper_classes.any(classes => not classes.is_empty())

  <div class="gauge" class.has-classes={@has_classes}>
    if session.piece_ending_at(mark) is some(piece) {
      <Face disc={session.stem.discs[piece.to]}/>
      <dl class="figures">
        <div><dt>"Length"</dt><dd>{meters(piece.to - piece.from)}</dd></div>
        <div><dt>"Thin end"</dt><dd>"{piece.quality.thin_end} mm"</dd></div>
        <div><dt>"Bend"</dt><dd>"{piece.quality.bend} mm"</dd></div>
        <div><dt>"Worst rot"</dt><dd>"{piece.quality.rot}%"</dd></div>
      </dl>
      <div class="sale">
        <p>
          <b class="grade {grade_style(piece)}">"{grade_label(piece)} {euros(piece.cents())}"</b>
          <span>{shortfall(piece, session.price_list)}</span>
        </p>
        if @has_classes {
          <small class="class-note">{class_note(piece, session.price_list)}</small>
        }
      </div>
    } else {
      <Face disc={session.stem.discs[0]}/>
      <p class="hint">
        "Point at the stem to measure a log, and click to cut it. Or press a length below."
      </p>
    }
  </div>
}

view Face(disc: Disc) {
  <svg viewBox="-250 -250 500 500" aria-hidden="true">
    <circle class="bark" r={disc.diameter / 2}/>
    for radius in 28..disc.diameter / 2 by 28 { <circle class="ring" r={radius}/> }
    <circle class="core" r={disc.diameter * disc.rot / 200}/>
  </svg>
}
