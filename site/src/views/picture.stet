// A stem, drawn as if it were split along its length so that its rot shows.
import ../rules/division { Piece }
import ../rules/stem { Stem }
import ./layout { Layout, width }
import ./words { euros, grade_style, grade_label, meters }

// The children are drawn over the wood.
pub view StemPicture(stem: Stem, pieces: [Piece], children: view(), ...svg) {
  live place = Layout(stem)

  <svg viewBox="0 0 {width} {@place.height}" role="img" ...>
    <Ruler stem={stem} place={@place}/>
    <Crown stem={stem} place={@place}/>
    <Wood stem={stem} place={@place}/>
    for piece in pieces key piece.from { <CutPiece stem={stem} place={@place} piece={piece}/> }
    <Rot stem={stem} place={@place}/>
    children()
  </svg>
}

// The whole stem at a glance, for a screen on which the full picture has to be scrolled.
pub view Overview(stem: Stem, pieces: [Piece]) {
  live place = Layout(stem)

  <svg class="overview" viewBox="0 30 {width} {@place.ruler_y() - 40.0}" aria-hidden="true">
    <Crown stem={stem} place={@place}/>
    <Wood stem={stem} place={@place}/>
    for piece in pieces key piece.from {
      <polygon
        class="tint {grade_style(piece)}"
        points={@place.band(stem, piece.from, piece.to, disc => disc.diameter)}
      />
    }
    <Rot stem={stem} place={@place}/>
  </svg>
}

view Wood(stem: Stem, place: Layout) {
  live last = stem.last_mark()

  <polygon class="wood" points={place.band(stem, 0, @last, disc => disc.diameter)}/>
  for ring in 1..=7 {
    <polygon
      class="grain"
      points={place.band(stem, 0, @last, disc => max(0, disc.diameter - ring * 55))}
    />
  }
}

view Rot(stem: Stem, place: Layout) {
  <polygon
    class="rot"
    points={place.band(stem, 0, stem.last_mark(), disc => disc.diameter * disc.rot / 100)}
  />
}

view Crown(stem: Stem, place: Layout) {
  for whorl in 0..9 {
    mark = max(0, stem.last_mark() - 2 * whorl)
    (x, y) = (place.x(mark), place.y(stem.discs[mark].offset))
    spread = 9 + 3 * whorl
    <path
      class="crown"
      d="M {x - 12.0} {y} l 34 {-spread} l -8 {spread - 3} l 16 3 l -16 3 l 8 {spread - 3} z"
    />
  }
}

view Ruler(stem: Stem, place: Layout) {
  live y = place.ruler_y()

  <g class="ruler">
    for mark in 0..=stem.last_mark() {
      x = place.x(mark)
      <line x1={x} x2={x} y1={@y} y2={@y + if mark % 5 == 0 { 8.0 } else { 4.0 }}/>
      if mark % 10 == 0 {
        <text x={x} y={@y + 21.0}>"{mark / 10} m"</text>
        <text class="diameter" x={x} y={@y + 36.0}>"Ø{stem.discs[mark].diameter}"</text>
      }
    }
  </g>
}

// A piece is tinted by its grade, and has a tag above it that says as much as there's room for.
view CutPiece(stem: Stem, place: Layout, piece: Piece) {
  (left, right) = (place.x(piece.from), place.x(piece.to))
  middle = (left + right) / 2.0

  <g class="piece {grade_style(piece)}">
    <polygon points={place.band(stem, piece.from, piece.to, disc => disc.diameter)}/>
    <rect x={left + 1.5} y="4" width={right - left - 3.0} height="38" rx="6"/>
    if right - left > 110.0 {
      <text x={middle} y="20">"{grade_label(piece)} {meters(piece.to - piece.from)}"</text>
      <text class="money" x={middle} y="36">{euros(piece.cents())}</text>
    } else if right - left > 44.0 {
      <text x={middle} y="20">{grade_label(piece)}</text>
      <text x={middle} y="36">{meters(piece.to - piece.from)}</text>
    }
    <line x1={right} x2={right} y1="44" y2={place.ruler_y()}/>
  </g>
}
