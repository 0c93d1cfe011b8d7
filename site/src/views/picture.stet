// A stem, drawn as if it were split along its length so that its rot shows.
import ../rules/stem { Stem }
import ./layout { Layout, width }

// The children are drawn over the wood.
pub view StemPicture(stem: Stem, children: view(), ...svg) {
  live place = Layout(stem)

  <svg viewBox="0 0 {width} {@place.height}" role="img" ...>
    <Ruler stem={stem} place={@place}/>
    <Crown stem={stem} place={@place}/>
    <Wood stem={stem} place={@place}/>
    children()
  </svg>
}

view Wood(stem: Stem, place: Layout) {
  live last = stem.last_mark()

  <polygon class="wood" points={place.band(stem, 0, @last, disc => disc.diameter)}/>
  for ring in 1..=7 {
    <polygon
      class="grain"
      points={place.band(stem, 0, @last, disc => max(0, disc.diameter - ring * 55))}
    />
  }
  <polygon class="rot" points={place.band(stem, 0, @last, disc => disc.diameter * disc.rot / 100)}/>
}

view Crown(stem: Stem, place: Layout) {
  for whorl in 0..9 {
    mark = max(0, stem.last_mark() - 2 * whorl)
    (x, y) = (place.x(mark), place.y(stem.discs[mark].offset))
    spread = 9 + 3 * whorl
    <path
      class="crown"
      d="M {x - 12.0} {y} l 34 {-spread} l -8 {spread - 3} l 16 3 l -16 3 l 8 {spread - 3} z"
    />
  }
}

view Ruler(stem: Stem, place: Layout) {
  live y = place.height - 28.0

  <g class="ruler">
    for mark in 0..=stem.last_mark() {
      x = place.x(mark)
      <line x1={x} x2={x} y1={@y} y2={@y + if mark % 5 == 0 { 8.0 } else { 4.0 }}/>
      if mark % 10 == 0 { <text x={x} y={@y + 21.0}>"{mark / 10} m"</text> }
    }
  </g>
}
