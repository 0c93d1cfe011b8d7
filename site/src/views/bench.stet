// The stem that's being cut. A click on it makes a cut, and each cut has a handle that moves it.
import icons { Icon }
import ../rules/division { Piece }
import ../session
import ./layout { Layout }
import ./picture { StemPicture }
import ./words { grade_style, meters }

live place = Layout(session.stem)

// On a narrow screen, this scrolls along the stem to where the next log will come from.
pub fn show_wood_ahead() { Window.scroll_into_view("wood-ahead") }

pub view Bench(aim: Int?, on.aim: Int?) {
  // A click's own position is rounded to a pixel, and may be a mark away from what was previewed.
  var pressed_mark = 0

  // A handle is several marks wide, and is held this many pixels to the right of its cut.
  var grip = 0.0
  live ahead = min(session.cuts.end() + 50, session.stem.last_mark())

  // While the stem is pressed, the aim stays where the cut will fall.
  fn follow(event: PointerEvent) {
    if session.dragged_mark is not none {
      mark = @place.mark_at((event.x - @grip) / event.width)
      if session.use_pointer(event.id, :drag_to(mark)) { on.aim(session.dragged_mark) }
    } else if event.pressure == 0.0 {
      on.aim(@place.mark_at(event.x / event.width))
    }
  }

  <div class="bench" on.pointermove={follow(event)} on.pointerleave={on.aim(none)}>
    <div
      role="presentation"
      on.pointerdown={
        @pressed_mark = @place.mark_at(event.x / event.width)
        on.aim(@pressed_mark)
      }
      on.click={session.use_pointer(event.id, :cut_at(@pressed_mark))}
    >
      <StemPicture stem={session.stem} pieces={session.division.pieces} aria-label="Your division">
        if aim is some(mark) and session.piece_ending_at(mark) is some(piece) {
          <Preview piece={piece}/>
        }
      </StemPicture>
    </div>
    for index, mark in session.cuts.marks key index {
      <Handle index={index} mark={mark} on.aim={on.aim(value)} on.grip={@grip = value}/>
    }
    <span id="wood-ahead" style.left="{@place.percent(@ahead)}%"></span>
  </div>
}

// Outlines the piece that's aimed at. Its bend is the gap between the dashed line and the pith.
view Preview(piece: Piece) {
  discs = session.stem.discs
  (left, right) = (@place.x(piece.from), @place.x(piece.to))

  <g class="preview {grade_style(piece)}">
    <polygon
      class="outline"
      points={@place.band(session.stem, piece.from, piece.to, disc => disc.diameter)}
    />
    <polygon class="pith" points={@place.band(session.stem, piece.from, piece.to, _ => 0)}/>
    <line
      class="chord"
      x1={left}
      y1={@place.y(discs[piece.from].offset)}
      x2={right}
      y2={@place.y(discs[piece.to].offset)}
    />
    <line class="saw" x1={right} x2={right} y1="44" y2={@place.ruler_y()}/>
  </g>
}

view Handle(index: Int, mark: Int, on.aim: Int?, on.grip: F64) {
  fn press(event: KeyEvent) {
    step = if event.shift { 6 } else { 1 }
    match event.key {
      "ArrowLeft" | "ArrowDown" => session.nudge_cut(index, -step)
      "ArrowRight" | "ArrowUp" => session.nudge_cut(index, step)
      "Delete" | "Backspace" => session.remove_cut(index)
      "Escape" => session.cancel_drag()
      else => return
    }

    event.prevent_default()
    on.aim(session.cuts.marks.get(index))
  }

  <div class="cut" style.left="{@place.percent(mark)}%">
    <div
      class="handle"
      style.top="{(@place.ruler_y() - 14.0) * 100.0 / @place.height}%"
      role="slider"
      tabindex="0"
      aria-label="Cut {index + 1}"
      aria-valuemin="1"
      aria-valuemax={session.stem.last_mark()}
      aria-valuenow={mark}
      aria-valuetext="{meters(mark)} from the butt"
      on.pointerdown={
        if event.button == 0 and session.use_pointer(event.id, :take_hold(index)) {
          on.grip(event.x - event.width / 2.0)
        }
      }
      // Having this handler makes the handle keep its pointer, even outside its edges, until that's
      // let go. The moves bubble up to the bench, which follows them.
      on.pointermove={}
      on.pointerup={session.use_pointer(event.id, :let_go)}
      on.pointercancel={session.use_pointer(event.id, :cancel)}
      on.keydown={press(event)}
      on.blur={on.aim(none)}
    >
      <Icon name={icons.chevrons_left_right}/>
    </div>
    <button
      class="plain remove"
      aria-label="Remove cut {index + 1}"
      on.click={session.use_pointer(event.id, :remove(index))}
    >
      <Icon name={icons.x}/>
    </button>
  </div>
}
