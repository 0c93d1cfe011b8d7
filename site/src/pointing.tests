// Measuring, cutting and dragging on the stem, with a mouse or fingers.
import test_tabs { BrowserTab, css, open_blank_tab, open_tab, role }
import ./support/saves { SavedDrill, saved_text, store_drill }
import ./support/screen { cut_count, her_value, log_column, verdict }
import ./support/steps { open_with_two_cuts, x_of }

with test_tabs

const wood = role(:img, "Your division")

type Pointer = mouse | finger(Int)

const mouse = Pointer.mouse
const finger = Pointer.finger(1)
const second_finger = Pointer.finger(2)

// On the wood, a point is in the picture's units. Elsewhere it's in pixels from the top left
// corner.
data Spot { target: Text, x: F64, y: F64 }

fn at_mark(mark: Int) -> Spot { Spot { target: wood, x: x_of(mark), y: 100.0 } }

// A handle is 24 pixels across, so by default this is its middle.
fn on_handle(number: Int, x: F64 = 12.0, y: F64 = 12.0) -> Spot {
  Spot { target: "Cut {number}", x, y }
}

fn on_remove_button(number: Int) -> Spot {
  Spot { target: "Remove cut {number}", x: 12.0, y: 16.0 }
}

fn Pointer.move_to(self, tab: BrowserTab, spot: Spot) {
  match self {
    :mouse => tab.point_at(spot.target, spot.x, spot.y)
    :finger(number) => tab.finger_move(spot.target, spot.x, spot.y, finger: number)
  }
}

fn Pointer.press(self, tab: BrowserTab, spot: Spot) {
  match self {
    :mouse => {
      @move_to(tab, spot)
      tab.pointer_down()
    }
    :finger(number) => tab.finger_down(spot.target, spot.x, spot.y, finger: number)
  }
}

fn Pointer.lift(self, tab: BrowserTab) {
  match self {
    :mouse => tab.pointer_up()
    :finger(number) => tab.finger_up(finger: number)
  }
}

fn Pointer.click(self, tab: BrowserTab, spot: Spot) {
  @press(tab, spot)
  @lift(tab)
}

fn position(tab: BrowserTab, handle: Str) -> Text? { tab.attribute(handle, "aria-valuenow") }

fn positions(tab: BrowserTab) -> List<Text> {
  List.filled_by(cut_count(tab), index => position(tab, "Cut {index + 1}") else "")
}

test "pointing measures a log from the cut below, and a click cuts it once" {
  tab = open_with_two_cuts()
  mouse.click(tab, at_mark(111))
  mouse.move_to(tab, at_mark(148))
  expect tab.texts(css(".gauge dd")) == ["3.7 m", "138 mm", "44 mm", "0%"]
  expect tab.texts(css(".gauge p *")) == ["Pallet €3.97", "Too thin for sawlog"]
  expect her_value(tab) == "€29.52"
  tab.double_click(wood)
  expect her_value(tab) == "€33.49" and cut_count(tab) == 4
}

test "a click off either end of the stem cuts nothing" {
  tab = open_with_two_cuts()
  for mark in [-2, 0, 195] { mouse.click(tab, at_mark(mark)) }

  expect cut_count(tab) == 2
}

test "a drag stops at the next cut, and is one step to undo" {
  tab = open_with_two_cuts()
  mouse.press(tab, on_handle(1))
  mouse.move_to(tab, at_mark(120))
  expect position(tab, "Cut 1") == "73"
  mouse.move_to(tab, at_mark(19))
  mouse.lift(tab)
  expect position(tab, "Cut 1") == "19" and cut_count(tab) == 2
  tab.click("Undo")
  expect position(tab, "Cut 1") == "31" and position(tab, "Cut 2") == "74"
}

test "taking hold of a handle by its edge doesn't move the cut" {
  tab = open_with_two_cuts()
  mouse.press(tab, on_handle(2, x: 21.0))
  mouse.move_to(tab, on_handle(2, x: 21.0, y: 13.0))
  mouse.lift(tab)
  expect position(tab, "Cut 2") == "74" and her_value(tab) == "€19.23"
}

test "a cut moves as far as the pointer does, wherever its handle is held" {
  tab = open_with_two_cuts()
  (picture, handle) = (tab.bounding_box(wood), tab.bounding_box("Cut 2"))
  (grip, pointer) = (each(2.0, 12.0, 22.0), each(mouse, finger))
  pointer.press(tab, on_handle(2, x: grip))

  // The picture is 960 units wide.
  held_at = (handle.x + grip - picture.x) * 960.0 / picture.width
  for marks in [0, 1, -7, 30] {
    pointer.move_to(tab, Spot { ..at_mark(0), x: held_at + x_of(marks) - x_of(0) })
    expect position(tab, "Cut 2") == "{74 + marks}"
  }
}

test "a click that slips cuts the log that the gauge shows" {
  tab = open_tab("/")
  mouse.press(tab, at_mark(31))
  mouse.move_to(tab, at_mark(34))
  measured = tab.texts(css(".gauge dd"))[0]
  mouse.lift(tab)
  expect log_column(tab, :length)[0] == measured
}

test "from a press until its cut, the gauge measures the log that will be cut" {
  tab = open_with_two_cuts()
  mouse.press(tab, at_mark(111))
  for mark in [112, 60, 195, 120] {
    mouse.move_to(tab, at_mark(mark))
    expect tab.texts(css(".gauge dd")).first() == "3.7 m"
  }

  mouse.lift(tab)
  expect position(tab, "Cut 3") == "111"
  mouse.move_to(tab, at_mark(160))
  expect tab.texts(css(".gauge dd")).first() == "4.9 m"
}

test "Escape puts a dragged cut back" {
  tab = open_with_two_cuts()
  mouse.press(tab, on_handle(1))
  mouse.move_to(tab, at_mark(50))
  tab.press("escape")
  mouse.lift(tab)
  expect position(tab, "Cut 1") == "31" and cut_count(tab) == 2
}

test "a tap cuts the stem, and the gauge then measures that log" {
  tab = open_tab("/")
  finger.click(tab, at_mark(49))
  expect position(tab, "Cut 1") == "49" and tab.texts(css(".gauge dd")).first() == "4.9 m"
}

test "a touch that's interrupted puts the cut back" {
  tab = open_with_two_cuts()
  finger.press(tab, on_handle(1))
  finger.move_to(tab, at_mark(50))
  expect position(tab, "Cut 1") == "50"
  tab.cancel_touch()
  expect position(tab, "Cut 1") == "31"
}

test "the arrow keys move a cut, and Delete or its button removes it" {
  tab = open_with_two_cuts()
  tab.press_in("Cut 1", "left")
  tab.press_in("Cut 2", "shift+right")
  expect position(tab, "Cut 1") == "30" and position(tab, "Cut 2") == "80"
  tab.press_in("Cut 1", "delete")
  expect position(tab, "Cut 1") == "80"
  mouse.move_to(tab, on_handle(1))
  tab.click("Remove cut 1")
  expect cut_count(tab) == 0
}

test "the last mark can be cut" {
  tab = open_with_two_cuts()
  mouse.click(tab, at_mark(192))
  expect position(tab, "Cut 3") == "192" and tab.is_disabled("Trim 0.1 m")
}

fn open_in_mid_drag() -> BrowserTab {
  tab = open_with_two_cuts()
  mouse.press(tab, on_handle(1))
  mouse.move_to(tab, at_mark(17))
  expect position(tab, "Cut 1") == "17"
  tab
}

test "a check in the middle of a drag reviews the same cuts that it records" {
  tab = open_in_mid_drag()
  tab.press("c")
  mouse.lift(tab)
  expect verdict(tab)[1] == "You lost €33.45"
  expect tab.texts(css(".record td"))[4] == "€33.45"
}

test "Undo in the middle of a drag drops it, and takes back the last cut" {
  tab = open_in_mid_drag()
  tab.press("ctrl+z")
  mouse.lift(tab)
  expect position(tab, "Cut 1") == "31" and cut_count(tab) == 1
}

test "a length that's pressed in the middle of a drag cuts a log of that length" {
  tab = open_with_two_cuts()
  mouse.press(tab, on_handle(2))
  mouse.move_to(tab, at_mark(90))
  tab.press("1")
  mouse.lift(tab)
  expect log_column(tab, :length)[..3] == ["3.1 m", "4.3 m", "3.1 m"]
}

fn saved_after(pressed: Str, dragged_to: Int?) -> Text {
  tab = open_tab("/", browser: "{dragged_to else 0}")
  for length in ["1", "3"] { tab.press(length) }
  mouse.press(tab, on_handle(2))
  if dragged_to is some(mark) { mouse.move_to(tab, at_mark(mark)) } else { mouse.lift(tab) }
  tab.press(pressed)
  if dragged_to is not none { mouse.lift(tab) }
  saved_text(tab, :drill)
}

// At 9.0 m the dragged piece is waste, and at 6.8 m it's a log.
test "any key in the middle of a drag does what it would have done without the drag" {
  set_time_limit(120s)
  pressed = each("1", "t", "left", "shift+right", "delete", "ctrl+z", "c")
  expected = saved_after(pressed, none)
  for mark in [90, 68] { expect saved_after(pressed, mark) == expected }
}

fn open_with_four_cuts() -> BrowserTab {
  tab = open_blank_tab()
  tab.add_touch_screen()
  store_drill(tab, SavedDrill { number: 70, marks: [19, 62, 105, 148] })
  tab.visit("/")
  tab
}

fn fingers_in_each_order() -> [Pointer; 2] {
  each([finger, second_finger], [second_finger, finger])
}

test "a held cut doesn't jump to a finger that rests on the wood and slips" {
  tab = open_with_four_cuts()
  for pointer in fingers_in_each_order() {
    pointer.press(tab, if pointer == finger { on_handle(2) } else { at_mark(90) })
  }

  second_finger.move_to(tab, Spot { ..at_mark(90), x: x_of(90) + 2.0 })
  for pointer in fingers_in_each_order() { pointer.lift(tab) }
  expect positions(tab) == ["19", "62", "105", "148"] and her_value(tab) == "€38.28"
}

test "a finger on a second handle doesn't take over the first one's drag" {
  tab = open_with_four_cuts()
  finger.press(tab, on_handle(1))
  second_finger.press(tab, on_handle(2))
  finger.move_to(tab, at_mark(25))
  for pointer in fingers_in_each_order() { pointer.lift(tab) }
  expect positions(tab) == ["25", "62", "105", "148"]
}

test "wherever another pointer taps or slides, only the one that took hold changes the cuts" {
  set_time_limit(120s)
  (holder, other) = each((finger, second_finger), (finger, mouse), (mouse, finger))
  spot = each(
    at_mark(90),
    on_handle(2, x: 3.0),
    on_handle(3, x: 3.0),
    on_remove_button(2),
    on_remove_button(3),
  )
  tab = open_with_four_cuts()
  holder.press(tab, on_handle(2))
  for slides in [false, true] {
    other.press(tab, spot)
    if slides { other.move_to(tab, at_mark(80)) }
    other.lift(tab)
    expect positions(tab) == ["19", "62", "105", "148"]
  }

  // The other pointer outlasts the drag, and doesn't inherit it.
  other.press(tab, spot)
  holder.move_to(tab, at_mark(70))
  expect positions(tab) == ["19", "70", "105", "148"]
  holder.lift(tab)
  other.move_to(tab, at_mark(80))
  tab.reload()
  expect positions(tab) == ["19", "70", "105", "148"]
}

test "a cut can be dragged while another finger was already resting on the stem" {
  tab = open_with_four_cuts()
  second_finger.press(tab, each(at_mark(90), on_remove_button(3)))
  finger.press(tab, on_handle(2))
  finger.move_to(tab, at_mark(70))
  for pointer in fingers_in_each_order() { pointer.lift(tab) }
  expect positions(tab) == ["19", "70", "105", "148"]
}
