import test_tabs { BrowserTab, css, open_blank_tab, open_tab, role }
import ./saves { SavedDrill, SavedDrill, saved_text, store_drill }
import ./screen { cut_count, her_value, log_column, verdict }
import ./steps { open_with_two_cuts, x_of }

with test_tabs

fn point_at(tab: BrowserTab, mark: Int) {
  tab.point_at(role(:img, "Your division"), x_of(mark), 100.0)
}

fn click_at(tab: BrowserTab, mark: Int) {
  point_at(tab, mark)
  tab.pointer_down()
  tab.pointer_up()
}

fn position(tab: BrowserTab, handle: Str) -> Text? { tab.attribute(handle, "aria-valuenow") }

test "pointing measures a log from the cut below, and a click cuts it once" {
  tab = open_with_two_cuts()
  click_at(tab, 111)
  point_at(tab, 148)
  expect tab.texts(css(".gauge dd")) == ["3.7 m", "138 mm", "44 mm", "0%"]
  expect tab.texts(css(".gauge p *")) == ["Pallet €3.97", "Too thin for sawlog"]
  expect her_value(tab) == "€29.52"
  tab.double_click(role(:img, "Your division"))
  expect her_value(tab) == "€33.49" and cut_count(tab) == 4
}

test "a click off either end of the stem cuts nothing" {
  tab = open_with_two_cuts()
  for mark in [-2, 0, 195] { click_at(tab, mark) }

  expect cut_count(tab) == 2
}

test "a drag stops at the next cut, and is one step to undo" {
  tab = open_with_two_cuts()
  tab.hover("Cut 1")
  tab.pointer_down()
  point_at(tab, 120)
  expect position(tab, "Cut 1") == "73"
  point_at(tab, 19)
  tab.pointer_up()
  expect position(tab, "Cut 1") == "19" and cut_count(tab) == 2
  tab.click("Undo")
  expect position(tab, "Cut 1") == "31" and position(tab, "Cut 2") == "74"
}

test "taking hold of a handle by its edge doesn't move the cut" {
  tab = open_with_two_cuts()
  tab.point_at("Cut 2", 21.0, 12.0)
  tab.pointer_down()
  tab.point_at("Cut 2", 21.0, 13.0)
  tab.pointer_up()
  expect position(tab, "Cut 2") == "74" and her_value(tab) == "€19.23"
}

test "a cut moves as far as the pointer does, wherever its handle is held" {
  tab = open_with_two_cuts()
  (picture, handle) = (tab.bounding_box(role(:img, "Your division")), tab.bounding_box("Cut 2"))
  (grip, by_finger) = (each(2.0, 12.0, 22.0), each(false, true))
  if by_finger {
    tab.finger_down("Cut 2", grip, 12.0)
  } else {
    tab.point_at("Cut 2", grip, 12.0)
    tab.pointer_down()
  }

  // The picture is 960 units wide.
  held_at = (handle.x + grip - picture.x) * 960.0 / picture.width
  for marks in [0, 1, -7, 30] {
    x = held_at + x_of(marks) - x_of(0)
    if by_finger {
      tab.finger_move(role(:img, "Your division"), x, 100.0)
    } else {
      tab.point_at(role(:img, "Your division"), x, 100.0)
    }

    expect position(tab, "Cut 2") == "{74 + marks}"
  }
}

test "a click that slips cuts the log that the gauge shows" {
  tab = open_tab("/")
  point_at(tab, 31)
  tab.pointer_down()
  point_at(tab, 34)
  measured = tab.texts(css(".gauge dd"))[0]
  tab.pointer_up()
  expect log_column(tab, :length)[0] == measured
}

test "from a press until its cut, the gauge measures the log that will be cut" {
  tab = open_with_two_cuts()
  point_at(tab, 111)
  tab.pointer_down()
  for mark in [112, 60, 195, 120] {
    point_at(tab, mark)
    expect tab.texts(css(".gauge dd")).first() == "3.7 m"
  }

  tab.pointer_up()
  expect position(tab, "Cut 3") == "111"
  point_at(tab, 160)
  expect tab.texts(css(".gauge dd")).first() == "4.9 m"
}

test "Escape puts a dragged cut back" {
  tab = open_with_two_cuts()
  tab.hover("Cut 1")
  tab.pointer_down()
  point_at(tab, 50)
  tab.press("escape")
  tab.pointer_up()
  expect position(tab, "Cut 1") == "31" and cut_count(tab) == 2
}

test "a tap cuts the stem, and the gauge then measures that log" {
  tab = open_tab("/")
  tab.finger_down(role(:img, "Your division"), x_of(49), 100.0)
  tab.finger_up()
  expect position(tab, "Cut 1") == "49" and tab.texts(css(".gauge dd")).first() == "4.9 m"
}

test "a touch that's interrupted puts the cut back" {
  tab = open_with_two_cuts()
  tab.finger_down("Cut 1", 12.0, 12.0)
  tab.finger_move(role(:img, "Your division"), x_of(50), 100.0)
  expect position(tab, "Cut 1") == "50"
  tab.cancel_touch()
  expect position(tab, "Cut 1") == "31"
}

test "the arrow keys move a cut, and Delete or its button removes it" {
  tab = open_with_two_cuts()
  tab.press_in("Cut 1", "left")
  tab.press_in("Cut 2", "shift+right")
  expect position(tab, "Cut 1") == "30" and position(tab, "Cut 2") == "80"
  tab.press_in("Cut 1", "delete")
  expect position(tab, "Cut 1") == "80"
  tab.hover("Cut 1")
  tab.click("Remove cut 1")
  expect cut_count(tab) == 0
}

test "the last mark can be cut" {
  tab = open_with_two_cuts()
  click_at(tab, 192)
  expect position(tab, "Cut 3") == "192" and tab.is_disabled("Trim 0.1 m")
}

fn open_in_mid_drag() -> BrowserTab {
  tab = open_with_two_cuts()
  tab.hover("Cut 1")
  tab.pointer_down()
  point_at(tab, 17)
  expect position(tab, "Cut 1") == "17"
  tab
}

test "a check in the middle of a drag reviews the same cuts that it records" {
  tab = open_in_mid_drag()
  tab.press("c")
  tab.pointer_up()
  expect verdict(tab)[1] == "You lost €33.45"
  expect tab.texts(css(".record td"))[4] == "€33.45"
}

test "Undo in the middle of a drag drops it, and takes back the last cut" {
  tab = open_in_mid_drag()
  tab.press("ctrl+z")
  tab.pointer_up()
  expect position(tab, "Cut 1") == "31" and cut_count(tab) == 1
}

test "a length that's pressed in the middle of a drag cuts a log of that length" {
  tab = open_with_two_cuts()
  tab.hover("Cut 2")
  tab.pointer_down()
  point_at(tab, 90)
  tab.press("1")
  tab.pointer_up()
  expect log_column(tab, :length)[..3] == ["3.1 m", "4.3 m", "3.1 m"]
}

fn saved_after(pressed: Str, dragged_to: Int?) -> Text {
  tab = open_tab("/", browser: "{dragged_to else 0}")
  for length in ["1", "3"] { tab.press(length) }
  tab.hover("Cut 2")
  tab.pointer_down()
  if dragged_to is some(mark) { point_at(tab, mark) } else { tab.pointer_up() }
  tab.press(pressed)
  if dragged_to is not none { tab.pointer_up() }
  saved_text(tab, :drill)
}

// At 9.0 m the dragged piece is waste, and at 6.8 m it's a log.
test "any key in the middle of a drag does what it would have done without the drag" {
  set_time_limit(120s)
  pressed = each("1", "t", "left", "shift+right", "delete", "ctrl+z", "c")
  expected = saved_after(pressed, none)
  for mark in [90, 68] { expect saved_after(pressed, mark) == expected }
}

const wood = role(:img, "Your division")

fn open_with_four_cuts() -> BrowserTab {
  tab = open_blank_tab()
  tab.add_touch_screen()
  store_drill(tab, SavedDrill { number: 70, marks: [19, 62, 105, 148] })
  tab.visit("/")
  tab
}

fn positions(tab: BrowserTab) -> List<Text> {
  List.filled_by(cut_count(tab), index => position(tab, "Cut {index + 1}") else "")
}

test "a held cut doesn't jump to a finger that rests on the wood and slips" {
  tab = open_with_four_cuts()
  for finger in each([1, 2], [2, 1]) {
    if finger == 1 {
      tab.finger_down("Cut 2", 12.0, 12.0)
    } else {
      tab.finger_down(wood, x_of(90), 100.0, finger: 2)
    }
  }

  tab.finger_move(wood, x_of(90) + 2.0, 100.0, finger: 2)
  for finger in each([1, 2], [2, 1]) { tab.finger_up(finger: finger) }
  expect positions(tab) == ["19", "62", "105", "148"] and her_value(tab) == "€38.28"
}

test "a finger on a second handle doesn't take over the first one's drag" {
  tab = open_with_four_cuts()
  tab.finger_down("Cut 1", 12.0, 12.0)
  tab.finger_down("Cut 2", 12.0, 12.0, finger: 2)
  tab.finger_move(wood, x_of(25), 100.0)
  for finger in each([1, 2], [2, 1]) { tab.finger_up(finger: finger) }
  expect positions(tab) == ["25", "62", "105", "148"]
}

type Pointer = mouse | finger(Int)

fn Pointer.press(self, tab: BrowserTab, target: Str, x: F64, y: F64) {
  match self {
    :mouse => {
      tab.point_at(target, x, y)
      tab.pointer_down()
    }
    :finger(number) => tab.finger_down(target, x, y, finger: number)
  }
}

fn Pointer.slide_to(self, tab: BrowserTab, mark: Int) {
  match self {
    :mouse => point_at(tab, mark)
    :finger(number) => tab.finger_move(wood, x_of(mark), 100.0, finger: number)
  }
}

fn Pointer.lift(self, tab: BrowserTab) {
  match self {
    :mouse => tab.pointer_up()
    :finger(number) => tab.finger_up(finger: number)
  }
}

test "wherever another pointer taps or slides, only the one that took hold changes the cuts" {
  set_time_limit(120s)
  (holder, other) = each(
    (Pointer.finger(1), Pointer.finger(2)),
    (Pointer.finger(1), Pointer.mouse),
    (Pointer.mouse, Pointer.finger(1)),
  )
  (target, x, y) = each(
    (wood, x_of(90), 100.0),
    ("Cut 2", 3.0, 12.0),
    ("Cut 3", 3.0, 12.0),
    ("Remove cut 2", 12.0, 16.0),
    ("Remove cut 3", 12.0, 16.0),
  )
  tab = open_with_four_cuts()
  holder.press(tab, "Cut 2", 12.0, 12.0)
  for slides in [false, true] {
    other.press(tab, target, x, y)
    if slides { other.slide_to(tab, 80) }
    other.lift(tab)
    expect positions(tab) == ["19", "62", "105", "148"]
  }

  // The other pointer outlasts the drag, and doesn't inherit it.
  other.press(tab, target, x, y)
  holder.slide_to(tab, 70)
  expect positions(tab) == ["19", "70", "105", "148"]
  holder.lift(tab)
  other.slide_to(tab, 80)
  tab.reload()
  expect positions(tab) == ["19", "70", "105", "148"]
}

test "a cut can be dragged while another finger was already resting on the stem" {
  tab = open_with_four_cuts()
  (target, x, y) = each((wood, x_of(90), 100.0), ("Remove cut 3", 12.0, 16.0))
  tab.finger_down(target, x, y, finger: 2)
  tab.finger_down("Cut 2", 12.0, 12.0)
  tab.finger_move(wood, x_of(70), 100.0)
  for finger in each([1, 2], [2, 1]) { tab.finger_up(finger: finger) }
  expect positions(tab) == ["19", "70", "105", "148"]
}
