// That the pictures are true to the stem and the figures.
import test_tabs { BrowserTab, css, open_tab, role }
import ./support/screen { middle_x }
import ./support/steps { cut, x_of }

with test_tabs

// A shape's corners run along its upper edge from the butt, and back along its lower edge.
fn edges_at(tab: BrowserTab, shape: Str, mark: Int) -> (F64, F64) {
  corners = (tab.attribute(shape, "points") else "").split(' ').map(it => Text(it))
  (height_of(corners[mark]), height_of(corners[corners.size - 1 - mark]))
}

fn height_of(corner: Str) -> F64 { corner.cut(',').1?.to_float() else panic("not a point") }

// The picture has 5 mm to a unit.
fn millimeters(units: F64) -> F64 { (units * 5.0).round() }

test "the picture has the stem's own taper, bend and rot" {
  tab = open_tab("/")
  (butt_top, butt_bottom) = edges_at(tab, css(".bench .wood"), 0)
  (top, bottom) = edges_at(tab, css(".bench .wood"), 100)
  expect millimeters(butt_bottom - butt_top) == 346.0 and millimeters(bottom - top) == 209.0
  expect millimeters((top + bottom - butt_top - butt_bottom) / 2.0) == 218.0

  rot_widths = [0, 16, 17].map(mark => {
    (upper, lower) = edges_at(tab, css(".bench .rot"), mark)
    millimeters(lower - upper)
  })

  expect rot_widths == [238.0, 20.0, 0.0]
}

test "a cut and its handle are drawn at its mark" {
  tab = open_tab("/")
  cut(tab, ["4.9"])
  picture = tab.bounding_box(role(:img, "Your division"))
  expected = picture.x + x_of(49) * picture.width / 960.0
  piece = tab.bounding_box(css(".piece polygon"))
  expect (piece.x + piece.width - expected).abs() < 1.0
  expect (middle_x(tab.bounding_box("Cut 1")) - expected).abs() < 1.0
}

test "the gauge shows the face at the cut, with its rot" {
  tab = open_tab("/")
  for _ in 0..10 { tab.press("t") }

  // At 1 m the stem is 296 mm across, and 45% of that is rotten.
  expect tab.attribute(css(".gauge .bark"), "r") == "148"
  expect tab.attribute(css(".gauge .core"), "r") == "66"
}

test "the bars are as long as the figures that they stand for" {
  tab = open_tab("/")
  cut(tab, ["5.5", "5.5", "5.5"])
  tab.click("Check my cuts")
  share = tab.bounding_box(css(".bars div")).height / tab.bounding_box(css(".bars")).height
  expect (share - 0.42).abs() < 0.01

  // She fell for the only trap that there was for the longest log.
  whole = tab.bounding_box(css(".habits li:first-child .bar"))
  expect tab.bounding_box(css(".habits li:first-child .bar div")).width == whole.width
}
