// What has to fit, and to stay in sight, on a phone.
import test_tabs { css, open_tab }
import ./rules/samples { largest_list }
import ./support/saves { store_prices }
import ./support/screen { middle_x }
import ./support/steps { cut, enter, open_at_sawmill }

with test_tabs

test "on a phone the page fits, the whole stem shows, and the picture follows the cuts" {
  tab = open_tab("/")
  tab.resize(375, 800)
  cut(tab, ["5.5", "5.5"])
  expect 0.0 < middle_x(tab.bounding_box("Cut 2")) < 200.0
  expect tab.count(css(".overview .tint")) == 2
  tab.click("Check my cuts")
  for part in ["html", ".prices", ".logs", ".record"] {
    expect not tab.overflows_horizontally(css(part))
  }
}

test "on a short screen, the verdict and then the next stem are brought into sight" {
  tab = open_tab("/")
  tab.resize(375, 667)
  cut(tab, ["5.5"])
  tab.click("Check my cuts")
  verdict = tab.bounding_box(css(".verdict"))
  expect 0.0 < verdict.y and verdict.y + verdict.height < 667.0
  tab.click("Drill: Leaving rot in")
  expect 0.0 <= tab.bounding_box(css(".brief")).y < 300.0
}

test "a log's class fits the gauge and the table, and doesn't move the keys" {
  set_time_limit(120s)
  tab = open_at_sawmill(70, [])
  tab.resize(each(320, 375, 780, 1250), 800)
  offset = tab.bounding_box(css(".controls")).y - tab.bounding_box(css(".gauge")).y
  cut(tab, ["3.1", "4.3"])
  (keys, note) = (tab.bounding_box(css(".controls")), tab.bounding_box(css(".gauge .class-note")))
  expect tab.has_text(css(".gauge .class-note"), "short of") and note.y + note.height <= keys.y
  expect (keys.y - tab.bounding_box(css(".gauge")).y - offset).abs() < 1.0
  tab.click("Check my cuts")
  expect not tab.overflows_horizontally(css("html"))
    and not tab.overflows_horizontally(css(".logs"))
}

test "a full table fits a phone, and scrolls beside its classes on a narrower one" {
  set_time_limit(120s)
  tab = open_tab("/")
  store_prices(tab, largest_list())
  width = each(320, 375, 1280)
  tab.resize(width, 800)
  expect tab.count(css(".classes input")) == 108 and not tab.overflows_horizontally(css("html"))
  expect tab.overflows_horizontally(css(".classes .pin-first")) == (width == 320)

  for length in ["8.0", "2.0"] {
    field = "Sawlog, from 335 mm: {length} m"
    enter(tab, field, "888")
    (box, title) = (tab.bounding_box(field), tab.bounding_box(css(".classes tr:last-child .title")))
    expect 0.0 < title.x and title.x + title.width <= box.x and box.x + box.width < F64(width)
    expect box.width >= 24.0 and not tab.overflows_horizontally(field)
    expect tab.value(field) == "888"
  }
}
