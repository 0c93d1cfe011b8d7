// Diameter classes on the page. The figures are the owner's, from the ticket that asked for them.
import json
import test_tabs { BrowserTab, css, open_tab, role }
import ./rules/prices { Grade, PriceList, sawmill, standard }
import ./saves { saved_prices, saved_text, store_prices, store_text }
import ./screen {
  brief, cut_count, her_value, log_column, summaries, summary, unreadable_notices, verdict,
}
import ./steps { cut, enter, open_at_sawmill, replace_list }

with test_tabs

// The page saved these itself, in its last version that had no classes.
const old_drill: [u8] = embed "before_classes/drill.json"
const old_prices: [u8] = embed "before_classes/prices.json"

fn open_with_old_saves() -> BrowserTab {
  tab = open_tab("/")
  store_text(tab, :drill, old_drill.utf8_lossy())
  store_text(tab, :prices, old_prices.utf8_lossy())
  tab.reload()
  tab
}

test "a record, cuts and prices from before there were classes load as they were" {
  tab = open_with_old_saves()
  expect unreadable_notices(tab).is_empty() and tab.value("Sawlog: 4.3 m") == "100"
  expect tab.is_visible("Spruce no. 463936") and not tab.is_disabled("Check my cuts")
  expect log_column(tab, :length) == ["3.1 m", "4.3 m", "10.81 m"]
  expect tab.texts(css(".record td:nth-child(5)")) == ["€30.11", "€28.17", "€35.12"]
  expect summaries(tab) == [
    "Fell for 1 of 1 trap, losing €21.66",
    "Avoided 2 traps",
    "Not tested yet",
    "Not tested yet",
    "Fell for 4 of 4 traps, losing €76.75",
    "Avoided 1 trap",
    "Not tested yet",
  ]
}

fn class_titles(tab: BrowserTab) -> List<Text> { tab.texts(css(".classes .title")) }

fn sawlog_row(tab: BrowserTab, class: Str) -> List<Text> {
  tab.texts(css(".classes th"))[1..].map(length => tab.value("Sawlog, {class}: {length}"))
}

const sawmill_rows = ["first class", "from 200 mm", "from 240 mm", "from 320 mm"]

fn sawlog_column(tab: BrowserTab, length: Str) -> List<Text> {
  sawmill_rows.map(class => tab.value("Sawlog, {class}: {length}"))
}

test "the sawmill list is the standard one, with four classes of sawlog" {
  tab = open_at_sawmill(70, [])
  tab.reload()
  expect tab.texts(css(".classes th")) == ["From", "3.1 m", "3.7 m", "4.3 m", "4.9 m", "5.5 m"]
  expect class_titles(tab) == ["170 mm", "200 mm", "240 mm", "320 mm"]
  expect sawmill_rows.map(class => sawlog_row(tab, class)) == [
    ["", "60", "64", "66", "68"],
    ["", "78", "84", "86", "88"],
    ["", "98", "106", "104", "102"],
    ["", "70", "74", "", ""],
  ]
  expect tab.texts(css(".range")) == ["–", "60–98", "64–106", "66–104", "68–102"]
  expect tab.is_disabled("Sawmill list")

  var rest =
    sawmill.without_class(:sawlog, 200).without_class(:sawlog, 240).without_class(:sawlog, 320)
  for offer in standard.offers {
    rest = rest.with_price(:sawlog, offer.length, offer.prices[1])
  }

  expect rest == standard
}

test "the sawmill list can be taken back as a reset can" {
  tab = open_with_old_saves()
  replace_list(tab, "Sawmill list")
  if each(false, true) {
    enter(tab, "Sawlog, from 240 mm: 4.3 m", "107")
    tab.click("Put mine back")
    expect class_titles(tab).size == 4
    tab.click("Put them back")
  } else {
    tab.click("Put mine back")
  }

  expect class_titles(tab) == ["170 mm"] and tab.value("Sawlog: 4.3 m") == "100"
  expect sawlog_row(tab, "first class") == ["", "78", "100", "88", "92"]
}

test "a reset drops the classes, until it's taken back" {
  tab = open_tab("/")
  store_prices(tab, sawmill)
  tab.click("Reset prices")
  expect class_titles(tab) == ["170 mm"]
  tab.click("Put mine back")
  expect tab.is_disabled("Sawmill list")
}

test "a log earns the price of its class" {
  (number, marks, value) = each(
    (70, [18, 73], "€31.51"),
    (70, [19, 74], "€27.01"),
    (10, [55], "€20.60"),
    (10, [43], "€36.18"),
  )
  expect her_value(open_at_sawmill(number, marks)) == value
}

test "the best value and the marks go by class prices" {
  (number, marks, outcome) = each(
    (70, [18, 73], ["60/100", "Your logs earn €31.51 of a possible €51.73."]),
    (12, [43, 45, 100, 143, 174], ["95/100", "Your logs earn €33.18 of a possible €34.73."]),
    (12, [43, 45, 88, 119, 162], ["100/100", "No division earns more than your €34.73."]),
  )
  tab = open_at_sawmill(number, marks)
  tab.click("Check my cuts")
  expect [verdict(tab)[0], verdict(tab)[2]] == outcome
}

test "each field of a grade's table changes its own price, and no other" {
  tab = open_at_sawmill(70, [18, 73])
  enter(tab, "Sawlog, from 240 mm: 5.5 m", "")
  enter(tab, "Sawlog, first class: 3.1 m", "7")
  enter(tab, "Sawlog, from 200 mm: 3.7 m", "1000")
  tab.click(role(:tab, "Pulp"))
  enter(tab, "Pulp, first class: 5.5 m", "100")
  expect her_value(tab) == "€30.90" and tab.value("Pulp: 5.5 m") == "100"
  expect saved_prices(tab)
    == sawmill
      .with_price(:sawlog, 55, 0, class: 240)
      .with_price(:sawlog, 31, 7)
      .with_price(:pulp, 55, 100)
}

test "a length that's put back regains its prices, and a new one copies them, in every class" {
  tab = open_at_sawmill(70, [18, 73])
  tab.click("Remove 5.5 m")
  expect her_value(tab) == "€0.00"
  tab.click("Put back 5.5 m")
  expect her_value(tab) == "€31.51" and tab.is_disabled("Sawmill list")
  enter(tab, "New length in meters", "4.4")
  expect sawlog_column(tab, "4.4 m") == ["64", "84", "106", "74"]
}

test "raising the minimum keeps the classes, and shows those that no log can reach" {
  (marks, value) = each(([48, 103], "€8.02"), ([19, 74], "€27.01"))
  tab = open_at_sawmill(70, marks)
  enter(tab, "Sawlog: Min. thin end, mm", "210")
  expect class_titles(tab) == ["210 mm Unused", "200 mm", "240 mm", "320 mm"]
  expect log_column(tab, :value)[1] == value and tab.texts(css(".range"))[4] == "88–102"
  enter(tab, "Sawlog: Min. thin end, mm", "170")
  expect tab.count(css(".unused")) == 0 and tab.is_disabled("Sawmill list")
}

test "a range of prices leads to its grade's table, where the keys move from field to field" {
  tab = open_at_sawmill(70, [])
  tab.click(role(:tab, "Pulp"))
  tab.press_in("Sawlog classes: 4.3 m", "enter")
  expect tab.is_focused("Sawlog, first class: 4.3 m")
  tab.type("Sawlog, first class: 4.3 m", "65")
  for pressed in ["up", "down", "down", "tab", "up"] { tab.press(pressed) }
  expect tab.is_focused("Sawlog, from 200 mm: 4.9 m")
  expect tab.texts(css(".range"))[2] == "65–106"
}

// Every grade has 12 classes and 9 lengths, and every price has three digits.
fn largest_list() -> PriceList {
  var list = standard.with_length(20).with_length(25).with_length(61).with_length(80)
  for grade in Grade.all {
    for step in 1..12 {
      _ = list.add_class(grade, list.limits_of(grade).min_thin_end + 15 * step)
    }

    for class in list.classes(grade) {
      for offer in copy list.offers {
        price = 500 - 100 * Int(grade) + class + offer.length % 7
        list = list.with_price(grade, offer.length, price, class: class)
      }
    }
  }

  list
}

test "a full table fits a phone, and scrolls beside its classes on a narrower one" {
  set_time_limit(120s)
  tab = open_tab("/")
  store_prices(tab, largest_list())
  width = each(320, 375, 1280)
  tab.resize(width, 800)
  expect tab.count(css(".classes input")) == 108 and not tab.overflows_horizontally(css("html"))
  expect tab.overflows_horizontally(css(".classes .pin-first")) == (width == 320)

  for length in ["8.0", "2.0"] {
    field = "Sawlog, from 335 mm: {length} m"
    enter(tab, field, "888")
    (box, title) = (tab.bounding_box(field), tab.bounding_box(css(".classes tr:last-child .title")))
    expect 0.0 < title.x and title.x + title.width <= box.x and box.x + box.width < F64(width)
    expect box.width >= 24.0 and not tab.overflows_horizontally(field)
    expect tab.value(field) == "888"
  }
}

test "a length and a class come back whole on the largest list" {
  set_time_limit(120s)
  tab = open_tab("/")
  store_prices(tab, largest_list())
  tab.click("Remove the 335 mm sawlog class")
  enter(tab, new_class, "400")
  for control in [
    "Remove 8.0 m",
    "Remove the 400 mm sawlog class",
    "Put back the 335 mm sawlog class",
    "Put back 8.0 m",
  ] {
    tab.click(control)
  }

  expect saved_text(tab, :prices) == json.encode(largest_list())
}

const new_class = "New sawlog class, from millimeters"

test "a new class starts with the prices of the one that it splits, and then has its own" {
  tab = open_at_sawmill(12, [43, 45, 100, 143, 174])
  enter(tab, new_class, "185")
  expect class_titles(tab) == ["170 mm", "185 mm", "200 mm", "240 mm", "320 mm"]
  expect sawlog_row(tab, "from 185 mm") == ["", "60", "64", "66", "68"]
  tab.click("Check my cuts")
  expect verdict(tab)[0] == "95/100" and her_value(tab) == "€33.18" and tab.value(new_class) == ""
  enter(tab, "Sawlog, from 185 mm: 5.5 m", "90")
  expect verdict(tab)[0] == "100/100" and her_value(tab) == "€37.63"
}

test "a class that's refused gets a reason, and leaves the list as it was" {
  out_of_range = "Enter a whole number of millimeters, above the grade's minimum and up to 999."
  (typed, reason) = each(
    ("200", "There's already a 200 mm class."),
    ("170", "A class has to begin above the grade's minimum of 170 mm."),
    ("1000", out_of_range),
    ("185.5", out_of_range),
    ("0", out_of_range),
    ("", out_of_range),
  )
  tab = open_at_sawmill(70, [])
  enter(tab, new_class, typed)
  expect tab.is_visible(reason) and tab.is_disabled("Sawmill list")
}

test "a thirteenth class is refused, and one that there's no room to put back is offered again" {
  tab = open_at_sawmill(70, [])
  tab.click("Remove the 240 mm sawlog class")
  for from in 991..=999 { enter(tab, new_class, "{from}") }
  enter(tab, new_class, "500")
  expect tab.is_visible("A grade can have only 12 classes. Remove one to add another.")
  tab.click("Put back the 240 mm sawlog class")
  expect tab.is_visible("The grade is full. Remove another class first.")
  expect class_titles(tab).size == 12 and not class_titles(tab).has("240 mm")
  tab.click("Remove the 999 mm sawlog class")
  tab.click("Put back the 240 mm sawlog class")
  expect sawlog_row(tab, "from 240 mm") == ["", "98", "106", "104", "102"]
}

test "a class is added to the grade that's shown" {
  tab = open_tab("/")
  tab.click(role(:tab, "Pulp"))
  enter(tab, "New pulp class, from millimeters", "100")
  expect class_titles(tab) == ["60 mm", "100 mm"] and tab.count(css(".classes button")) == 1
  expect tab.is_visible("Pulp classes: 3.1 m") and tab.value("Sawlog: 3.7 m") == "78"
}

test "a removed class's logs fall to the class below, until it's put back" {
  tab = open_at_sawmill(70, [18, 73])
  tab.click("Remove the 240 mm sawlog class")
  expect her_value(tab) == "€27.19"
  if each(false, true) { enter(tab, new_class, "240") }
  tab.click("Put back the 240 mm sawlog class")
  expect her_value(tab) == "€31.51" and tab.is_disabled("Sawmill list")
}

test "a class and a length can be removed and put back in any order, with the price that they share" {
  orders = [["5.5 m", "the 240 mm sawlog class"], ["the 240 mm sawlog class", "5.5 m"]]
  tab = open_at_sawmill(70, [18, 73])
  for part in each(orders) { tab.click("Remove {part}") }
  for part in each(orders) { tab.click("Put back {part}") }
  expect her_value(tab) == "€31.51" and tab.is_disabled("Sawmill list")
}

test "a class that's removed while the list is full regains its price for a length that was off it" {
  tab = open_at_sawmill(70, [])
  for length in ["2.5", "6.1", "6.7", "7.3"] { enter(tab, "New length in meters", length) }
  before = saved_text(tab, :prices)
  tab.click("Remove 4.3 m")
  enter(tab, "New length in meters", "4.0")
  for control in ["Remove the 240 mm sawlog class", "Put back 4.3 m"] { tab.click(control) }
  expect tab.is_visible("The list is full. Remove another length first.")
  for control in ["Remove 4.0 m", "Put back 4.3 m", "Put back the 240 mm sawlog class"] {
    tab.click(control)
  }

  expect sawlog_row(tab, "from 240 mm")[2..6] == ["98", "106", "104", "102"]
  expect saved_text(tab, :prices) == before
}

fn notes(tab: BrowserTab) -> List<Text> { tab.texts(css(".logs .class-note")) }

test "the gauge and the table give a log's class and price, and the class that it fell short of" {
  (number, marks, note) = each(
    (70, [18, 73], "240 mm class, €102/m³"),
    (70, [19, 74], "200 mm class, €88/m³ · 1 mm short of the 240 mm class"),
    (10, [43], "320 mm class, €74/m³"),
  )
  tab = open_at_sawmill(number, marks)
  expect tab.texts(css(".gauge .class-note")) == [note] and notes(tab) == [note]
  tab.click("Reset prices")
  expect tab.count(css(".class-note")) == 0
}

test "a log that's too thick for sawlog goes as pulp, which has no classes to give" {
  tab = open_at_sawmill(10, [55])
  expect tab.texts(css(".gauge p *")) == ["Pulp €20.60", "No sawlog price at 347 mm"]
  expect tab.texts(css(".class-note")) == [""]
}

test "both tables give the classes after a check, and a new class isn't one to fall short of" {
  tab = open_at_sawmill(12, [43, 45, 100, 143, 174])
  tab.click("Check my cuts")
  expect log_column(tab, :value)[2] == "€13.73"
  expect notes(tab) == ["170 mm class, €68/m³ · 11 mm short of the 200 mm class"]
  enter(tab, new_class, each("185", "195"))
  expect notes(tab)[0].ends_with(" class, €68/m³ · 11 mm short of the 200 mm class")
  tab.click("The best logs")
  expect notes(tab) == ["200 mm class, €84/m³ · 36 mm short of the 240 mm class"]
}

test "a log's class fits the gauge and the table, and doesn't move the keys" {
  set_time_limit(120s)
  tab = open_at_sawmill(70, [])
  tab.resize(each(320, 375, 780, 1250), 800)
  offset = tab.bounding_box(css(".controls")).y - tab.bounding_box(css(".gauge")).y
  cut(tab, ["3.1", "4.3"])
  (keys, note) = (tab.bounding_box(css(".controls")), tab.bounding_box(css(".gauge .class-note")))
  expect tab.has_text(css(".gauge .class-note"), "short of") and note.y + note.height <= keys.y
  expect (keys.y - tab.bounding_box(css(".gauge")).y - offset).abs() < 1.0
  tab.click("Check my cuts")
  expect not tab.overflows_horizontally(css("html"))
    and not tab.overflows_horizontally(css(".logs"))
}

test "a log that's too long for a better class drops it" {
  tab = open_at_sawmill(12, [43, 45, 100, 143, 174])
  tab.click("Check my cuts")
  expect summary(tab, :drops_class) == "Fell for 1 of 1 trap, losing €1.55"
  expect tab.texts(css(".habits li b"))[6] == "Dropping a class"
  expect tab.texts(css(".lessons h2")).has("Dropping a class")
  expect tab.has_text(css(".lessons"), "See whether a shorter one stays in a better class.")
}

test "a log that's shortened to keep its class avoids the trap" {
  tab = open_at_sawmill(12, [43, 45, 88, 119, 162])
  tab.click("Check my cuts")
  expect summary(tab, :drops_class) == "Avoided 1 trap"
}

test "a new class changes nothing that she's told about her habits" {
  told = [false, true].map(is_added => {
    tab = open_at_sawmill(12, [43, 45, 100, 143, 174])
    if is_added { enter(tab, new_class, "185") }
    tab.click("Check my cuts")
    said = tab.texts(css(".habits li, .lessons div"))

    // The next tab shares this one's storage.
    if is_added { replace_list(tab, "Reset prices") } else { tab.click("Reset prices") }
    tab.close()
    said
  })

  expect told[0] == told[1] and told[0].size > 7
}

test "at the standard prices there's no class to drop, and no stem to punish it" {
  set_time_limit(120s)
  tab = open_at_sawmill(12, [43, 45, 100, 143, 174])
  tab.click("Reset prices")
  tab.click("Check my cuts")
  expect verdict(tab)[0] == "100/100" and her_value(tab) == "€38.03"
  expect summary(tab, :drops_class) == "Not tested yet"
  tab.press_in("Drill: Dropping a class", "enter")
  expect tab.has_text(css("body"), "no stem was found to punish “Dropping a class”")
  expect brief(tab) == "Divide it into the logs that earn the most."

  tab.click("Sawmill list")
  tab.press_in("Drill: Dropping a class", "enter")
  tab.reload()
  expect brief(tab) == "Picked to punish Dropping a class"
}

test "a saved list with a class twice, out of order or short of a price is set aside" {
  tab = open_at_sawmill(70, [18, 73])
  saved = saved_text(tab, :prices)
  (from, to) = each((`"from":240`, `"from":200`), (`"from":240`, `"from":330`), (",104,", ","))
  store_text(tab, :prices, saved.replace(from, to))
  tab.reload()
  expect unreadable_notices(tab)
    == ["Your saved prices couldn't be read. These are the standard ones."]
  expect tab.is_disabled("Reset prices")
}

test "a class can be added, priced, removed and put back with the keyboard alone" {
  tab = open_at_sawmill(70, [])
  enter(tab, new_class, "400")
  for pressed in ["shift+tab", "9", "enter"] { tab.press(pressed) }
  expect tab.value("Sawlog, from 400 mm: 5.5 m") == "9" and cut_count(tab) == 0
  for _ in 0..5 { tab.press("shift+tab") }
  tab.press("enter")
  expect class_titles(tab).size == 4
  for pressed in ["F8", "enter"] { tab.press(pressed) }
  expect sawlog_row(tab, "from 400 mm") == ["", "70", "74", "", "9"]
}
