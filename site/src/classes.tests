// A grade's diameter classes: their table, adding one, and what a log earns in each.
import test_tabs { BrowserTab, css, open_tab, role }
import ./rules/prices { sawmill, standard }
import ./support/saves { saved_prices }
import ./support/screen { class_titles, her_value, log_column, sawlog_row, verdict }
import ./support/steps { add_sawlog_class, enter, new_class, open_at_sawmill }

with test_tabs

test "the sawmill list is the standard one, with four classes of sawlog" {
  tab = open_at_sawmill(70, [])
  tab.reload()
  expect tab.texts(css(".classes th")) == ["From", "3.1 m", "3.7 m", "4.3 m", "4.9 m", "5.5 m"]
  expect class_titles(tab) == ["170 mm", "200 mm", "240 mm", "320 mm"]
  rows = ["first class", "from 200 mm", "from 240 mm", "from 320 mm"]
  expect rows.map(class => sawlog_row(tab, class)) == [
    ["", "60", "64", "66", "68"],
    ["", "78", "84", "86", "88"],
    ["", "98", "106", "104", "102"],
    ["", "70", "74", "", ""],
  ]
  expect tab.texts(css(".range")) == ["–", "60–98", "64–106", "66–104", "68–102"]
  expect tab.is_disabled("Sawmill list")

  var rest =
    sawmill.without_class(:sawlog, 200).without_class(:sawlog, 240).without_class(:sawlog, 320)
  for offer in standard.offers {
    rest = rest.with_price(:sawlog, offer.length, offer.prices[1])
  }

  expect rest == standard
}

test "a log earns the price of its class" {
  (number, marks, value) = each(
    (70, [18, 73], "€31.51"),
    (70, [19, 74], "€27.01"),
    (10, [55], "€20.60"),
    (10, [43], "€36.18"),
  )
  expect her_value(open_at_sawmill(number, marks)) == value
}

test "the best value and the marks go by class prices" {
  (number, marks, outcome) = each(
    (70, [18, 73], ["60/100", "Your logs earn €31.51 of a possible €51.73."]),
    (12, [43, 45, 100, 143, 174], ["95/100", "Your logs earn €33.18 of a possible €34.73."]),
    (12, [43, 45, 88, 119, 162], ["100/100", "No division earns more than your €34.73."]),
  )
  tab = open_at_sawmill(number, marks)
  tab.click("Check my cuts")
  expect [verdict(tab)[0], verdict(tab)[2]] == outcome
}

test "each field of a grade's table changes its own price, and no other" {
  tab = open_at_sawmill(70, [18, 73])
  enter(tab, "Sawlog, from 240 mm: 5.5 m", "")
  enter(tab, "Sawlog, first class: 3.1 m", "7")
  enter(tab, "Sawlog, from 200 mm: 3.7 m", "1000")
  tab.click(role(:tab, "Pulp"))
  enter(tab, "Pulp, first class: 5.5 m", "100")
  expect her_value(tab) == "€30.90" and tab.value("Pulp: 5.5 m") == "100"
  expect saved_prices(tab)
    == sawmill
      .with_price(:sawlog, 55, 0, class: 240)
      .with_price(:sawlog, 31, 7)
      .with_price(:pulp, 55, 100)
}

test "raising the minimum keeps the classes, and shows those that no log can reach" {
  (marks, value) = each(([48, 103], "€8.02"), ([19, 74], "€27.01"))
  tab = open_at_sawmill(70, marks)
  enter(tab, "Sawlog: Min. thin end, mm", "210")
  expect class_titles(tab) == ["210 mm Unused", "200 mm", "240 mm", "320 mm"]
  expect log_column(tab, :value)[1] == value and tab.texts(css(".range"))[4] == "88–102"
  enter(tab, "Sawlog: Min. thin end, mm", "170")
  expect tab.count(css(".unused")) == 0 and tab.is_disabled("Sawmill list")
}

test "a range of prices leads to its grade's table, where the keys move from field to field" {
  tab = open_at_sawmill(70, [])
  tab.click(role(:tab, "Pulp"))
  tab.press_in("Sawlog classes: 4.3 m", "enter")
  expect tab.is_focused("Sawlog, first class: 4.3 m")
  tab.type("Sawlog, first class: 4.3 m", "65")
  for pressed in ["up", "down", "down", "tab", "up"] { tab.press(pressed) }
  expect tab.is_focused("Sawlog, from 200 mm: 4.9 m")
  expect tab.texts(css(".range"))[2] == "65–106"
}

test "a new class starts with the prices of the one that it splits, and then has its own" {
  tab = open_at_sawmill(12, [43, 45, 100, 143, 174])
  add_sawlog_class(tab, "185")
  expect class_titles(tab) == ["170 mm", "185 mm", "200 mm", "240 mm", "320 mm"]
  expect sawlog_row(tab, "from 185 mm") == ["", "60", "64", "66", "68"]
  tab.click("Check my cuts")
  expect verdict(tab)[0] == "95/100" and her_value(tab) == "€33.18" and tab.value(new_class) == ""
  enter(tab, "Sawlog, from 185 mm: 5.5 m", "90")
  expect verdict(tab)[0] == "100/100" and her_value(tab) == "€37.63"
}

test "a class that's refused gets a reason, and leaves the list as it was" {
  out_of_range = "Enter a whole number of millimeters, above the grade's minimum and up to 999."
  (typed, reason) = each(
    ("200", "There's already a 200 mm class."),
    ("170", "A class has to begin above the grade's minimum of 170 mm."),
    ("1000", out_of_range),
    ("185.5", out_of_range),
    ("0", out_of_range),
    ("", out_of_range),
  )
  tab = open_at_sawmill(70, [])
  add_sawlog_class(tab, typed)
  expect tab.is_visible(reason) and tab.is_disabled("Sawmill list")
}

test "a class is added to the grade that's shown" {
  tab = open_tab("/")
  tab.click(role(:tab, "Pulp"))
  enter(tab, "New pulp class, from millimeters", "100")
  expect class_titles(tab) == ["60 mm", "100 mm"] and tab.count(css(".classes button")) == 1
  expect tab.is_visible("Pulp classes: 3.1 m") and tab.value("Sawlog: 3.7 m") == "78"
}

fn notes(tab: BrowserTab) -> List<Text> { tab.texts(css(".logs .class-note")) }

test "the gauge and the table give a log's class and price, and the class that it fell short of" {
  (number, marks, note) = each(
    (70, [18, 73], "240 mm class, €102/m³"),
    (70, [19, 74], "200 mm class, €88/m³ · 1 mm short of the 240 mm class"),
    (10, [43], "320 mm class, €74/m³"),
  )
  tab = open_at_sawmill(number, marks)
  expect tab.texts(css(".gauge .class-note")) == [note] and notes(tab) == [note]
  tab.click("Reset prices")
  expect tab.count(css(".class-note")) == 0
}

test "a log that's too thick for sawlog goes as pulp, which has no classes to give" {
  tab = open_at_sawmill(10, [55])
  expect tab.texts(css(".gauge p *")) == ["Pulp €20.60", "No sawlog price at 347 mm"]
  expect tab.texts(css(".class-note")) == [""]
}

test "both tables give the classes after a check, and a new class isn't one to fall short of" {
  tab = open_at_sawmill(12, [43, 45, 100, 143, 174])
  tab.click("Check my cuts")
  expect log_column(tab, :value)[2] == "€13.73"
  expect notes(tab) == ["170 mm class, €68/m³ · 11 mm short of the 200 mm class"]
  add_sawlog_class(tab, each("185", "195"))
  expect notes(tab)[0].ends_with(" class, €68/m³ · 11 mm short of the 200 mm class")
  tab.click("The best logs")
  expect notes(tab) == ["200 mm class, €84/m³ · 36 mm short of the 240 mm class"]
}
