// Editing the price list's limits, prices and lengths, and what follows from them.
import test_tabs { css, open_tab }
import ./support/saves { saved_prices }
import ./support/screen { LogColumn, her_value, log_column }
import ./support/steps { add_length, cut, enter, open_number, open_with_two_cuts }

with test_tabs

test "the list shows each grade's limits and prices" {
  tab = open_tab("/")
  titles = ["Min. thin end, mm", "Max. bend, mm", "Max. rot, %", "3.1 m", "4.3 m", "4.9 m"]
  expect titles.map(title => tab.value("Pallet: {title}")) == ["120", "50", "20", "54", "58", ""]
  expect titles.map(title => tab.value("Veneer: {title}")) == ["260", "15", "0", "135", "", "140"]
}

test "a new price changes what a log earns, and outlasts a reload" {
  tab = open_with_two_cuts()
  enter(tab, "Sawlog: 4.3 m", "100")
  tab.reload()
  expect her_value(tab) == "€22.90"
}

test "a blank price or a tighter limit drops the log to pallet wood" {
  tab = open_with_two_cuts()
  (title, text) = each(("4.3 m", ""), ("Min. thin end, mm", "240"), ("Max. bend, mm", "0"))
  enter(tab, "Sawlog: {title}", text)
  expect her_value(tab) == "€13.28"
}

test "a looser limit lets the rotten butt sell" {
  tab = open_with_two_cuts()
  enter(tab, "Pulp: Max. rot, %", "69")
  expect her_value(tab) == "€26.37"
}

test "an entry that makes no sense changes nothing" {
  tab = open_with_two_cuts()
  enter(tab, each("Sawlog: 4.3 m", "Sawlog: Max. rot, %"), each("-5", "lots", "1000", "8.5"))
  expect her_value(tab) == "€19.23" and tab.is_disabled("Reset prices")
}

test "rot can be at most 100 and a thin end 999, and a log that's just on its limit sells" {
  tab = open_tab("/")
  cut(tab, ["3.1"])
  enter(tab, "Pulp: Max. rot, %", "101")
  expect her_value(tab) == "€0.00" and tab.is_disabled("Reset prices")
  expect tab.has_text(css("body"), "Pulp: Max. rot, %: This isn't valid.")
  enter(tab, "Pulp: Max. rot, %", "100")
  expect her_value(tab) == "€7.14"
  for typed in ["278", "1000"] {
    enter(tab, "Pulp: Min. thin end, mm", typed)
    expect her_value(tab) == "€7.14" and saved_prices(tab).limits_of(:pulp).min_thin_end == 278
  }

  enter(tab, "Pulp: Min. thin end, mm", "279")
  expect her_value(tab) == "€0.00" and tab.texts(css(".logs .reason"))[0] == "Too thin for pulp"
}

test "a length can be added once, and gets a key in its place" {
  tab = open_tab("/")
  add_length(tab, "4.4")
  expect tab.texts(css(".key b"))[2..5] == ["4.3 m", "4.4 m", "4.9 m"]
  expect tab.value("Sawlog: 4.4 m") == "84"
  add_length(tab, "4.4")
  expect tab.is_visible("4.4 m is already on the list.")
  add_length(tab, "12")
  expect tab.is_visible("Enter a length from 2.0 to 8.0 m.")
  for length in ["2", "8", "6.1"] { add_length(tab, length) }
  expect tab.is_visible("The list is full. Remove a length to add another.")
}

test "a length is from 2.0 to 8.0 m, and the ninth is cut by the key 9" {
  tab = open_tab("/")
  open_number(tab, "345")
  for length in ["1.9", "8.1"] {
    add_length(tab, length)
    expect tab.is_visible("Enter a length from 2.0 to 8.0 m.") and tab.is_disabled("Reset prices")
  }

  for length in ["2.0", "8.0", "6.1", "6.7"] { add_length(tab, length) }
  tab.press_in(css(".scene"), "9")
  expect [LogColumn.length, :thin_end, :bend].map(column => log_column(tab, column)[0])
    == ["8.0 m", "264 mm", "140 mm"]
  expect tab.texts(css(".logs .grade, .logs .reason"))[..2] == ["Waste", "Too bent for pulp"]
}

test "each limit goes to its own grade and row, and leaves the others" {
  tab = open_tab("/")
  titles = ["Min. thin end, mm", "Max. bend, mm", "Max. rot, %"]
  for index, title in titles { enter(tab, "Pallet: {title}", "{index + 11}") }
  tab.reload()
  expect titles.map(title => tab.value("Pallet: {title}")) == ["11", "12", "13"]
  expect titles.map(title => tab.value("Pulp: {title}")) == ["60", "120", "50"]
}

test "the keys, the gauge and the reasons for a grade follow her prices" {
  tab = open_with_two_cuts()
  expect tab.texts(css(".key small"))[2] == "Sawlog €12.34"
  enter(tab, "Sawlog: 4.3 m", "100")
  expect tab.texts(css(".key small"))[2] == "Sawlog €14.70"
  tab.hover("Cut 4.3 m")
  expect tab.texts(css(".gauge p *")) == ["Sawlog €14.70", "Too thin for veneer"]
  expect tab.texts(css(".logs .reason"))[..2] == ["Too much rot for pulp", "Too thin for veneer"]

  enter(tab, "Veneer: Min. thin end, mm", "180")
  expect tab.texts(css(".gauge p *")) == ["Sawlog €14.70", "Not a veneer length"]
  expect tab.texts(css(".logs .reason"))[1] == "Not a veneer length"
}

test "the best division is shown at her prices" {
  tab = open_with_two_cuts()
  tab.click("Remove 5.5 m")
  enter(tab, "Sawlog: 4.3 m", "100")
  tab.click("Check my cuts")
  expect tab.texts(css(".scene h3 span"))[1] == "€54.99"
  expect tab.texts(css(".best .money")) == ["€25.65", "€19.70", "€8.11", "€1.53"]
}
