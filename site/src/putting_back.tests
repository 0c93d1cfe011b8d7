// Removing a length or a class from the price list, and putting it back.
import json
import test_tabs { open_tab }
import ./rules/prices { Offer, PriceList }
import ./rules/samples { largest_list }
import ./support/saves { saved_prices, saved_text, store_prices }
import ./support/screen { class_titles, cut_count, her_value, sawlog_column, sawlog_row, tally }
import ./support/steps {
  add_length, add_sawlog_class, enter, open_at_sawmill, open_with_two_cuts, replace_list,
}

with test_tabs

test "removing a length makes its logs waste, until it's put back" {
  tab = open_with_two_cuts()
  tab.click("Remove 4.3 m")
  expect tally(tab) == ["19.26 m", "0.00 m", "19.26 m", "€0.00"]
  if each(true, false) { tab.click("Put back 4.3 m") } else { replace_list(tab, "Reset prices") }
  expect her_value(tab) == "€19.23"
}

test "putting a length back keeps what was changed meanwhile, and a reset can be taken back" {
  tab = open_with_two_cuts()
  tab.click("Remove 5.5 m")
  enter(tab, "Sawlog: 4.3 m", "100")
  tab.click("Put back 5.5 m")
  expect tab.value("Sawlog: 5.5 m") == "92" and her_value(tab) == "€22.90"
  replace_list(tab, "Reset prices")
  expect tab.value("Sawlog: 4.3 m") == "84"
  tab.click("Put mine back")
  expect her_value(tab) == "€22.90"
}

test "a length that's put back has its own prices, even if she has added it again" {
  tab = open_tab("/")
  enter(tab, "Sawlog: 5.5 m", "100")
  tab.click("Remove 5.5 m")
  add_length(tab, "5.5")
  tab.click("Put back 5.5 m")
  expect tab.value("Sawlog: 5.5 m") == "100" and tab.value("Veneer: 5.5 m") == ""
}

test "a length that there's no room to put back is offered again" {
  tab = open_tab("/")
  tab.click("Remove 5.5 m")
  for length in ["2", "2.5", "6", "7", "8"] { add_length(tab, length) }
  tab.click("Put back 5.5 m")
  expect tab.is_visible("Put back 5.5 m")
  tab.click("Remove 8.0 m")
  tab.click("Put back 5.5 m")
  expect tab.value("Sawlog: 5.5 m") == "92"
}

// The list may become anything while a notice is up, here or in another tab.
test "putting a length back restores it or says why not, and touches nothing else" (
  meanwhile: PriceList,
) {
  set_time_limit(120s)
  tab = open_tab("/")
  tab.click("Remove 5.5 m")
  store_prices(tab, meanwhile)
  tab.click("Put back 5.5 m")

  (now, others) = (saved_prices(tab), meanwhile.offers.filter(offer => offer.length != 55))
  expect now.limits == meanwhile.limits
  expect now.offers.filter(offer => offer.length != 55) == others
  expect now.offers.has(Offer { length: 55, prices: [0, 92, 0, 34] }) == (others.size < 9)
  expect tab.is_visible("Put back 5.5 m") == (others.size == 9)
  expect now.without_length(55) == meanwhile.without_length(55)
}

test "a length that's put back regains its prices, and a new one copies them, in every class" {
  tab = open_at_sawmill(70, [18, 73])
  tab.click("Remove 5.5 m")
  expect her_value(tab) == "€0.00"
  tab.click("Put back 5.5 m")
  expect her_value(tab) == "€31.51" and tab.is_disabled("Sawmill list")
  add_length(tab, "4.4")
  expect sawlog_column(tab, "4.4 m") == ["64", "84", "106", "74"]
}

test "a removed class's logs fall to the class below, until it's put back" {
  tab = open_at_sawmill(70, [18, 73])
  tab.click("Remove the 240 mm sawlog class")
  expect her_value(tab) == "€27.19"
  if each(false, true) { add_sawlog_class(tab, "240") }
  tab.click("Put back the 240 mm sawlog class")
  expect her_value(tab) == "€31.51" and tab.is_disabled("Sawmill list")
}

test "a thirteenth class is refused, and one that there's no room to put back is offered again" {
  tab = open_at_sawmill(70, [])
  tab.click("Remove the 240 mm sawlog class")
  for from in 991..=999 { add_sawlog_class(tab, "{from}") }
  add_sawlog_class(tab, "500")
  expect tab.is_visible("A grade can have only 12 classes. Remove one to add another.")
  tab.click("Put back the 240 mm sawlog class")
  expect tab.is_visible("The grade is full. Remove another class first.")
  expect class_titles(tab).size == 12 and not class_titles(tab).has("240 mm")
  tab.click("Remove the 999 mm sawlog class")
  tab.click("Put back the 240 mm sawlog class")
  expect sawlog_row(tab, "from 240 mm") == ["", "98", "106", "104", "102"]
}

test "a class and a length can be removed and put back in any order, with the price that they share" {
  orders = [["5.5 m", "the 240 mm sawlog class"], ["the 240 mm sawlog class", "5.5 m"]]
  tab = open_at_sawmill(70, [18, 73])
  for part in each(orders) { tab.click("Remove {part}") }
  for part in each(orders) { tab.click("Put back {part}") }
  expect her_value(tab) == "€31.51" and tab.is_disabled("Sawmill list")
}

test "of two parts that differ on a price that they share, the one that's put back last decides" {
  tab = open_tab("/")
  for control in ["Sawmill list", "Remove 5.5 m"] { tab.click(control) }
  add_length(tab, "5.5")
  tab.click("Remove the 240 mm sawlog class")
  (first, last, price) =
    each(("5.5 m", "the 240 mm sawlog class", "104"), ("the 240 mm sawlog class", "5.5 m", "102"))
  for part in [first, last] { tab.click("Put back {part}") }
  expect tab.value("Sawlog, from 240 mm: 5.5 m") == price
  expect tab.is_disabled("Sawmill list") == (last == "5.5 m")
}

test "a class and a length that are put back price the ones that were added meanwhile" {
  tab = open_tab("/")
  for control in ["Sawmill list", "Remove 5.5 m", "Remove the 240 mm sawlog class"] {
    tab.click(control)
  }

  add_length(tab, "5.2")
  add_sawlog_class(tab, "250")
  for control in ["Put back the 240 mm sawlog class", "Put back 5.5 m"] { tab.click(control) }
  expect class_titles(tab) == ["170 mm", "200 mm", "240 mm", "250 mm", "320 mm"]
  expect sawlog_column(tab, "5.2 m") == ["66", "86", "104", "86", ""]
  expect sawlog_column(tab, "5.5 m") == ["68", "88", "102", "102", ""]
}

test "a class that's removed while the list is full regains its price for a length that was off it" {
  tab = open_at_sawmill(70, [])
  for length in ["2.5", "6.1", "6.7", "7.3"] { add_length(tab, length) }
  before = saved_text(tab, :prices)
  tab.click("Remove 4.3 m")
  add_length(tab, "4.0")
  for control in ["Remove the 240 mm sawlog class", "Put back 4.3 m"] { tab.click(control) }
  expect tab.is_visible("The list is full. Remove another length first.")
  for control in ["Remove 4.0 m", "Put back 4.3 m", "Put back the 240 mm sawlog class"] {
    tab.click(control)
  }

  expect sawlog_row(tab, "from 240 mm")[2..6] == ["98", "106", "104", "102"]
  expect saved_text(tab, :prices) == before
}

test "a class that was removed from a list with no lengths comes back with blank prices" {
  tab = open_tab("/")
  tab.click("Sawmill list")
  for length in ["3.1", "3.7", "4.3", "4.9", "5.5"] { tab.click("Remove {length} m") }
  tab.reload()
  tab.click("Remove the 240 mm sawlog class")
  add_length(tab, "4.0")
  tab.click("Put back the 240 mm sawlog class")
  expect class_titles(tab) == ["170 mm", "200 mm", "240 mm", "320 mm"]
  expect sawlog_column(tab, "4.0 m") == ["", "", "", ""]
}

test "a length and a class come back whole on the largest list" {
  set_time_limit(120s)
  tab = open_tab("/")
  store_prices(tab, largest_list())
  tab.click("Remove the 335 mm sawlog class")
  add_sawlog_class(tab, "400")
  for control in [
    "Remove 8.0 m",
    "Remove the 400 mm sawlog class",
    "Put back the 335 mm sawlog class",
    "Put back 8.0 m",
  ] {
    tab.click(control)
  }

  expect saved_text(tab, :prices) == json.encode(largest_list())
}

test "a class can be added, priced, removed and put back with the keyboard alone" {
  tab = open_at_sawmill(70, [])
  add_sawlog_class(tab, "400")
  for pressed in ["shift+tab", "9", "enter"] { tab.press(pressed) }
  expect tab.value("Sawlog, from 400 mm: 5.5 m") == "9" and cut_count(tab) == 0
  for _ in 0..5 { tab.press("shift+tab") }
  tab.press("enter")
  expect class_titles(tab).size == 4
  for pressed in ["F8", "enter"] { tab.press(pressed) }
  expect sawlog_row(tab, "from 400 mm") == ["", "70", "74", "", "9"]
}
