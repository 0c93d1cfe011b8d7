// Saves that are old, that can't be read, or that can't be made.
import test_tabs { css, open_tab }
import ./support/saves { SavedDrill, Slot, saved_text, set_aside_text, store_text }
import ./support/screen { heading, her_value, log_column, summaries, tally, unreadable_notices }
import ./support/steps {
  cut, enter, open_at_sawmill, open_number, open_with_old_saves, open_with_two_cuts,
}

with test_tabs

test "a record, cuts and prices from before there were classes load as they were" {
  tab = open_with_old_saves()
  expect unreadable_notices(tab).is_empty() and tab.value("Sawlog: 4.3 m") == "100"
  expect tab.is_visible("Spruce no. 463936") and not tab.is_disabled("Check my cuts")
  expect log_column(tab, :length) == ["3.1 m", "4.3 m", "10.81 m"]
  expect tab.texts(css(".record td:nth-child(5)")) == ["€30.11", "€28.17", "€35.12"]
  expect summaries(tab) == [
    "Fell for 1 of 1 trap, losing €21.66",
    "Avoided 2 traps",
    "Not tested yet",
    "Not tested yet",
    "Fell for 4 of 4 traps, losing €76.75",
    "Avoided 1 trap",
    "Not tested yet",
  ]
}

test "she's told when what she saved can't be read, and its text is kept" {
  tab = open_tab("/")
  expect unreadable_notices(tab).is_empty()
  (slot, notice, control) = each(
    (Slot.drill, "Your saved cuts and record couldn't be read. This is a new drill.", "Cut 3.1 m"),
    (
      Slot.prices,
      "Your saved prices couldn't be read. These are the standard ones.",
      "Remove 3.1 m",
    ),
  )
  text = each("\{", "[]", SavedDrill { number: 70, marks: [300] }.text())
  store_text(tab, slot, text)
  tab.reload()
  expect unreadable_notices(tab) == [notice]
  tab.click(control)
  expect unreadable_notices(tab).is_empty() and set_aside_text(tab, slot) == text
}

test "the notice of an unreadable drill outlasts opening a stem, and goes at the next step" {
  tab = open_tab("/")
  store_text(tab, :drill, "[]")
  tab.reload()
  open_number(tab, "12")
  expect heading(tab) == "Spruce no. 12" and unreadable_notices(tab).size == 1
  if each(true, false) { open_number(tab, "345") } else { cut(tab, ["3.1"]) }
  expect unreadable_notices(tab).is_empty()
}

test "a stem that's served, and not opened by its number, ends the notice at once" {
  set_time_limit(120s)
  tab = open_tab("/")
  store_text(tab, :drill, "[]")
  tab.reload()
  expect unreadable_notices(tab).size == 1
  tab.click("Drill: Dropping a class")
  expect unreadable_notices(tab).is_empty()
}

test "saved cuts that are out of order or off the stem are set aside" {
  tab = open_with_two_cuts()
  saved = saved_text(tab, :drill)
  store_text(tab, :drill, saved.replace("[31,74]", each("[74,31]", "[31,74,300]")))
  tab.reload()
  expect tally(tab) == ["19.26 m", "0.00 m", "19.26 m", "€0.00"]
}

test "a saved list that has a length twice, or out of order, is set aside" {
  tab = open_with_two_cuts()
  enter(tab, "Sawlog: 4.3 m", "100")
  saved = saved_text(tab, :prices)
  store_text(tab, :prices, saved.replace(`"length":49`, each(`"length":43`, `"length":40`)))
  tab.reload()
  expect her_value(tab) == "€19.23" and tab.is_disabled("Reset prices")
}

test "a saved list with a class twice, out of order or short of a price is set aside" {
  tab = open_at_sawmill(70, [18, 73])
  saved = saved_text(tab, :prices)
  (from, to) = each((`"from":240`, `"from":200`), (`"from":240`, `"from":330`), (",104,", ","))
  store_text(tab, :prices, saved.replace(from, to))
  tab.reload()
  expect unreadable_notices(tab)
    == ["Your saved prices couldn't be read. These are the standard ones."]
  expect tab.is_disabled("Reset prices")
}

test "when nothing can be saved, she's told, and can still finish the stem" {
  tab = open_tab("/")
  tab.click("Cut 3.1 m")
  tab.set_storage_full(true)
  for control in ["Cut 4.3 m", "Cut 3.7 m", "Check my cuts"] { tab.click(control) }
  expect tab.is_visible("You lost €23.16") and tab.has_text(css("body"), "couldn't be saved")
}
