// Cutting a stem with the length buttons and the keyboard.
import test_tabs { css, open_tab }
import ./support/screen { cut_count, her_value, log_column, tally }
import ./support/steps { cut }

with test_tabs

test "the first stem is drawn whole, over its lengths and diameters" {
  tab = open_tab("/")
  expect tally(tab) == ["19.26 m", "0.00 m", "19.26 m", "€0.00"]
  labels = tab.texts(css(".ruler text"))
  expect labels[..2] == ["0 m", "Ø346"] and labels[20..22] == ["10 m", "Ø209"]
}

test "the keys trim off the rot, say what each next log would earn, and cut it" {
  tab = open_tab("/")
  for _ in 0..17 { tab.click("Trim 0.1 m") }
  expect tab.texts(css(".key small"))[..5]
    == ["Veneer €25.65", "Sawlog €17.31", "Sawlog €21.33", "Sawlog €24.99", "Sawlog €28.61"]
  tab.click("Cut 3.1 m")
  tab.click("Cut 4.3 m")
  expect tab.texts(css(".piece text"))
    == ["Waste", "1.7 m", "Veneer 3.1 m", "€25.65", "Sawlog 4.3 m", "€16.54"]
  expect tally(tab) == ["19.26 m", "7.40 m", "11.86 m", "€42.19"]
}

test "Trim lengthens a last piece that's waste, and begins a new piece after a log" {
  tab = open_tab("/")
  for control in ["Cut 3.1 m", "Trim 0.1 m"] { tab.click(control) }
  expect log_column(tab, :length) == ["3.2 m", "16.06 m"]
  for control in ["Cut 4.3 m", "Trim 0.1 m"] { tab.click(control) }
  expect log_column(tab, :length) == ["3.2 m", "4.3 m", "0.1 m", "11.66 m"]
  expect her_value(tab) == "€19.06"
}

test "a log that's longer than what's left can't be cut" {
  tab = open_tab("/")
  cut(tab, ["5.5", "5.5", "3.7"])
  expect tab.is_disabled("Cut 4.9 m") and not tab.is_disabled("Cut 4.3 m")
}

test "Undo takes back a cut or a Clear, and the cuts outlast a reload" {
  tab = open_tab("/")
  expect tab.is_disabled("Undo") and tab.is_disabled("Clear")
  cut(tab, ["3.1", "4.3", "3.7"])
  tab.click("Clear")
  expect her_value(tab) == "€0.00"
  tab.click("Undo")
  expect her_value(tab) == "€29.52"
  tab.click("Undo")
  tab.reload()
  expect her_value(tab) == "€19.23"
}

test "a whole stem can be done from the keyboard, but typing a price cuts nothing" {
  tab = open_tab("/")
  for pressed in ["c", "n", "1", "3", "2", "t", "ctrl+z", "9"] { tab.press(pressed) }
  expect her_value(tab) == "€29.52" and cut_count(tab) == 3
  for pressed in ["c", "1", "ctrl+z"] { tab.press(pressed) }
  expect tab.is_visible("You lost €23.16")
  tab.press("n")
  tab.press_in("Pulp: 3.1 m", "1")
  expect not tab.is_visible("Spruce no. 70") and cut_count(tab) == 0
  tab.click("Shortcuts")
  expect tab.has_text(css("dl.shortcuts"), "Cut 5.5 m")
}

test "no run of clicks and typing breaks the page" {
  set_time_limit(180s)
  tab = open_tab("/")
  tab.click("Cut 3.1 m")
  tab.run_random_steps(120)
}
