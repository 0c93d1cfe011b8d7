// The review that follows a check.
import test_tabs { css, open_tab }
import ./support/saves { SavedDrill }
import ./support/screen { her_value, log_column, tally, verdict }
import ./support/steps { cut, open_saved, open_with_a_review }

with test_tabs

test "a check shows the money lost, where it went, and the best division" {
  tab = open_with_a_review()
  expect verdict(tab)
    == ["56/100", "You lost €23.16", "Your logs earn €29.52 of a possible €52.68."]
  expect tab.texts(css(".loss")) == ["−€15.23", "−€1.17", "−€1.96", "−€4.80"]
  expect tab.texts(css(".best .money")) == ["€25.65", "€21.71", "€4.10", "€1.22"]
}

test "the table has each of her pieces and each of the best ones" {
  tab = open_with_a_review()
  expect tab.texts(css(".logs .grade")) == ["Waste", "Sawlog", "Sawlog", "Top"]
  expect tab.texts(css(".logs .reason"))
    == ["Too much rot for pulp", "Too thin for veneer", "Too thin for veneer", "Left in the forest"]
  expect log_column(tab, :length) == ["3.1 m", "4.3 m", "3.7 m", "8.16 m"]
  expect log_column(tab, :thin_end)[..3] == ["278 mm", "239 mm", "195 mm"]
  expect log_column(tab, :rot)[..3] == ["69%", "0%", "0%"]
  expect log_column(tab, :value) == ["€0.00", "€19.23", "€10.29", "€0.00"]
  expect tab.is_visible("Lost") and log_column(tab, :lost) == ["€15.23", "€1.17", "€1.96", "€4.80"]
  tab.click("The best logs")
  expect log_column(tab, :length) == ["1.7 m", "3.1 m", "5.5 m", "3.1 m", "3.7 m", "2.16 m"]
  expect log_column(tab, :bend)[..5] == ["1 mm", "1 mm", "1 mm", "40 mm", "1 mm"]
  expect log_column(tab, :lost).all(text => text == "–")
}

test "cuts that match the best value get full marks, even with one more in the waste" {
  tab = open_tab("/")
  for _ in 0..17 { tab.click("Trim 0.1 m") }
  cut(tab, ["3.1", "5.5", "3.1", "3.7"])
  tab.click("Trim 0.1 m")
  tab.click("Check my cuts")
  expect verdict(tab) == ["100/100", "Full marks", "No division earns more than your €52.68."]
  expect tab.count(css(".loss")) == 0
}

test "trying again keeps the cuts, and the next stem starts with none" {
  tab = open_with_a_review()
  if each(true, false) { tab.click("Try this stem again") } else { tab.press("a") }
  tab.click("Undo")
  expect her_value(tab) == "€19.23"
  tab.click("Check my cuts")
  expect tab.is_visible("Spruce no. 70")
  tab.click("Next stem")
  expect not tab.is_visible("Spruce no. 70") and her_value(tab) == "€0.00"
  expect tab.is_disabled("Undo") and tab.is_disabled("Check my cuts")
}

test "with a cut at every mark, the table's last page ends with the top" {
  tab = open_saved(SavedDrill { number: 70, marks: List.filled_by(192, index => index + 1) })
  expect tally(tab) == ["19.26 m", "0.00 m", "19.26 m", "€0.00"]
  while not tab.is_disabled("Next page") { tab.click("Next page") }
  expect log_column(tab, :length).last() == "0.06 m"
}
