import test_tabs { BrowserTab, css, open_tab }
import ./saves { SavedDrill, SavedDrill }
import ./screen { heading, her_value, log_column, summaries, tally, verdict }
import ./steps { cut, enter, open_saved, replace_list }
import ./views/words { euros }

with test_tabs

fn open_with_a_review() -> BrowserTab {
  tab = open_tab("/")
  cut(tab, ["3.1", "4.3", "3.7"])
  expect tab.count(css(".best, .loss")) == 0 and not tab.is_visible("Lost")
  tab.click("Check my cuts")
  tab
}

test "a check shows the money lost, where it went, and the best division" {
  tab = open_with_a_review()
  expect verdict(tab)
    == ["56/100", "You lost €23.16", "Your logs earn €29.52 of a possible €52.68."]
  expect tab.texts(css(".loss")) == ["−€15.23", "−€1.17", "−€1.96", "−€4.80"]
  expect tab.texts(css(".best .money")) == ["€25.65", "€21.71", "€4.10", "€1.22"]
}

test "the table has each of her pieces and each of the best ones" {
  tab = open_with_a_review()
  expect tab.texts(css(".logs .grade")) == ["Waste", "Sawlog", "Sawlog", "Top"]
  expect tab.texts(css(".logs .reason"))
    == ["Too much rot for pulp", "Too thin for veneer", "Too thin for veneer", "Left in the forest"]
  expect log_column(tab, :length) == ["3.1 m", "4.3 m", "3.7 m", "8.16 m"]
  expect log_column(tab, :thin_end)[..3] == ["278 mm", "239 mm", "195 mm"]
  expect log_column(tab, :rot)[..3] == ["69%", "0%", "0%"]
  expect log_column(tab, :value) == ["€0.00", "€19.23", "€10.29", "€0.00"]
  expect tab.is_visible("Lost") and log_column(tab, :lost) == ["€15.23", "€1.17", "€1.96", "€4.80"]
  tab.click("The best logs")
  expect log_column(tab, :length) == ["1.7 m", "3.1 m", "5.5 m", "3.1 m", "3.7 m", "2.16 m"]
  expect log_column(tab, :bend)[..5] == ["1 mm", "1 mm", "1 mm", "40 mm", "1 mm"]
  expect log_column(tab, :lost).all(text => text == "–")
}

test "cuts that match the best value get full marks, even with one more in the waste" {
  tab = open_tab("/")
  for _ in 0..17 { tab.click("Trim 0.1 m") }
  cut(tab, ["3.1", "5.5", "3.1", "3.7"])
  tab.click("Trim 0.1 m")
  tab.click("Check my cuts")
  expect verdict(tab) == ["100/100", "Full marks", "No division earns more than your €52.68."]
  expect tab.count(css(".loss")) == 0
}

test "trying again keeps the cuts, and the next stem starts with none" {
  tab = open_with_a_review()
  if each(true, false) { tab.click("Try this stem again") } else { tab.press("a") }
  tab.click("Undo")
  expect her_value(tab) == "€19.23"
  tab.click("Check my cuts")
  expect tab.is_visible("Spruce no. 70")
  tab.click("Next stem")
  expect not tab.is_visible("Spruce no. 70") and her_value(tab) == "€0.00"
  expect tab.is_disabled("Undo") and tab.is_disabled("Check my cuts")
}

test "the record adds up first goes, and isn't changed by a reload or by new prices" {
  tab = open_with_a_review()
  tab.click("Next stem")
  tab.click("Trim 0.1 m")
  tab.click("Check my cuts")
  second_loss = verdict(tab)[1].replace("You lost ", "")
  second_best = second_loss.replace("€", "").replace(".", "").to_int() else panic("not a sum")
  tab.click("Remove 3.1 m")
  tab.reload()
  expect tab.texts(css(".record dd"))
    == ["2", "0", "{295_200 / (5268 + second_best)}%", euros(2316 + second_best)]
  expect tab.texts(css(".record td:nth-child(5)")) == [second_loss, "€23.16"]
  expect tab.texts(css(".bars span")) == ["56", "0"]
}

test "starting over asks first, and keeps the price list" {
  tab = open_with_a_review()
  tab.click("Remove 5.5 m")
  tab.click("Start over")
  tab.click("Cancel")
  expect tab.is_visible("Your record")
  tab.click("Start over")
  tab.click("Erase")
  expect not tab.is_visible("Your record") and her_value(tab) == "€0.00"
  expect not tab.is_disabled("Reset prices") and tab.is_disabled("Undo")
}

// At the standard prices these cuts would get 42 and lose 30.26 euros, and 4.9 m wouldn't be the
// longest log.
test "the record and the habits are reckoned at the prices of the check, and stay so" {
  tab = open_tab("/")
  tab.click("Remove 5.5 m")
  enter(tab, "Sawlog: 4.3 m", "100")
  cut(tab, ["4.9", "4.9", "4.9"])
  if each(true, false) { tab.click("Check my cuts") } else { tab.press("c") }
  expect verdict(tab)
    == ["40/100", "You lost €32.57", "Your logs earn €22.42 of a possible €54.99."]
  expect_record_at_her_prices(tab)

  replace_list(tab, "Reset prices")
  expect verdict(tab)[..2] == ["42/100", "You lost €30.26"]
  expect_record_at_her_prices(tab)

  tab.click("Try this stem again")
  tab.click("Undo")
  tab.reload()
  tab.click("Check my cuts")
  expect tab.count(css(".logs .grade")) == 3
  expect_record_at_her_prices(tab)
}

fn expect_record_at_her_prices(tab: BrowserTab) {
  expect tab.texts(css(".record td")) == ["1", "No. 70", "–", "40", "€32.57"]
  expect summaries(tab) == [
    "Fell for 2 of 2 traps, losing €4.43",
    "Avoided 2 traps",
    "Not tested yet",
    "Avoided 1 trap",
    "Fell for 1 of 1 trap, losing €27.43",
    "Not tested yet",
    "Not tested yet",
  ]
}

test "a check uses prices that were set in another tab, and is recorded once between them" {
  (first, second) = (open_tab("/"), open_tab("/"))
  cut(first, ["4.9", "4.9", "4.9"])
  second.click("Remove 5.5 m")
  enter(second, "Sawlog: 4.3 m", "100")
  first.click("Check my cuts")
  second.click("Try this stem again")
  replace_list(second, "Reset prices")
  second.click("Check my cuts")
  expect_record_at_her_prices(first)
  expect_record_at_her_prices(second)
}

test "each ordinary stem is a new one" {
  tab = open_tab("/")
  var headings = Set<Text>()
  for _ in 0..4 {
    headings.add(heading(tab))
    for pressed in ["t", "c", "n"] { tab.press(pressed) }
  }

  expect headings.size == 4 and tab.texts(css(".record dd"))[0] == "4"
}

test "with a cut at every mark, the table's last page ends with the top" {
  tab = open_saved(SavedDrill { number: 70, marks: List.filled_by(192, index => index + 1) })
  expect tally(tab) == ["19.26 m", "0.00 m", "19.26 m", "€0.00"]
  while not tab.is_disabled("Next page") { tab.click("Next page") }
  expect log_column(tab, :length).last() == "0.06 m"
}
