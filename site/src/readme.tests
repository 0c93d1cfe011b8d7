// README.md's example, step by step.
import test_tabs { css, open_tab }
import ./support/screen { cut_count, expect_uncut, her_value, log_column, stem_number, verdict }
import ./support/steps { cut }

with test_tabs

test "the first stem can be divided as README.md shows" {
  tab = open_tab("/")
  expect_uncut(tab, 70, "19.26 m")
  cut(tab, ["3.1", "4.3", "3.7"])
  expect tab.texts(css(".logs .grade")) == ["Waste", "Sawlog", "Sawlog", "Top"]
  expect her_value(tab) == "€29.52"

  tab.click("Check my cuts")
  expect verdict(tab)
    == ["56/100", "You lost €23.16", "Your logs earn €29.52 of a possible €52.68."]
  expect tab.texts(css(".loss"))[0] == "−€15.23"

  for control in ["Try this stem again", "Clear"] { tab.click(control) }
  for _ in 0..17 { tab.click("Trim 0.1 m") }
  expect log_column(tab, :length)[0] == "1.7 m"

  cut(tab, ["3.1", "5.5", "3.1", "3.7"])
  tab.click("Check my cuts")
  expect verdict(tab) == ["100/100", "Full marks", "No division earns more than your €52.68."]
  expect tab.texts(css(".record td")) == ["1", "No. 70", "–", "56", "€23.16"]

  tab.click("Next stem")
  expect stem_number(tab) != 70 and cut_count(tab) == 0
}
