// The stem's number in the page's address. test/arrivals.mjs has the ways of arriving that need a
// real browser.
import test_tabs { BrowserTab, css, open_blank_tab, open_tab }
import ./rules/forest { StemNumber, grow }
import ./support/saves { SavedDrill, saved_text, set_aside_text, store_drill, store_text }
import ./support/screen {
  brief, cut_count, expect_uncut, heading, her_value, refusal, unreadable_notices, verdict,
}
import ./support/steps { cut, enter, open_number, open_with_two_cuts }
import ./views/words { exact_meters }

with test_tabs

fn expect_address_of_its_stem(tab: BrowserTab) {
  expect tab.address() == heading(tab).replace("Spruce no. ", "/?stem=")
}

fn open_345_checked() -> BrowserTab {
  tab = open_tab("/?stem=345")
  expect_uncut(tab, 345, "18.91 m")
  cut(tab, ["4.3"])
  tab.click("Check my cuts")
  tab
}

test "a link's stem is marked and recorded as any other, and its review outlasts a reload" {
  tab = open_345_checked()
  for _ in 0..2 {
    expect verdict(tab)
      == ["13/100", "You lost €80.27", "Your logs earn €12.37 of a possible €92.64."]
    expect tab.texts(css(".record td")) == ["1", "No. 345", "–", "13", "€80.27"]
    tab.reload()
  }
}

test "the address follows Next stem, the record, the field, Drill and Start over" {
  set_time_limit(120s)
  tab = open_345_checked()
  tab.click("Next stem")
  next = heading(tab)
  expect next != "Spruce no. 345"
  expect_address_of_its_stem(tab)
  tab.reload()
  expect heading(tab) == next

  tab.click("No. 345")
  expect_uncut(tab, 345, "18.91 m")
  expect tab.address() == "/?stem=345"
  open_number(tab, "12")
  expect tab.address() == "/?stem=12"
  tab.click("Drill: Leaving rot in")
  expect_address_of_its_stem(tab)
  for control in ["Start over", "Erase"] { tab.click(control) }
  tab.reload()
  expect tab.address() == "/?stem=70" and heading(tab) == "Spruce no. 70"
}

test "a link's stem is cut at her own prices" {
  tab = open_tab("/")
  tab.click("Sawmill list")
  tab.visit("/?stem=12")
  expect tab.is_disabled("Sawmill list")
  for control in ["Cut 4.3 m", "Check my cuts"] { tab.click(control) }
  expect verdict(tab)[2].ends_with("of a possible €34.73.")
}

test "a number gives the same stem and keeps her prices, however it's opened" {
  set_time_limit(120s)
  number = StemNumber(each(1, 345, 65_536, 999_999))
  tab = open_tab("/")
  enter(tab, "Sawlog: 4.3 m", "100")
  prices = saved_text(tab, :prices)
  open_number(tab, "{number}")
  expect_uncut(tab, number, exact_meters(grow(number).length_cm()))
  ruler = tab.texts(css(".ruler text"))
  for control in ["Cut 4.3 m", "Check my cuts"] { tab.click(control) }
  tab.visit("/?stem={number % 999_999 + 1}")
  tab.click("No. {number}")
  expect tab.texts(css(".ruler text")) == ruler and saved_text(tab, :prices) == prices
  expect open_tab("/?stem={number}", browser: "other").texts(css(".ruler text")) == ruler
}

test "an address without a number, or with the same one, shows her stem as she left it" {
  set_time_limit(120s)
  tab = open_tab("/")
  tab.click("Drill: Longest log first")
  cut(tab, ["3.1"])
  address = tab.address()
  tab.visit(each("/", "/?other=12", address))
  expect tab.address() == address and cut_count(tab) == 1 and refusal(tab) == ""
  expect brief(tab) == "Picked to punish Longest log first"
  expect not tab.is_visible("Leave this stem?")
}

test "the address ends in the plain number, whatever else the link had" {
  tab = open_tab(each("/?stem=%2012+", "/?stem=012", "/?a=1&stem=12&b=2", "/?stem=12#top"))
  expect_uncut(tab, 12, "18.70 m")
  expect tab.address() == "/?stem=12"
  tab.visit("/?stem=12#scene")
  expect tab.address() == "/?stem=12"
}

test "a link with anything else is refused, and the address goes back to her stem's" {
  link = "/?stem=" + each("0", "abc", "", "1000000", "12.5", "-1", "%", "%FF")
  tab = open_tab(link)
  expect refusal(tab) == "Enter a number from 1 to 999999." and tab.address() == "/?stem=70"
  expect_uncut(tab, 70, "19.26 m")

  open_number(tab, "345")
  cut(tab, ["4.3"])
  expect refusal(tab) == ""
  tab.visit(link)
  expect refusal(tab) == "Enter a number from 1 to 999999." and tab.address() == "/?stem=345"
  expect her_value(tab) == "€12.37"
}

test "a link's refusal goes when she types or goes on, and doesn't come back with the stem" {
  tab = open_345_checked()
  tab.visit("/?stem=abc")
  expect refusal(tab) == "Enter a number from 1 to 999999."
  if each(true, false) { tab.type("Stem number", "5") } else { tab.click("Next stem") }
  expect refusal(tab) == ""
  tab.click("No. 345")
  expect heading(tab) == "Spruce no. 345" and refusal(tab) == ""
}

test "a link asks before unchecked cuts are given up, and the address is her stem's till then" {
  tab = open_with_two_cuts()
  tab.visit("/?stem=12")
  expect tab.is_visible("Leave this stem?") and tab.address() == "/?stem=70"
  if each(true, false) { tab.click("Keep cutting") } else { tab.reload() }
  expect not tab.is_visible("Leave this stem?")
  expect tab.address() == "/?stem=70" and her_value(tab) == "€19.23"

  tab.visit("/?stem=12")
  tab.click("Leave it")
  expect_uncut(tab, 12, "18.70 m")
  expect tab.address() == "/?stem=12"
}

test "a link in a new tab takes her other tab along" {
  first = open_tab("/?stem=12")
  second = open_tab("/?stem=345")
  for tab in [first, second] {
    expect_uncut(tab, 345, "18.91 m")
    expect tab.address() == "/?stem=345"
  }
}

test "changing stems adds no steps to Back" {
  tab = open_tab("/earlier")
  tab.visit("/?stem=345")
  for control in ["Cut 4.3 m", "Check my cuts", "Next stem", "No. 345"] { tab.click(control) }
  open_number(tab, "12")
  tab.back()
  expect tab.address().starts_with("/earlier?stem=")
}

test "a reload doesn't go back to the stem of a tab that's behind" {
  tab = open_tab("/?stem=12")
  newer = each(SavedDrill { number: 5 }, SavedDrill { number: 5, marks: [31] })
  store_drill(tab, newer, is_heard: false)
  tab.reload()
  expect heading(tab) == "Spruce no. 5" and tab.address() == "/?stem=5"
  expect saved_text(tab, :drill) == newer.text() and not tab.is_visible("Leave this stem?")
}

test "going afresh to the address of a tab that's behind opens its stem" {
  tab = open_tab("/?stem=12")
  store_drill(tab, SavedDrill { number: 5 }, is_heard: false)
  tab.visit("/?stem=12")
  expect_uncut(tab, 12, "18.70 m")
}

test "Back and Forward show the stem that she's on, and only a fresh visit opens the earlier one" {
  tab = open_tab("/?stem=12")
  tab.visit("/?stem=345")
  cut(tab, ["4.3"])
  is_checked = each(true, false)
  if is_checked { tab.click("Check my cuts") }
  for is_back in [true, false, true] {
    if is_back { tab.back() } else { tab.forward() }
    expect heading(tab) == "Spruce no. 345" and tab.address() == "/?stem=345"
    expect her_value(tab) == "€12.37" and not tab.is_visible("Leave this stem?")
    if is_checked { expect verdict(tab)[0] == "13/100" }
  }

  tab.visit("/?stem=12")
  if not is_checked { tab.click("Leave it") }
  expect_uncut(tab, 12, "18.70 m")
}

test "a link doesn't hide that her saved drill couldn't be read" {
  tab = open_blank_tab()
  store_text(tab, :drill, "[]")
  tab.visit("/?stem=12")
  expect_uncut(tab, 12, "18.70 m")
  expect unreadable_notices(tab)
    == ["Your saved cuts and record couldn't be read. This is a new drill."]
  expect set_aside_text(tab, :drill) == "[]"
  cut(tab, ["3.1"])
  expect unreadable_notices(tab).is_empty()
}

test "on a phone, a link's refusal is in sight, before a check and after one" {
  tab = open_345_checked()
  if each(true, false) { tab.click("Try this stem again") }
  tab.resize(375, 560)
  tab.visit("/?stem=abc")
  expect 0.0 <= tab.bounding_box(css(".refusal")).y < 540.0
}

test "a link that failed to load is followed when it's reloaded" {
  tab = open_tab("/?stem=12")
  tab.set_network(:offline)
  tab.visit("/?stem=345")
  tab.set_network(:ok)
  tab.reload()
  expect_uncut(tab, 345, "18.91 m")
}
