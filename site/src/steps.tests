// Steps that the page tests share. Their figures for the first stem were worked out from its discs
// by a separate calculation, and not by this code.
import json
import test_tabs { BrowserTab, css, open_tab }

// The stem's length, the logs' length, the waste's length and the value.
pub fn tally(tab: BrowserTab) -> List<Text> { tab.texts(css(".tally dd")) }

// Where a mark of the first stem is in its picture. Its 19.26 m run from 26 to 926.
pub fn x_of(mark: Int) -> F64 { 26.0 + F64(mark) * 900.0 / 192.6 }

pub fn cut(tab: BrowserTab, lengths: [Str]) {
  for length in lengths { tab.click("Cut {length} m") }
}

pub fn verdict(tab: BrowserTab) -> List<Text> { tab.texts(css(".marks, .verdict p *")) }

pub fn enter(tab: BrowserTab, field: Str, text: Str) {
  tab.type(field, text)
  tab.press("enter")
}

// A first go at a stem, with cuts at these marks, on the sawmill list.
pub fn open_at_sawmill(number: Int, marks: List<Int>) -> BrowserTab {
  tab = open_tab("/")
  tab.store(:local, "drill", "\{\"number\":{number},\"cuts\":\{\"marks\":{json.encode(marks)}\}\}")
  tab.click("Sawmill list")
  tab
}

// Loads a built-in list over one that she has edited.
pub fn replace_list(tab: BrowserTab, control: Str) {
  tab.click(control)
  tab.click("Replace it")
}

pub fn heading(tab: BrowserTab) -> Text { tab.texts(css(".scene h2"))[0] }

pub fn open_number(tab: BrowserTab, text: Str) {
  tab.type("Stem number", text)
  tab.click("Open")
}

// What the page says about a stem's number that it can't read.
pub fn refusal(tab: BrowserTab) -> Text { tab.texts(css(".refusal")).join("") }

pub fn expect_uncut(tab: BrowserTab, number: Int, length: Str) {
  expect heading(tab) == "Spruce no. {number}" and tally(tab) == [length, "0.00 m", length, "€0.00"]
  expect tab.count(css(".handle")) == 0 and tab.is_disabled("Undo")
}
