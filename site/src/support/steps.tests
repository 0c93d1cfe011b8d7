// Steps that the page tests share. Their figures for the first stem were worked out from its discs
// by a separate calculation, and not by this code. The owner gave those for diameter classes and
// for stems that are opened by number.
import test_tabs { BrowserTab, css, open_tab }
import ./saves { SavedDrill, store_drill, store_text }

// Where a mark of the first stem is in its picture. Its 19.26 m run from 26 to 926.
pub fn x_of(mark: Int) -> F64 { 26.0 + F64(mark) * 900.0 / 192.6 }

pub fn cut(tab: BrowserTab, lengths: [Str]) {
  for length in lengths { tab.click("Cut {length} m") }
}

pub fn enter(tab: BrowserTab, field: Str, text: Str) {
  tab.type(field, text)
  tab.press("enter")
}

// The first piece is waste. The second is a sawlog of 4.3 m and 229 liters, with a thin end of 239
// mm and a bend of 1 mm.
pub fn open_with_two_cuts() -> BrowserTab {
  tab = open_tab("/")
  cut(tab, ["3.1", "4.3"])
  tab
}

pub fn open_saved(drill: SavedDrill) -> BrowserTab {
  tab = open_tab("/")
  store_drill(tab, drill)
  tab.reload()
  tab
}

// A first go at a stem, with cuts at these marks, on the sawmill list.
pub fn open_at_sawmill(number: Int, marks: List<Int>) -> BrowserTab {
  tab = open_tab("/")
  store_drill(tab, SavedDrill { number, marks })
  tab.click("Sawmill list")
  tab
}

// Loads a built-in list over one that she has edited.
pub fn replace_list(tab: BrowserTab, control: Str) {
  tab.click(control)
  tab.click("Replace it")
}

pub fn open_number(tab: BrowserTab, text: Str) {
  tab.type("Stem number", text)
  tab.click("Open")
}

pub const new_class = "New sawlog class, from millimeters"

pub fn add_sawlog_class(tab: BrowserTab, from: Str) { enter(tab, new_class, from) }

pub fn add_length(tab: BrowserTab, meters: Str) { enter(tab, "New length in meters", meters) }

// The page saved these itself, in its last version that had no classes.
const old_drill: [u8] = embed "before_classes/drill.json"
const old_prices: [u8] = embed "before_classes/prices.json"

pub fn open_with_old_saves() -> BrowserTab {
  tab = open_tab("/")
  store_text(tab, :drill, old_drill.utf8_lossy())
  store_text(tab, :prices, old_prices.utf8_lossy())
  tab.reload()
  tab
}

pub fn open_with_a_review() -> BrowserTab {
  tab = open_tab("/")
  cut(tab, ["3.1", "4.3", "3.7"])
  expect tab.count(css(".best, .loss")) == 0 and not tab.is_visible("Lost")
  tab.click("Check my cuts")
  tab
}
