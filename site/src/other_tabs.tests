// Several tabs on one drill. One that's frozen, or in the back/forward cache, doesn't hear what the
// others save, and is said to be behind.
import test_tabs { css, open_tab }
import ./rules/prices { sawmill }
import ./support/saves { SavedDrill, saved_text, store_drill, store_prices, store_text }
import ./support/screen { cut_count, heading, her_value }
import ./support/steps { add_length, add_sawlog_class, cut, enter, open_number, open_with_two_cuts }

with test_tabs

test "a check in a tab that's behind doesn't record a stem that she hasn't seen" {
  tab = open_tab("/")
  cut(tab, ["3.1"])
  store_drill(tab, SavedDrill { number: 5 }, is_heard: false)
  tab.click("Check my cuts")
  expect tab.is_visible("Spruce no. 5") and not tab.is_visible("Your record")
}

test "a price that's typed in a tab that's behind keeps the ones from another tab" {
  tab = open_tab("/")
  enter(tab, "Sawlog: 4.3 m", "100")
  store_text(tab, :prices, saved_text(tab, :prices).replace("135", "150"), is_heard: false)
  enter(tab, "Sawlog: 3.7 m", "90")
  expect tab.value("Veneer: 3.1 m") == "150" and tab.value("Sawlog: 3.7 m") == "90"
}

test "no step in a tab that's behind changes the drill, and she's shown the newer one" {
  tab = open_with_two_cuts()
  is_checked = each(false, true)
  if is_checked { tab.click("Check my cuts") }
  control = if is_checked {
    each("Try this stem again", "Next stem", "Drill: Top price first")
  } else {
    each("Cut 3.7 m", "Trim 0.1 m", "Undo", "Clear", "Check my cuts")
  }

  // The other tab may have gone on to a new stem, or moved a cut on this one.
  (from, to) = each((`"number":70,"cuts"`, `"number":5,"cuts"`), ("[31,74]", "[31,80]"))
  newer = saved_text(tab, :drill).replace(from, to)
  expect newer != saved_text(tab, :drill)
  store_text(tab, :drill, newer, is_heard: false)
  tab.click(control)
  expect saved_text(tab, :drill) == newer
  expect tab.has_text(css("body"), "Another tab has changed the drill")
  expect tab.is_visible("Spruce no. 5") or tab.is_visible(css(".logs td", text: "4.9 m"))
  expect is_checked or tab.is_disabled("Undo")
}

type PriceEdit = price | thin_end | bend | rot | add | remove | put_back | reset_and_put_back

// Another tab changes every figure for pallet wood just before the edit.
fn prices_after(edit_made: PriceEdit, is_heard: Bool) -> Text {
  tab = open_tab("/", browser: "{is_heard}")
  tab.click("Remove 5.5 m")
  newer = saved_text(tab, :prices)
    .replace(`120,"max_bend":50,"max_rot":20`, `121,"max_bend":51,"max_rot":21`)
    .replace(",54,", ",55,")
  expect newer.contains("121") and newer.contains(",55,")
  store_text(tab, :prices, newer, is_heard: is_heard)

  match edit_made {
    :price => enter(tab, "Sawlog: 3.1 m", "9")
    :thin_end => enter(tab, "Pallet: Min. thin end, mm", "9")
    :bend => enter(tab, "Pallet: Max. bend, mm", "9")
    :rot => enter(tab, "Pallet: Max. rot, %", "9")
    :add => add_length(tab, "2.5")
    :remove => for control in ["Remove 3.1 m", "Put back 3.1 m"] { tab.click(control) }
    :put_back => tab.click("Put back 5.5 m")
    :reset_and_put_back => for control in ["Reset prices", "Replace it", "Put mine back"] {
      tab.click(control)
    }
  }

  saved_text(tab, :prices)
}

test "each edit to the price list comes out the same in a tab that's behind" {
  edit_made = each(PriceEdit.all)
  expect prices_after(edit_made, false) == prices_after(edit_made, true)
}

type ClassEdit = price | add | add_again | remove | put_back | sawmill_and_put_back

// Another tab adds a class and a length just before the edit.
fn classes_after(edit_made: ClassEdit, is_heard: Bool) -> Text {
  tab = open_tab("/", browser: "{is_heard}")
  store_prices(tab, sawmill)
  tab.click("Remove the 320 mm sawlog class")
  var newer = sawmill.without_class(:sawlog, 320).with_length(25)
  expect newer.add_class(:sawlog, 185) is none
  store_prices(tab, newer.with_price(:sawlog, 55, 9, class: 185), is_heard: is_heard)

  match edit_made {
    :price => enter(tab, "Sawlog, from 200 mm: 3.7 m", "9")
    :add => add_sawlog_class(tab, "190")
    :add_again => add_sawlog_class(tab, "185")
    :remove => tab.click("Remove the 200 mm sawlog class")
    :put_back => tab.click("Put back the 320 mm sawlog class")
    :sawmill_and_put_back => for control in ["Sawmill list", "Replace it", "Put mine back"] {
      tab.click(control)
    }
  }

  saved_text(tab, :prices)
}

test "each edit to the classes comes out the same in a tab that's behind" {
  edit_made = each(ClassEdit.all)
  expect classes_after(edit_made, false) == classes_after(edit_made, true)
}

test "a stem that's opened in a tab that's behind doesn't replace cuts that she hasn't seen" {
  tab = open_tab("/")
  store_drill(tab, SavedDrill { number: 5, marks: [31] }, is_heard: false)
  open_number(tab, each("5", "12"))
  expect heading(tab) == "Spruce no. 5" and cut_count(tab) == 1
  expect tab.has_text(css("body"), "Another tab has changed the drill")
}

test "if two tabs ask about opening the same stem, the later yes keeps her cuts on it" {
  (first, second) = (open_tab("/"), open_tab("/"))
  cut(first, ["3.1"])
  for tab in [first, second] { open_number(tab, "345") }
  first.click("Leave it")
  cut(first, ["4.3"])
  second.click("Leave it")
  for tab in [first, second] {
    expect heading(tab) == "Spruce no. 345" and her_value(tab) == "€12.37"
  }
}

test "two tabs work on the same stem, and neither can undo the other's cuts" {
  (first, second) = (open_tab("/"), open_tab("/"))
  first.click("Cut 3.1 m")
  second.click("Cut 4.3 m")
  expect her_value(first) == "€19.23" and first.is_disabled("Undo")
}
