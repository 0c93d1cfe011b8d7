// Replacing her price list with a built-in one, and putting hers back.
import test_tabs { open_tab }
import ./rules/prices { Limits, PriceList, sawmill, standard }
import ./support/saves { saved_prices, store_prices }
import ./support/screen { class_titles, log_column, sawlog_row, verdict }
import ./support/steps { add_sawlog_class, cut, enter, open_with_old_saves, replace_list }

with test_tabs

test "going between the built-in lists asks nothing, until she adds a class" {
  tab = open_tab("/")
  for control in ["Sawmill list", "Reset prices", "Sawmill list"] {
    tab.click(control)
    expect tab.is_disabled(control) and not tab.is_visible("Replace your price list?")
  }

  add_sawlog_class(tab, "280")
  tab.click("Reset prices")
  expect tab.is_visible("Replace your price list?")
  tab.press("escape")
  expect not tab.is_visible("Replace your price list?")
  expect saved_prices(tab).classes(:sawlog) == [0, 200, 240, 280, 320]
}

test "a list that she has typed in is replaced only after a yes, and can still be put back" {
  tab = open_tab("/")
  enter(tab, "Sawlog: 4.3 m", "120")
  tab.click("Reset prices")
  expect tab.is_visible("Replace your price list?")
  tab.click("Keep mine")
  expect tab.value("Sawlog: 4.3 m") == "120" and not tab.is_visible("Put mine back")
  tab.reload()
  expect tab.value("Sawlog: 4.3 m") == "120"

  replace_list(tab, "Sawmill list")
  expect saved_prices(tab) == sawmill
  tab.click("Put mine back")
  expect saved_prices(tab) == standard.with_price(:sawlog, 43, 120)
}

test "keys that are pressed while she's being asked don't reach the stem" {
  tab = open_tab("/")
  cut(tab, ["3.1"])
  enter(tab, "Sawlog: 4.3 m", "120")
  tab.click("Reset prices")
  for pressed in ["1", "t", "c"] { tab.press(pressed) }
  tab.click("Keep mine")
  expect log_column(tab, :length) == ["3.1 m", "16.16 m"] and verdict(tab).is_empty()
  expect tab.value("Sawlog: 4.3 m") == "120"
}

// Each differs from a built-in list by one edit, and there's one of every kind.
fn edited_lists() -> List<PriceList> {
  [standard, sawmill].flat_map(list => {
    var split = copy list
    _ = split.add_class(:pulp, 100)
    [
      list.with_price(:pulp, 55, 35),
      list.with_limits(:pulp, Limits { ..list.limits_of(:pulp), max_rot: 51 }),
      list.with_length(44),
      list.without_length(31),
      split,
    ]
  }) + [sawmill.with_price(:sawlog, 55, 1, class: 320), sawmill.without_class(:sawlog, 320)]
}

// The tab may have missed the edit, and still be showing the other built-in list.
test "any edit is kept until she says yes, and is what she gets back" {
  set_time_limit(120s)
  (control, loaded, other) =
    each(("Sawmill list", sawmill, standard), ("Reset prices", standard, sawmill))
  is_heard = each(true, false)
  tab = open_tab("/")
  for mine in edited_lists() {
    store_prices(tab, other)
    store_prices(tab, mine, is_heard: is_heard)
    tab.click(control)
    expect saved_prices(tab) == mine
    tab.click("Keep mine")
    expect saved_prices(tab) == mine
    replace_list(tab, control)
    expect saved_prices(tab) == loaded
    tab.click("Put mine back")
    expect saved_prices(tab) == mine
  }
}

test "she's asked about an edit that couldn't be saved" {
  tab = open_tab("/")
  tab.set_storage_full(true)
  enter(tab, "Sawlog: 4.3 m", "120")
  for control in ["Sawmill list", "Keep mine"] { tab.click(control) }
  expect tab.value("Sawlog: 4.3 m") == "120"
}

test "a reset drops the classes, until it's taken back" {
  tab = open_tab("/")
  store_prices(tab, sawmill)
  tab.click("Reset prices")
  expect class_titles(tab) == ["170 mm"]
  tab.click("Put mine back")
  expect tab.is_disabled("Sawmill list")
}

test "the sawmill list can be taken back as a reset can" {
  tab = open_with_old_saves()
  replace_list(tab, "Sawmill list")
  if each(false, true) {
    enter(tab, "Sawlog, from 240 mm: 4.3 m", "107")
    tab.click("Put mine back")
    expect class_titles(tab).size == 4
    tab.click("Put them back")
  } else {
    tab.click("Put mine back")
  }

  expect class_titles(tab) == ["170 mm"] and tab.value("Sawlog: 4.3 m") == "100"
  expect sawlog_row(tab, "first class") == ["", "78", "100", "88", "92"]
}

test "putting her prices back asks first, if she has made others since the reset" {
  tab = open_tab("/")
  enter(tab, "Sawlog: 4.3 m", "100")
  replace_list(tab, "Reset prices")
  enter(tab, "Pulp: 3.1 m", "40")
  tab.click("Put mine back")
  expect tab.value("Pulp: 3.1 m") == "40"
}

test "taking back a reset replaces a newer list only after a yes" (meanwhile: PriceList) {
  set_time_limit(120s)
  tab = open_tab("/")
  tab.click("Remove 5.5 m")
  replace_list(tab, "Reset prices")
  store_prices(tab, meanwhile)
  tab.click("Put mine back")
  if meanwhile != standard {
    expect saved_prices(tab) == meanwhile
    if each(true, false) {
      tab.click("Keep the new ones")
      expect saved_prices(tab) == meanwhile
      return
    }

    tab.click("Put them back")
  }

  expect saved_prices(tab) == standard.without_length(55)
}
