// A tab that's frozen, or in the back/forward cache, doesn't hear what other tabs save.
import test_tabs { BrowserTab, css, open_tab }
import ./steps { cut, enter }

with test_tabs

fn saved(tab: BrowserTab, key: Str) -> Text {
  tab.stored(:local, key) else panic("nothing was saved")
}

test "a check in a tab that's behind doesn't record a stem that she hasn't seen" {
  tab = open_tab("/")
  cut(tab, ["3.1"])
  tab.store(:local, "drill", `{"number":5,"cuts":{"marks":[]}}`, is_heard: false)
  tab.click("Check my cuts")
  expect tab.is_visible("Spruce no. 5") and not tab.is_visible("Your record")
}

test "a price that's typed in a tab that's behind keeps the ones from another tab" {
  tab = open_tab("/")
  enter(tab, "Sawlog: 4.3 m", "100")
  tab.store(:local, "prices", saved(tab, "prices").replace("135", "150"), is_heard: false)
  enter(tab, "Sawlog: 3.7 m", "90")
  expect tab.value("Veneer: 3.1 m") == "150" and tab.value("Sawlog: 3.7 m") == "90"
}
