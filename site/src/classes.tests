// Diameter classes on the page. The figures are the owner's, from the ticket that asked for them.
import test_tabs { BrowserTab, css, open_tab }

with test_tabs

// The page saved these itself, in its last version that had no classes.
const old_drill: [u8] = embed "before_classes/drill.json"
const old_prices: [u8] = embed "before_classes/prices.json"

fn open_with_old_saves() -> BrowserTab {
  tab = open_tab("/")
  tab.store(:local, "drill", old_drill.utf8_lossy())
  tab.store(:local, "prices", old_prices.utf8_lossy())
  tab.reload()
  tab
}

test "a record, cuts and prices from before there were classes load as they were" {
  tab = open_with_old_saves()
  expect tab.count(css(".unreadable")) == 0 and tab.value("Sawlog: 4.3 m") == "100"
  expect tab.is_visible("Spruce no. 463936") and not tab.is_disabled("Check my cuts")
  expect tab.texts(css(".logs td:nth-child(2)")) == ["3.1 m", "4.3 m", "10.81 m"]
  expect tab.texts(css(".record td:nth-child(5)")) == ["€30.11", "€28.17", "€35.12"]
  expect tab.texts(css(".habits li small")) == [
    "Fell for 1 of 1 trap, losing €21.66",
    "Avoided 2 traps",
    "Not tested yet",
    "Not tested yet",
    "Fell for 4 of 4 traps, losing €76.75",
    "Avoided 1 trap",
  ]
}
