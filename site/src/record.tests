// These open the page on a full record, which is written out as the page saves it.
import test_tabs { BrowserTab, css, open_tab }
import ./steps { cut }

with test_tabs

table saved_findings(order: Int) -> Str {
  92   => `{"habit":"shortest","evidence":{"chances":2,"followed":2,"cents":9000}}`
  93   => `{"habit":"longest","evidence":{"chances":3,"followed":2,"cents":500}}`
  100  => `{"habit":"dumps_rot","evidence":{"chances":2,"followed":2,"cents":700}}`
  else => ""
}

// Each stem was worth 10 euros, and she got one more mark each time. Every third was picked.
fn saved_attempt(order: Int) -> Text {
  target = if order % 3 == 0 { `"target":"keeps_rot",` } else { "" }
  """
    \{"number":{100 + order},{target}"score":\{"earned":{10 * order},"best":1000\},
    "findings":[{saved_findings(order)}]\}
    """
}

fn open_with_a_full_record() -> BrowserTab {
  tab = open_tab("/")
  attempts = List.filled_by(100, index => saved_attempt(index + 1)).join(",")
  tab.store(:local, "drill", `{"number":70,"cuts":{"marks":[]},"attempts":[` + attempts + "]}")
  tab.reload()
  tab
}

test "a full record has its totals, its latest stems first, and a bar for each of the last 16" {
  tab = open_with_a_full_record()
  expect tab.is_visible("Your last 100 stems")
  expect tab.texts(css(".record dd")) == ["100", "1", "50%", "€495.00"]
  expect tab.count(css(".record tbody tr")) == 10
  expect tab.texts(css(".record td"))[..10]
    == ["100", "No. 200", "–", "100", "€0.00", "99", "No. 199", "Leaving rot in", "99", "€0.10"]
  expect tab.texts(css(".bars span")) == List.filled_by(16, index => "{85 + index}")
  expect tab.texts(css(".bars .picked span")) == ["87", "90", "93", "96", "99"]
  tab.click("Page 10")
  expect tab.texts(css(".record td"))[45..] == ["1", "No. 101", "–", "1", "€9.90"]
}

test "one more check drops the oldest stem, and the ninth last no longer counts toward a habit" {
  tab = open_with_a_full_record()
  expect tab.is_visible("Last 8 stems")
  expect tab.texts(css(".habits li:has(.badge) b")) == ["Longest log first", "Dumping all rot"]
  expect tab.texts(css(".habits .badge")) == ["Habit", "Costliest"]
  expect tab.texts(css(".habits li small"))[..2]
    == ["Fell for 2 of 3 traps, losing €5.00", "Not tested yet"]
  expect tab.attribute(css(".habits li:first-child .bar div"), "style") == "width: 66%;"

  // She loses 30.20 euros here, and lost 9.90 on the stem that's dropped.
  cut(tab, ["5.5", "5.5", "5.5"])
  tab.click("Check my cuts")
  expect tab.texts(css(".record dd")) == ["100", "1", "50%", "€515.30"]
  expect tab.texts(css(".habits li:has(.badge) b")) == ["Dumping all rot"]

  tab.click("Next stem")
  expect tab.texts(css(".brief")) == ["Picked to punish Dumping all rot"]
  cut(tab, ["3.1"])
  tab.click("Check my cuts")
  expect tab.texts(css(".record td"))[2] == "Dumping all rot"
}
