// Her record of first goes, and starting over.
import test_tabs { BrowserTab, css, open_tab, role }
import ./rules/coach { Attempt, Finding }
import ./rules/evidence { Evidence }
import ./rules/habits { Habit }
import ./rules/marking { Score }
import ./support/saves { SavedDrill }
import ./support/screen { brief, heading, her_value, summaries, verdict }
import ./support/steps { cut, enter, open_number, open_saved, open_with_a_review, replace_list }
import ./views/words { euros }

with test_tabs

fn findings_of(order: Int) -> List<Finding> {
  (habit, chances, cents) = match order {
    92 => (Habit.shortest, 2, 9000)
    93 => (Habit.longest, 3, 500)
    100 => (Habit.dumps_rot, 2, 700)
    else => return []
  }

  [Finding { habit, evidence: Evidence { chances, followed: 2, cents } }]
}

// Each stem was worth 10 euros, and she got one more mark each time. Every third was picked.
fn attempt_of(order: Int) -> Attempt {
  Attempt {
    number: 100 + order,
    target: if order % 3 == 0 { Habit.keeps_rot } else { none },
    score: Score { earned: 10 * order, best: 1000 },
    findings: findings_of(order),
  }
}

fn open_with_a_full_record() -> BrowserTab {
  open_saved(SavedDrill {
    number: 70,
    attempts: List.filled_by(100, index => attempt_of(index + 1)),
  })
}

test "a full record has its totals, its latest stems first, and a bar for each of the last 16" {
  tab = open_with_a_full_record()
  expect tab.is_visible("Your last 100 stems")
  expect tab.texts(css(".record dd")) == ["100", "1", "50%", "€495.00"]
  expect tab.count(css(".record tbody tr")) == 10
  expect tab.texts(css(".record td"))[..10]
    == ["100", "No. 200", "–", "100", "€0.00", "99", "No. 199", "Leaving rot in", "99", "€0.10"]
  expect tab.texts(css(".bars span")) == List.filled_by(16, index => "{85 + index}")
  expect tab.texts(css(".bars .picked span")) == ["87", "90", "93", "96", "99"]
  tab.click("Page 10")
  expect tab.texts(css(".record td"))[45..] == ["1", "No. 101", "–", "1", "€9.90"]
}

test "one more check drops the oldest stem, and the ninth last no longer counts toward a habit" {
  tab = open_with_a_full_record()
  expect tab.is_visible("Last 8 stems")
  expect tab.texts(css(".habits li:has(.badge) b")) == ["Longest log first", "Dumping all rot"]
  expect tab.texts(css(".habits .badge")) == ["Habit", "Costliest"]
  expect summaries(tab)[..2] == ["Fell for 2 of 3 traps, losing €5.00", "Not tested yet"]
  expect tab.attribute(css(".habits li:first-child .bar div"), "style") == "width: 66%;"

  // She loses 30.20 euros here, and lost 9.90 on the stem that's dropped.
  cut(tab, ["5.5", "5.5", "5.5"])
  tab.click("Check my cuts")
  expect tab.texts(css(".record dd")) == ["100", "1", "50%", "€515.30"]
  expect tab.texts(css(".habits li:has(.badge) b")) == ["Dumping all rot"]

  tab.click("Next stem")
  expect brief(tab) == "Picked to punish Dumping all rot"
  cut(tab, ["3.1"])
  tab.click("Check my cuts")
  expect tab.texts(css(".record td"))[2] == "Dumping all rot"
}

test "a stem's number opens that stem, on any page and in any order" {
  tab = open_with_a_full_record()
  tab.click("No. 199")
  expect heading(tab) == "Spruce no. 199"
  tab.click(each("Page 10", "Marks"))
  tab.press_in("No. 102", "enter")
  expect heading(tab) == "Spruce no. 102" and tab.is_focused(css(".scene"))
}

test "a stem that's opened from the record is for practice, and isn't picked any more" {
  tab = open_with_a_full_record()
  record = tab.texts(css(".record :is(dd, td)"))
  tab.click("No. 199")
  cut(tab, ["3.1"])
  expect brief(tab) == "This go is for practice. Only your first is recorded."
  tab.click("Check my cuts")
  expect brief(tab) == "Divide it into the logs that earn the most."
  expect tab.texts(css(".record :is(dd, td)")) == record

  // It's on the screen now, so its review stays.
  tab.click("No. 199")
  expect tab.is_visible("Try this stem again")
}

test "on a phone, a number in the record brings its stem into sight" {
  tab = open_with_a_full_record()
  tab.resize(375, 800)
  for _ in 0..2 {
    tab.tap("No. 195")
    expect heading(tab) == "Spruce no. 195" and 0.0 <= tab.bounding_box(css(".scene h2")).y < 400.0
  }

  expect not tab.overflows_horizontally(css("html"))
}

test "the record adds up first goes, and isn't changed by a reload or by new prices" {
  tab = open_with_a_review()
  tab.click("Next stem")
  tab.click("Trim 0.1 m")
  tab.click("Check my cuts")
  second_loss = verdict(tab)[1].replace("You lost ", "")
  second_best = second_loss.replace("€", "").replace(".", "").to_int() else panic("not a sum")
  tab.click("Remove 3.1 m")
  tab.reload()
  expect tab.texts(css(".record dd"))
    == ["2", "0", "{295_200 / (5268 + second_best)}%", euros(2316 + second_best)]
  expect tab.texts(css(".record td:nth-child(5)")) == [second_loss, "€23.16"]
  expect tab.texts(css(".bars span")) == ["56", "0"]
}

test "the record has the stems that she opened, and sorts them by number and not by spelling" {
  tab = open_tab("/")
  for (number, marks) in [(345, 13), (9, 65), (70, 0)] {
    open_number(tab, "{number}")
    for control in ["Cut 4.3 m", "Check my cuts"] { tab.click(control) }
    expect verdict(tab)[0] == "{marks}/100"
  }

  expect tab.texts(css(".record dd")) == ["3", "0", "16%", "€141.04"]
  tab.click(role(:button, "Stem"))
  expect tab.texts(css(".record td:nth-child(2)")) == ["No. 9", "No. 70", "No. 345"]
}

test "starting over asks first, and keeps the price list" {
  tab = open_with_a_review()
  tab.click("Remove 5.5 m")
  tab.click("Start over")
  tab.click("Cancel")
  expect tab.is_visible("Your record")
  tab.click("Start over")
  tab.click("Erase")
  expect not tab.is_visible("Your record") and her_value(tab) == "€0.00"
  expect not tab.is_disabled("Reset prices") and tab.is_disabled("Undo")
}

// At the standard prices these cuts would get 42 and lose 30.26 euros, and 4.9 m wouldn't be the
// longest log.
test "the record and the habits are reckoned at the prices of the check, and stay so" {
  tab = open_tab("/")
  tab.click("Remove 5.5 m")
  enter(tab, "Sawlog: 4.3 m", "100")
  cut(tab, ["4.9", "4.9", "4.9"])
  if each(true, false) { tab.click("Check my cuts") } else { tab.press("c") }
  expect verdict(tab)
    == ["40/100", "You lost €32.57", "Your logs earn €22.42 of a possible €54.99."]
  expect_record_at_her_prices(tab)

  replace_list(tab, "Reset prices")
  expect verdict(tab)[..2] == ["42/100", "You lost €30.26"]
  expect_record_at_her_prices(tab)

  tab.click("Try this stem again")
  tab.click("Undo")
  tab.reload()
  tab.click("Check my cuts")
  expect tab.count(css(".logs .grade")) == 3
  expect_record_at_her_prices(tab)
}

fn expect_record_at_her_prices(tab: BrowserTab) {
  expect tab.texts(css(".record td")) == ["1", "No. 70", "–", "40", "€32.57"]
  expect summaries(tab) == [
    "Fell for 2 of 2 traps, losing €4.43",
    "Avoided 2 traps",
    "Not tested yet",
    "Avoided 1 trap",
    "Fell for 1 of 1 trap, losing €27.43",
    "Not tested yet",
    "Not tested yet",
  ]
}

test "a check uses prices that were set in another tab, and is recorded once between them" {
  (first, second) = (open_tab("/"), open_tab("/"))
  cut(first, ["4.9", "4.9", "4.9"])
  second.click("Remove 5.5 m")
  enter(second, "Sawlog: 4.3 m", "100")
  first.click("Check my cuts")
  second.click("Try this stem again")
  replace_list(second, "Reset prices")
  second.click("Check my cuts")
  expect_record_at_her_prices(first)
  expect_record_at_her_prices(second)
}
