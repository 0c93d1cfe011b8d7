// What a first go that has waste in it says about her habits, at the standard prices.
import test_tabs { BrowserTab, css }
import ./rules/coach { Attempt, Finding }
import ./rules/evidence { Evidence }
import ./rules/marking { Score }
import ./support/saves { SavedDrill }
import ./support/screen { log_column, summaries, summary, verdict }
import ./support/steps { open_saved }

with test_tabs

fn open_checked(number: Int, marks: List<Int>) -> BrowserTab {
  tab = open_saved(SavedDrill { number, marks })
  tab.click("Check my cuts")
  tab
}

test "a rotten butt that's taken off in slices is judged like one that's taken off whole" {
  tab = open_checked(12, if each(true, false) { [27, 82] } else { [5, 10, 15, 20, 27, 82] })
  expect verdict(tab)[0] == "21/100"
  expect summaries(tab) == [
    "Fell for 1 of 2 traps, losing €10.24",
    "Avoided 1 trap",
    "Not tested yet",
    "Fell for 1 of 1 trap, losing €10.24",
    "Not tested yet",
    "Fell for 1 of 1 trap, losing €11.58",
    "Not tested yet",
  ]
  expect tab.texts(css(".lessons h2"))
    == ["Dumping all rot", "Longest log first", "Cutting past bends"]
  expect tab.texts(css(".lessons small"))[0] == "Fell for 1 of 1 trap, losing €11.58"
}

test "the picture and the table have each slice, with its own loss" {
  tab = open_checked(12, [5, 10, 15, 20, 27, 82])
  expect tab.texts(css(".loss"))[..5] == ["−€1.46", "−€2.11", "−€2.05", "−€2.24", "−€3.72"]
  expect log_column(tab, :lost)[..5] == ["€1.46", "€2.11", "€2.05", "€2.24", "€3.72"]
}

// The wood is sound from 2.7 m.
test "waste that runs past the rot dumps it, until it holds a sound log" {
  (mark, said) = each(
    (35, "Fell for 1 of 1 trap, losing €14.55"),
    (57, "Fell for 1 of 1 trap, losing €18.78"),
    (58, "Avoided 1 trap"),
  )
  expect summary(open_checked(12, [mark]), :dumps_rot) == said
}

test "offcuts that add up to a length that would have sold are still waste" {
  tab = open_checked(12, [10, 31])
  expect verdict(tab)[2].starts_with("Your logs earn €0.00 ")
  expect summary(tab, :dumps_rot) == "Fell for 1 of 1 trap, losing €14.55"
  expect summary(tab, :shortest) == "Avoided 1 trap"
}

test "a rotten log that sells dumps nothing" {
  tab = open_checked(12, [31])
  expect verdict(tab)[2].starts_with("Your logs earn €10.09 ")
  expect summary(tab, :shortest) == "Fell for 1 of 1 trap, losing €4.46"
  expect summary(tab, :dumps_rot) == "Avoided 1 trap"
}

test "a spoiled log isn't joined to the offcut after it" {
  expect summary(open_checked(70, [55, 60]), :keeps_rot) == "Fell for 1 of 1 trap, losing €27.87"
}

test "slices that cost nothing get full marks, and no credit for more traps" {
  tab = open_checked(70, [5, 10, 17, 48, 103, 134, 171])
  expect verdict(tab)[0] == "100/100"
  expect summaries(tab) == [
    "Avoided 2 traps",
    "Avoided 1 trap",
    "Not tested yet",
    "Avoided 1 trap",
    "Avoided 1 trap",
    "Not tested yet",
    "Not tested yet",
  ]
}

test "a finding that was recorded slice by slice stays as it is" {
  earlier = Attempt {
    number: 12,
    target: none,
    score: Score { earned: 836, best: 3803 },
    findings: [
      Finding { habit: :dumps_rot, evidence: Evidence { chances: 5, followed: 1, cents: 372 } },
    ],
  }

  marks: List<Int> = [5, 10, 15, 20, 27, 82]
  tab = open_saved(SavedDrill { number: 12, marks, has_seen_best: true, attempts: [earlier] })
  tab.click("Check my cuts")
  expect summary(tab, :dumps_rot) == "Fell for 1 of 5 traps, losing €3.72"
  expect tab.texts(css(".lessons small"))[0] == "Fell for 1 of 1 trap, losing €11.58"
}
