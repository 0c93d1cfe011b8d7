// Which habits she is told of, and which stem she is served next.
import test_tabs { BrowserTab, css, open_tab }
import ./rules/coach { Attempt, Finding, habit_score }
import ./rules/evidence { Evidence }
import ./rules/habits { Habit }
import ./rules/marking { Score }
import ./rules/prices { Limits, PriceList, standard }
import ./rules/samples { list_to_try }
import ./support/saves { SavedDrill, store_drill, store_prices }
import ./support/screen { brief, cut_count, heading, log_column, stem_number, summary, verdict }
import ./support/steps { cut, enter, open_saved, open_with_two_cuts, replace_list }

with test_tabs

// Presses the longest key that makes a log, for as long as there is one, and checks the cuts.
fn cut_longest_first(tab: BrowserTab) {
  loop {
    if tab.texts(css(".key:not(.grade-waste) b")).last() is some(length) {
      tab.click("Cut {length}")
    } else if tab.count(css(".piece:not(.grade-waste)")) == 0 {
      tab.click("Trim 0.1 m")
    } else {
      return tab.click("Check my cuts")
    }
  }
}

test "always taking the longest log is noticed, and is then punished" {
  set_time_limit(120s)
  tab = open_tab("/")
  cut_longest_first(tab)
  expect tab.texts(css(".habits li:has(.badge.danger) b")) == ["Longest log first"]
  for _ in 0..2 {
    tab.click("Next stem")
    expect brief(tab) == "Picked to punish Longest log first"
    cut_longest_first(tab)
    expect verdict(tab)[0].cut('/').0.to_int() is some(0..=50)
  }

  tab.click("Next stem")
  expect brief(tab) == "Divide it into the logs that earn the most."
}

test "the next stem punishes a habit that showed on any of the last 8 stems, and no earlier" {
  set_time_limit(120s)
  (count, shown_on) = if each(true, false) { (8, each(0..8)) } else { (9, 0) }
  fell = Finding { habit: :keeps_rot, evidence: Evidence { chances: 2, followed: 2, cents: 900 } }
  attempts = List.filled_by(count, at => Attempt {
    number: at + 1,
    target: none,
    score: Score { earned: 100, best: 1000 },
    findings: if at == shown_on { [fell] } else { [] },
  })

  tab = open_saved(SavedDrill {
    number: count,
    marks: [31],
    is_checked: true,
    has_seen_best: true,
    attempts,
  })

  tab.click("Next stem")
  expect brief(tab)
    == if count == 8 {
      "Picked to punish Leaving rot in"
    } else {
      "Divide it into the logs that earn the most."
    }
}

test "a check names the habits that cost money, and a second go adds no evidence" {
  tab = open_tab("/")
  cut(tab, ["5.5", "5.5", "5.5"])
  tab.click("Check my cuts")
  expect tab.texts(css(".lessons h2")) == ["Leaving rot in", "Longest log first"]
  expect tab.texts(css(".lessons small"))
    == ["Fell for 1 of 1 trap, losing €27.87", "Fell for 1 of 1 trap, losing €2.33"]
  expect tab.texts(css(".lessons p"))[0].starts_with("A little rot downgrades a whole log.")
  expect brief(tab) == "Divide it into the logs that earn the most."
  tab.click("Try this stem again")
  expect tab.count(css(".lessons")) == 0
  expect brief(tab) == "This go is for practice. Only your first is recorded."
  tab.click("Check my cuts")
  expect summary(tab, :longest) == "Fell for 1 of 1 trap, losing €2.33"
  expect summary(tab, :keeps_rot) == "Fell for 1 of 1 trap, losing €27.87"
  expect tab.count(css(".habits .badge")) == 0
}

test "any habit can be drilled, unless the prices make it harmless" {
  set_time_limit(120s)
  tab = open_tab("/")
  tab.click("Drill: Cutting past bends")
  expect brief(tab) == "Picked to punish Cutting past bends"
  for length in ["3.1", "3.7", "4.3", "4.9", "5.5"] { tab.click("Remove {length} m") }
  tab.press_in("Drill: Cutting past bends", "enter")
  expect brief(tab) == "Divide it into the logs that earn the most."
  expect tab.has_text(css("body"), "no stem was found to punish")
}

test "a picked stem is among the worst for its habit, at her own prices" {
  set_time_limit(120s)
  habit = each(Habit.all)
  tab = open_tab("/")
  if habit == :drops_class { tab.click("Sawmill list") }
  tab.click("Remove 5.5 m")
  enter(tab, "Sawlog, first class: 3.1 m", "150")
  list = list_to_try(habit).without_length(55).with_price(:sawlog, 31, 150)
  tab.click("Drill: {habit.label}")
  expect brief(tab) == "Picked to punish {habit.label}"

  picked = habit_score(habit, list, stem_number(tab))
  others = List.filled_by(30, index => habit_score(habit, list, index + 1))
  expect picked.lost() > 0 and others.count(other => other.marks() < picked.marks()) <= 3
}

test "a drill asks before it throws away cuts that haven't been checked" {
  set_time_limit(120s)
  tab = open_with_two_cuts()
  tab.click("Drill: Top price first")
  expect tab.is_visible("Spruce no. 70")
  tab.click("Keep cutting")
  expect cut_count(tab) == 2 and not tab.is_disabled("Undo")

  tab.click("Drill: Top price first")
  tab.click("Leave it")
  expect brief(tab) == "Picked to punish Top price first" and cut_count(tab) == 0
}

test "a drill asks on a practice go too" {
  tab = open_tab("/")
  for control in ["Cut 3.1 m", "Check my cuts", "Try this stem again", "Cut 4.3 m"] {
    tab.click(control)
  }

  tab.click("Drill: Top price first")
  expect tab.is_visible("Leave this stem?")
  tab.click("Keep cutting")
  expect tab.is_visible("Spruce no. 70") and cut_count(tab) == 2
  expect log_column(tab, :length) == ["3.1 m", "4.3 m", "11.86 m"]
}

test "a picked stem says so when her new prices have made its habit harmless" {
  set_time_limit(120s)
  tab = open_tab("/")
  tab.click("Drill: Cutting past bends")
  for grade in ["Veneer", "Sawlog", "Pallet", "Pulp"] {
    enter(tab, "{grade}: Max. bend, mm", "999")
  }

  expect brief(tab) == "At your new prices, this stem doesn't punish Cutting past bends"
  replace_list(tab, "Reset prices")
  expect brief(tab) == "Picked to punish Cutting past bends"
}

// On these stems, each habit loses money under some of the lists and not under others.
test "a stem is said to punish a habit just when that habit loses money at her prices" {
  set_time_limit(120s)
  habit = each(Habit.all)
  var lax = copy standard
  for edit limits in lax.limits {
    limits = Limits { min_thin_end: 0, max_bend: 999, max_rot: 100 }
  }

  usual = list_to_try(habit)
  lists = [usual, lax, usual.without_length(55), PriceList { ..standard, offers: [] }]

  tab = open_tab("/")
  var answers = Set<Bool>()
  for number in [9, 12, 70] {
    store_drill(tab, SavedDrill { number, target: habit })
    for list in lists {
      store_prices(tab, list)
      loses = habit_score(habit, list, number).lost() > 0
      expect (brief(tab) == "Picked to punish {habit.label}") == loses
      answers.add(loses)
    }
  }

  expect answers.size == 2
}

test "each ordinary stem is a new one" {
  tab = open_tab("/")
  var headings = Set<Text>()
  for _ in 0..4 {
    headings.add(heading(tab))
    for pressed in ["t", "c", "n"] { tab.press(pressed) }
  }

  expect headings.size == 4 and tab.texts(css(".record dd"))[0] == "4"
}
