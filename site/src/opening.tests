// Opening a stem by its number.
import test_tabs { css, open_blank_tab, open_tab }
import ./support/screen {
  brief, cut_count, expect_uncut, heading, her_value, refusal, stem_number, verdict,
}
import ./support/steps { cut, enter, open_number, open_with_two_cuts }

with test_tabs

test "a number that's typed opens that stem, which can be cut for full marks" {
  tab = open_tab("/?stem=70")
  open_number(tab, "12")
  expect_uncut(tab, 12, "18.70 m")
  cut(tab, ["4.3"])
  for _ in 0..2 { tab.click("Trim 0.1 m") }
  cut(tab, ["5.5", "4.3", "3.1"])
  tab.click("Check my cuts")
  expect verdict(tab) == ["100/100", "Full marks", "No division earns more than your €38.03."]

  open_number(tab, "345")
  expect_uncut(tab, 345, "18.91 m")
}

test "the least and the greatest numbers open, with spaces around them or none" {
  tab = open_tab("/")
  open_number(tab, " 1 ")
  expect_uncut(tab, 1, "19.14 m")
  open_number(tab, "999999")
  expect_uncut(tab, 999_999, "15.68 m")
}

test "anything else is refused, until she types again or goes on" {
  tab = open_tab("/")
  cut(tab, ["3.1"])
  open_number(tab, each("0", "1000000", "12.5", "abc", ""))
  expect refusal(tab) == "Enter a number from 1 to 999999."
  expect heading(tab) == "Spruce no. 70" and cut_count(tab) == 1
  if each(true, false) {
    tab.type("Stem number", "5")
  } else {
    for control in ["Check my cuts", "Next stem"] { tab.click(control) }
  }

  expect refusal(tab) == ""
}

test "keys that are pressed in the field cut nothing, and after Enter they cut the new stem" {
  tab = open_tab("/")
  tab.focus("Stem number")
  for pressed in ["3", "4", "5", "t", "backspace"] { tab.press(pressed) }
  expect_uncut(tab, 70, "19.26 m")
  tab.press("enter")
  expect_uncut(tab, 345, "18.91 m")
  expect tab.value("Stem number") == ""
  tab.press("3")
  expect her_value(tab) == "€12.37"
}

test "she's asked before cuts that haven't been checked are given up" {
  tab = open_with_two_cuts()
  open_number(tab, "12")
  tab.click("Keep cutting")
  expect heading(tab) == "Spruce no. 70" and her_value(tab) == "€19.23"
  expect not tab.is_disabled("Undo")
  tab.click("Open")
  tab.click("Leave it")
  expect_uncut(tab, 12, "18.70 m")
}

test "asking for the stem that's on the screen changes nothing" {
  set_time_limit(120s)
  tab = open_tab("/")
  tab.click("Drill: Longest log first")
  cut(tab, ["3.1"])
  tab.reload()
  expect cut_count(tab) == 1
  expect brief(tab) == "Picked to punish Longest log first"

  for control in ["Cut 4.3 m", "Check my cuts"] {
    tab.click(control)
    tab.hover("Open")  // The gauge follows the pointer.
    before = tab.screen()
    open_number(tab, "{stem_number(tab)}")
    expect tab.screen() == before
  }
}

test "a stem that's opened after a picked one isn't picked, and the next one goes on as usual" {
  set_time_limit(120s)
  tab = open_tab("/")
  tab.click("Drill: Leaving rot in")
  open_number(tab, "70")
  expect_uncut(tab, 70, "19.26 m")
  expect brief(tab) == "Divide it into the logs that earn the most."

  // These cuts show a habit at once.
  tab.click("Remove 5.5 m")
  enter(tab, "Sawlog: 4.3 m", "100")
  cut(tab, ["4.9", "4.9", "4.9"])
  for control in ["Check my cuts", "Next stem"] { tab.click(control) }
  expect tab.texts(css(".record td"))[1..3] == ["No. 70", "–"]
  expect brief(tab) == "Picked to punish Longest log first"
}

test "the field works by touch on a phone, and it and its message fit" {
  tab = open_blank_tab()
  tab.add_touch_screen()
  tab.resize(each(320, 375), 700)
  tab.visit("/")
  tab.tap("Open")
  expect refusal(tab) == "Enter a number from 1 to 999999."
  expect not tab.overflows_horizontally(css("html, .scene > header"))
  tab.type("Stem number", "999999")
  expect not tab.overflows_horizontally("Stem number")
  tab.tap("Open")
  expect_uncut(tab, 999_999, "15.68 m")
}

test "a number in the record asks before unchecked cuts are given up" {
  tab = open_tab("/")
  for control in [
    "Cut 3.1 m", "Check my cuts", "Next stem", "Cut 4.3 m", "No. 70", "Keep cutting",
  ] {
    tab.click(control)
  }

  expect heading(tab) != "Spruce no. 70" and cut_count(tab) == 1
  for control in ["No. 70", "Leave it"] { tab.click(control) }
  expect_uncut(tab, 70, "19.26 m")
}
