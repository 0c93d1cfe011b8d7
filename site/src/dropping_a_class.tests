// The habit of cutting a log so long that it falls into a cheaper class.
import test_tabs { css }
import ./support/screen { brief, her_value, summary, verdict }
import ./support/steps { add_sawlog_class, open_at_sawmill, replace_list }

with test_tabs

test "a log that's too long for a better class drops it" {
  tab = open_at_sawmill(12, [43, 45, 100, 143, 174])
  tab.click("Check my cuts")
  expect summary(tab, :drops_class) == "Fell for 1 of 1 trap, losing €1.55"
  expect tab.texts(css(".habits li b"))[6] == "Dropping a class"
  expect tab.texts(css(".lessons h2")).has("Dropping a class")
  expect tab.has_text(css(".lessons"), "See whether a shorter one stays in a better class.")
}

test "a log that's shortened to keep its class avoids the trap" {
  tab = open_at_sawmill(12, [43, 45, 88, 119, 162])
  tab.click("Check my cuts")
  expect summary(tab, :drops_class) == "Avoided 1 trap"
}

test "a new class changes nothing that she's told about her habits" {
  told = [false, true].map(is_added => {
    tab = open_at_sawmill(12, [43, 45, 100, 143, 174])
    if is_added { add_sawlog_class(tab, "185") }
    tab.click("Check my cuts")
    said = tab.texts(css(".habits li, .lessons div"))

    // The next tab shares this one's storage.
    if is_added { replace_list(tab, "Reset prices") } else { tab.click("Reset prices") }
    tab.close()
    said
  })

  expect told[0] == told[1] and told[0].size > 7
}

test "at the standard prices there's no class to drop, and no stem to punish it" {
  set_time_limit(120s)
  tab = open_at_sawmill(12, [43, 45, 100, 143, 174])
  tab.click("Reset prices")
  tab.click("Check my cuts")
  expect verdict(tab)[0] == "100/100" and her_value(tab) == "€38.03"
  expect summary(tab, :drops_class) == "Not tested yet"
  tab.press_in("Drill: Dropping a class", "enter")
  expect tab.has_text(css("body"), "no stem was found to punish “Dropping a class”")
  expect brief(tab) == "Divide it into the logs that earn the most."

  tab.click("Sawmill list")
  tab.press_in("Drill: Dropping a class", "enter")
  tab.reload()
  expect brief(tab) == "Picked to punish Dropping a class"
}
