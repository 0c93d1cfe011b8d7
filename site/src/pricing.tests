import test_tabs { css, open_tab }
import ./rules/prices { Limits, Offer, PriceList, sawmill, standard }
import ./saves { saved_prices, saved_text, store_prices, store_text }
import ./screen { her_value, tally }
import ./steps { enter, open_with_two_cuts, replace_list }

with test_tabs

test "the list shows each grade's limits and prices" {
  tab = open_tab("/")
  titles = ["Min. thin end, mm", "Max. bend, mm", "Max. rot, %", "3.1 m", "4.3 m", "4.9 m"]
  expect titles.map(title => tab.value("Pallet: {title}")) == ["120", "50", "20", "54", "58", ""]
  expect titles.map(title => tab.value("Veneer: {title}")) == ["260", "15", "0", "135", "", "140"]
}

test "a new price changes what a log earns, and outlasts a reload" {
  tab = open_with_two_cuts()
  enter(tab, "Sawlog: 4.3 m", "100")
  tab.reload()
  expect her_value(tab) == "€22.90"
}

test "a blank price or a tighter limit drops the log to pallet wood" {
  tab = open_with_two_cuts()
  (title, text) = each(("4.3 m", ""), ("Min. thin end, mm", "240"), ("Max. bend, mm", "0"))
  enter(tab, "Sawlog: {title}", text)
  expect her_value(tab) == "€13.28"
}

test "a looser limit lets the rotten butt sell" {
  tab = open_with_two_cuts()
  enter(tab, "Pulp: Max. rot, %", "69")
  expect her_value(tab) == "€26.37"
}

test "an entry that makes no sense changes nothing" {
  tab = open_with_two_cuts()
  enter(tab, each("Sawlog: 4.3 m", "Sawlog: Max. rot, %"), each("-5", "lots", "1000", "8.5"))
  expect her_value(tab) == "€19.23" and tab.is_disabled("Reset prices")
}

test "a length can be added once, and gets a key in its place" {
  tab = open_tab("/")
  enter(tab, "New length in meters", "4.4")
  expect tab.texts(css(".key b"))[2..5] == ["4.3 m", "4.4 m", "4.9 m"]
  expect tab.value("Sawlog: 4.4 m") == "84"
  enter(tab, "New length in meters", "4.4")
  expect tab.is_visible("4.4 m is already on the list.")
  enter(tab, "New length in meters", "12")
  expect tab.is_visible("Enter a length from 2.0 to 8.0 m.")
  for length in ["2", "8", "6.1"] { enter(tab, "New length in meters", length) }
  expect tab.is_visible("The list is full. Remove a length to add another.")
}

test "removing a length makes its logs waste, until it's put back" {
  tab = open_with_two_cuts()
  tab.click("Remove 4.3 m")
  expect tally(tab) == ["19.26 m", "0.00 m", "19.26 m", "€0.00"]
  if each(true, false) { tab.click("Put back 4.3 m") } else { replace_list(tab, "Reset prices") }
  expect her_value(tab) == "€19.23"
}

test "putting a length back keeps what was changed meanwhile, and a reset can be taken back" {
  tab = open_with_two_cuts()
  tab.click("Remove 5.5 m")
  enter(tab, "Sawlog: 4.3 m", "100")
  tab.click("Put back 5.5 m")
  expect tab.value("Sawlog: 5.5 m") == "92" and her_value(tab) == "€22.90"
  replace_list(tab, "Reset prices")
  expect tab.value("Sawlog: 4.3 m") == "84"
  tab.click("Put mine back")
  expect her_value(tab) == "€22.90"
}

test "each limit goes to its own grade and row, and leaves the others" {
  tab = open_tab("/")
  titles = ["Min. thin end, mm", "Max. bend, mm", "Max. rot, %"]
  for index, title in titles { enter(tab, "Pallet: {title}", "{index + 11}") }
  tab.reload()
  expect titles.map(title => tab.value("Pallet: {title}")) == ["11", "12", "13"]
  expect titles.map(title => tab.value("Pulp: {title}")) == ["60", "120", "50"]
}

test "a saved list that has a length twice, or out of order, is set aside" {
  tab = open_with_two_cuts()
  enter(tab, "Sawlog: 4.3 m", "100")
  saved = saved_text(tab, :prices)
  store_text(tab, :prices, saved.replace(`"length":49`, each(`"length":43`, `"length":40`)))
  tab.reload()
  expect her_value(tab) == "€19.23" and tab.is_disabled("Reset prices")
}

test "the keys, the gauge and the reasons for a grade follow her prices" {
  tab = open_with_two_cuts()
  expect tab.texts(css(".key small"))[2] == "Sawlog €12.34"
  enter(tab, "Sawlog: 4.3 m", "100")
  expect tab.texts(css(".key small"))[2] == "Sawlog €14.70"
  tab.hover("Cut 4.3 m")
  expect tab.texts(css(".gauge p *")) == ["Sawlog €14.70", "Too thin for veneer"]
  expect tab.texts(css(".logs .reason"))[..2] == ["Too much rot for pulp", "Too thin for veneer"]

  enter(tab, "Veneer: Min. thin end, mm", "180")
  expect tab.texts(css(".gauge p *")) == ["Sawlog €14.70", "Not a veneer length"]
  expect tab.texts(css(".logs .reason"))[1] == "Not a veneer length"
}

test "the best division is shown at her prices" {
  tab = open_with_two_cuts()
  tab.click("Remove 5.5 m")
  enter(tab, "Sawlog: 4.3 m", "100")
  tab.click("Check my cuts")
  expect tab.texts(css(".scene h3 span"))[1] == "€54.99"
  expect tab.texts(css(".best .money")) == ["€25.65", "€19.70", "€8.11", "€1.53"]
}

test "putting her prices back asks first, if she has made others since the reset" {
  tab = open_tab("/")
  enter(tab, "Sawlog: 4.3 m", "100")
  replace_list(tab, "Reset prices")
  enter(tab, "Pulp: 3.1 m", "40")
  tab.click("Put mine back")
  expect tab.value("Pulp: 3.1 m") == "40"
}

test "a length that's put back has its own prices, even if she has added it again" {
  tab = open_tab("/")
  enter(tab, "Sawlog: 5.5 m", "100")
  tab.click("Remove 5.5 m")
  enter(tab, "New length in meters", "5.5")
  tab.click("Put back 5.5 m")
  expect tab.value("Sawlog: 5.5 m") == "100" and tab.value("Veneer: 5.5 m") == ""
}

test "a length that there's no room to put back is offered again" {
  tab = open_tab("/")
  tab.click("Remove 5.5 m")
  for length in ["2", "2.5", "6", "7", "8"] { enter(tab, "New length in meters", length) }
  tab.click("Put back 5.5 m")
  expect tab.is_visible("Put back 5.5 m")
  tab.click("Remove 8.0 m")
  tab.click("Put back 5.5 m")
  expect tab.value("Sawlog: 5.5 m") == "92"
}

// The list may become anything while a notice is up, here or in another tab.
test "putting a length back restores it or says why not, and touches nothing else" (
  meanwhile: PriceList,
) {
  set_time_limit(120s)
  tab = open_tab("/")
  tab.click("Remove 5.5 m")
  store_prices(tab, meanwhile)
  tab.click("Put back 5.5 m")

  (now, others) = (saved_prices(tab), meanwhile.offers.filter(offer => offer.length != 55))
  expect now.limits == meanwhile.limits
  expect now.offers.filter(offer => offer.length != 55) == others
  expect now.offers.has(Offer { length: 55, prices: [0, 92, 0, 34] }) == (others.size < 9)
  expect tab.is_visible("Put back 5.5 m") == (others.size == 9)
  expect now.without_length(55) == meanwhile.without_length(55)
}

test "taking back a reset replaces a newer list only after a yes" (meanwhile: PriceList) {
  set_time_limit(120s)
  tab = open_tab("/")
  tab.click("Remove 5.5 m")
  replace_list(tab, "Reset prices")
  store_prices(tab, meanwhile)
  tab.click("Put mine back")
  if meanwhile != standard {
    expect saved_prices(tab) == meanwhile
    if each(true, false) {
      tab.click("Keep the new ones")
      expect saved_prices(tab) == meanwhile
      return
    }

    tab.click("Put them back")
  }

  expect saved_prices(tab) == standard.without_length(55)
}

test "a list that she has typed in is replaced only after a yes, and can still be put back" {
  tab = open_tab("/")
  enter(tab, "Sawlog: 4.3 m", "120")
  tab.click("Reset prices")
  expect tab.is_visible("Replace your price list?")
  tab.click("Keep mine")
  expect tab.value("Sawlog: 4.3 m") == "120" and not tab.is_visible("Put mine back")
  tab.reload()
  expect tab.value("Sawlog: 4.3 m") == "120"

  replace_list(tab, "Sawmill list")
  expect saved_prices(tab) == sawmill
  tab.click("Put mine back")
  expect saved_prices(tab) == standard.with_price(:sawlog, 43, 120)
}

test "going between the built-in lists asks nothing, until she adds a class" {
  tab = open_tab("/")
  for control in ["Sawmill list", "Reset prices", "Sawmill list"] {
    tab.click(control)
    expect tab.is_disabled(control) and not tab.is_visible("Replace your price list?")
  }

  enter(tab, "New sawlog class, from millimeters", "280")
  tab.click("Reset prices")
  expect tab.is_visible("Replace your price list?")
  tab.press("escape")
  expect not tab.is_visible("Replace your price list?")
  expect saved_prices(tab).classes(:sawlog) == [0, 200, 240, 280, 320]
}

// Each differs from a built-in list by one edit, and there's one of every kind.
fn edited_lists() -> List<PriceList> {
  [standard, sawmill].flat_map(list => {
    var split = copy list
    _ = split.add_class(:pulp, 100)
    [
      list.with_price(:pulp, 55, 35),
      list.with_limits(:pulp, Limits { ..list.limits_of(:pulp), max_rot: 51 }),
      list.with_length(44),
      list.without_length(31),
      split,
    ]
  }) + [sawmill.with_price(:sawlog, 55, 1, class: 320), sawmill.without_class(:sawlog, 320)]
}

// The tab may have missed the edit, and still be showing the other built-in list.
test "any edit is kept until she says yes, and is what she gets back" {
  set_time_limit(120s)
  (control, loaded, other) =
    each(("Sawmill list", sawmill, standard), ("Reset prices", standard, sawmill))
  is_heard = each(true, false)
  tab = open_tab("/")
  for mine in edited_lists() {
    store_prices(tab, other)
    store_prices(tab, mine, is_heard: is_heard)
    tab.click(control)
    expect saved_prices(tab) == mine
    tab.click("Keep mine")
    expect saved_prices(tab) == mine
    replace_list(tab, control)
    expect saved_prices(tab) == loaded
    tab.click("Put mine back")
    expect saved_prices(tab) == mine
  }
}

test "she's asked about an edit that couldn't be saved" {
  tab = open_tab("/")
  tab.set_storage_full(true)
  enter(tab, "Sawlog: 4.3 m", "120")
  for control in ["Sawmill list", "Keep mine"] { tab.click(control) }
  expect tab.value("Sawlog: 4.3 m") == "120"
}
