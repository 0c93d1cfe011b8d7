// The page's address, as README.md describes it under "Links and the address":
// - It always ends in the number of the stem on the screen, and adds no steps to Back.
// - It opens its stem only when she goes to it afresh, and only once she's really there.
import browser
import ./rules/forest { StemNumber, read_number }
import ./session
import ./views/opener

// An address that the page wrote has this as its history state. The router would write over it.
const own_mark = true

// Each tab keeps a note under this key of the stem that it last showed.
const last_shown_key = "last_shown"

// What the page found as it loaded. `linked` is the text that the address gave as a stem's number.
data Arrival { linked: Text?, is_marked: Bool, last_shown: Text? }

task keep_address {
  // Writing the address replaces all that this reads.
  follow_link(read_arrival())

  loop {
    shown = session.drill.number
    write_address(shown)
    await race(
      () => { await until session.drill.number != shown },
      () => await Window.wait_for(["popstate"]),
    )
  }
}

fn read_arrival() -> Arrival {
  Arrival {
    linked: URLSearchParams(window.location.search).get("stem"),
    is_marked: window.history.state?.as_bool() == own_mark,
    last_shown: Storage.get(:session, last_shown_key),
  }
}

fn write_address(number: StemNumber) {
  // Her drill and her prices are in another area.
  claim before Storage.set(area, _, _) { area == :session }

  window.history.replace_state(own_mark, "", "?stem={number}")
  _ = Storage.set(:session, last_shown_key, "{number}")
}

action follow_link(arrival: Arrival) {
  skip if running

  while is_loaded_ahead() { await Window.wait_for(["visibilitychange"]) }
  number = read_number(arrival.linked else return) else {
    await opener.show_refusal()
    return
  }

  if number != session.drill.number and came_afresh(arrival, number) {
    _ = await session.open_stem(number)
  }
}

// Back may bring the page out of the browser's cache, and a link's question mustn't still be up.
task drop_link_on_leaving {
  await Window.wait_for(["pagehide"])
  follow_link.stop()
}

// Whether she went to this address by a link, a bookmark or typing it. A tab that wakes or is
// restored is reported as Back is.
fn came_afresh(arrival: Arrival, number: StemNumber) -> Bool {
  entries = window.performance.get_entries_by_type("navigation")
  load = entries.first()?.as<PerformanceNavigationTiming>() else return true
  if load.type == :back_forward { return false }
  if arrival.is_marked { return load.type != :reload }

  // The browser's error page drops the mark, and reloading that page may be reported as a visit
  // from the same address. What failed was a link, unless it's to the stem that this tab last
  // showed.
  is_retry = load.type == :reload
    or (window.supports("navigation") and window.navigation.activation?.from?.url == load.name)
  not (is_retry and arrival.last_shown == "{number}")
}

// Only this property tells a page that's loaded ahead of time from one in a background tab, and
// Stet's browser library has no name for it.
fn is_loaded_ahead() -> Bool {
  not Window.is_visible()
    and document.supports("prerendering")
    and document.any_property("prerendering")?.as_bool() == true
}
