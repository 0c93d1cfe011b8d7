// Opens a stem by its number, from a field or from the page's address.
import browser
import ../rules/forest { StemNumber, max_number, read_number }
import ../session

// The focus goes to the stem, so that the keys cut it and a phone puts its keyboard away.
pub fn go_to_stem(number: StemNumber) -> Bool {
  is_open = await session.open_stem(number)
  if is_open { Window.focus("scene") }
  is_open
}

// Whether she went to this address by a link, a bookmark or typing it. A tab that wakes or is
// restored is reported as Back is.
fn came_afresh(is_marked: Bool, was_last_shown: Bool) -> Bool {
  entries = window.performance.get_entries_by_type("navigation")
  load = entries.first()?.as<PerformanceNavigationTiming>() else return true
  if load.type == :back_forward { return false }
  if is_marked { return load.type != :reload }

  // The browser's error page drops the mark, and reloading that page may be reported as a visit
  // from the same address. What failed was a link, unless it's to the stem that this tab last
  // showed.
  is_retry = load.type == :reload
    or (window.supports("navigation") and window.navigation.activation?.from?.url == load.name)
  not (is_retry and was_last_shown)
}

// The `true` marks the address as the page's own. The router would write over such a mark.
fn write_address(number: StemNumber) {
  // Her drill and her prices are in another area.
  claim before Storage.set(area, _, _) { area == :session }

  window.history.replace_state(true, "", "?stem={number}")
  _ = Storage.set(:session, "last_shown", "{number}")
}

// Only this property tells a page that's loaded ahead of time from one in a background tab, and
// Stet's browser library has no name for it.
fn is_loaded_ahead() -> Bool {
  not Window.is_visible()
    and document.supports("prerendering")
    and document.any_property("prerendering")?.as_bool() == true
}

pub view Opener() {
  var typed = ""
  var is_refused = false
  var has_left = false

  // These are read before `show_address` writes over them.
  var linked = URLSearchParams(window.location.search).get("stem")
  var is_marked = window.history.state?.as_json() == "true"
  var last_shown = Storage.get(:session, "last_shown")

  fn open_typed() {
    number = read_number(@typed)
    @is_refused = number is none
    if await go_to_stem(number else return) { @typed = "" }
  }

  task forget_refusal {
    restart on session.drill.number

    @is_refused = false
  }

  task follow_link {
    run while not @has_left

    while is_loaded_ahead() { await Window.wait_for(["visibilitychange"]) }
    number = read_number(@linked else return) else {
      @is_refused = true

      // A review scrolls to its verdict as it appears, and this has to come after that.
      await next_draw()
      Window.scroll_into_view("refusal")
      return
    }

    if number != session.drill.number and came_afresh(@is_marked, @last_shown == "{number}") {
      _ = await session.open_stem(number)
    }
  }

  // Back may bring the page out of the browser's cache, and a link's question mustn't still be up.
  task notice_leaving {
    await Window.wait_for(["pagehide"])
    @has_left = true
  }

  task show_address {
    restart on session.drill.number

    loop {
      write_address(session.drill.number)
      await Window.wait_for(["popstate"])
    }
  }

  <form on.submit={await open_typed()}>
    <input
      inputmode="numeric"
      autocomplete="off"
      aria-label="Stem number"
      placeholder="Stem no."
      value={edit @typed}
      on.input={@is_refused = false}
    />
    <button>"Open"</button>
  </form>
  <small id="refusal" class="refusal" role="alert">
    if @is_refused { "Enter a number from 1 to {max_number}." }
  </small>
}
