// Opens a stem by its number, from a field or from the page's address.
import browser
import ../rules/forest { StemNumber, max_number, read_number }
import ../session

// The focus goes to the stem, so that the keys cut it and a phone puts its keyboard away.
pub fn go_to_stem(number: StemNumber) -> Bool {
  is_open = await session.open_stem(number)
  if is_open { Window.focus("scene") }
  is_open
}

// A tab that wakes or is restored is reported as Back is. A link that failed to load has yet to be
// followed, so a reload is a fresh visit until the page has made the address its own.
fn came_afresh(is_own_address: Bool) -> Bool {
  not window.performance.get_entries_by_type("navigation").any(entry => {
    type = entry.as<PerformanceNavigationTiming>()?.type
    type == :back_forward or (type == :reload and is_own_address)
  })
}

// Only this property tells a page that's loaded ahead of time from one in a background tab, and
// Stet's browser library has no name for it.
fn is_loaded_ahead() -> Bool {
  not Window.is_visible()
    and document.supports("prerendering")
    and document.any_property("prerendering")?.as_bool() == true
}

pub view Opener() {
  var typed = ""
  var is_refused = false
  var has_left = false

  // These are read before `show_address` writes over them.
  var linked = URLSearchParams(window.location.search).get("stem")
  var is_own_address = window.history.state?.as_json() == "true"

  fn open_typed() {
    number = read_number(@typed)
    @is_refused = number is none
    if await go_to_stem(number else return) { @typed = "" }
  }

  task forget_refusal {
    restart on session.drill.number

    @is_refused = false
  }

  task follow_link {
    run while not @has_left

    while is_loaded_ahead() { await Window.wait_for(["visibilitychange"]) }
    number = read_number(@linked else return) else {
      @is_refused = true

      // A review scrolls to its verdict as it appears, and this has to come after that.
      await next_draw()
      Window.scroll_into_view("refusal")
      return
    }

    if number != session.drill.number and came_afresh(@is_own_address) {
      _ = await session.open_stem(number)
    }
  }

  // Back may bring the page out of the browser's cache, and a link's question mustn't still be up.
  task notice_leaving {
    await Window.wait_for(["pagehide"])
    @has_left = true
  }

  // The `true` marks the address as the page's own. The router would write over such a mark.
  task show_address {
    restart on session.drill.number

    loop {
      window.history.replace_state(true, "", "?stem={session.drill.number}")
      await Window.wait_for(["popstate"])
    }
  }

  <form on.submit={await open_typed()}>
    <input
      inputmode="numeric"
      autocomplete="off"
      aria-label="Stem number"
      placeholder="Stem no."
      value={edit @typed}
      on.input={@is_refused = false}
    />
    <button>"Open"</button>
  </form>
  <small id="refusal" class="refusal" role="alert">
    if @is_refused { "Enter a number from 1 to {max_number}." }
  </small>
}
