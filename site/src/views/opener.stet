// Opens a stem by its number, from a field or from the page's address.
import browser
import ../rules/forest { StemNumber, max_number, read_number }
import ../session

// The focus goes to the stem, so that the keys cut it and a phone puts its keyboard away.
pub fn go_to_stem(number: StemNumber) -> Bool {
  is_open = await session.open_stem(number)
  if is_open { Window.focus("scene") }
  is_open
}

fn was_reloaded() -> Bool {
  window.performance.get_entries_by_type("navigation")
    .any(entry => { entry.as<PerformanceNavigationTiming>()?.type == :reload })
}

pub view Opener() {
  var typed = ""
  var is_refused = false

  // These are read before `show_address` writes over them.
  var linked = URLSearchParams(window.location.search).get("stem")
  var is_own_address = window.history.state?.as_json() == "true"

  fn open_typed() {
    number = read_number(@typed)
    @is_refused = number is none
    if await go_to_stem(number else return) { @typed = "" }
  }

  task forget_refusal {
    restart on session.drill.number

    @is_refused = false
  }

  task follow_link {
    number = read_number(@linked else return) else {
      @is_refused = true

      // A review scrolls to its verdict as it appears, and this has to come after that.
      await next_draw()
      Window.scroll_into_view("refusal")
      return
    }

    // A tab that was frozen may have an old address, and a reload mustn't take the drill back
    // there. But a link that failed to load the first time has yet to be followed.
    if number == session.drill.number or (@is_own_address and was_reloaded()) { return }
    _ = await session.open_stem(number)
  }

  // Back and Forward may bring the page out of the browser's cache, with no new load.
  task follow_history {
    loop {
      await Window.wait_for(["pagehide"])
      left_on = session.drill.number
      await Window.wait_for(["pageshow"])
      _ = await session.open_stem(left_on)
    }
  }

  // The `true` marks the address as the page's own. The router would write over such a mark.
  task show_address {
    restart on session.drill.number

    loop {
      window.history.replace_state(true, "", "?stem={session.drill.number}")
      await Window.wait_for(["popstate"])
    }
  }

  <form on.submit={await open_typed()}>
    <input
      inputmode="numeric"
      autocomplete="off"
      aria-label="Stem number"
      placeholder="Stem no."
      value={edit @typed}
      on.input={@is_refused = false}
    />
    <button>"Open"</button>
  </form>
  <small id="refusal" class="refusal" role="alert">
    if @is_refused { "Enter a number from 1 to {max_number}." }
  </small>
}
