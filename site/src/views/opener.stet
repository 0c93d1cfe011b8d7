// Opens a stem by its number, from a field or from the page's address.
import router
import ../rules/forest { StemNumber, max_number, read_number }
import ../session

// The focus goes to the stem, so that the keys cut it and a phone puts its keyboard away.
pub fn go_to_stem(number: StemNumber) -> Bool {
  is_open = await session.open_stem(number)
  if is_open { Window.focus("scene") }
  is_open
}

pub view Opener() {
  var typed = ""
  var is_refused = false

  // This is read before `show_address` writes over it.
  var linked = router.query("stem")

  fn open_typed() {
    number = read_number(@typed)
    @is_refused = number is none
    if await go_to_stem(number else return) { @typed = "" }
  }

  task forget_refusal {
    restart on session.drill.number

    @is_refused = false
  }

  task follow_link {
    number = read_number(@linked else return) else {
      @is_refused = true
      return
    }

    _ = await session.open_stem(number)
  }

  task show_address {
    restart on session.drill.number, router.url

    router.replace("?stem={session.drill.number}")
  }

  <form on.submit={await open_typed()}>
    <input
      inputmode="numeric"
      autocomplete="off"
      aria-label="Stem number"
      placeholder="Stem no."
      value={edit @typed}
      on.input={@is_refused = false}
    />
    <button>"Open"</button>
  </form>
  <small class="refusal" role="alert">
    if @is_refused { "Enter a number from 1 to {max_number}." }
  </small>
}
