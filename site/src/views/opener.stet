// The form that opens a stem by its number.
import ../rules/forest { StemNumber, max_number, read_number }
import ../session

// The form says so if a number can't be read, whether it was typed or came in a link.
var is_refused = false

task forget_refusal_on_a_new_stem {
  run while @is_refused

  shown = session.drill.number
  await until session.drill.number != shown
  @is_refused = false
}

// For a number that wasn't typed, so that she may be looking elsewhere.
pub fn show_refusal() {
  @is_refused = true

  // A review scrolls to its verdict as it appears, and this has to come after that.
  await next_draw()
  Window.scroll_into_view("refusal")
}

// The focus goes to the stem, so that the keys cut it and a phone puts its keyboard away.
pub fn go_to_stem(number: StemNumber) -> Bool {
  is_open = await session.open_stem(number)
  if is_open { Window.focus("scene") }
  is_open
}

pub view Opener() {
  var typed = ""

  fn open_typed() {
    number = read_number(@typed)
    @is_refused = number is none
    if await go_to_stem(number else return) { @typed = "" }
  }

  <form on.submit={await open_typed()}>
    <input
      inputmode="numeric"
      autocomplete="off"
      aria-label="Stem number"
      placeholder="Stem no."
      value={edit @typed}
      on.input={@is_refused = false}
    />
    <button>"Open"</button>
  </form>
  <small id="refusal" class="refusal" role="alert">
    if @is_refused { "Enter a number from 1 to {max_number}." }
  </small>
}
