// The button that removes a length or a class, and the notice that offers to put it back.
import icons { Icon }
import widgets/toasts
import ../rules/removals { Part, Removal }
import ../session
import ./words { meters }

// The removals whose notices are still up.
var pending = List<Removal>()

fn name_of(part: Part) -> Text {
  match part {
    :length(length) => meters(length)
    :class(grade, from) => "the {from} mm {grade.name} class"
  }
}

action remove(part: Part) {
  overlap if running

  before = session.change_prices(it => replace(edit it, part.taken_off(it)))
  if not part.is_on(before) { return }
  removal = Removal(part, before, @pending)
  @pending.push(removal)
  var message = if part is :length(_) { "Length removed." } else { "Class removed." }
  while await toasts.show_with_button(message, "Put back {name_of(part)}") {
    if session.change_prices(it => removal.put_back(edit it)) { break }
    message = match part {
      :length(_) => "The list is full. Remove another length first."
      :class(_, _) => "The grade is full. Remove another class first."
    }
  }

  if @pending.find(removal) is some(at) { _ = @pending.remove(at) }
}

pub view RemoveButton(part: Part) {
  <button class="ghost icon small" aria-label="Remove {name_of(part)}" on.click={remove(part)}>
    <Icon name={icons.x}/>
  </button>
}
