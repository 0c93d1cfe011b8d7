// The keyboard shortcuts, and the sheet that lists them.
import icons { Icon }
import widgets/dialog
import widgets/shortcuts { Command }
import ../session
import ./bench { show_wood_ahead }
import ./words { meters }

type Action = cut(Int) | trim | undo | check | try_again | next_stem

const reviewing_commands: List<Command<Action>> = [
  Command { id: Action.try_again, label: "Try this stem again", keys: "a" },
  Command { id: Action.next_stem, label: "Next stem", keys: "n" },
]

var listener = shortcuts.Listener()

live commands = if session.drill.is_checked { reviewing_commands } else { cutting_commands() }

fn cutting_commands() -> List<Command<Action>> {
  var found = List<Command<Action>>()
  for index, offer in session.price_list.offers {
    found.push(Command {
      id: Action.cut(offer.length),
      label: "Cut {meters(offer.length)}",
      keys: "{index + 1}",
    })
  }

  found.push(Command { id: Action.trim, label: "Trim 0.1 m", keys: "t" })
  found.push(Command { id: Action.undo, label: "Undo", keys: "mod+z" })
  found.push(Command { id: Action.check, label: "Check my cuts", keys: "c" })
  found
}

pub fn hear(event: KeyEvent) {
  match @listener.press(event, @commands) else return {
    :cut(length) => {
      session.cut_next(length)
      show_wood_ahead()
    }
    :trim => session.trim()
    :undo => session.undo()
    :check => if not session.cuts.marks.is_empty() { session.check() }
    :try_again => session.try_again()
    :next_stem => session.next_stem()
  }
}

pub view KeysButton() {
  var is_open = false

  <button class="ghost small wide-only" on.click={@is_open = true}>
    <Icon name={icons.keyboard}/>"Shortcuts"
  </button>
  if @is_open {
    <dialog.Dialog aria-label="Keyboard shortcuts" on.close={@is_open = false}>
      <h2>"Keyboard shortcuts"</h2>
      <shortcuts.Sheet commands={@commands}/>
      <p>
        "On a cut's handle, the arrow keys move it 0.1 m, or 0.6 m with Shift. Delete removes it."
      </p>
      <footer><button on.click={@is_open = false}>"Close"</button></footer>
    </dialog.Dialog>
  }
}
