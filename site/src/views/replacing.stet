// The button that loads a built-in price list, and the notice that offers to put hers back.
import widgets/dialog
import widgets/toasts
import ../rules/prices { PriceList, sawmill, standard }
import ../session

type Question = replace_hers | put_hers_back

pub view LoadButton(list: PriceList, message: Str, children: view()) {
  <button class="ghost small" disabled={session.price_list == list} on.click={load(list, message)}>
    children()
  </button>
}

action load(list: PriceList, message: Text) {
  overlap if running

  hers = await swap_in(list, [standard, sawmill], :replace_hers) else return
  if await toasts.show_with_button(message, "Put mine back") {
    _ = await swap_in(hers, [list], :put_hers_back)
  }
}

// Puts a list in force, and asks first unless the one that it replaces is among the `expendable`.
// Returns the list that was replaced, or none if she kept it.
fn swap_in(list: PriceList, expendable: [PriceList], question: Question) -> PriceList? {
  // It's the saved list that's judged, since this tab may be showing an older one.
  replaced =
    session.change_prices(it => if expendable.has(it) { replace(edit it, list) } else { none })
  if replaced is not none { return replaced }
  if await ask(question) { session.overwrite_prices(list) } else { none }
}

fn ask(question: Question) -> Bool {
  match question {
    :replace_hers => await dialog.confirm(
      "Replace your price list?",
      detail: "The changes that you've made to it will be lost.",
      accept: "Replace it",
      decline: "Keep mine",
      is_destructive: true,
    )
    :put_hers_back => await dialog.confirm(
      "Put your earlier prices back?",
      detail: "What you've changed since then will be lost.",
      accept: "Put them back",
      decline: "Keep the new ones",
    )
  }
}
