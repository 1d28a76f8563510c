// Changes the saved prices, and says what that did.
import widgets/dialog
import widgets/toasts
import ../rules/prices { SavedPrice }
import ./saved

// From then on the price is hers, even if it's one of the example's and she changed nothing.
pub fn save(name: Str, price: SavedPrice) {
  changed = saved.save_price(name, SavedPrice { ..price, is_chosen: true })
  effect = if changed == 0 {
    ""
  } else {
    " That changed {changed.with_noun("line", "lines")} in your drafts."
  }

  toasts.show("Saved the price of “{price.name}”.{effect}", kind: :success)
}

pub action remove(name: Text) {
  skip if running

  detail = "The lines that use it keep their price."
  if await dialog.confirm(
    "Forget “{name}”?",
    detail: detail,
    accept: "Forget it",
    is_destructive: true,
  ) {
    saved.remove_price(name)
  }
}

// Saves a line's price. Replacing one can change other drafts, so that's asked about first.
pub action remember(price: SavedPrice) {
  skip if running

  if saved.price_list.any(other => other.is_named(price.name) and other.terms != price.terms) {
    question = "Replace the saved price of “{price.name}”?"
    detail = "The drafts that use it will follow. Issued invoices won’t."
    if not await dialog.confirm(question, detail: detail, accept: "Replace it") { return }
  }

  save(price.name, price)
}
