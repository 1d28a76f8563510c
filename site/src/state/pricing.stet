// Changes the saved prices, and says what that did.
import widgets/dialog
import widgets/toasts
import ../rules/prices { SavedPrice }
import ./saved

pub fn save(name: Str, price: SavedPrice) {
  changed = saved.save_price(name, price)
  effect = if changed == 0 { "" } else { " That changed {changed.with_noun("line", "lines")} in your drafts." }
  toasts.show("Saved the price of “{price.name}”.{effect}", kind: :success)
}

pub action remove(name: Text) {
  skip if running

  detail = "The lines that use it keep their price."
  if await dialog.confirm("Forget “{name}”?", detail: detail, accept: "Forget it", is_destructive: true) {
    saved.remove_price(name)
  }
}
