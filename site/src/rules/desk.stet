// The work that can still change.
import json { Json }
import ./edits { Edit }
import ./invoice { Invoice }
import ./prices { SavedPrice }

// `paid` has the ids of issued invoices.
pub data Desk { drafts: List<Invoice> = [], prices: List<SavedPrice> = [], paid: List<Text> = [] }

pub Desk is Json

pub fn Desk.change_draft(edit self, id: Str, change: Edit) {
  for edit draft in @drafts {
    if draft.id == id { edits.apply(edit draft, change) }
  }
}

pub fn Desk.remove_draft(edit self, id: Str) { @drafts.retain(draft => draft.id != id) }

pub fn Desk.add_draft(edit self, added: Invoice) {
  if not @drafts.any(draft => draft.id == added.id) { @drafts.push(added) }
}

pub fn Desk.set_paid(edit self, id: Str, is_paid: Bool) {
  @paid.retain(other => other != id)
  if is_paid { @paid.push(id) }
}

// Saves a price in place of the one called `name`, if there's one. The drafts' lines that used that
// follow it, and the result is how many of them changed.
pub fn Desk.save_price(edit self, name: Str, price: SavedPrice) -> Int {
  index = @prices.find_where(other => other.is_named(name)) else {
    @prices.push(price)
    return 0
  }

  before = replace(edit @prices[index], price)
  var changed = 0
  for edit draft in @drafts {
    for edit line in draft.lines {
      if not before.is_used_by(line) or line.terms == price.terms { continue }
      line.terms = price.terms
      changed += 1
    }
  }

  changed
}

pub fn Desk.remove_price(edit self, name: Str) { @prices.retain(price => price.name != name) }
