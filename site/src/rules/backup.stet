// Everything that a browser keeps, as one file.
import json { Json }
import ./desk { Desk }
import ./example
import ./ledger { Ledger }

pub data Backup { desk: Desk, ledger: Ledger }

pub Backup is Json { is_saved = true }

// Adds what the desk lacks. Where both have a draft or a price, the desk's own stays, unless it's
// only the example that the page came with.
pub fn Backup.add_to(self, edit here: Desk) {
  here.drafts.retain(draft => draft != example.draft)
  for edit draft in here.drafts {
    // It was issued elsewhere but changed here, so this version lives on as another draft.
    issued = @ledger.issued.first_where(entry => entry.id() == draft.id) else continue
    if issued.document.invoice != draft.without_blank_lines() { draft.id += "-kept" }
  }

  for draft in @desk.drafts { here.add_draft(draft) }
  for id in @desk.paid { here.set_paid(id, true) }
  for price in @desk.prices {
    here.prices.retain(own => not (own.is_named(price.name) and example.saved_prices.has(own)))
    if not here.prices.any(own => own.is_named(price.name)) { here.prices.push(price) }
  }
}
