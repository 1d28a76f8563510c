// Everything that a browser keeps, as one file.
import json { Json }
import ./desk { Desk }
import ./example
import ./invoice { Invoice }
import ./ledger { Issued, Ledger }
import ./note { CreditNote }
import ./prices { SavedPrice }
import ./versions

pub data Backup { desk: Desk, ledger: Ledger }

pub Backup is Json { is_saved = true }

data Unread is Json { desk: json.RawJson, ledger: json.RawJson }

// Returns the sound parts of a backup that can't be read as a whole.
pub fn salvage(text: Str) -> Backup? {
  unread = try json.try_decode<Unread>(text)
  Backup {
    desk: desk.salvage(unread.desk.text()) else Desk {},
    ledger: ledger.salvage(unread.ledger.text()),
  }
}

// Adds what the desk lacks. Where the two have different versions of a draft, nothing shows which
// is newer, so both are kept. Where both have a price, the desk's own stays, unless it's only the
// example's. `books` is this browser's ledger before the restore, and `merged` is it afterward.
pub fn Backup.add_to(self, edit here: Desk, books: Ledger, merged: Ledger) {
  claim every draft in old here.drafts { is_spared(draft, here.drafts, books, merged) }
  claim if have_own_ids(old here.drafts) { have_own_ids(here.drafts) }
  claim every draft in @desk.drafts {
    @is_done_with(draft, merged) or has_words(here.drafts, draft)
  }

  claim every draft in here.drafts { not merged.has_invoice(draft.id) }
  claim are_restored(old here.prices, here.prices, @desk.prices)
  claim every price in @desk.prices { has_arrived(price, here.prices) }
  claim every id: Text {
    here.paid.has(id) == ((old here.paid).has(id) or @marks_paid(id, merged.issued))
  }

  claim every number: Text {
    here.refunded.has(number)
      == ((old here.refunded).has(number) or @marks_refunded(number, merged.credit_notes))
  }

  here.drafts.retain(draft => draft != example.draft and not is_billed(draft, books, merged))
  @make_way(edit here.drafts, books, merged)
  here.drafts.retain(draft => not merged.has_invoice(draft.id))
  @add_drafts(edit here.drafts, merged)
  add_prices(edit here.prices, @desk.prices)
  @add_paid(edit here.paid, merged.issued)
  @add_refunded(edit here.refunded, merged.credit_notes)
}

// A draft that she could see is still there, word for word, under an id that no issued invoice
// hides. The exceptions are the untouched example, and a draft that was issued just as it stands.
spec fn is_spared(draft: Invoice, after: [Invoice], books: Ledger, merged: Ledger) -> Bool {
  books.has_invoice(draft.id)
    or draft == example.draft
    or is_billed(draft, books, merged)
    or any kept in after { is_kept_as(draft, kept, merged) }
}

spec fn is_kept_as(draft: Invoice, kept: Invoice, merged: Ledger) -> Bool {
  kept == Invoice { ..draft, id: kept.id }
    and not merged.has_invoice(kept.id)
    and (kept.id == draft.id or merged.has_invoice(draft.id))
}

spec fn have_own_ids(drafts: [Invoice]) -> Bool {
  every later in 0..drafts.size {
    every earlier in 0..later { drafts[earlier].id != drafts[later].id }
  }
}

// Her prices stay, and an example's only gives way to one of its name. Any others are the backup's.
spec fn are_restored(before: [SavedPrice], after: [SavedPrice], found: [SavedPrice]) -> Bool {
  (every own in before {
    after.has(own) or any price in found { gives_way(own, price) }
  }) and (every price in after { before.has(price) or found.has(price) })
}

// A price of hers in the backup is only left out for another of hers by that name.
spec fn has_arrived(price: SavedPrice, after: [SavedPrice]) -> Bool {
  example.saved_prices.has(price) or any own in after {
    (own == price or own.is_named(price.name)) and not example.saved_prices.has(own)
  }
}

spec fn gives_way(own: SavedPrice, found: SavedPrice) -> Bool {
  example.saved_prices.has(own) and own.is_named(found.name)
}

spec fn Backup.marks_paid(self, id: Str, issued: [Issued]) -> Bool {
  any own in issued { own.id() == id and @has_paid(own) }
}

// The backup's mark only counts for its own note, and not for another that has that number.
spec fn Backup.marks_refunded(self, number: Str, notes: [CreditNote]) -> Bool {
  @desk.refunded.has(number)
    and any own in notes { own.number == number and @ledger.credit_notes.has(own) }
}

// The backup may have this invoice under another id, or another invoice under this id.
fn Backup.has_paid(self, own: Issued) -> Bool {
  @ledger.issued.any(entry => entry.is_same(own) and @desk.paid.has(entry.id()))
}

fn has_id(drafts: [Invoice], id: Str) -> Bool { drafts.any(draft => draft.id == id) }

pub fn has_words(drafts: [Invoice], wanted: Invoice) -> Bool {
  // allow(repeated-copy): only a restore asks this, once for each draft.
  drafts.any(draft => draft == Invoice { ..wanted, id: draft.id })
}

// An issued invoice's early draft mustn't come back to be billed again. But two browsers can each
// give the example's id, or a kept one, to different work. So such a draft is known by its words.
fn Backup.is_done_with(self, draft: Invoice, merged: Ledger) -> Bool {
  if draft == example.draft or @ledger.has_invoice(draft.id) { return true }
  kept_as = versions.id_from_words(draft)
  (versions.is_random(draft.id) and merged.has_invoice(draft.id))
    or is_billed(draft, @ledger, merged)
    or merged.issued.any(
      entry => versions.is_made_from(entry.id(), kept_as) and not @ledger.has_same(entry)
    )
}

// Whether a version of this draft has been issued just as it stands. `known` is the ledger that the
// draft was saved beside. She kept it in spite of what's there, so that doesn't count.
fn is_billed(draft: Invoice, known: Ledger, merged: Ledger) -> Bool {
  billed = merged.issued.filter(
    entry => versions.are_of_one_draft(entry.id(), draft.id) and not known.has_same(entry)
  )
  has_words(billed.map(entry => entry.document.invoice), draft.without_blank_lines())
}

// A draft that was issued elsewhere but changed here lives on as another draft.
fn Backup.make_way(self, edit drafts: List<Invoice>, books: Ledger, merged: Ledger) {
  claim drafts.size == old drafts.size
  claim every i in 0..drafts.size {
    draft = (old drafts)[i]
    books.has_invoice(draft.id) or is_kept_as(draft, drafts[i], merged)
  }

  claim if have_own_ids(old drafts) { have_own_ids(drafts) }

  for at in 0..drafts.size {
    invariant every i in at..drafts.size { drafts[i] == (old drafts)[i] }
    invariant every i in 0..at {
      draft = (old drafts)[i]
      books.has_invoice(draft.id) or is_kept_as(draft, drafts[i], merged)
    }

    id = drafts[at].id
    if books.has_invoice(id) or not merged.has_invoice(id) { continue }
    drafts[at].id = @unused_id(id, drafts, merged)
  }
}

fn Backup.unused_id(self, wanted: Str, drafts: [Invoice], merged: Ledger) -> Text {
  claim not (has_id(drafts, result) or has_id(@desk.drafts, result) or merged.has_invoice(result))

  versions.free_id(
    wanted,
    id => has_id(drafts, id) or has_id(@desk.drafts, id) or merged.has_invoice(id),
  )
}

fn Backup.add_drafts(self, edit drafts: List<Invoice>, merged: Ledger) {
  claim (old drafts).is_prefix_of(drafts)
  claim if have_own_ids(old drafts) { have_own_ids(drafts) }
  claim every draft in @desk.drafts { @is_done_with(draft, merged) or has_words(drafts, draft) }
  claim every i in (old drafts).size..drafts.size { not merged.has_invoice(drafts[i].id) }

  for draft in @desk.drafts {
    if @is_done_with(draft, merged) or has_words(drafts, draft) { continue }
    is_taken = has_id(drafts, draft.id) or merged.has_invoice(draft.id)
    id = if is_taken { @unused_id(versions.id_from_words(draft), drafts, merged) } else { draft.id }
    drafts.push(Invoice { ..draft, id })
  }
}

fn add_prices(edit saved: List<SavedPrice>, found: [SavedPrice]) {
  claim are_restored(old saved, saved, found)
  claim every price in found { has_arrived(price, saved) }

  for price in found {
    invariant are_restored(old saved, saved, found)

    saved.retain(own => not (own.is_named(price.name) and example.saved_prices.has(own)))
    if not saved.any(own => own.is_named(price.name)) { saved.push(price) }
  }
}

fn Backup.add_paid(self, edit paid: List<Text>, issued: [Issued]) {
  claim every id: Text {
    paid.has(id) == ((old paid).has(id) or @marks_paid(id, issued))
  }

  for own in issued {
    if @has_paid(own) and not paid.has(own.id()) { paid.push(own.id()) }
  }
}

fn Backup.add_refunded(self, edit refunded: List<Text>, notes: [CreditNote]) {
  claim every number: Text {
    refunded.has(number) == ((old refunded).has(number) or @marks_refunded(number, notes))
  }

  for own in notes {
    is_marked = @desk.refunded.has(own.number) and @ledger.credit_notes.has(own)
    if is_marked and not refunded.has(own.number) { refunded.push(own.number) }
  }
}
