// Everything that a browser keeps, as one file.
import json { Json }
import ./desk { Desk }
import ./example
import ./invoice { Invoice }
import ./ledger { Ledger }
import ./prices { SavedPrice }

pub data Backup { desk: Desk, ledger: Ledger }

pub Backup is Json { is_saved = true }

// Adds what the desk lacks. Where the two have different versions of a draft, nothing shows which
// is newer, so both are kept. Where both have a price, the desk's own stays, unless it's only the
// example's. `books` is this browser's ledger before the restore.
pub fn Backup.add_to(self, edit here: Desk, books: Ledger) {
  claim every draft in old here.drafts { @spares(draft, here.drafts, books) }
  claim if have_own_ids(old here.drafts) { have_own_ids(here.drafts) }
  claim every draft in @desk.drafts { @is_done_with(draft, books) or has_words(here.drafts, draft) }
  claim every draft in here.drafts { not @is_issued(draft.id, books) }
  claim are_restored(old here.prices, here.prices, @desk.prices)
  claim every id: Text {
    here.paid.has(id) == ((old here.paid).has(id) or @desk.paid.has(id))
  }

  here.drafts.retain(draft => draft != example.draft)
  @make_way(edit here.drafts, books)
  here.drafts.retain(draft => not @is_issued(draft.id, books))
  @add_drafts(edit here.drafts, books)
  add_prices(edit here.prices, @desk.prices)
  add_paid(edit here.paid, @desk.paid)
}

// A draft that she could see is still there, word for word, under an id that no issued invoice
// hides. The exceptions are the untouched example, and a draft that was issued just as it stands.
spec fn Backup.spares(self, draft: Invoice, after: [Invoice], books: Ledger) -> Bool {
  books.has_invoice(draft.id)
    or draft == example.draft
    or has_as_it_stands(@ledger, draft)
    or any kept in after { @is_kept_as(draft, kept, books) }
}

spec fn Backup.is_kept_as(self, draft: Invoice, kept: Invoice, books: Ledger) -> Bool {
  kept == Invoice { ..draft, id: kept.id }
    and not books.has_invoice(kept.id)
    and not @ledger.has_invoice(kept.id)
    and (kept.id == draft.id or @ledger.has_invoice(draft.id))
}

spec fn have_own_ids(drafts: [Invoice]) -> Bool {
  every later in 0..drafts.size {
    every earlier in 0..later { drafts[earlier].id != drafts[later].id }
  }
}

// Her prices stay, and an example's only gives way to one of its name. Any others are the backup's.
spec fn are_restored(before: [SavedPrice], after: [SavedPrice], found: [SavedPrice]) -> Bool {
  (every own in before {
    after.has(own) or any price in found { gives_way(own, price) }
  }) and (every price in after { before.has(price) or found.has(price) })
}

spec fn gives_way(own: SavedPrice, found: SavedPrice) -> Bool {
  example.saved_prices.has(own) and own.is_named(found.name)
}

fn has_id(drafts: [Invoice], id: Str) -> Bool { drafts.any(draft => draft.id == id) }

fn has_words(drafts: [Invoice], wanted: Invoice) -> Bool {
  // allow(repeated-copy): a desk has few drafts.
  drafts.any(draft => draft == Invoice { ..wanted, id: draft.id })
}

// An issued invoice's early draft mustn't come back to be billed again. But the example has the
// same id in every browser, so that id doesn't show that a draft is an early one.
fn Backup.is_done_with(self, draft: Invoice, books: Ledger) -> Bool {
  if draft.id != example.draft.id { return @is_issued(draft.id, books) }
  draft == example.draft or @ledger.has_invoice(draft.id) or has_as_it_stands(books, draft)
}

fn Backup.is_issued(self, id: Str, books: Ledger) -> Bool {
  books.has_invoice(id) or @ledger.has_invoice(id)
}

fn has_as_it_stands(books: Ledger, draft: Invoice) -> Bool {
  finished = draft.without_blank_lines()
  books.issued.any(entry => entry.document.invoice == finished)
}

// A draft that was issued elsewhere but changed here lives on as another draft.
fn Backup.make_way(self, edit drafts: List<Invoice>, books: Ledger) {
  claim drafts.size == old drafts.size
  claim every i in 0..drafts.size {
    draft = (old drafts)[i]
    books.has_invoice(draft.id)
      or has_as_it_stands(@ledger, draft)
      or @is_kept_as(draft, drafts[i], books)
  }

  claim if have_own_ids(old drafts) { have_own_ids(drafts) }

  for at in 0..drafts.size {
    invariant every i in at..drafts.size { drafts[i] == (old drafts)[i] }
    invariant every i in 0..at {
      draft = (old drafts)[i]
      books.has_invoice(draft.id)
        or has_as_it_stands(@ledger, draft)
        or @is_kept_as(draft, drafts[i], books)
    }

    id = drafts[at].id
    if books.has_invoice(id)
        or not @ledger.has_invoice(id)
        or has_as_it_stands(@ledger, drafts[at]) {
      continue
    }

    drafts[at].id = @unused_id(id, drafts, books)
  }
}

fn Backup.unused_id(self, taken: Str, drafts: [Invoice], books: Ledger) -> Text {
  claim not (has_id(drafts, result) or books.has_invoice(result))
  claim not (has_id(@desk.drafts, result) or @ledger.has_invoice(result))

  var id = Text(taken)
  while has_id(drafts, id)
      or books.has_invoice(id)
      or has_id(@desk.drafts, id)
      or @ledger.has_invoice(id) {
    id += "-kept"
  }

  id
}

fn Backup.add_drafts(self, edit drafts: List<Invoice>, books: Ledger) {
  claim (old drafts).is_prefix_of(drafts)
  claim if have_own_ids(old drafts) { have_own_ids(drafts) }
  claim every draft in @desk.drafts { @is_done_with(draft, books) or has_words(drafts, draft) }
  claim every i in (old drafts).size..drafts.size { not @is_issued(drafts[i].id, books) }

  for draft in @desk.drafts {
    if @is_done_with(draft, books) or has_words(drafts, draft) { continue }
    is_taken = has_id(drafts, draft.id) or books.has_invoice(draft.id)
    id = if is_taken { @unused_id(draft.id, drafts, books) } else { draft.id }
    drafts.push(Invoice { ..draft, id })
  }
}

fn add_prices(edit saved: List<SavedPrice>, found: [SavedPrice]) {
  claim are_restored(old saved, saved, found)

  for price in found {
    invariant are_restored(old saved, saved, found)

    saved.retain(own => not (own.is_named(price.name) and example.saved_prices.has(own)))
    if not saved.any(own => own.is_named(price.name)) { saved.push(price) }
  }
}

fn add_paid(edit paid: List<Text>, found: [Text]) {
  claim every id: Text { paid.has(id) == ((old paid).has(id) or found.has(id)) }

  for id in found {
    if not paid.has(id) { paid.push(id) }
  }
}
