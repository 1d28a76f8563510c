// Everything that a browser keeps, as one file, and what restoring that does to the desk.
import json { Json }
import ./desk { Desk }
import ./example
import ./invoice { Invoice }
import ./ledger { Issued, Ledger }
import ./note { CreditNote }
import ./prices { SavedPrice }
import ./versions

pub data Backup { desk: Desk, ledger: Ledger }

pub Backup is Json { is_saved = true }

data Unread is Json { desk: json.RawJson, ledger: json.RawJson }

// Returns the sound parts of a backup that can't be read as a whole.
pub fn salvage(text: Str) -> Backup? {
  unread = try json.try_decode<Unread>(text)
  Backup {
    desk: desk.salvage(unread.desk.text()) else Desk {},
    ledger: ledger.salvage(unread.ledger.text()),
  }
}

// The ledger is restored first, since what happens to a draft depends on what has been issued. So
// this has the browser's ledger both without the backup's invoices and notes, and with them.
pub data Restore { backup: read Backup, ledger_before: read Ledger, ledger_after: read Ledger }

// What a restore has to tell her. It goes by what's here at the end, and not by what was added, so
// a file that's restored twice gets the same report both times. The lists have numbers.
pub data Outcome { invoices_left_out: List<Text>, notes_left_out: List<Text>, has_kept_both: Bool }

// Adds what the desk lacks. Where the two have different versions of a draft, nothing shows which
// is newer, so both are kept. Where both have a price, the desk's own stays, unless it's only the
// example's.
pub fn Restore.add_to(self, edit here: Desk) -> Outcome {
  claim every draft in old here.drafts { @is_spared(draft, here.drafts) }
  claim if have_own_ids(old here.drafts) { have_own_ids(here.drafts) }
  claim every draft in @backup.desk.drafts { @is_done_with(draft) or has_words(here.drafts, draft) }

  claim every draft in here.drafts { not @ledger_after.has_invoice(draft.id) }
  claim are_restored(old here.prices, here.prices, @backup.desk.prices)
  claim every price in @backup.desk.prices { has_arrived(price, here.prices) }
  claim every id: Text {
    here.paid.has(id) == ((old here.paid).has(id) or @backup.marks_paid(id, @ledger_after.issued))
  }

  claim every number: Text {
    here.refunded.has(number)
      == ((old here.refunded).has(number)
        or @backup.marks_refunded(number, @ledger_after.credit_notes))
  }

  here.drafts.retain(draft => not example.is_untouched(draft) and not @is_billed_in_backup(draft))
  @make_way(edit here.drafts)
  here.drafts.retain(draft => not @ledger_after.has_invoice(draft.id))
  @add_drafts(edit here.drafts)
  add_prices(edit here.prices, @backup.desk.prices)
  @backup.add_paid(edit here.paid, @ledger_after.issued)
  @backup.add_refunded(edit here.refunded, @ledger_after.credit_notes)
  @outcome(here.drafts)
}

fn Restore.outcome(self, drafts: [Invoice]) -> Outcome {
  found = @backup.ledger
  Outcome {
    invoices_left_out: found.issued
      .filter(entry => not @ledger_after.has_same(entry))
      .map(entry => entry.number),
    notes_left_out: (found.credit_notes + found.set_aside)
      .filter(given => not @ledger_after.credit_notes.has(given))
      .map(given => given.number),
    has_kept_both: @backup.desk.drafts.any(draft => is_beside_her_own(draft, drafts)),
  }
}

// Whether this draft of the backup's is on the desk, while a different version has its id.
fn is_beside_her_own(draft: Invoice, drafts: [Invoice]) -> Bool {
  not example.is_untouched(draft)
    and drafts.any(own => own.id == draft.id and own != draft)
    and has_words(drafts, draft)
}

// A draft that she could see is still there, word for word, under an id that no issued invoice
// hides. The exceptions are the untouched example, and a draft that was issued just as it stands.
spec fn Restore.is_spared(self, draft: Invoice, after: [Invoice]) -> Bool {
  @ledger_before.has_invoice(draft.id)
    or draft == example.draft
    or @is_billed_in_backup(draft)
    or any kept in after { @is_kept_as(draft, kept) }
}

spec fn Restore.is_kept_as(self, draft: Invoice, kept: Invoice) -> Bool {
  kept == Invoice { ..draft, id: kept.id }
    and not @ledger_after.has_invoice(kept.id)
    and (kept.id == draft.id or @ledger_after.has_invoice(draft.id))
}

spec fn have_own_ids(drafts: [Invoice]) -> Bool {
  every later in 0..drafts.size {
    every earlier in 0..later { drafts[earlier].id != drafts[later].id }
  }
}

// Her prices stay, and an example's only gives way to one of its name. Any others are the backup's.
spec fn are_restored(before: [SavedPrice], after: [SavedPrice], found: [SavedPrice]) -> Bool {
  (every own in before {
    after.has(own) or any price in found { gives_way(own, price) }
  }) and (every price in after { before.has(price) or found.has(price) })
}

// A price of hers in the backup is only left out for another of hers by that name.
spec fn has_arrived(price: SavedPrice, after: [SavedPrice]) -> Bool {
  is_as_supplied(price) or any own in after {
    (own == price or own.is_named(price.name)) and not is_as_supplied(own)
  }
}

spec fn gives_way(own: SavedPrice, found: SavedPrice) -> Bool {
  is_as_supplied(own) and own.is_named(found.name)
}

// This is the claims' own word for an untouched price, so that they check the code's.
spec fn is_as_supplied(price: SavedPrice) -> Bool { example.saved_prices.has(price) }

spec fn Backup.marks_paid(self, id: Str, issued: [Issued]) -> Bool {
  any own in issued { own.id() == id and @has_paid(own) }
}

// The backup's mark only counts for its own note, and not for another that has that number.
spec fn Backup.marks_refunded(self, number: Str, notes: [CreditNote]) -> Bool {
  @desk.refunded.has(number)
    and any own in notes { own.number == number and @ledger.credit_notes.has(own) }
}

// The backup may have this invoice under another id, or another invoice under this id.
fn Backup.has_paid(self, own: Issued) -> Bool {
  @ledger.issued.any(entry => entry.is_same(own) and @desk.paid.has(entry.id()))
}

fn has_id(drafts: [Invoice], id: Str) -> Bool { drafts.any(draft => draft.id == id) }

fn has_words(drafts: [Invoice], wanted: Invoice) -> Bool {
  // allow(repeated-copy): only a restore asks this, once for each draft.
  drafts.any(draft => draft == Invoice { ..wanted, id: draft.id })
}

// Whether one of the backup's drafts stays out. The example isn't her work, and any of the others
// could be billed a second time.
fn Restore.is_done_with(self, draft: Invoice) -> Bool {
  example.is_untouched(draft)
    or @is_left_over(draft)
    or @is_early_draft(draft)
    or @is_billed_here(draft)
    or @was_kept_and_issued(draft)
}

// The backup's own browser had issued it, and had yet to take it off the desk.
fn Restore.is_left_over(self, draft: Invoice) -> Bool { @backup.ledger.has_invoice(draft.id) }

// It has been issued here, whatever she changed first. Only a random id can show that.
fn Restore.is_early_draft(self, draft: Invoice) -> Bool {
  versions.is_random(draft.id) and @ledger_after.has_invoice(draft.id)
}

// An earlier restore kept this version, and she has issued it since, whatever she changed first.
fn Restore.was_kept_and_issued(self, draft: Invoice) -> Bool {
  kept_as = versions.id_from_words(draft)
  @ledger_after.issued.any(
    entry => versions.is_made_from(entry.id(), kept_as) and not @backup.ledger.has_same(entry)
  )
}

fn Restore.is_billed_here(self, draft: Invoice) -> Bool { @is_billed(draft, @backup.ledger) }

fn Restore.is_billed_in_backup(self, own: Invoice) -> Bool { @is_billed(own, @ledger_before) }

// Whether a version of this draft has been issued just as it stands. An invoice in the ledger that
// the draft was saved beside doesn't count, since she kept the draft in spite of it.
fn Restore.is_billed(self, draft: Invoice, saved_beside: Ledger) -> Bool {
  billed = @ledger_after.issued.filter(
    entry => versions.are_of_one_draft(entry.id(), draft.id) and not saved_beside.has_same(entry)
  )
  has_words(billed.map(entry => entry.document.invoice), draft.without_blank_lines())
}

// A draft that was issued elsewhere but changed here lives on as another draft.
fn Restore.make_way(self, edit drafts: List<Invoice>) {
  claim drafts.size == old drafts.size
  claim every i in 0..drafts.size {
    draft = (old drafts)[i]
    @ledger_before.has_invoice(draft.id) or @is_kept_as(draft, drafts[i])
  }

  claim if have_own_ids(old drafts) { have_own_ids(drafts) }

  for at in 0..drafts.size {
    invariant every i in at..drafts.size { drafts[i] == (old drafts)[i] }
    invariant every i in 0..at {
      draft = (old drafts)[i]
      @ledger_before.has_invoice(draft.id) or @is_kept_as(draft, drafts[i])
    }

    id = drafts[at].id
    if @ledger_before.has_invoice(id) or not @ledger_after.has_invoice(id) { continue }
    drafts[at].id = @unused_id(id, drafts)
  }
}

fn Restore.unused_id(self, wanted: Str, drafts: [Invoice]) -> Text {
  claim not (has_id(drafts, result)
    or has_id(@backup.desk.drafts, result)
    or @ledger_after.has_invoice(result))

  versions.free_id(
    wanted,
    id => has_id(drafts, id) or has_id(@backup.desk.drafts, id) or @ledger_after.has_invoice(id),
  )
}

fn Restore.add_drafts(self, edit drafts: List<Invoice>) {
  claim (old drafts).is_prefix_of(drafts)
  claim if have_own_ids(old drafts) { have_own_ids(drafts) }
  claim every draft in @backup.desk.drafts { @is_done_with(draft) or has_words(drafts, draft) }
  claim every i in (old drafts).size..drafts.size { not @ledger_after.has_invoice(drafts[i].id) }

  for draft in @backup.desk.drafts {
    if @is_done_with(draft) or has_words(drafts, draft) { continue }
    is_taken = has_id(drafts, draft.id) or @ledger_after.has_invoice(draft.id)
    id = if is_taken { @unused_id(versions.id_from_words(draft), drafts) } else { draft.id }
    drafts.push(Invoice { ..draft, id })
  }
}

fn add_prices(edit saved: List<SavedPrice>, found: [SavedPrice]) {
  claim are_restored(old saved, saved, found)
  claim every price in found { has_arrived(price, saved) }

  for price in found {
    invariant are_restored(old saved, saved, found)

    saved.retain(own => not (own.is_named(price.name) and example.is_untouched_price(own)))
    if not saved.any(own => own.is_named(price.name)) { saved.push(price) }
  }
}

fn Backup.add_paid(self, edit paid: List<Text>, issued: [Issued]) {
  claim every id: Text {
    paid.has(id) == ((old paid).has(id) or @marks_paid(id, issued))
  }

  for own in issued {
    if @has_paid(own) and not paid.has(own.id()) { paid.push(own.id()) }
  }
}

fn Backup.add_refunded(self, edit refunded: List<Text>, notes: [CreditNote]) {
  claim every number: Text {
    refunded.has(number) == ((old refunded).has(number) or @marks_refunded(number, notes))
  }

  for own in notes {
    is_marked = @desk.refunded.has(own.number) and @ledger.credit_notes.has(own)
    if is_marked and not refunded.has(own.number) { refunded.push(own.number) }
  }
}
