// What this browser keeps, and every way of changing it. The desk and the ledger are saved apart,
// so no change to a draft or a price ever writes an issued invoice.
import json
import storage
import ../rules/backup { Backup, Outcome, Restore }
import ../rules/desk { Desk }
import ../rules/edits { Edit }
import ../rules/example
import ../rules/invoice { Invoice }
import ../rules/ledger { Issued, Ledger }
import ../rules/note { CreditNote }
import ../rules/prices { SavedPrice }
import ./archive { NotSaved }

const first_desk = Desk { drafts: [example.draft], prices: example.saved_prices }

// The area :unsent is the one that outlasts a crash of the browser.
live desk_slot = storage.slot("desk", first_desk, area: :unsent)
live desk_text = storage.slot("desk", Text(""), from_text: archive.read_as_is, area: :unsent)

// One damaged item makes the whole slot unreadable, and mustn't take the others with it.
live work: Desk = @desk_slot.found else desk.salvage(@desk_text.value) else first_desk

pub live books: Ledger = archive.books
pub live drafts = @work.drafts.filter(draft => not @books.has_invoice(draft.id))
pub live price_list = @work.prices
pub live paid = @work.paid
pub live refunded = @work.refunded
pub live is_damaged = @desk_slot.is_unreadable or archive.is_damaged

// The issued ones come first, and then the drafts, each from oldest to newest.
pub live invoices: List<Invoice> = @books.issued.map(entry => entry.document.invoice) + @drafts

fn change_desk<R: Owned>(make_change: pure fn(edit Desk) -> R) -> R {
  salvaged: Desk? = if @desk_slot.is_unreadable { copy @work } else { none }
  @desk_slot.change(it => {
    // A slot that can't be read starts from its default.
    if salvaged is some(sound) and it == first_desk { it = copy sound }
    make_change(edit it)
  })
}

pub fn add_draft(draft: Invoice) { change_desk(desk => desk.add_draft(draft)) }

pub fn remove_draft(id: Str) { change_desk(desk => desk.remove_draft(id)) }

pub fn change_draft(id: Str, change: Edit) { change_desk(desk => desk.change_draft(id, change)) }

pub fn set_paid(id: Str, is_paid: Bool) { change_desk(desk => desk.set_paid(id, is_paid)) }

pub fn set_refunded(number: Str, is_refunded: Bool) {
  change_desk(desk => desk.set_refunded(number, is_refunded))
}

// Returns how many lines in drafts followed the change.
pub fn save_price(name: Str, price: SavedPrice) -> Int {
  change_desk(desk => desk.save_price(name, price))
}

pub fn remove_price(name: Str) { change_desk(desk => desk.remove_price(name)) }

// The draft only goes once the issued invoice is safe.
pub fn issue(entry: Issued) {
  if not has_room_for(json.encode(entry)) { fail NotSaved {} }
  archive.change(it => it.issue_invoice(entry))
  remove_draft(entry.id())
}

pub fn issue_note(given: CreditNote) {
  if not has_room_for(json.encode(given)) { fail NotSaved {} }
  archive.change(it => it.issue_note(given))

  // A damaged note may have had this number, and left its mark.
  if @refunded.has(given.number) { set_refunded(given.number, false) }
}

pub fn everything() -> Backup { Backup { desk: @work, ledger: @books } }

pub fn restore(found: Backup) -> Outcome {
  missing = found.ledger.issued.filter(entry => not @books.is_number_taken(entry.number))
  notes = found.ledger.credit_notes.filter(given => not @books.is_number_taken(given.number))
  if not has_room_for(json.encode(missing) + json.encode(notes) + json.encode(found.desk)) {
    fail NotSaved {}
  }

  ledger_before = copy @books
  archive.change(it => it.restore(found.ledger))
  ledger_after = copy @books
  change_desk(desk => Restore { backup: found, ledger_before, ledger_after }.add_to(edit desk))
}

// The room is tried first, since a slot whose save has failed stops following the other tabs, and
// since a restore has two slots to save.
fn has_room_for(text: Str) -> Bool {
  claim before Storage.set(area, _, _) { area == :local }

  fits = Storage.set(:local, "trying for room in the ledger", text)
  _ = Storage.set(:local, "trying for room in the ledger", none)
  fits
}
