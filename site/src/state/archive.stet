// Where this browser keeps the ledger. A claim in app.stet lets nothing else write there.
import storage
import ../rules/ledger { Ledger, keeps }

// The area :unsent is the one that outlasts a crash of the browser.
live slot = storage.slot("ledger", Ledger(), area: :unsent)

live stored_text = storage.slot("ledger", Text(""), from_text: read_as_is, area: :unsent)

// One damaged invoice makes the whole slot unreadable, and mustn't take the others with it.
pub live books: Ledger = @slot.found else ledger.salvage(@stored_text.value)
pub live is_damaged = @slot.is_unreadable
pub live has_failed = @slot.has_failed

fn read_as_is(text: Str) -> Text? { text }

// Each caller's change has to be proved to keep the invoices that are there.
pub fn change<E>(make_change: pure fn(edit Ledger) fails E) fails E {
  shown = copy @books
  @slot.change(it => extend(edit it, shown, make_change))
}

fn extend<E>(edit newest: Ledger, shown: Ledger, make_change: pure fn(edit Ledger) fails E)
    fails E {
  claim keeps(old newest, newest)
  claim if (old newest).issued.is_empty() { keeps(shown, newest) }

  // A slot that can't be read starts from an empty ledger.
  if newest.issued.is_empty() { newest = shown }
  make_change(edit newest)
}
