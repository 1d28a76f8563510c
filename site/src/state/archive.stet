// Where this browser keeps the ledger. The claims in app.stet let nothing else write there.
import storage
import ../rules/ledger { Ledger, keeps }

// The area :unsent is the one that outlasts a crash of the browser.
live slot = storage.slot("ledger", Ledger(), area: :unsent)

pub live books: Ledger = @slot.value
pub live is_damaged = @slot.is_unreadable
pub live has_failed = @slot.has_failed

// Every change has to be proved to keep the invoices that are there.
pub fn change<E>(make_change: pure fn(edit Ledger) fails E) fails E {
  @slot.change(it => extend(edit it, make_change))
}

fn extend<E>(edit newest: Ledger, make_change: pure fn(edit Ledger) fails E) fails E {
  claim keeps(old newest, newest)

  make_change(edit newest)
}
