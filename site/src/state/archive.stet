// Where this browser keeps the ledger. A claim in app.stet lets nothing else write there.
import storage
import ../rules/ledger { Ledger, keeps }

// The area :unsent is the one that outlasts a crash of the browser.
live slot = storage.slot("ledger", Ledger(), area: :unsent)

live stored_text = storage.slot("ledger", Text(""), from_text: read_as_is, area: :unsent)

// One damaged invoice makes the whole slot unreadable, and mustn't take the others with it.
pub live books: Ledger = @slot.found else ledger.salvage(@stored_text.value)
pub live is_damaged = @slot.is_unreadable

pub data NotSaved {}

pub fn read_as_is(text: Str) -> Text? { text }

// A slot moves its damaged text to another key at the next save, so these are looked for in both.
pub fn lost_numbers() -> List<Text> {
  unread_text = Storage.get(:unsent, "ledger.unread") else ""
  ledger.numbers_given(@stored_text.value + unread_text)
    .filter(number => not @books.is_number_taken(number))
}

// Each caller's change has to be proved to keep the invoices that are there.
pub fn change<E>(make_change: pure fn(edit Ledger) fails E) fails E | NotSaved {
  shown = copy @books
  before = @slot.change(it => extend(edit it, shown, make_change))
  if @slot.has_failed {
    // A slot shows a change even if it couldn't save it. An invoice would then be printed with a
    // number that's given out again after a reload.
    @slot.change(it => it = copy before)
    fail NotSaved {}
  }
}

// Returns the ledger as it was before the change.
fn extend<E>(
  edit newest: Ledger,
  shown: Ledger,
  make_change: pure fn(edit Ledger) fails E,
) -> Ledger fails E {
  claim keeps(old newest, newest)
  claim if (old newest).issued.is_empty() { keeps(shown, newest) }
  claim if succeeds {
    result == if (old newest).issued.is_empty() { shown } else { old newest }
  }

  // A slot that can't be read starts from an empty ledger.
  if newest.issued.is_empty() { newest = shown }
  before = copy newest
  make_change(edit newest)
  before
}
