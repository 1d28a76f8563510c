// Adds to the ledger what a backup's has and it lacks.
part of ledger

// Its three steps have claims. That it takes them, and which numbers it marks, is only tested.
pub fn Ledger.restore(edit self, other: Ledger) {
  (invoice_count, note_count) = (@issued.size, @credit_notes.size)
  had_own_invoices = @issued.any(entry => not example.is_example(entry.document.invoice))
  had_own_notes = @credit_notes.any(given => not given.document.is_example())
  @merge_invoices(other)
  @merge_notes(other)
  @bring_back()

  // A series that she hadn't begun here goes on just as it did in the other ledger, so it takes
  // that one's marks.
  @restored += @issued[invoice_count..]
    .map(entry => entry.number)
    .filter(number => had_own_invoices or other.restored.has(number))
  @restored += @credit_notes[note_count..]
    .map(given => given.number)
    .filter(number => had_own_notes or other.restored.has(number))
}

// Adds each of the other ledger's invoices whose number is free. One whose id is taken gets
// another.
fn Ledger.merge_invoices(edit self, other: Ledger) {
  claim every entry in other.issued { (old self).is_number_taken(entry.number) or @has_same(entry) }
  claim every entry in @issued { (old @issued).has(entry) or other.has_same(entry) }
  claim every entry in @issued[(old @issued).size..] {
    every held in old @set_aside { held.number != entry.number }
  }

  claim @credit_notes == old @credit_notes

  for entry in other.issued {
    if @is_number_taken(entry.number) { continue }
    @issued.push(entry.with_id(@free_id(entry.id(), other)))
  }
}

// Adds each of the other ledger's notes whose number is free, if this one has its very invoice and
// just the notes that came before it.
fn Ledger.merge_notes(edit self, other: Ledger) {
  claim @issued == old @issued
  claim every at in (old @credit_notes).size..@credit_notes.size {
    any from in 0..other.credit_notes.size {
      @credit_notes[at] == other.credit_notes[from]
        and has_same_history(@issued, @credit_notes[..at], other, from)
    }
  }

  for from, given in other.credit_notes {
    number = given.invoice_number()
    if other.numbered(number) is some(original)
        and @has_same(original)
        and @notes_on(number)
          == other.credit_notes[..from].filter(it => it.invoice_number() == number) {
      @admit_note(given) catch _ { continue }
    }
  }
}

// The other ledger's note at `from` has its very invoice in `issued`, and the notes on that invoice
// are those that preceded it.
spec fn has_same_history(issued: [Issued], notes: [CreditNote], other: Ledger, from: Size) -> Bool {
  number = other.credit_notes[from].invoice_number()
  (any original in other.issued {
    original.number == number and any own in issued { own.is_same(original) }
  })
    and notes.filter(it => it.invoice_number() == number)
      == other.credit_notes[..from].filter(it => it.invoice_number() == number)
}

// Takes back each note that was set aside, if what it follows is here again.
fn Ledger.bring_back(edit self) {
  claim @issued == old @issued
  claim every given in @credit_notes {
    (old @credit_notes).has(given) or (old @set_aside).has(given)
  }

  for given in copy @set_aside {
    @admit_note(given) catch _ { continue }
  }
}

fn Ledger.free_id(self, wanted: Str, other: Ledger) -> Text {
  claim not @has_invoice(result)

  versions.free_id(wanted, id => @has_invoice(id) or (id != wanted and other.has_invoice(id)))
}
