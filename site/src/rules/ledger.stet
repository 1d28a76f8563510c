// The invoices and credit notes that have been issued. It can only be added to. Its parts restore
// another ledger into it, and salvage one from damaged text.
import json { Json }
import ./credit { Credit }
import ./document { Document }
import ./example
import ./note { CreditNote }
import ./numbering { is_number }
import ./problems { is_ready, problems_in }
import ./together { are_right }
import ./versions

part ledger_restoring, ledger_salvaging

// This has its own copy of every word, figure and page break, and refers to nothing outside.
pub type Issued { pub readonly number: Text, pub readonly document: Document }
  claim is_number(@number) and is_ready(@document)
  claim every line in @document.invoice.lines { not line.is_blank() }

pub Issued is Json

pub fn Issued.new(number: Str, take document: Document) -> Issued {
  require is_number(number) and problems_in(document).is_empty()
  require document.invoice.lines.all(line => not line.is_blank())
  claim result.number == number and result.document == document

  // This isn't a claim of the type, since earlier invoices have other years and have to be read.
  claim 2000 <= result.document.date.year <= 2099

  Issued { number, document }
}

pub fn Issued.id(self) -> Str { @document.invoice.id }

// An id only ties an invoice to its draft and its payment in one browser, and isn't printed.
fn Issued.with_id(self, id: Str) -> Issued {
  Issued { number: @number, document: @document.with_id(id) }
}

pub fn Issued.is_same(self, other: Issued) -> Bool {
  @number == other.number and @with_id(other.id()) == other
}

pub type Ledger {
  pub readonly issued: List<Issued>,
  // The notes that are listed, and count.
  pub readonly credit_notes: List<CreditNote>,
  // Sound notes whose invoice, or an earlier note on it, was damaged. They count for nothing, but
  // keep their numbers.
  pub readonly set_aside: List<CreditNote>,
  // The numbers that a restore added to a series that had begun, which may be out of their order.
  pub readonly restored: List<Text>,
}
  // No number is given twice, and no invoice is issued twice.
  claim every later in 0..@issued.size {
    every earlier in 0..later {
      @issued[earlier].number != @issued[later].number
        and @issued[earlier].id() != @issued[later].id()
    }
  }
  claim every later in 0..@credit_notes.size {
    every earlier in 0..later { @credit_notes[earlier].number != @credit_notes[later].number }
  }
  claim every given in @credit_notes {
    every entry in @issued { entry.number != given.number }
  }
  // Every note has its invoice.
  claim every given in @credit_notes {
    any entry in @issued { entry.number == given.invoice_number() }
  }
  // An invoice's notes come to the right figures together, so they never credit more than it
  // charged. overcrediting.stet proves that from this.
  claim every entry in @issued {
    are_right(entry.document, credits_in(@credit_notes, entry.number))
  }
  // Nothing changes or removes an invoice or a note that has been issued.
  claim every method { keeps(old self, self) }
  // Nor is a note lost while it's set aside.
  claim every method {
    every held in old @set_aside {
      @set_aside.has(held) or any listed in @credit_notes { listed.resembles(held) }
    }
  }

pub Ledger is Json

// A ledger that has no notes is written just as it was before there were any.
pub data Stored {
  issued: List<Issued>,
  credit_notes: List<CreditNote> = [],
  set_aside: List<CreditNote> = [],
  restored: List<Text> = [],
}

pub Stored is Json { omits_defaults = true }

// A ledger is read by issuing everything again, so each note is held to its invoice.
pub Ledger is StandIn {
  fn stand_in(self) -> Stored {
    Stored {
      issued: @issued,
      credit_notes: @credit_notes,
      set_aside: @set_aside,
      restored: @restored,
    }
  }

  fn from_stand_in(take stored: Stored) -> Ledger? {
    var books = Ledger { ..Ledger(), restored: stored.restored }
    for entry in stored.issued {
      books.issue_invoice(entry) catch _ { return none }
    }

    for given in stored.credit_notes {
      books.admit_note(given) catch _ { return none }
    }

    // These come last, since an earlier release let their numbers be given again.
    books.set_aside = stored.set_aside
    books
  }
}

pub spec fn credits_in(notes: [CreditNote], number: Str) -> [Credit] {
  notes.filter(given => given.invoice_number() == number).map(given => given.document.credit)
}

pub spec fn keeps(before: Ledger, after: Ledger) -> Bool {
  before.issued.size <= after.issued.size
    and (every i in 0..before.issued.size { after.issued[i] == before.issued[i] })
    and before.credit_notes.is_prefix_of(after.credit_notes)
}

pub type Refusal = already_issued | number_taken

// A note is out of step if its invoice, or that invoice's notes, aren't those it was written for.
pub type NoteRefusal = number_taken | out_of_step | held_up_by(Text)

pub fn Ledger.new() -> Ledger {
  Ledger { issued: [], credit_notes: [], set_aside: [], restored: [] }
}

pub fn Ledger.has_invoice(self, id: Str) -> Bool { @issued.any(entry => entry.id() == id) }

pub fn Ledger.has_listed_note(self, number: Str) -> Bool {
  @credit_notes.any(given => given.number == number)
}

// Whether an invoice or a note that counts has this number.
fn Ledger.is_number_listed(self, number: Str) -> Bool {
  @issued.any(entry => entry.number == number) or @has_listed_note(number)
}

pub fn Ledger.has_set_aside_note(self, number: Str) -> Bool {
  @set_aside.any(held => held.number == number)
}

// Nothing new may get a number that's taken.
pub fn Ledger.is_number_taken(self, number: Str) -> Bool {
  @is_number_listed(number) or @has_set_aside_note(number)
}

// Returns the number of a note that's set aside, on the invoice that has this number.
pub fn Ledger.set_aside_on(self, number: Str) -> Text? {
  @set_aside.first_where(held => held.invoice_number() == number)?.number
}

pub fn Ledger.numbered(self, number: Str) -> read Issued? {
  @issued.first_where(entry => entry.number == number)
}

// Returns the notes on the invoice that has this number, from oldest to newest.
pub fn Ledger.notes_on(self, number: Str) -> List<CreditNote> {
  @credit_notes.filter(given => given.invoice_number() == number)
}

pub fn Ledger.credits_on(self, number: Str) -> List<Credit> {
  @notes_on(number).map(given => given.document.credit)
}

pub fn Ledger.has_same(self, wanted: Issued) -> Bool { @issued.any(entry => entry.is_same(wanted)) }

pub fn Ledger.issue_invoice(edit self, entry: Issued) {
  claim fails
    == ((any other in old @issued { other.number == entry.number or other.id() == entry.id() })
      or (any other in old @credit_notes { other.number == entry.number })
      or any other in old @set_aside { other.number == entry.number })
  claim @credit_notes == old @credit_notes
  claim if fails { identical(self, old self) } else { @issued == old @issued + [entry] }

  if @has_invoice(entry.id()) { fail Refusal.already_issued }
  if @is_number_taken(entry.number) { fail Refusal.number_taken }
  @issued.push(entry)
}

// Lists a note, whether it's new, stored or restored. So unlike `issue_note`, this takes one that
// was set aside, or one that a note which is set aside rests on.
pub fn Ledger.admit_note(edit self, given: CreditNote) {
  claim if (old self).is_number_listed(given.number) { fails }
  claim @issued == old @issued
  claim if fails { identical(self, old self) } else { @credit_notes == old @credit_notes + [given] }

  if @is_number_listed(given.number) or @is_number_held_for_another(given) {
    fail NoteRefusal.number_taken
  }

  if not @is_next(given) { fail NoteRefusal.out_of_step }
  @credit_notes.push(given)
  @set_aside.retain(held => not given.resembles(held))
}

// Whether this was written for an invoice that's here, when it had just the notes that it has now.
fn Ledger.is_next(self, given: CreditNote) -> Bool {
  original = @numbered(given.invoice_number()) else return false
  given.document.follows(original, @credits_on(original.number))
}

// A note that's set aside only gives up its number to a copy of itself, and only if it's unsound.
fn Ledger.is_number_held_for_another(self, given: CreditNote) -> Bool {
  not @set_aside.has(given)
    and @set_aside.any(
      held => held.number == given.number and (not given.resembles(held) or @is_next(held))
    )
}

// Nobody can tell what's left of an invoice that has a note set aside.
pub fn Ledger.issue_note(edit self, given: CreditNote) {
  claim if succeeds {
    @credit_notes == old @credit_notes + [given] and every held in old @set_aside {
      held.number != given.number and held.invoice_number() != given.invoice_number()
    }
  }

  if @set_aside_on(given.invoice_number()) is some(held) { fail NoteRefusal.held_up_by(held) }
  if @is_number_taken(given.number) { fail NoteRefusal.number_taken }
  @admit_note(given)
}
