// Invoices that the rules' tests share.
import time { Date }
import ./columns { Columns }
import ./document { Document }
import ./invoice { Invoice, Party }
import ./ledger { Issued, Ledger }
import ./line { Line, Tax, Terms }
import ./money { Quantity }
import ./note { CreditNote, NoteDocument, NoteDraft }

// Earlier releases saved these two. Don't write them again: people have invoices like these, and if
// a change to the rules can't read them, it needs a new version of the saved type.
pub const first_ledger: Str = embed "golden/first-ledger.json"

// This is from the last release to print every column, which didn't check the year either. It has
// an invoice and a note, with no tax and no discount.
pub const untaxed_ledger: Str = embed "golden/untaxed-ledger.json"

pub const today = Date { year: 2027, month: 1, day: 8 }

pub const one_hour = Invoice {
  id: "a",
  sender: Party { name: "Ada" },
  client: Party { name: "Bo" },
  lines: [
    Line { id: 1, description: "Work", terms: Terms { price: 100.00, tax: Tax { rate: 20 } } },
  ],
}

pub const plain = Invoice {
  ..one_hour,
  lines: [Line { id: 1, description: "Work", quantity: 4, terms: Terms { price: 25.00 } }],
}

// This comes to 1,124.71.
pub const mixed = Invoice {
  ..one_hour,
  lines: [
    Line {
      id: 1,
      description: "Layout",
      quantity: 10,
      terms: Terms { price: 95.00, tax: Tax { rate: 19 } },
      discount: :percent(10),
    },
    Line {
      id: 2,
      description: "Book",
      quantity: 3,
      terms: Terms { kind: :goods, price: 32.10, tax: Tax { rate: 7, is_included: true } },
    },
    Line {
      id: 3,
      description: "Train",
      terms: Terms { kind: :expense, price: 58.40, tax: Tax { rate: 19 } },
    },
  ],
  discount: :amount(50.00),
}

// Takes away whatever would bring any other column.
pub fn kept_to(columns: Columns, take draft: Invoice) -> Invoice {
  for edit line in draft.lines {
    if not columns.has_tax { line.terms.tax.rate = 0 }
    if not columns.has_discount { (line.terms.kind, line.discount) = (:hours, :nothing) }
  }

  expect Document(draft, today).columns == columns
  draft
}

// Each is numbered by its id.
pub fn issue_all(drafts: [Invoice]) -> Ledger {
  var books = Ledger()
  for draft in drafts {
    books.issue_invoice(Issued(draft.id.upper_ascii(), Document(draft, today)))
  }

  books
}

pub fn next_note(books: Ledger, invoice: Str, quantities: [Quantity], date: Date) -> NoteDocument {
  original = books.numbered(invoice) else panic("that was issued")
  draft = NoteDraft { quantities, reason: "Why" }
  note.lay_out(draft, original, books.credits_on(invoice), "", date) else panic("that much is left")
}

pub fn note_on(books: Ledger, invoice: Str, number: Str, quantities: [Quantity]) -> CreditNote {
  CreditNote(number, next_note(books, invoice, quantities, today), false)
}

pub fn issue_note(edit books: Ledger, invoice: Str, number: Str, quantities: [Quantity]) {
  books.issue_note(note_on(books, invoice, number, quantities))
}
