// Invoices that the rules' tests share.
import time { Date }
import ./document { Document }
import ./invoice { Invoice, Party }
import ./ledger { Issued, Ledger }
import ./line { Line, Tax, Terms }

pub const today = Date { year: 2027, month: 1, day: 8 }

pub const one_hour = Invoice {
  id: "a",
  sender: Party { name: "Ada" },
  client: Party { name: "Bo" },
  lines: [
    Line { id: 1, description: "Work", terms: Terms { price: 100.00, tax: Tax { rate: 20 } } },
  ],
}

pub const plain = Invoice {
  ..one_hour,
  lines: [Line { id: 1, description: "Work", quantity: 4, terms: Terms { price: 25.00 } }],
}

// This comes to 1,124.71.
pub const mixed = Invoice {
  ..one_hour,
  lines: [
    Line {
      id: 1,
      description: "Layout",
      quantity: 10,
      terms: Terms { price: 95.00, tax: Tax { rate: 19 } },
      discount: :percent(10),
    },
    Line {
      id: 2,
      description: "Book",
      quantity: 3,
      terms: Terms { kind: :goods, price: 32.10, tax: Tax { rate: 7, is_included: true } },
    },
    Line {
      id: 3,
      description: "Train",
      terms: Terms { kind: :expense, price: 58.40, tax: Tax { rate: 19 } },
    },
  ],
  discount: :amount(50.00),
}

// Each is numbered by its id.
pub fn issue_all(drafts: [Invoice]) -> Ledger {
  var books = Ledger()
  for draft in drafts {
    books.add(Issued(draft.id.upper_ascii(), Document(draft, today)))
  }

  books
}
