// Invoices that the rules' tests share.
import time { Date }
import ./document { Document }
import ./invoice { Invoice, Party }
import ./ledger { Issued, Ledger }
import ./line { Line, Tax, Terms }

pub const today = Date { year: 2027, month: 1, day: 8 }

pub const one_hour = Invoice {
  id: "a",
  sender: Party { name: "Ada" },
  client: Party { name: "Bo" },
  lines: [
    Line { id: 1, description: "Work", terms: Terms { price: 100.00, tax: Tax { rate: 20 } } },
  ],
}

// Each is numbered by its id.
pub fn issue_all(drafts: [Invoice]) -> Ledger {
  var books = Ledger()
  for draft in drafts {
    books.add(Issued(draft.id.upper_ascii(), Document(draft, today)))
  }

  books
}
