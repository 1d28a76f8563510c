// Keeps her address and her bank details current, when a draft is started and when it's issued.
import ./invoice { Invoice, Party }
import ./ledger { Issued, Ledger }
import ./style { Currency }

// What a draft starts from. Where a text was replaced, this has the number of the invoice that it
// came from.
pub data Model { invoice: Invoice, address_from: Text? = none, payment_from: Text? = none }

// `original` is a draft, or one of the invoices in `books`.
pub fn brought_up_to_date(original: Invoice, books: Ledger) -> Model {
  spec name = original.sender.name
  spec currency = original.style.currency
  spec is_issued = any entry in books.issued { entry.document.invoice == original }
  claim if not books.has_invoice(original.id) { result == Model { invoice: original } }
  claim result.invoice == Invoice {
    ..original,
    sender: Party { name, details: result.invoice.sender.details },
    payment: result.invoice.payment,
  }

  claim if is_issued {
    any at in 0..books.issued.size {
      address = books.issued[at].document.invoice.sender.details
      is_latest(books.issued, at, name, none)
        and result.invoice.sender.details == address
        and is_told(result.address_from, address != original.sender.details, books.issued[at])
    }
  }

  claim if is_issued {
    any at in 0..books.issued.size {
      payment = books.issued[at].document.invoice.payment
      is_latest(books.issued, at, name, currency)
        and result.invoice.payment == payment
        and is_told(result.payment_from, payment != original.payment, books.issued[at])
    }
  }

  // She's never given the bank details of another name or currency.
  claim result.invoice.payment == original.payment or any entry in books.issued {
    source = entry.document.invoice
    source.payment == result.invoice.payment
      and source.sender.name == result.invoice.sender.name
      and source.style.currency == result.invoice.style.currency
  }

  var model = Model { invoice: original }
  if not books.has_invoice(original.id) { return model }

  if latest(books.issued, original.sender.name, none) is some(source)
      and source.document.invoice.sender.details != original.sender.details {
    model.invoice.sender.details = source.document.invoice.sender.details
    model.address_from = source.number
  }

  if latest(books.issued, original.sender.name, original.style.currency) is some(source)
      and source.document.invoice.payment != original.payment {
    model.invoice.payment = source.document.invoice.payment
    model.payment_from = source.number
  }

  model
}

// Where a text differs from the latest invoice's, this has that invoice's number.
pub data Differences { address: Text? = none, payment: Text? = none }

// However a draft came by her details, this is asked before it's issued.
pub fn differences(draft: Invoice, books: Ledger) -> Differences {
  spec name = draft.sender.name
  spec currency = draft.style.currency
  claim every at in 0..books.issued.size {
    if is_latest(books.issued, at, name, none) {
      address = books.issued[at].document.invoice.sender.details
      is_told(result.address, address != draft.sender.details, books.issued[at])
    }
  }

  claim every at in 0..books.issued.size {
    if is_latest(books.issued, at, name, currency) {
      payment = books.issued[at].document.invoice.payment
      is_told(result.payment, payment != draft.payment, books.issued[at])
    }
  }

  // Another name's or currency's details are no cause for a warning.
  claim result.address is none or any entry in books.issued { is_under(entry, name, none) }
  claim result.payment is none or any entry in books.issued { is_under(entry, name, currency) }

  var found = Differences {}
  if latest(books.issued, draft.sender.name, none) is some(source)
      and source.document.invoice.sender.details != draft.sender.details {
    found.address = source.number
  }

  if latest(books.issued, draft.sender.name, draft.style.currency) is some(source)
      and source.document.invoice.payment != draft.payment {
    found.payment = source.number
  }

  found
}

fn latest(issued: [Issued], name: Str, currency: Currency?) -> read Issued? {
  claim if result is some(entry) {
    any at in 0..issued.size {
      issued[at] == entry and is_latest(issued, at, name, currency)
    }
  } else {
    every entry in issued { not is_under(entry, name, currency) }
  }

  var found: Size? = none
  for at, entry in issued {
    if not is_under(entry, name, currency) { continue }
    if found is some(best) and entry.document.date < issued[best].document.date { continue }
    found = at
  }

  issued[try found]
}

// With no currency, any will do. The claims above rest on this, so it has its own.
fn is_under(entry: Issued, name: Str, currency: Currency?) -> Bool {
  spec has_name = entry.document.invoice.sender.name == name
  claim if currency is some(wanted) {
    result == (has_name and entry.document.invoice.style.currency == wanted)
  } else {
    result == has_name
  }

  frozen = entry.document.invoice
  frozen.sender.name == name and (currency is none or currency == frozen.style.currency)
}

// The latest has the latest date, and in a tie it's the last that was issued or restored.
spec fn is_latest(issued: [Issued], at: Size, name: Str, currency: Currency?) -> Bool {
  at < issued.size and is_under(issued[at], name, currency) and every i in 0..issued.size {
    if is_under(issued[i], name, currency) {
      (issued[i].document.date, i) <= (issued[at].document.date, at)
    }
  }
}

spec fn is_told(told: Text?, has_changed: Bool, source: Issued) -> Bool {
  if has_changed { told == source.number } else { told is none }
}
