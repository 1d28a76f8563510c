// The list of all her invoices and credit notes, and what she's still owed.
import fields
import time { Date }
import ./bill { Bill }
import ./credit { Credit }
import ./document { Document }
import ./example
import ./invoice { Invoice }
import ./ledger { Issued, Ledger }
import ./money { Money }
import ./note { CreditNote }
import ./style { Currency }

pub table Status | label: Str  | tone: Literal {
  draft          | "Draft"     | "warning"
  open           | "Open"      | "hue-1"
  overdue        | "Overdue"   | "danger"
  paid           | "Paid"      | "success"
  cancelled      | "Cancelled" | ""
  credited       | "Credited"  | ""
  to_refund      | "To refund" | "warning"
  refunded       | "Refunded"  | "success"
  example        | "Example"   | ""
}

pub data Entry {
  id: Text,
  number: Text = "",
  client: Text,
  subject: Text,
  date: Date? = none,
  due_date: Date? = none,
  amount: Money,
  currency: Currency,
  status: Status = :draft,
  // The total that its amount is part of.
  counts_as: Status = :draft,
}

pub Entry is fields.Fields

// The drafts come first, and then the issued invoices, each from newest to oldest. An invoice's
// credit notes are just above it.
pub fn entries(
  books: Ledger,
  drafts: [Invoice],
  paid: [Text],
  refunded: [Text],
  today: Date,
) -> List<Entry> {
  var oldest_first = List<Entry>()
  for issued in books.issued {
    is_paid = paid.has(issued.id())
    own = issued_entry(issued, books.credits_on(issued.number), is_paid, today)
    oldest_first.push(own)
    for given in books.notes_on(issued.number) {
      oldest_first.push(note_entry(given, own, refunded.has(given.number)))
    }
  }

  oldest_first += drafts.map(draft => entry_for(draft, Bill(draft.lines, draft.discount).due))
  oldest_first.reversed()
}

fn entry_for(typed: Invoice, amount: Money) -> Entry {
  Entry {
    id: typed.id,
    client: typed.client.name,
    subject: typed.subject,
    amount,
    currency: typed.style.currency,
  }
}

fn issued_entry(issued: Issued, credits: [Credit], is_paid: Bool, today: Date) -> Entry {
  frozen = issued.document
  standing = status_of(frozen, is_paid, today)
  status = if credit.is_cancelled(frozen, credits) { Status.cancelled } else { standing }
  Entry {
    ..entry_for(frozen.invoice, frozen.bill.due),
    number: issued.number,
    date: frozen.date,
    due_date: frozen.due_date(),
    status,
    counts_as: if standing == :paid { :paid } else { status },
  }
}

// A note comes off whichever total its invoice is in, unless she has yet to refund it.
fn note_entry(given: CreditNote, invoice: Entry, is_refunded: Bool) -> Entry {
  status: Status = if given.document.is_example() {
    :example
  } else if is_refunded {
    :refunded
  } else if given.was_paid and invoice.counts_as == :paid {
    :to_refund
  } else {
    :credited
  }

  Entry {
    id: given.id(),
    number: given.number,
    client: invoice.client,
    subject: "Credit note for {invoice.number}",
    date: given.document.date,
    amount: -given.document.credit.amount,
    currency: invoice.currency,
    status,
    counts_as: if status == :to_refund { :to_refund } else { invoice.counts_as },
  }
}

// An issued example can't be removed, so it's kept out of what she's owed.
fn status_of(frozen: Document, is_paid: Bool, today: Date) -> Status {
  if example.is_example(frozen.invoice) { return :example }
  if is_paid { return :paid }
  if frozen.due_date() is some(last_day) and last_day < today { :overdue } else { :open }
}

// Amounts in different currencies are never added together.
pub fn total_text(all: [Entry], statuses: [Status]) -> Text {
  var totals = Map<Currency, Money>()
  for entry in all {
    if not statuses.has(entry.counts_as) { continue }
    totals.get_or_insert(entry.currency, 0) += if entry.counts_as == :to_refund {
      -entry.amount
    } else {
      entry.amount
    }
  }

  if totals.is_empty() { return "—" }
  totals.map((currency, total) => currency.show(total)).join(" + ")
}
