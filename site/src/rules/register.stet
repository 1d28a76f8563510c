// The list of all her invoices, and what she's still owed.
import fields
import time { Date }
import ./bill { Bill }
import ./document { Document }
import ./example
import ./invoice { Invoice }
import ./ledger { Issued }
import ./money { Money }
import ./style { Currency }

pub table Status | label: Str | tone: Literal {
  draft          | "Draft"    | "warning"
  open           | "Open"     | "hue-1"
  overdue        | "Overdue"  | "danger"
  paid           | "Paid"     | "success"
  example        | "Example"  | ""
}

pub data Entry {
  id: Text,
  number: Text = "",
  client: Text,
  subject: Text,
  date: Date? = none,
  due_date: Date? = none,
  amount: Money,
  currency: Currency,
  status: Status = :draft,
}

pub Entry is fields.Fields

// The drafts come first, and then the issued invoices, each from newest to oldest.
pub fn entries(issued: [Issued], drafts: [Invoice], paid: [Text], today: Date) -> List<Entry> {
  oldest_first = issued.map(entry => issued_entry(entry, paid.has(entry.id()), today))
    + drafts.map(draft => entry_for(draft, Bill(draft.lines, draft.discount).due))
  oldest_first.reversed()
}

fn entry_for(typed: Invoice, amount: Money) -> Entry {
  Entry {
    id: typed.id,
    client: typed.client.name,
    subject: typed.subject,
    amount,
    currency: typed.style.currency,
  }
}

fn issued_entry(issued: Issued, is_paid: Bool, today: Date) -> Entry {
  frozen = issued.document
  Entry {
    ..entry_for(frozen.invoice, frozen.bill.due),
    number: issued.number,
    date: frozen.date,
    due_date: frozen.due_date(),
    status: status_of(frozen, is_paid, today),
  }
}

// An issued example can't be removed, so it's kept out of what she's owed.
fn status_of(frozen: Document, is_paid: Bool, today: Date) -> Status {
  if example.is_example(frozen.invoice) { return :example }
  if is_paid { return :paid }
  if frozen.due_date() is some(last_day) and last_day < today { :overdue } else { :open }
}

// Amounts in different currencies are never added together.
pub fn total_text(all: [Entry], statuses: [Status]) -> Text {
  var totals = Map<Currency, Money>()
  for entry in all {
    if statuses.has(entry.status) { totals.get_or_insert(entry.currency, 0) += entry.amount }
  }

  if totals.is_empty() { return "—" }
  totals.map((currency, total) => currency.show(total)).join(" + ")
}
