// What has to be put right before a draft is issued, since nothing can be afterward.
import time { Date }
import ./document { Document }
import ./line { Discount, Line, is_unfilled }
import ./money { Money }

// Lines and sheets are named by their indexes.
pub type Problem =
  | no_sender
  | no_client
  | unlikely_year(Int)
  | no_lines
  | no_description(Size)
  | line_discount_too_large(Size)
  | discount_too_large
  | overfull(Size)

pub const first_year = 2000
pub const last_year = 2099

// A date field takes 27 for the year 27.
pub fn is_likely(date: Date) -> Bool { first_year <= date.year <= last_year }

// Stored invoices are held to this, so it leaves out the year, which wasn't always checked.
pub spec fn is_ready(draft: Document) -> Bool {
  lines = draft.invoice.lines
  not is_unfilled(draft.invoice.sender.name)
    and not is_unfilled(draft.invoice.client.name)
    and (any line in lines { not line.is_blank() })
    and (every i in 0..lines.size {
      lines[i].is_blank() or is_complete(lines[i], draft.bill.charges[i].full)
    })
    and is_within(draft.invoice.discount, draft.bill.discountable)
    and (every sheet in draft.sheets { not sheet.is_overfull })
}

spec fn is_complete(line: Line, full: Money) -> Bool {
  not is_unfilled(line.description)
    and (line.terms.kind == :expense or is_within(line.discount, full))
}

spec fn is_within(discount: Discount, base: Money) -> Bool {
  if discount is :amount(amount) { amount <= base } else { true }
}

pub fn problems_in(draft: Document) -> List<Problem> {
  claim result.is_empty() == (is_ready(draft) and 2000 <= draft.date.year <= 2099)

  invoice = draft.invoice
  var found = List<Problem>()
  if is_unfilled(invoice.sender.name) { found.push(:no_sender) }
  if is_unfilled(invoice.client.name) { found.push(:no_client) }
  if not is_likely(draft.date) { found.push(:unlikely_year(draft.date.year)) }
  if invoice.lines.all(line => line.is_blank()) { found.push(:no_lines) }
  for i, line in invoice.lines {
    if line.is_blank() { continue }
    if is_unfilled(line.description) { found.push(:no_description(i)) }
    if not line.is_expense() and exceeds(line.discount, draft.bill.charges[i].full) {
      found.push(:line_discount_too_large(i))
    }
  }

  if exceeds(invoice.discount, draft.bill.discountable) { found.push(:discount_too_large) }
  for i, sheet in draft.sheets {
    if sheet.is_overfull { found.push(:overfull(i)) }
  }

  found
}

fn exceeds(discount: Discount, base: Money) -> Bool {
  discount is :amount(amount) and amount > base
}
