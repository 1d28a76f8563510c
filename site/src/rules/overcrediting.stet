// Proves that an invoice's notes never credit more than it charged, and that they equal it once
// every quantity is credited. None of this runs.
import ./bands { Band, are_in_order }
import ./credit { Credit, Row }
import ./document { Document }
import ./ledger { Issued, Ledger, credits_in }
import ./line { Charge, Tax }
import ./money { Money, is_in_proportion, is_rounded }
import ./together {
  Total, amount_at, are_right, are_right_rows, discount_on, full_on, is_all_credited, is_right_at,
  is_right_on, quantity_on, rates_of, rows_of, total_at,
}

pub proof fn no_invoice_is_overcredited(books: Ledger, entry: Issued) {
  require books.issued.has(entry)

  spec original = entry.document
  spec credits = credits_in(books.credit_notes, entry.number)
  spec rows = rows_of(credits)
  spec is_all = is_all_credited(original, rows)
  claim every i in 0..original.invoice.lines.size {
    charged = original.bill.charges[i]
    quantity_on(i, rows) <= original.invoice.lines[i].quantity
      and is_within(amount_on(i, rows), charged.amount, is_all)
      and is_within(discount_on(i, rows), charged.discount, is_all)
  }

  claim every charged in original.bill.bands {
    total = total_at(charged.tax, rates_of(credits))
    is_within(total.discount, charged.discount, is_all)
      and is_within(total.net, charged.net, is_all)
      and is_within(total.tax_amount, charged.tax_amount, is_all)
  }

  claim is_within(credits.sum(credit => credit.discount), original.bill.discount, is_all)
  claim is_within(credits.sum(credit => credit.amount), original.bill.due, is_all)

  rates = rates_of(credits)
  prove are_right(original, credits)
  prove every i in 0..original.invoice.lines.size { is_line_within(i, original, rows) } by {
    line_is_within(i, original, rows)
  }

  prove every charged in original.bill.bands {
    is_rate_within(charged, total_at(charged.tax, rates), is_all)
  } by {
    amounts_are_within(charged, original, rows)
    prove together.has_its_rows(charged.tax, rows, rates)
    rate_is_within(charged, total_at(charged.tax, rates), is_all)
  }

  notes_add_up(credits)
  rates_are_within(original.bill.bands, rates, band => band.discount, is_all)
  rates_are_within(original.bill.bands, rates, band => band.net, is_all)
  rates_are_within(original.bill.bands, rates, band => band.tax_amount, is_all)
}

// However the cents were rounded before, the next note's share of the discount isn't negative, and
// doesn't reach its expenses.
pub proof fn no_expense_is_discounted(
  original: Document,
  earlier: [Credit],
  next: Credit,
  charged: Band,
) {
  require are_right(original, earlier) and are_right(original, earlier + [next])
  require original.bill.bands.has(charged)

  spec own = total_at(charged.tax, next.bands)
  claim own.discountable == amount_at(charged.tax, false, next.rows)
  claim 0 <= own.discount <= own.discountable

  before = total_at(charged.tax, rates_of(earlier))
  after = total_at(charged.tax, rates_of(earlier + [next]))
  prove rates_of(earlier + [next]) == rates_of(earlier) + next.bands
  prove rows_of(earlier + [next]) == rows_of(earlier) + next.rows
  prove own.discountable == after.discountable - before.discountable
  prove own.discount == after.discount - before.discount
  prove own.discountable == amount_at(charged.tax, false, next.rows)
  prove own.discountable >= 0
  prove if charged.discountable > 0 { 0 <= own.discount <= own.discountable } by {
    rounding_keeps_order(
      before.discount.units, after.discount.units, before.discountable.units,
      after.discountable.units, charged.discount.units, charged.discountable.units,
    )
  }
}

proof fn rounding_keeps_order(low: Int, high: Int, part: Int, more: Int, amount: Int, total: Int) {
  require part <= more and 0 <= amount <= total and total > 0
  require is_rounded(low, amount, part, total) and is_rounded(high, amount, more, total)
  claim 0 <= high - low <= more - part
}

spec fn is_within(credited: Money, charged: Money, is_all: Bool) -> Bool {
  0 <= credited <= charged and (credited == charged or not is_all)
}

spec fn amount_on(i: Int, rows: [Row]) -> Money {
  rows.sum(row => if row.index == i { row.charge.amount } else { 0 })
}

spec fn is_line_within(i: Int, original: Document, rows: [Row]) -> Bool {
  (charged, is_all) = (original.bill.charges[i], is_all_credited(original, rows))
  is_within(amount_on(i, rows), charged.amount, is_all)
    and is_within(discount_on(i, rows), charged.discount, is_all)
}

proof fn line_is_within(i: Size, original: Document, rows: [Row]) {
  require i < original.invoice.lines.size and is_right_on(i, original, rows)
  claim is_line_within(i, original, rows)

  charged = original.bill.charges[i]
  prove amount_on(i, rows) == full_on(i, rows) - discount_on(i, rows)
  share_is_within(discount_on(i, rows), charged.discount, full_on(i, rows), charged.full)
}

// Neither the share of a discount nor what it leaves is more than the invoice's.
proof fn share_is_within(share: Money, discount: Money, part: Money, total: Money) {
  require 0 <= discount <= total and 0 <= part <= total
  require is_in_proportion(share, discount, part, total)
  claim is_within(share, discount, part == total)
  claim is_within(part - share, total - discount, part == total)
}

spec fn is_rate_within(charged: Band, total: Total, is_all: Bool) -> Bool {
  is_within(total.discount, charged.discount, is_all)
    and is_within(total.net, charged.net, is_all)
    and is_within(total.tax_amount, charged.tax_amount, is_all)
}

proof fn rate_is_within(charged: Band, total: Total, is_all: Bool) {
  require bands.is_taxed(charged) and 0 <= charged.discount <= charged.discountable
  require is_right_at(charged, total)
  require is_within(total.discountable, charged.discountable, is_all)
  require is_within(total.expenses, charged.expenses, is_all)
  claim is_rate_within(charged, total, is_all)

  share_is_within(total.discount, charged.discount, total.discountable, charged.discountable)
}

proof fn amounts_are_within(charged: Band, original: Document, rows: [Row]) {
  require bands.has_its_lines(charged, original.bill.charges)
  require every row in rows { together.is_row_of(row, original) }
  require every i in 0..original.invoice.lines.size { is_line_within(i, original, rows) }

  spec is_all = is_all_credited(original, rows)
  claim is_within(amount_at(charged.tax, false, rows), charged.discountable, is_all)
  claim is_within(amount_at(charged.tax, true, rows), charged.expenses, is_all)

  (tax, charges) = (charged.tax, original.bill.charges)
  count = charges.size
  lines_at_are_within(tax, false, original, rows, count)
  lines_at_are_within(tax, true, original, rows, count)
  prove amount_at(tax, false, rows)
    == rows.sum(row => if row.index < count { part_at(tax, false, row.charge) } else { 0 })
  prove amount_at(tax, true, rows)
    == rows.sum(row => if row.index < count { part_at(tax, true, row.charge) } else { 0 })
  prove charged.discountable == charges.sum(charge => part_at(tax, false, charge))
  prove charged.expenses == charges.sum(charge => part_at(tax, true, charge))
}

// This adds up the first `count` lines, one at a time.
proof fn lines_at_are_within(
  tax: Tax,
  is_expense: Bool,
  original: Document,
  rows: [Row],
  count: Size,
) {
  require count <= original.invoice.lines.size
  require every row in rows { together.is_row_of(row, original) }
  require every i in 0..original.invoice.lines.size { is_line_within(i, original, rows) }
  claim is_within(
    rows.sum(row => if row.index < count { part_at(tax, is_expense, row.charge) } else { 0 }),
    original.bill.charges[..count].sum(charge => part_at(tax, is_expense, charge)),
    is_all_credited(original, rows),
  )

  if count == 0 { return }
  last = count - 1
  lines_at_are_within(tax, is_expense, original, rows, last)
  charged = original.bill.charges[last]
  prove every row in rows {
    if row.index == last {
      row.charge.tax == charged.tax and row.charge.is_expense == charged.is_expense
    }
  }

  prove rows.sum(row => if row.index < count { part_at(tax, is_expense, row.charge) } else { 0 })
    == rows.sum(row => if row.index < last { part_at(tax, is_expense, row.charge) } else { 0 })
      + if charged.tax == tax and charged.is_expense == is_expense {
        amount_on(last, rows)
      } else {
        0
      }
}

spec fn part_at(tax: Tax, is_expense: Bool, charge: Charge) -> Money {
  if charge.tax == tax and charge.is_expense == is_expense { charge.amount } else { 0 }
}

proof fn notes_add_up(credits: [Credit]) {
  claim credits.sum(credit => credit.discount) == rates_of(credits).sum(band => band.discount)
  claim credits.sum(credit => credit.amount)
    == rates_of(credits).sum(band => band.net + band.tax_amount)

  if credits.size > 0 { notes_add_up(credits[..credits.size - 1]) }
}

// This adds up the invoice's rates, one at a time.
proof fn rates_are_within(charged: [Band], rates: [Band], figure: fn(Band) -> Money, is_all: Bool) {
  require are_in_order(charged)
  require every rate in rates {
    any band in charged { band.tax == rate.tax }
  }

  require every band in charged {
    is_within(
      rates.sum(it => if it.tax == band.tax { figure(it) } else { 0 }),
      figure(band),
      is_all,
    )
  }

  claim is_within(rates.sum(figure), charged.sum(figure), is_all)

  last = charged.last() else return
  rates_are_within(
    charged[..charged.size - 1],
    rates.filter(it => it.tax != last.tax),
    figure,
    is_all,
  )
}
