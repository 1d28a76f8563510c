// What an invoice's credit notes have to come to together, in README.md's three steps. None of
// this runs. `rows` and `rates` are what's printed on all of the notes, one after another.
import ./bands { Band, are_in_order }
import ./credit { Credit, Row }
import ./document { Document }
import ./line { Line, Tax }
import ./money { Hundredths, Money, is_in_proportion, is_rounded }

pub spec fn rows_of(credits: [Credit]) -> [Row] { credits.flat_map(credit => credit.rows) }

pub spec fn rates_of(credits: [Credit]) -> [Band] { credits.flat_map(credit => credit.bands) }

pub spec fn are_right(original: Document, credits: [Credit]) -> Bool {
  are_right_rows(original, rows_of(credits))
    and are_right_rates(original, rows_of(credits), rates_of(credits))
}

pub spec fn are_right_rows(original: Document, rows: [Row]) -> Bool {
  (every row in rows { is_row_of(row, original) })
    and every i in 0..original.invoice.lines.size { is_right_on(i, original, rows) }
}

// All but its quantity is the invoice's, and an expense is still an expense.
pub spec fn is_row_of(row: Row, original: Document) -> Bool {
  row.index < original.invoice.lines.size
    and row.line == Line { ..original.invoice.lines[row.index], quantity: row.line.quantity }
    and row.charge.tax == row.line.terms.tax
    and row.charge.is_expense == (row.line.terms.kind == :expense)
}

// A line is its credited quantity times its price, and takes its discount in proportion to that.
pub spec fn is_right_on(i: Int, original: Document, rows: [Row]) -> Bool {
  (line, charged) = (original.invoice.lines[i], original.bill.charges[i])
  0 <= quantity_on(i, rows) <= line.quantity
    and is_rounded(full_on(i, rows).units, line.terms.price.units, quantity_on(i, rows).units, 100)
    and is_in_proportion(discount_on(i, rows), charged.discount, full_on(i, rows), charged.full)
}

pub spec fn is_all_credited(original: Document, rows: [Row]) -> Bool {
  every i in 0..original.invoice.lines.size {
    quantity_on(i, rows) == original.invoice.lines[i].quantity
  }
}

pub spec fn quantity_on(i: Int, rows: [Row]) -> Hundredths {
  rows.sum(row => if row.index == i { row.line.quantity } else { 0 })
}

pub spec fn full_on(i: Int, rows: [Row]) -> Money {
  rows.sum(row => if row.index == i { row.charge.full } else { 0 })
}

pub spec fn discount_on(i: Int, rows: [Row]) -> Money {
  rows.sum(row => if row.index == i { row.charge.discount } else { 0 })
}

pub spec fn are_right_rates(original: Document, rows: [Row], rates: [Band]) -> Bool {
  (every rate in rates {
    any charged in original.bill.bands { charged.tax == rate.tax }
  })
    and every charged in original.bill.bands {
      has_its_rows(charged.tax, rows, rates) and is_right_at(charged, total_at(charged.tax, rates))
    }
}

// A row of the table of rates, added up over several notes.
pub spec data Total {
  discountable: Money,
  expenses: Money,
  discount: Money,
  net: Money,
  tax_amount: Money,
}

pub spec fn total_at(tax: Tax, rates: [Band]) -> Total {
  Total {
    discountable: rates.sum(band => if band.tax == tax { band.discountable } else { 0 }),
    expenses: rates.sum(band => if band.tax == tax { band.expenses } else { 0 }),
    discount: rates.sum(band => if band.tax == tax { band.discount } else { 0 }),
    net: rates.sum(band => if band.tax == tax { band.net } else { 0 }),
    tax_amount: rates.sum(band => if band.tax == tax { band.tax_amount } else { 0 }),
  }
}

pub spec fn has_its_rows(tax: Tax, rows: [Row], rates: [Band]) -> Bool {
  total_at(tax, rates).discountable == amount_at(tax, false, rows)
    and total_at(tax, rates).expenses == amount_at(tax, true, rows)
}

pub spec fn amount_at(tax: Tax, is_expense: Bool, rows: [Row]) -> Money {
  rows.sum(row => if row.charge.tax == tax and row.charge.is_expense == is_expense {
    row.charge.amount
  } else {
    0
  })
}

// A rate takes its share of the discount in proportion to what's credited of its discountable
// amount, and its tax is worked out on the rest.
pub spec fn is_right_at(charged: Band, total: Total) -> Bool {
  left = total.discountable + total.expenses - total.discount
  rate = charged.tax.rate.units
  is_in_proportion(total.discount, charged.discount, total.discountable, charged.discountable)
    and if charged.tax.is_included {
      total.net + total.tax_amount == left
        and is_rounded(total.tax_amount.units, left.units, rate, 100_000 + rate)
    } else {
      total.net == left and is_rounded(total.tax_amount.units, left.units, rate, 100_000)
    }
}

// The table has the rates of the credited lines, once each, and no others.
pub spec fn are_rates_of(rates: [Band], rows: [Row]) -> Bool {
  are_in_order(rates) and bands.have_the_same_taxes(rates, rows.map(row => row.charge))
}

pub spec fn stays_right(charged: Band, earlier: [Band], added: [Band]) -> Bool {
  if is_right_at(charged, total_at(charged.tax, earlier)) {
    is_right_at(charged, total_at(charged.tax, earlier + added))
  }
}

pub proof fn rate_has_its_rows(tax: Tax, rows: [Row], rates: [Band]) {
  require are_rates_of(rates, rows)
  require every band in rates { bands.has_its_lines(band, rows.map(row => row.charge)) }
  claim has_its_rows(tax, rows, rates)

  if rates.find_where(band => band.tax == tax) is some(at) {
    only_band_at(rates, at)
    prove rates[at].discountable == amount_at(tax, false, rows)
    prove rates[at].expenses == amount_at(tax, true, rows)
  }
}

pub proof fn rate_stays_right(charged: Band, earlier: [Band], added: [Band]) {
  require are_in_order(added)
  require every band in added {
    if band.tax == charged.tax { stays_right(charged, earlier, [band]) }
  }

  claim stays_right(charged, earlier, added)

  tax = charged.tax
  if added.find_where(band => band.tax == tax) is some(at) {
    only_band_at(added, at)
    prove total_at(tax, earlier + added) == total_at(tax, earlier + [added[at]])
  } else {
    prove total_at(tax, earlier + added) == total_at(tax, earlier)
  }
}

proof fn only_band_at(all: [Band], at: Size) {
  require are_in_order(all) and at < all.size
  claim total_at(all[at].tax, all) == total_at(all[at].tax, [all[at]])

  prove total_at(all[at].tax, all[..at]) == total_at(all[at].tax, [])
  prove total_at(all[at].tax, all[at + 1..]) == total_at(all[at].tax, [])
}
