// The figures that a credit note prints. They're what the invoice's notes credit together, less
// what the earlier ones did, so that no rounding builds up from note to note.
import json { Json }
import ./bands { Band, Group, are_in_order, band_for, group_by_tax }
import ./document { Document }
import ./line { Charge, Line, Tax }
import ./money { Hundredths, Money, Quantity }
import ./together {
  are_rates_of, are_right, are_right_rows, discount_on, full_on, has_its_rows, is_all_credited,
  is_right_on, is_row_of, quantity_on, rate_has_its_rows, rate_stays_right, rows_of, stays_right,
}

// The invoice's line at `index`, with the quantity that's credited in place of its own.
pub data Row { index: Size, line: Line, charge: Charge }

pub type Credit {
  pub readonly rows: List<Row>,
  pub readonly subtotal: Money,
  pub readonly discountable: Money,
  pub readonly discount: Money,
  pub readonly bands: List<Band>,
  pub readonly amount: Money,
}
  // The printed lines, discounts and taxes add up to the amount credited, to the cent.
  claim @subtotal == @rows.sum(row => row.charge.amount)
  claim @amount == @subtotal - @discount + @bands.sum(band => band.added_tax())
  claim @discountable == @rows.sum(row => if row.charge.is_expense { 0 } else { row.charge.amount })
  // So does the table of tax rates.
  claim @discount == @bands.sum(band => band.discount)
  claim @amount == @bands.sum(band => band.net + band.tax_amount)
  claim every band in @bands { adds_across(band) }

pub Credit is Json

pub spec fn adds_across(band: Band) -> Bool {
  band.net + (if band.tax.is_included { band.tax_amount } else { 0 })
    == band.discountable + band.expenses - band.discount
}

// `earlier` has the figures of the invoice's notes so far, and there's a quantity for each line.
pub fn Credit.new(original: Document, earlier: [Credit], quantities: [Quantity]) -> Credit {
  require is_left(original, earlier, quantities)
  claim if are_right(original, earlier) { are_right(original, earlier + [result]) }
  claim every i in 0..quantities.size { quantity_on(i, result.rows) == quantities[i] }
  claim every row in result.rows { row.line.quantity > 0 and is_row_of(row, original) }
  claim are_rates_of(result.bands, result.rows)

  rows = rows_for(original, earlier.flat_map(credit => credit.rows), quantities)
  bands = bands_for(original, earlier.flat_map(credit => credit.bands), rows)
  subtotal = rows.sum(row => row.charge.amount)
  discount = bands.sum(band => band.discount)
  amount = subtotal - discount + bands.sum(band => band.added_tax())
  discountable = rows.sum(row => if row.charge.is_expense { 0 } else { row.charge.amount })
  Credit { rows, subtotal, discountable, discount, bands, amount }
}

// Whether these are the figures that its quantities come to, after the `earlier` notes.
pub fn Credit.follows(self, original: Document, earlier: [Credit]) -> Bool {
  claim if result and are_right(original, earlier) { are_right(original, earlier + [self]) }

  var quantities = List.filled(original.invoice.lines.size, Quantity(0))
  for row in @rows {
    if row.index >= quantities.size { return false }
    quantities[row.index] = row.line.quantity
  }

  is_left(original, earlier, quantities) and self == Credit(original, earlier, quantities)
}

// Returns how much of each of the invoice's lines hasn't been credited.
pub fn left_on(original: Document, credits: [Credit]) -> List<Quantity> {
  claim result.size == original.invoice.lines.size
  claim every i in 0..result.size {
    result[i] == original.invoice.lines[i].quantity - quantity_on(i, rows_of(credits))
  }

  lines = original.invoice.lines
  taken = taken_from_each(lines.size, credits.flat_map(credit => credit.rows))
  List.filled_by(lines.size, i => Quantity(lines[i].quantity - taken[i].quantity))
}

pub fn is_left(original: Document, credits: [Credit], quantities: [Quantity]) -> Bool {
  spec lines = original.invoice.lines
  claim result
    == (quantities.size == lines.size and every i in 0..lines.size {
      quantity_on(i, rows_of(credits)) + quantities[i] <= lines[i].quantity
    })

  left = left_on(original, credits)
  quantities.size == left.size and every i in 0..left.size { quantities[i] <= left[i] }
}

// An invoice whose quantities were all 0 from the start hasn't been cancelled.
pub fn is_cancelled(original: Document, credits: [Credit]) -> Bool {
  claim result == (credits.size > 0 and is_all_credited(original, rows_of(credits)))

  not credits.is_empty() and left_on(original, credits).all(left => left == 0)
}

pub fn remaining(original: Document, credits: [Credit]) -> Money {
  original.bill.due - credits.sum(credit => credit.amount)
}

// What some notes credit on one line.
data Taken { quantity: Hundredths = 0, full: Money = 0, discount: Money = 0 }

spec fn is_taken(taken: Taken, i: Int, rows: [Row]) -> Bool {
  taken.quantity == quantity_on(i, rows)
    and taken.full == full_on(i, rows)
    and taken.discount == discount_on(i, rows)
}

fn taken_from_each(line_count: Size, rows: [Row]) -> List<Taken> {
  claim result.size == line_count and every i in 0..line_count { is_taken(result[i], i, rows) }

  var taken = List.filled(line_count, Taken {})
  for at, row in rows {
    // Each line has the sum of its rows so far.
    invariant taken.size == line_count
    invariant every i in 0..line_count { is_taken(taken[i], i, rows[..at]) }

    edit sum = taken[row.index]
    sum.quantity += row.line.quantity
    sum.full += row.charge.full
    sum.discount += row.charge.discount
  }

  taken
}

fn rows_for(original: Document, earlier: [Row], quantities: [Quantity]) -> List<Row> {
  require quantities.size == original.invoice.lines.size
  proved require every i in 0..quantities.size {
    quantity_on(i, earlier) + quantities[i] <= original.invoice.lines[i].quantity
  }

  claim every i in 0..quantities.size { quantity_on(i, result) == quantities[i] }
  claim every row in result { row.line.quantity > 0 and is_row_of(row, original) }
  claim if are_right_rows(original, earlier) { are_right_rows(original, earlier + result) }

  taken = taken_from_each(quantities.size, earlier)
  var rows = List<Row>()
  for index, quantity in quantities {
    invariant every row in rows {
      row.index < index and row.line.quantity > 0 and is_row_of(row, original)
    }

    invariant every i in 0..index { quantity_on(i, rows) == quantities[i] }
    invariant every i in index..quantities.size { is_taken(Taken {}, i, rows) }
    invariant every i in 0..index {
      if is_right_on(i, original, earlier) { is_right_on(i, original, earlier + rows) }
    }

    if quantity == 0 { continue }
    line = Line { ..original.invoice.lines[index], quantity }
    charge = charge_for(line, original.bill.charges[index], taken[index])
    rows.push(Row { index, line, charge })
  }

  rows
}

fn charge_for(credited: Line, charged: Charge, before: Taken) -> Charge {
  together = money.times(credited.terms.price, Quantity(before.quantity + credited.quantity))
  full = together - before.full
  discount = money.in_proportion(charged.discount, together, charged.full) - before.discount
  Charge { ..charged, full, discount, amount: full - discount }
}

fn bands_for(original: Document, earlier: [Band], rows: [Row]) -> List<Band> {
  claim every band in result { adds_across(band) }
  claim result.sum(band => band.discountable + band.expenses) == rows.sum(row => row.charge.amount)
  claim are_rates_of(result, rows)
  claim every band in result {
    any charged in original.bill.bands { charged.tax == band.tax }
  }

  claim every charged in original.bill.bands {
    has_its_rows(charged.tax, rows, result) and stays_right(charged, earlier, result)
  }

  charges = rows.map(row => row.charge)
  groups = group_by_tax(charges)
  var found = List<Band>()
  for at, group in groups {
    invariant found.size == at
    invariant every i in 0..at { is_next_band(found[i], groups[i], original, earlier) }
    invariant found.sum(band => band.discountable + band.expenses)
      == groups[..at].sum(it => it.discountable) + groups[..at].sum(it => it.expenses)

    charged = original.bill.bands.first_where(band => band.tax == group.tax)
      else panic("a bill has a band for each line's tax")
    found.push(next_band(group, charged, earlier))
  }

  prove every i in 0..found.size { found[i].tax == groups[i].tax }
  prove are_in_order(found)
  prove bands.discountable_total(charges) + bands.expense_total(charges)
    == charges.sum(charge => charge.amount)
  prove charges.sum(charge => charge.amount) == rows.sum(row => row.charge.amount)
  prove every band in found { bands.has_its_lines(band, charges) }
  prove are_rates_of(found, rows)
  prove every charged in original.bill.bands { has_its_rows(charged.tax, rows, found) } by {
    rate_has_its_rows(charged.tax, rows, found)
  }

  prove every charged in original.bill.bands { stays_right(charged, earlier, found) } by {
    prove every band in found {
      if band.tax == charged.tax { stays_right(charged, earlier, [band]) }
    }

    rate_stays_right(charged, earlier, found)
  }

  found
}

spec fn is_next_band(band: Band, group: Group, original: Document, earlier: [Band]) -> Bool {
  band.tax == group.tax
    and band.discountable == group.discountable
    and band.expenses == group.expenses
    and adds_across(band)
    and any charged in original.bill.bands {
      charged.tax == band.tax and stays_right(charged, earlier, [band])
    }
}

fn next_band(credited: Group, charged: Band, earlier: [Band]) -> Band {
  claim if credited.tax == charged.tax { stays_right(charged, earlier, [result]) }

  Group { tax, discountable, expenses } = credited
  before = sum_at(tax, earlier)
  so_far = Group {
    tax,
    discountable: before.discountable + discountable,
    expenses: before.expenses + expenses,
  }

  share = money.in_proportion(charged.discount, so_far.discountable, charged.discountable)
  discount = share - before.discount
  tax_amount = band_for(so_far, share).tax_amount - before.tax_amount
  left = discountable + expenses - discount
  net = if tax.is_included { left - tax_amount } else { left }
  Band { tax, discountable, expenses, discount, net, tax_amount }
}

fn sum_at(tax: Tax, all: [Band]) -> Band {
  Band {
    tax,
    discountable: all.sum(band => if band.tax == tax { band.discountable } else { 0 }),
    expenses: all.sum(band => if band.tax == tax { band.expenses } else { 0 }),
    discount: all.sum(band => if band.tax == tax { band.discount } else { 0 }),
    net: all.sum(band => if band.tax == tax { band.net } else { 0 }),
    tax_amount: all.sum(band => if band.tax == tax { band.tax_amount } else { 0 }),
  }
}
