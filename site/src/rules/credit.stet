// The figures that a credit note prints. They're what the invoice's notes credit together, less
// what the earlier ones did, so that no rounding builds up from note to note.
import json { Json }
import ./bands { Band, Group, band_for, discountable_total, group_by_tax }
import ./document { Document }
import ./line { Charge, Line, Tax }
import ./money { Hundredths, Money, Quantity }

// The invoice's line at `index`, with the quantity that's credited in place of its own.
pub data Row { index: Size, line: Line, charge: Charge }

pub type Credit {
  pub readonly rows: List<Row>,
  pub readonly subtotal: Money,
  pub readonly discountable: Money,
  pub readonly discount: Money,
  pub readonly bands: List<Band>,
  pub readonly amount: Money,
}
  // The printed lines, discounts and taxes add up to the amount credited, to the cent.
  claim @subtotal == @rows.sum(row => row.charge.amount)
  claim @amount == @subtotal - @discount + @bands.sum(band => band.added_tax())
  // So does the table of tax rates.
  claim @discount == @bands.sum(band => band.discount)
  claim @amount == @bands.sum(band => band.net + band.tax_amount)

pub Credit is Json

// `earlier` has the figures of the invoice's notes so far, and there's a quantity for each line.
pub fn Credit.new(original: Document, earlier: [Credit], quantities: [Quantity]) -> Credit {
  require is_left(original, earlier, quantities)

  rows = rows_for(original, earlier.flat_map(credit => credit.rows), quantities)
  charges = rows.map(row => row.charge)
  bands = bands_for(original, earlier.flat_map(credit => credit.bands), group_by_tax(charges))
  subtotal = charges.sum(charge => charge.amount)
  discount = bands.sum(band => band.discount)
  amount = subtotal - discount + bands.sum(band => band.added_tax())
  Credit { rows, subtotal, discountable: discountable_total(charges), discount, bands, amount }
}

// Whether these are the figures that its quantities come to, after the `earlier` notes.
pub fn Credit.follows(self, original: Document, earlier: [Credit]) -> Bool {
  var quantities = List.filled(original.invoice.lines.size, Quantity(0))
  for row in @rows {
    if row.index >= quantities.size { return false }
    quantities[row.index] = row.line.quantity
  }

  is_left(original, earlier, quantities) and self == Credit(original, earlier, quantities)
}

// Returns how much of each of the invoice's lines hasn't been credited.
pub fn left_on(original: Document, credits: [Credit]) -> List<Quantity> {
  lines = original.invoice.lines
  taken = taken_from_each(lines.size, credits.flat_map(credit => credit.rows))
  List.filled_by(lines.size, i => Quantity(lines[i].quantity - taken[i].quantity))
}

pub fn is_left(original: Document, credits: [Credit], quantities: [Quantity]) -> Bool {
  left = left_on(original, credits)
  quantities.size == left.size and every i in 0..left.size { quantities[i] <= left[i] }
}

// An invoice whose quantities were all 0 from the start hasn't been cancelled.
pub fn is_cancelled(original: Document, credits: [Credit]) -> Bool {
  not credits.is_empty() and left_on(original, credits).all(left => left == 0)
}

pub fn remaining(original: Document, credits: [Credit]) -> Money {
  original.bill.due - credits.sum(credit => credit.amount)
}

// What some notes credit on one line.
data Taken { quantity: Hundredths = 0, full: Money = 0, discount: Money = 0 }

fn taken_from_each(line_count: Size, rows: [Row]) -> List<Taken> {
  var taken = List.filled(line_count, Taken {})
  for row in rows {
    edit sum = taken[row.index]
    sum.quantity += row.line.quantity
    sum.full += row.charge.full
    sum.discount += row.charge.discount
  }

  taken
}

fn rows_for(original: Document, earlier: [Row], quantities: [Quantity]) -> List<Row> {
  taken = taken_from_each(quantities.size, earlier)
  var rows = List<Row>()
  for index, quantity in quantities {
    if quantity == 0 { continue }
    line = Line { ..original.invoice.lines[index], quantity }
    charge = charge_for(line, original.bill.charges[index], taken[index])
    rows.push(Row { index, line, charge })
  }

  rows
}

fn charge_for(credited: Line, charged: Charge, before: Taken) -> Charge {
  together = money.times(credited.terms.price, Quantity(before.quantity + credited.quantity))
  full = together - before.full
  discount = money.in_proportion(charged.discount, together, charged.full) - before.discount
  Charge { ..charged, full, discount, amount: full - discount }
}

fn bands_for(original: Document, earlier: [Band], groups: [Group]) -> List<Band> {
  var found = List<Band>()
  for group in groups {
    charged = original.bill.bands.first_where(band => band.tax == group.tax)
      else panic("a bill has a band for each line's tax")
    found.push(next_band(group, charged, sum_at(group.tax, earlier)))
  }

  found
}

fn next_band(credited: Group, charged: Band, before: Band) -> Band {
  discountable = before.discountable + credited.discountable
  together = band_for(
    Group { tax: credited.tax, discountable, expenses: before.expenses + credited.expenses },
    money.in_proportion(charged.discount, discountable, charged.discountable),
  )

  Band {
    tax: credited.tax,
    discountable: credited.discountable,
    expenses: credited.expenses,
    discount: together.discount - before.discount,
    net: together.net - before.net,
    tax_amount: together.tax_amount - before.tax_amount,
  }
}

fn sum_at(tax: Tax, all: [Band]) -> Band {
  Band {
    tax,
    discountable: all.sum(band => if band.tax == tax { band.discountable } else { 0 }),
    expenses: all.sum(band => if band.tax == tax { band.expenses } else { 0 }),
    discount: all.sum(band => if band.tax == tax { band.discount } else { 0 }),
    net: all.sum(band => if band.tax == tax { band.net } else { 0 }),
    tax_amount: all.sum(band => if band.tax == tax { band.tax_amount } else { 0 }),
  }
}
