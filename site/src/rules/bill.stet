// The figures that an invoice prints, from its lines down to the amount due.
import json { Json }
import ./bands {
  Band, are_in_order, have_the_same_taxes, have_their_odd_cents, bands_for, discountable_total,
  expense_total, has_its_lines, has_its_share, is_taxed,
}
import ./line { Charge, Discount, Line }
import ./money { Money }

pub type Bill {
  pub readonly charges: List<Charge>,
  pub readonly subtotal: Money,
  pub readonly discountable: Money,
  pub readonly discount: Money,
  pub readonly bands: List<Band>,
  pub readonly due: Money,
}
  // The printed lines, discounts and taxes add up to the amount due, to the cent.
  claim @subtotal == @charges.sum(charge => charge.amount)
  claim @due == @subtotal - @discount + @bands.sum(band => band.added_tax())
  // So does the table of tax rates, in which no cent of the discount is lost.
  claim @discount == @bands.sum(band => band.discount)
  claim @due == @bands.sum(band => band.net + band.tax_amount)

pub Bill is Json

pub fn Bill.new(lines: [Line], overall: Discount) -> Bill {
  claim result.charges == lines.map(line => line.charge())

  // The overall discount is worked out without the expenses, and shared out without them.
  claim result.discountable == result.subtotal - expense_total(result.charges)
  claim result.discount == overall.off(result.discountable)
  claim every band in result.bands { has_its_lines(band, result.charges) and is_taxed(band) }
  claim every band in result.bands { has_its_share(band, result.discount, result.discountable) }
  claim are_in_order(result.bands) and have_the_same_taxes(result.bands, result.charges)
  claim have_their_odd_cents(result.bands, result.discount, result.discountable)

  // However large the discounts are, the freelancer gets her expenses back.
  claim result.due >= expense_total(result.charges)

  charges = lines.map(line => line.charge())
  subtotal = charges.sum(charge => charge.amount)
  discountable = discountable_total(charges)
  discount = overall.off(discountable)
  bands = bands_for(charges, discount)
  due = subtotal - discount + bands.sum(band => band.added_tax())
  Bill { charges, subtotal, discountable, discount, bands, due }
}
