// The figures that an invoice prints, from its lines down to the amount due.
import json { Json }
import ./bands {
  Band, are_in_order, bands_for, discountable_total, expense_total, has_its_lines, has_its_share,
  have_the_same_taxes, have_their_odd_cents, is_taxed,
}
import ./line { Charge, Discount, Line, is_charge_for, is_taken_off }
import ./money { Money }

// Its rules are on the type, so that a bill that's read back is tested against them.
pub type Bill {
  pub readonly charges: List<Charge>,
  pub readonly subtotal: Money,
  pub readonly discountable: Money,
  pub readonly discount: Money,
  pub readonly bands: List<Band>,
  pub readonly due: Money,
}
  // The printed lines, discounts and taxes add up to the amount due, to the cent.
  claim @subtotal == @charges.sum(charge => charge.amount)
  claim @due == @subtotal - @discount + @bands.sum(band => band.added_tax())
  // So does the table of tax rates, in which no cent of the discount is lost.
  claim @discount == @bands.sum(band => band.discount)
  claim @due == @bands.sum(band => band.net + band.tax_amount)
  // The overall discount is worked out without the expenses, and shared out without them.
  claim @discountable == @subtotal - expense_total(@charges)
  claim every band in @bands { has_its_share(band, @discount, @discountable) }
  // allow(slow-guard): an invoice has only a few rates.
  claim have_their_odd_cents(@bands, @discount, @discountable)
  // Each rate is listed once, with its own lines and the tax on them.
  // allow(slow-guard): an invoice has only a few rates.
  claim are_in_order(@bands)
    and have_the_same_taxes(@bands, @charges)
    and every band in @bands { has_its_lines(band, @charges) }
  claim every band in @bands { is_taxed(band) }

pub Bill is Json

pub spec fn is_bill_for(bill: Bill, lines: [Line], overall: Discount) -> Bool {
  bill.charges.size == lines.size
    and (every i in 0..lines.size { is_charge_for(bill.charges[i], lines[i]) })
    and is_taken_off(bill.discount, overall, bill.discountable)
}

pub fn Bill.new(lines: [Line], overall: Discount) -> Bill {
  claim is_bill_for(result, lines, overall)
  claim result.charges == lines.map(line => line.charge())
  claim result.discount == overall.off(result.discountable)

  // However large the discounts are, the freelancer gets her expenses back.
  claim result.due >= expense_total(result.charges)

  charges = lines.map(line => line.charge())
  subtotal = charges.sum(charge => charge.amount)
  discountable = discountable_total(charges)
  discount = overall.off(discountable)
  bands = bands_for(charges, discount)
  due = subtotal - discount + bands.sum(band => band.added_tax())
  Bill { charges, subtotal, discountable, discount, bands, due }
}
