// Shares the overall discount among the tax rates, and works out the tax at each.
import json { Json }
import ./line { Charge, Tax }
import ./money { Money }

// The lines that are taxed alike, with their share of the overall discount. Tax is rounded once for
// each band, and not for each line.
pub data Band {
  tax: Tax,
  discountable: Money,
  expenses: Money,
  discount: Money,
  net: Money,
  tax_amount: Money,
}

pub Band is Json

pub fn Band.amount(self) -> Money { @discountable + @expenses }

pub fn Band.gross(self) -> Money { @net + @tax_amount }

// Tax that's included in the prices is printed, but adds nothing to the amount due.
pub fn Band.added_tax(self) -> Money {
  if @tax.is_included { 0 } else { @tax_amount }
}

// Whether the band has a row among the totals.
pub fn Band.adds_tax(self) -> Bool { @added_tax() != 0 }

pub fn discountable_total(charges: [Charge]) -> Money {
  charges.sum(charge => if charge.is_expense { 0 } else { charge.amount })
}

pub spec fn expense_total(charges: [Charge]) -> Money {
  charges.sum(charge => if charge.is_expense { charge.full } else { 0 })
}

// The highest rate comes first, and where one rate is both added and included, the added one does.
pub spec fn comes_before(tax: Tax, other: Tax) -> Bool {
  tax.rate > other.rate or (tax.rate == other.rate and not tax.is_included and other.is_included)
}

pub spec fn are_in_order(bands: [Band]) -> Bool {
  every later in 0..bands.size {
    every earlier in 0..later { comes_before(bands[earlier].tax, bands[later].tax) }
  }
}

// Every line has a band, and every band has a line.
pub spec fn have_the_same_taxes(bands: [Band], charges: [Charge]) -> Bool {
  (every charge in charges {
    any band in bands { band.tax == charge.tax }
  })
    and (every band in bands {
      any charge in charges { band.tax == charge.tax }
    })
}

// The band has all the lines with its tax, and keeps the expenses apart from the rest. The sums are
// written out, since a bill's reader isn't proved safe if it calls `discountable_at` in a loop.
pub spec fn has_its_lines(band: Band, charges: [Charge]) -> Bool {
  tax = band.tax
  band.discountable
      == charges.sum(it => if it.tax == tax and not it.is_expense { it.amount } else { 0 })
    and band.expenses
      == charges.sum(it => if it.tax == tax and it.is_expense { it.full } else { 0 })
}

// The band's share is in proportion to what may be discounted, and never reaches its expenses.
pub spec fn has_its_share(band: Band, discount: Money, discountable: Money) -> Bool {
  0 <= band.discount <= band.discountable
    and money.is_fair(
      band.discount.units, discount.units, band.discountable.units, discountable.units,
    )
}

// The odd cents go to the largest remainders, and in a tie to the earlier band.
pub spec fn have_their_odd_cents(bands: [Band], discount: Money, discountable: Money) -> Bool {
  every later in 0..bands.size {
    every earlier in 0..later {
      money.are_served_in_turn(
        money.shortfall(
          bands[earlier].discount,
          discount,
          bands[earlier].discountable,
          discountable,
        ),
        money.shortfall(bands[later].discount, discount, bands[later].discountable, discountable),
        discountable,
      )
    }
  }
}

// Tax is due on what's left after the discount. A price that includes it is paid as it stands.
pub spec fn is_taxed(band: Band) -> Bool {
  left = band.discountable + band.expenses - band.discount
  rate = band.tax.rate.units
  if band.tax.is_included {
    band.net + band.tax_amount == left
      and money.is_rounded(band.tax_amount.units, left.units, rate, 100_000 + rate)
  } else {
    band.net == left and money.is_rounded(band.tax_amount.units, left.units, rate, 100_000)
  }
}

pub spec fn discountable_at(tax: Tax, charges: [Charge]) -> Money {
  charges.sum(charge => if charge.tax == tax and not charge.is_expense { charge.amount } else { 0 })
}

pub spec fn expenses_at(tax: Tax, charges: [Charge]) -> Money {
  charges.sum(charge => if charge.tax == tax and charge.is_expense { charge.full } else { 0 })
}

pub fn bands_for(charges: [Charge], discount: Money) -> List<Band> {
  require 0 <= discount <= discountable_total(charges)
  claim are_in_order(result)
  claim have_the_same_taxes(result, charges)
  claim every band in result { has_its_lines(band, charges) }
  claim have_their_odd_cents(result, discount, discountable_total(charges))
  claim every band in result { has_its_share(band, discount, discountable_total(charges)) }
  claim every band in result { is_taxed(band) and band.tax_amount >= 0 }
  claim result.sum(band => band.discount) == discount
  claim result.sum(band => band.net + band.tax_amount)
    == discountable_total(charges)
      + expense_total(charges)
      - discount
      + result.sum(band => band.added_tax())

  groups = group_by_tax(charges)
  tax_each(groups, money.share(discount, groups.map(group => group.discountable)))
}

pub data Group { tax: Tax, discountable: Money, expenses: Money }
  where discountable >= 0 and expenses >= 0

pub spec fn is_group_of(group: Group, charges: [Charge]) -> Bool {
  group.discountable == discountable_at(group.tax, charges)
    and group.expenses == expenses_at(group.tax, charges)
}

pub fn group_by_tax(charges: [Charge]) -> List<Group> {
  claim result.sum(group => group.discountable) == discountable_total(charges)
  claim result.sum(group => group.expenses) == expense_total(charges)
  claim every group in result { is_group_of(group, charges) }
  claim every charge in charges {
    any group in result { group.tax == charge.tax }
  }

  claim every group in result {
    any charge in charges { group.tax == charge.tax }
  }

  claim every later in 0..result.size {
    every earlier in 0..later { comes_before(result[earlier].tax, result[later].tax) }
  }

  var groups = List<Group>()
  for at, charge in charges {
    invariant every i in 0..groups.size {
      every j in 0..i { groups[i].tax != groups[j].tax }
    }

    invariant every done in charges[..at] { groups.any(group => group.tax == done.tax) }
    invariant every group in groups {
      any done in charges { group.tax == done.tax }
    }

    invariant every group in groups { is_group_of(group, charges[..at]) }

    expenses: Money = if charge.is_expense { charge.amount } else { 0 }
    discountable = charge.amount - expenses
    if groups.find_where(group => group.tax == charge.tax) is some(found) {
      groups[found].discountable += discountable
      groups[found].expenses += expenses
    } else {
      groups.push(Group { tax: charge.tax, discountable, expenses })
    }
  }

  groups.sort_by(group => (-group.tax.rate.units, group.tax.is_included))
  groups
}

fn tax_each(groups: [Group], shares: [Money]) -> List<Band> {
  require shares.size == groups.size
  claim result.size == groups.size
  claim every i in 0..groups.size {
    result[i].tax == groups[i].tax
      and result[i].discountable == groups[i].discountable
      and result[i].expenses == groups[i].expenses
      and result[i].discount == shares[i]
  }

  claim every band in result { is_taxed(band) and band.tax_amount >= 0 }
  claim result.sum(band => band.discount) == shares.sum()
  claim result.sum(band => band.net + band.tax_amount)
    == groups.sum(group => group.discountable)
      + groups.sum(group => group.expenses)
      - shares.sum()
      + result.sum(band => band.added_tax())

  var bands = List<Band>()
  for i, group in groups { bands.push(band_for(group, shares[i])) }

  bands
}

pub fn band_for(group: Group, discount: Money) -> Band {
  claim is_taxed(result) and result.tax_amount >= 0

  Group { tax, discountable, expenses } = group
  left = discountable + expenses - discount
  tax_amount = if tax.is_included {
    money.tax_within(left, tax.rate)
  } else {
    money.percent_of(left, tax.rate)
  }

  net = if tax.is_included { left - tax_amount } else { left }
  Band { tax, discountable, expenses, discount, net, tax_amount }
}
