// The kinds of number that an invoice has, and the only places where one is rounded.

pub type Money = Decimal(2)
pub type Hundredths = Decimal(2)
pub type Thousandths = Decimal(3)

// These limits are what the sheet's columns have room to print.
pub type Price = Money where 0 <= it <= 9_999_999.99
pub type Quantity = Hundredths where 0 <= it <= 99_999.99

// Some sales taxes need three places, such as New York's 8.875%.
pub type Percent = Thousandths where 0 <= it <= 100

// This is 100% in a Percent's units.
pub const whole = 100_000

// Whether `cents` is the whole number nearest to a fraction, with a half going up.
pub spec fn is_rounded(cents: Int, numerator: Int, denominator: Int) -> Bool {
  -denominator < 2 * (cents * denominator - numerator) <= denominator
}

pub fn times(price: Price, quantity: Quantity) -> Money {
  claim result >= 0 and is_rounded(result.units, price.units * quantity.units, 100)

  Money.units((price.units * quantity.units + 50) / 100)
}

pub fn percent_of(amount: Money, percent: Percent) -> Money {
  require amount >= 0
  claim 0 <= result <= amount
  claim is_rounded(result.units, amount.units * percent.units, whole)

  fraction_of(amount, percent.units, whole)
}

// Returns the part of `gross` that is tax.
pub fn tax_within(gross: Money, rate: Percent) -> Money {
  require gross >= 0
  claim 0 <= result <= gross
  claim is_rounded(result.units, gross.units * rate.units, whole + rate.units)

  fraction_of(gross, rate.units, whole + rate.units)
}

fn fraction_of(amount: Money, numerator: Int, denominator: Int) -> Money {
  require amount >= 0 and 0 <= numerator <= denominator and denominator > 0
  claim 0 <= result <= amount
  claim is_rounded(result.units, amount.units * numerator, denominator)

  amount.mul_div(numerator, denominator, :half_up) else never
}

// Shares an amount in proportion to the weights. The odd cents go to the largest remainders.
pub fn share(amount: Money, weights: [Money]) -> List<Money> {
  require 0 <= amount <= weights.sum() and weights.all(weight => weight >= 0)
  claim result.size == weights.size and result.sum() == amount
  claim every i in 0..weights.size { 0 <= result[i] <= weights[i] }
  claim every i in 0..weights.size {
    is_fair(result[i].units, amount.units, weights[i].units, weights.sum().units)
  }

  amount.split_by_weights(weights.map(weight => weight.units))
    else List.filled(weights.size, Money.units(0))
}

// Whether `part` is less than a cent away from the exact share, `amount * weight / total`.
pub spec fn is_fair(part: Int, amount: Int, weight: Int, total: Int) -> Bool {
  if total == 0 { part == 0 } else { -total < part * total - amount * weight < total }
}
