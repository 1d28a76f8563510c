// The kinds of number that an invoice has, and the only places where one is rounded.

pub type Money = Decimal(2)
pub type Hundredths = Decimal(2)
pub type Thousandths = Decimal(3)

// These limits are what the sheet's columns have room to print.
pub type Price = Money where 0 <= it <= 9_999_999.99
pub type Quantity = Hundredths where 0 <= it <= 99_999.99

// Some sales taxes need three places, such as New York's 8.875%.
pub type Percent = Thousandths where 0 <= it <= 100

// This is 100% in a Percent's units.
pub const whole = 100_000

// Whether `cents` is the whole number nearest to a fraction of `amount`, with a half going up. The
// product is left to this function, since it may not fit an Int when a saved invoice is tested.
pub spec fn is_rounded(cents: Int, amount: Int, numerator: Int, denominator: Int) -> Bool {
  -denominator < 2 * (cents * denominator - amount * numerator) <= denominator
}

pub fn times(price: Price, quantity: Quantity) -> Money {
  claim result >= 0 and is_rounded(result.units, price.units, quantity.units, 100)

  Money.units((price.units * quantity.units + 50) / 100)
}

pub fn percent_of(amount: Money, percent: Percent) -> Money {
  require amount >= 0
  claim 0 <= result <= amount
  claim is_rounded(result.units, amount.units, percent.units, whole)

  fraction_of(amount, percent.units, whole)
}

// Returns the part of `gross` that is tax.
pub fn tax_within(gross: Money, rate: Percent) -> Money {
  require gross >= 0
  claim 0 <= result <= gross
  claim is_rounded(result.units, gross.units, rate.units, whole + rate.units)

  fraction_of(gross, rate.units, whole + rate.units)
}

// Whether `cents` is as much of `amount` as `part` is of `total`, to the nearest cent.
pub spec fn is_in_proportion(cents: Money, amount: Money, part: Money, total: Money) -> Bool {
  if total == 0 {
    cents == 0
  } else {
    is_rounded(cents.units, amount.units, part.units, total.units)
  }
}

pub fn in_proportion(amount: Money, part: Money, total: Money) -> Money {
  require amount >= 0 and 0 <= part <= total
  claim is_in_proportion(result, amount, part, total)

  if total == 0 { 0 } else { fraction_of(amount, part.units, total.units) }
}

fn fraction_of(amount: Money, numerator: Int, denominator: Int) -> Money {
  require amount >= 0 and 0 <= numerator <= denominator and denominator > 0
  claim 0 <= result <= amount
  claim is_rounded(result.units, amount.units, numerator, denominator)

  amount.mul_div(numerator, denominator, :half_up) else never
}

// Shares an amount in proportion to the weights. The odd cents go to the largest remainders, and in
// a tie to the earlier weight. Decimal.split_by_weights does the same, but doesn't claim to.
pub fn share(amount: Money, weights: [Money]) -> List<Money> {
  require 0 <= amount <= weights.sum() and weights.all(weight => weight >= 0)
  claim result.size == weights.size and result.sum() == amount
  claim every i in 0..weights.size { 0 <= result[i] <= weights[i] }
  claim every i in 0..weights.size {
    is_fair(result[i].units, amount.units, weights[i].units, weights.sum().units)
  }

  claim every later in 0..weights.size {
    every earlier in 0..later {
      are_served_in_turn(
        shortfall(result[earlier], amount, weights[earlier], weights.sum()),
        shortfall(result[later], amount, weights[later], weights.sum()),
        weights.sum(),
      )
    }
  }

  total = weights.sum()
  if total == 0 { return List.filled(weights.size, Money.units(0)) }

  var parts = List<Money>(), owed = List<Int>()
  for at, weight in weights {
    invariant parts.size == at and owed.size == at
    invariant every i in 0..at { owed[i] == shortfall(parts[i], amount, weights[i], total) }
    invariant every i in 0..at { 0 <= owed[i] < total.units }
    invariant owed.sum() == shortfall(parts.sum(), amount, weights[..at].sum(), total)

    (part, remainder) = rounded_down(amount, weight, total)
    parts.push(part)
    owed.push(remainder)
  }

  while parts.sum() < amount {
    invariant parts.size == weights.size and owed.size == weights.size and parts.sum() <= amount
    invariant every i in 0..owed.size { owed[i] == shortfall(parts[i], amount, weights[i], total) }
    invariant every i in 0..owed.size { -total.units < owed[i] < total.units }
    invariant owed.sum() == shortfall(parts.sum(), amount, total, total)
    invariant every later in 0..owed.size {
      every earlier in 0..later { are_served_in_turn(owed[earlier], owed[later], total) }
    }

    next = first_largest(owed)
    prove owed.sum() > 0
    prove owed[next] > 0
    parts[next] += 0.01
    owed[next] -= total.units
  }

  prove every i in 0..weights.size { 0 <= parts[i] <= weights[i] } by {
    fair_is_within(parts[i].units, amount.units, weights[i].units, total.units)
  }

  parts
}

fn rounded_down(amount: Money, weight: Money, total: Money) -> (Money, Int) {
  require 0 <= amount <= total and weight >= 0 and total > 0
  claim result.1 == shortfall(result.0, amount, weight, total) and 0 <= result.1 < total.units

  product = i128(amount.units) * weight.units
  (Money.units(Int(product / total.units)), Int(product % total.units))
}

fn first_largest(numbers: [Int]) -> Size {
  require numbers.size > 0
  claim result < numbers.size
  claim every number in numbers { number <= numbers[result] }
  claim every i in 0..result { numbers[i] < numbers[result] }

  var found: Size = 0
  for at, number in numbers {
    if number > numbers[found] { found = at }
  }

  found
}

// Whether `part` is less than a cent away from the exact share, `amount * weight / total`.
pub spec fn is_fair(part: Int, amount: Int, weight: Int, total: Int) -> Bool {
  if total == 0 { part == 0 } else { -total < part * total - amount * weight < total }
}

proof fn fair_is_within(part: Int, amount: Int, weight: Int, total: Int) {
  require 0 <= amount <= total and weight >= 0 and is_fair(part, amount, weight, total)
  claim 0 <= part <= weight
}

// How far `part` is below the exact share, counting `total.units` to the cent. That's its
// remainder, or a cent less if it was given an odd one.
pub spec fn shortfall(part: Money, amount: Money, weight: Money, total: Money) -> Int {
  amount.units * weight.units - part.units * total.units
}

// Of two parts with these shortfalls, neither has a cent that the other has a better right to.
pub spec fn are_served_in_turn(earlier: Int, later: Int, total: Money) -> Bool {
  total == 0 or -total.units < later - earlier <= total.units
}

// This says what those two come to, in the usual terms. Each part is its exact share rounded down,
// or a cent more. If one gets that cent and another doesn't, it has the larger remainder, or they
// tie and it comes first.
pub proof fn odd_cents_go_to_the_largest_remainders(
  amount: Money,
  weights: [Money],
  given: Size,
  passed_over: Size,
) {
  require 0 < amount <= weights.sum() and weights.all(weight => weight >= 0)
  require given < weights.size and passed_over < weights.size

  spec parts = share(amount, weights)
  spec total = weights.sum().units
  spec first = amount.units * weights[given].units
  spec second = amount.units * weights[passed_over].units
  claim first / total <= parts[given].units <= first / total + 1
  claim if parts[given].units > first / total and parts[passed_over].units == second / total {
    first % total > second % total or (first % total == second % total and given < passed_over)
  }
}
