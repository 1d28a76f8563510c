import ./line { Kind, Tax, Terms }
import ./money { Percent, Price, Quantity }

fn added(rate: Percent) -> Tax { Tax { rate } }

fn included(rate: Percent) -> Tax { Tax { rate, is_included: true } }

fn sold(
  kind: Kind,
  quantity: Quantity,
  price: Price,
  tax: Tax,
  discount: Discount = :nothing,
) -> Line {
  Line { id: 0, quantity, terms: Terms { kind, price, tax }, discount }
}

test "a bill with three rates, both kinds of discount and an expense" {
  bill = Bill(
    [
      sold(:hours, 10, 80.00, added(20), discount: :percent(25)),
      sold(:goods, 3, 107.00, included(7), discount: :amount(21.00)),
      sold(:expense, 1, 50.00, added(20), discount: :percent(50)),
      sold(:expense, 2, 12.50, added(0)),
    ],
    :percent(10),
  )

  expect bill.charges.map(charge => charge.amount) == [600.00, 300.00, 50.00, 25.00]
  expect (bill.subtotal, bill.discountable, bill.discount) == (975.00, 900.00, 90.00)
  expect bill.bands.map(band => band.discount) == [60.00, 30.00, 0.00]
  expect bill.bands.map(band => band.net) == [590.00, 252.34, 25.00]
  expect bill.bands.map(band => band.tax_amount) == [118.00, 17.66, 0.00]
  expect bill.due == 1003.00
}

test "a price that includes tax is paid as it's quoted" {
  // No net price comes to 9.99 when 20% is added to it and rounded.
  expect Bill([sold(:goods, 1, 9.99, included(20))], :nothing).due == 9.99
}

test "tax is rounded once for each rate" {
  cheap = sold(:goods, 1, 0.03, added(20))
  expect Bill([cheap, cheap, cheap, cheap], :nothing).due == 0.14
}

test "in a tie, the odd cent of a discount goes to the highest rate" {
  lines = [added(20), added(5), added(0)].map(tax => sold(:goods, 1, 100.00, tax))
  expect Bill(lines, :amount(10.00)).bands.map(band => band.discount) == [3.34, 3.33, 3.33]
}

test "if one rate is both added and included and they tie, the added one gets the cent" {
  lines = [included(7), added(7)].map(tax => sold(:goods, 1, 100.00, tax))
  bands = Bill(each(lines, lines.reversed()), :amount(0.03)).bands
  expect bands.map(band => (band.tax, band.discount)) == [(added(7), 0.02), (included(7), 0.01)]
}

test "a larger remainder gets the cent before a higher rate does" {
  lines = [sold(:goods, 1, 80.00, added(20)), sold(:goods, 1, 20.00, included(5))]
  expect Bill(lines, :amount(0.03)).bands.map(band => band.discount) == [0.02, 0.01]
}

test "a discount that's larger than the work leaves the expenses to pay" {
  lines = [sold(:hours, 1, 40.00, added(20)), sold(:expense, 1, 70.00, added(20))]
  bill = Bill(lines, :amount(100.00))
  expect (bill.discount, bill.due) == (40.00, 84.00)
}

test "a bill of nothing but expenses gets no discount" {
  expect Bill([sold(:expense, 1, 70.00, added(0))], :percent(100)).due == 70.00
}

expect Bill([], :amount(5.00)).due == 0

test "the amount due is within rounding of one that's worked out exactly" (
  lines: List<Line>,
  off: Percent,
) {
  bill = Bill(lines, :percent(off))
  (all, cent) = (100_000, 100_000 * 100_000)
  var exact = i128(0)
  for charge in bill.charges {
    kept = if charge.is_expense { all } else { all - off.units }
    taxed = if charge.tax.is_included { all } else { all + charge.tax.rate.units }
    exact += i128(charge.amount.units) * kept * taxed
  }

  expect (i128(bill.due.units) * cent - exact).abs() <= cent + cent * 5 / 2 * bill.bands.size
}

test "neither the order of the lines nor a blank one changes the amount due" {
  (high, low) = (sold(:goods, 1, 1.00, added(100)), sold(:goods, 1, 1.00, added(0)))
  blank = sold(:goods, 1, 0, added(0))
  due = Bill([high, low], :amount(0.01)).due
  expect Bill([low, high], :amount(0.01)).due == due
  expect Bill([blank, high, low], :amount(0.01)).due == due
}

// With so few prices and rates, most of these bills have a tie.
test "reversing any small bill or dropping its blank lines leaves the amount due" (
  codes: List<u8>,
  cents: u8,
) {
  taxes = [added(100), included(100), added(50), added(0)]
  lines = codes.map(code => sold(Kind.all[code % 3], 1, Money(code / 3 % 3), taxes[code / 9 % 4]))
  overall = Discount.amount(Money.units(cents))
  due = Bill(lines, overall).due
  expect Bill(lines.reversed(), overall).due == due
  expect Bill(lines.filter(line => not line.is_blank()), overall).due == due
}
