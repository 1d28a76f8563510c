import ./line { Discount, Kind, Tax, Terms }
import ./money { Percent, Price }

fn beside_a_plain_line(terms: Terms, discount: Discount = :nothing) -> Columns {
  columns_for([Line { id: 1, terms: Terms { price: 60.00 } }, Line { id: 2, terms, discount }])
}

expect columns_for([]) == :neither

test "any rate above 0% brings the tax column, even on a free line" {
  (price, is_included) = (each(Price(0), 45.00), each(false, true))
  expect beside_a_plain_line(Terms { price, tax: Tax { rate: 0, is_included } }) == :neither
  expect beside_a_plain_line(Terms { price, tax: Tax { rate: 0.001, is_included } }) == :only_tax
}

test "whatever is printed under Discount brings that column" {
  expect beside_a_plain_line(Terms { price: 45.00 }, discount: :amount(0.01)) == :only_discount
  expect beside_a_plain_line(Terms { price: 45.00 }, discount: :percent(10)) == :only_discount
  expect beside_a_plain_line(Terms { price: 0 }, discount: :percent(10)) == :only_discount
  expect beside_a_plain_line(Terms { kind: :expense, price: 45.00 }) == :only_discount
}

test "an amount off a free line takes nothing off, and isn't printed" {
  expect beside_a_plain_line(Terms { price: 0 }, discount: :amount(5.00)) == :neither
}
