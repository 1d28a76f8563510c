test "a change makes the example touched, and only her name makes it hers" {
  (changed, renamed) =
    (Invoice { ..draft, notes: "" }, Invoice { ..draft, sender: Party { name: "Ada" } })
  copied = Invoice { ..draft, id: "copy" }
  all = [draft, changed, renamed, copied]
  expect all.map(is_example) == [true, true, false, true]
  expect all.map(is_untouched) == [true, false, false, false]
  expect all.map(it => is_its_id(it.id)) == [true, true, true, false]
}

test "a price is hers once she has saved it, even with a release that didn't mark it" {
  price = each(saved_prices)
  expect is_untouched_price(price)
  expect not is_untouched_price(SavedPrice { ..price, is_chosen: true })
  expect not is_untouched_price(SavedPrice { ..price, terms: Terms { ..price.terms, price: 1.00 } })
  expect not is_untouched_price(SavedPrice { ..price, name: "Audit" })
}
