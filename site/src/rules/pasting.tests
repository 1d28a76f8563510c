import ./example

fn pasted(text: Str) -> List<Text> {
  lines = read_rows(text, example.saved_prices, Terms { price: 50.00 }, :eur)
  lines.map(it => "{it.description} {it.quantity} {it.terms.price} {it.terms.tax.rate}")
}

expect pasted("Call\t0:45\r\n\t\r\ndesign\t2\r\nInk\t\t3,50\t7%\r\n")
  == ["Call 0.75 50.00 0.000", "design 2.00 95.00 19.000", "Ink 1.00 3.50 7.000"]

expect pasted("Call\t1\nInk\tsome") fails UnreadableRow { row: 2 }
expect pasted("Call\t2\t40\t80") fails UnreadableRow { row: 1 }

expect is_from_spreadsheet("Call\t0:45", :eur)
expect is_from_spreadsheet("Logo\t\tCHF 25.00", :chf)
expect not is_from_spreadsheet(each("•\tTwo calls", "12\n13", "\t", ""), :eur)

test "a cell that has only spaces is empty, whichever kind they are" {
  text = "Call\t_\t_\t_\t_\n_\t_".replace("_", each(" ", "\u{A0}", "\u{202F}"))
  expect pasted(text) == ["Call 1.00 50.00 0.000"] and not is_from_spreadsheet(text, :eur)
}
