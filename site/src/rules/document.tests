import ./line { Line, Terms }
import ./style { Style }

const today = Date { year: 2027, month: 12, day: 20 }

fn invoice_of(count: Size) -> Invoice {
  Invoice {
    id: "a",
    lines: List.filled_by(count, id => Line { id, terms: Terms { price: 10.00 } }),
  }
}

fn carried(invoice: Invoice) -> List<Text> {
  Document(invoice, today).sheets.map(sheet => sheet.carried.text())
}

test "shorter paper breaks sooner" {
  expect carried(invoice_of(40)) == ["140.00", "310.00", "400.00"]
  expect carried(Invoice { ..invoice_of(40), style: Style { paper: :letter } })
    == ["130.00", "290.00", "400.00"]
}

test "a long description or address pushes lines onto the next sheet" {
  var invoice = invoice_of(20)
  invoice.lines[0].description = "word ".repeat(32)
  expect carried(invoice) == ["140.00", "200.00"]
  invoice.sender.details = "line\n".repeat(6)
  expect carried(invoice) == ["110.00", "200.00"]
}

test "an invoice is dated today unless a date was chosen" {
  expect Document(invoice_of(1), today).due_date() == Date.of(2028, 1, 3)
  dated = Invoice { ..invoice_of(1), date: Date.of(2027, 2, 1), days_to_pay: 30 }
  expect Document(dated, today).due_date() == Date.of(2027, 3, 3)
}
