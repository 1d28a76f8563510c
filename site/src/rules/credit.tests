import ./invoice { Invoice }
import ./line { Discount, Kind, Terms }
import ./samples { mixed, one_hour, plain, today }

fn credit_in_turn(invoice: Invoice, asked: [List<Quantity>]) -> List<Credit> {
  original = Document(invoice, today)
  var credits = List<Credit>()
  for quantities in asked { credits.push(Credit(original, credits, quantities)) }

  credits
}

fn amounts(credit: Credit) -> List<Money> { credit.rows.map(row => row.charge.amount) }

fn taxes(credit: Credit) -> List<Money> { credit.bands.map(band => band.tax_amount) }

test "crediting everything gives the invoice's own figures" {
  all = credit_in_turn(mixed, [[10, 3, 1]])[0]
  expect amounts(all) == [855.00, 96.30, 58.40] and taxes(all) == [165.01, 5.97]
  expect (all.discount, all.amount) == (50.00, 1124.71)
}

test "each note has what they credit together, less the earlier ones" {
  notes = credit_in_turn(mixed, [[2.5, 1, 0], [0, 0, 1], [7.5, 2, 0]])
  expect notes.map(amounts) == [[213.75, 32.10], [58.40], [641.25, 64.20]]
  expect notes[0].bands.map(band => band.discount) == [11.24, 1.69]
  expect notes.map(note => note.discount) == [12.93, 0, 37.07]
  expect notes.map(taxes) == [[38.48, 1.99], [11.09], [115.44, 3.98]]
  expect notes.map(note => note.amount) == [271.40, 69.49, 783.82]
  expect notes[1].rows.map(row => row.index) == [2]
}

test "odd cents move between notes, and none is lost" {
  terms = Terms { kind: :goods, price: 10.00, tax: Tax { rate: 19 } }
  items = Invoice { ..one_hour, lines: [Line { id: 1, quantity: 3, terms }], discount: :amount(1) }
  thirds = credit_in_turn(items, [[1], [1], [1]])
  expect thirds.map(note => note.discount) == [0.33, 0.34, 0.33]
  expect thirds.flat_map(taxes) == [1.84, 1.83, 1.84]
  expect thirds.map(note => note.amount) == [11.51, 11.49, 11.51]

  hour = Invoice { ..one_hour, lines: [Line { id: 1, terms: Terms { price: 33.33 } }] }
  expect credit_in_turn(hour, [[0.5], [0.5]]).map(note => note.amount) == [16.67, 16.66]
}

test "no more can be credited than is left" {
  (original, earlier) = (Document(plain, today), credit_in_turn(plain, [[3]]))
  expect left_on(original, earlier) == [1] and remaining(original, earlier) == 25.00
  expect is_left(original, earlier, [1]) and not is_left(original, earlier, [1.01])
  expect not is_left(original, earlier, [1, 0])
}

test "an invoice is cancelled by its quantities, and not by its amount" {
  with_gift = Invoice { ..plain, lines: plain.lines + [Line { id: 2, description: "Gift" }] }
  original = Document(with_gift, today)
  expect not is_cancelled(original, credit_in_turn(with_gift, [[4, 0]]))
  expect is_cancelled(original, credit_in_turn(with_gift, [[4, 0], [0, 1]]))

  nothing = Invoice { ..plain, lines: [Line { ..plain.lines[0], quantity: 0 }] }
  expect not is_cancelled(Document(nothing, today), [])
}

// The rest compares the notes with README.md's three steps, worked out in whole cents.

fn nearest(amount: Int, numerator: Int, denominator: Int) -> Int {
  if denominator == 0 { return 0 }
  Int((i128(amount) * numerator * 2 + denominator) / (i128(denominator) * 2))
}

// Returns each line's amount and discount, and then each rate's discount and tax.
fn model(original: Document, credited: [Int]) -> List<Int> {
  var figures = List<Int>()
  for i, line in original.invoice.lines {
    charged = original.bill.charges[i]
    full = nearest(line.terms.price.units, credited[i], 100)
    off = nearest(charged.discount.units, full, charged.full.units)
    figures += [full - off, off]
  }

  for band in original.bill.bands {
    var all = 0, discountable = 0
    for i, line in original.invoice.lines {
      if line.terms.tax != band.tax { continue }
      all += figures[2 * i]
      if line.terms.kind != :expense { discountable += figures[2 * i] }
    }

    off = nearest(band.discount.units, discountable, band.discountable.units)
    rate = band.tax.rate.units
    figures += [
      off,
      nearest(all - off, rate, 100_000 + if band.tax.is_included { rate } else { 0 }),
    ]
  }

  figures
}

// Returns the same figures, added up from what's printed.
fn printed(original: Document, rows: [Row], rates: [Band]) -> List<Int> {
  var figures = List<Int>()
  for i in 0..original.invoice.lines.size {
    own = rows.filter(row => row.index == i)
    figures += [own.sum(row => row.charge.amount.units), own.sum(row => row.charge.discount.units)]
  }

  for band in original.bill.bands {
    own = rates.filter(other => other.tax == band.tax)
    figures += [own.sum(it => it.discount.units), own.sum(it => it.tax_amount.units)]
  }

  figures
}

// Each of `parts` is a note, and takes that many 255ths of what's left of each line. The last note
// takes the rest.
fn check_notes(invoice: Invoice, parts: [List<u8>]) {
  original = Document(invoice, today)
  bill = original.bill
  charged = printed(
    original,
    List.filled_by(bill.charges.size, index => Row {
      index,
      line: invoice.lines[index],
      charge: bill.charges[index],
    }),
    bill.bands,
  )

  var credits = List<Credit>(), credited = List.filled(invoice.lines.size, 0)
  for step in 0..=parts.size {
    var asked = List<Quantity>()
    for i, line in invoice.lines {
      part: u8 = if step == parts.size { 255 } else { parts[step].get(i) else 0 }
      hundredths = (line.quantity.units - credited[i]) * part / 255
      asked.push(Quantity(Hundredths.units(hundredths)))
      credited[i] += hundredths
    }

    note = Credit(original, credits, asked)
    expect printed(original, note.rows, note.bands).all(figure => figure >= 0)
    expect note.bands.all(band => band.net >= 0 and band.discount <= band.discountable)
    expect json.try_decode<Credit>(json.encode(note)) == note
    credits.push(note)

    together = printed(original, credits.flat_map(it => it.rows), credits.flat_map(it => it.bands))
    expect together == model(original, credited)
    expect every i in 0..charged.size { together[i] <= charged[i] }
    if step == parts.size { expect together == charged }
  }

  expect remaining(original, credits) == 0 and is_cancelled(original, credits)
}

test "any invoice's notes agree with the model" (invoice: Invoice, parts: List<List<u8>>) {
  check_notes(invoice, parts)
}

// With a few cents on each line, nearly every step is rounded.
test "so do those of an invoice in small change" (
  codes: List<u16>,
  off: u8,
  parts: List<List<u8>>,
) {
  rates = [Tax { rate: 50 }, Tax { rate: 50, is_included: true }, Tax { rate: 19 }]
  discounts: List<Discount> = [:nothing, :percent(50), :amount(0.03), :percent(100)]
  lines = codes.map(code => Line {
    id: 0,
    quantity: Hundredths.units(50 * (code % 7)),
    terms: Terms {
      kind: Kind.all[code % 3],
      price: Money.units(code % 11),
      tax: rates[code / 3 % 3],
    },
    discount: discounts[code % 4],
  })

  check_notes(Invoice { id: "a", lines, discount: :amount(Money.units(off % 16)) }, parts)
}

test "and those of the largest figures" {
  lines = List.filled_by(6, id => Line {
    id,
    quantity: 99_999.99,
    terms: Terms { price: 9_999_999.99, tax: Tax { rate: 99.999, is_included: id < 2 } },
    discount: :percent(33.333),
  })

  check_notes(Invoice { id: "a", lines, discount: :percent(33.333) }, [[1, 254, 7], [99, 0, 0, 3]])
}
