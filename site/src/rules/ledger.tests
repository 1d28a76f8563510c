import ./invoice { Invoice, Party }
import ./line { Line, Tax, Terms }
import ./money { Quantity }
import ./samples { first_ledger, issue_all, issue_note, mixed, note_on, one_hour, plain, today }

fn is_read_with(text: Str, was: Str, now: Str) -> Bool {
  expect text.contains(was) and json.try_decode<Ledger>(text) is not none
  json.try_decode<Ledger>(text.replace(was, now)) is not none
}

test "what the first release saved is read back whole" {
  books = json.decode_saved<Ledger>(first_ledger)
  expect books.issued.map(entry => entry.document.bill.due) == [7798.86, 306.95]
  expect json.encode(books) == first_ledger
}

test "any document that's made is read back" (typed: Invoice) {
  made = Document(typed, today)
  expect json.try_decode<Document>(json.encode(made)) == made
}

test "the largest figures are read back" {
  lines = List.filled_by(6, id => Line {
    id,
    quantity: 99_999.99,
    terms: Terms { price: 9_999_999.99, tax: Tax { rate: 99.999, is_included: id < 2 } },
    discount: if id == 0 { :percent(99.999) } else { :nothing },
  })

  made = Document(Invoice { id: "a", lines, discount: :percent(33.333) }, today)
  expect json.try_decode<Document>(json.encode(made)) == made
}

test "an invoice that no longer adds up isn't read" {
  (was, now) = each(
    (`"carried":100.00`, `"carried":900.00`),
    (`"price":100.00`, `"price":900.00`),
    (`"end":1`, `"end":0`),
    (`"kind":"hours"`, `"kind":"expense"`),
    (`"discount":"nothing"}`, `"discount":{"percent":10}}`),
    (`"discount":"nothing",`, `"discount":{"amount":10},`),
    (`"days_to_pay"`, `"date":"2027-01-09","days_to_pay"`),
    (`"sheets":[`, `"sheets":[],"unread":[`),
    (
      `"price":100.00,"tax":{"rate":20.000,"is_included":false`,
      `"price":100.00,"tax":{"rate":20.000,"is_included":true`,
    ),
  )
  expect not is_read_with(json.encode(issue_all([one_hour])).replace(`"date":null,`, ""), was, now)
}

test "nor is one whose columns would hide its tax, its discount or an expense" {
  var discounted = plain, passed_on = plain
  discounted.lines[0].discount = :amount(0.01)
  passed_on.lines[0].terms.kind = :expense
  (draft, was) =
    each((one_hour, "only_tax"), (discounted, "only_discount"), (passed_on, "only_discount"))
  expect not is_read_with(json.encode(issue_all([draft])), was, "neither")
}

test "nor is one that couldn't have been issued" {
  (was, now) = each(
    (`"number":"A"`, `"number":""`),
    (`"number":"A"`, `"number":"a"`),
    (`"number":"A"`, `"number":"12345678901234567890"`),
    (`"Ada"`, `" "`),
    (`"Bo"`, `""`),
    (`"Work"`, `""`),
    (`"is_overfull":false`, `"is_overfull":true`),
  )
  expect not is_read_with(json.encode(issue_all([one_hour])), was, now)
}

test "an invoice whose client is one no-break space is still read" {
  expect is_read_with(json.encode(issue_all([one_hour])), "Bo", "\u{A0}")
}

test "only ASCII's spaces make a stored name or description blank" {
  free = Invoice { ..one_hour, lines: [Line { id: 1, description: "Work" }] }
  stored = json.encode(issue_all([free]))
  word = each(`"Ada"`, `"Bo"`, `"Work"`)
  for code in 0..=0x3000 {
    letter = Char.of(code) else panic("these are all characters")
    found = json.try_decode<Ledger>(stored.replace(word, json.encode("{letter}")))
    expect (found is none) == (code is 9..=13 | 32)
  }
}

// Nothing else on the invoice depends on a line's id or the days to pay.
fn count_refused_changes(stored: Str) -> Int {
  var changed = 0
  for at, byte in stored.bytes {
    if not byte.is_digit() { continue }
    (before, after) = (stored[..at], stored[at..])
    if not before.ends_with(`":`)
        or before.ends_with(`"id":`)
        or before.ends_with(`"days_to_pay":`) {
      continue
    }

    expect json.try_decode<Ledger>("{before}1{after}") is none
    changed += 1
  }

  changed
}

test "no figure that's part of a sum can be changed by itself" {
  set_time_limit(120s)
  expect count_refused_changes(first_ledger) > 150
}

test "an odd cent can't be moved to another rate, even if the sums are made to agree" {
  moved = first_ledger
    .replace(`"discount":0.01,"net":93.45`, `"discount":0.02,"net":93.44`)
    .replace(`"discount":0.02,"net":84.02`, `"discount":0.01,"net":84.03`)
  expect json.try_decode<Ledger>(moved) is none
}

fn with_three_notes() -> Ledger {
  var books = issue_all([mixed])
  issue_note(edit books, "A", "N1", [2.5, 1, 0])
  issue_note(edit books, "A", "N2", [0, 0, 1])
  issue_note(edit books, "A", "N3", [7.5, 2, 0])
  books
}

test "a ledger is read back with its notes" {
  books = with_three_notes()
  expect json.decode_saved<Ledger>(json.encode(books)) == books
}

test "no figure on a note can be changed by itself" {
  set_time_limit(120s)
  expect count_refused_changes(json.encode(with_three_notes())) > 130
}

test "no number is used twice across invoices and notes" {
  var books = issue_all([plain])
  issue_note(edit books, "A", "N1", [1])
  expect books.admit_note(note_on(books, "A", each("A", "N1"), [1])) fails NoteRefusal.number_taken
  expect books.issue_invoice(
    Issued("N1", Document(Invoice { ..plain, id: "b" }, today))
  ) fails Refusal.number_taken
}

test "a note is refused if another has been issued since it was written" {
  var books = issue_all([plain])
  late = note_on(books, "A", "N2", [each(Quantity(1), 3)])
  issue_note(edit books, "A", "N1", [3])
  expect books.admit_note(late) fails NoteRefusal.out_of_step
}

test "a note is refused by any invoice but its own" {
  given = note_on(issue_all([plain]), "A", "N1", [1])
  var books = issue_all([
    each(
      Invoice { ..plain, id: "b" },
      Invoice { ..plain, client: Party { name: "Cy" } },
      Invoice { ..plain, date: today.plus_days(-1) },
      Invoice { ..plain, lines: [Line { ..plain.lines[0], description: "Play" }] },
      Invoice { ..plain, lines: [Line { ..plain.lines[0], quantity: 0.5 }] },
    ),
  ])

  expect books.admit_note(given) fails NoteRefusal.out_of_step
}
