import ./invoice { Invoice, Party }
import ./line { Line, Tax, Terms }
import ./money { Quantity }
import ./samples { issue_all, issue_note, mixed, note_on, one_hour, plain, today }

// The first release saved this. Don't write it again: people have invoices like these, and if a
// change to the rules can't read them, it needs a new version of the saved type.
const first_ledger: Str = embed "golden/first-ledger.json"

fn is_read_with(text: Str, was: Str, now: Str) -> Bool {
  expect text.contains(was) and json.try_decode<Ledger>(text) is not none
  json.try_decode<Ledger>(text.replace(was, now)) is not none
}

test "what the first release saved is read back whole" {
  books = json.decode_saved<Ledger>(first_ledger)
  expect books.issued.map(entry => entry.document.bill.due) == [7798.86, 306.95]
  expect json.encode(books) == first_ledger
}

test "any document that's made is read back" (typed: Invoice) {
  made = Document(typed, today)
  expect json.try_decode<Document>(json.encode(made)) == made
}

test "the largest figures are read back" {
  lines = List.filled_by(6, id => Line {
    id,
    quantity: 99_999.99,
    terms: Terms { price: 9_999_999.99, tax: Tax { rate: 99.999, is_included: id < 2 } },
    discount: if id == 0 { :percent(99.999) } else { :nothing },
  })

  made = Document(Invoice { id: "a", lines, discount: :percent(33.333) }, today)
  expect json.try_decode<Document>(json.encode(made)) == made
}

test "an invoice that no longer adds up isn't read" {
  (was, now) = each(
    (`"carried":100.00`, `"carried":900.00`),
    (`"price":100.00`, `"price":900.00`),
    (`"end":1`, `"end":0`),
    (`"kind":"hours"`, `"kind":"expense"`),
    (`"discount":"nothing"}`, `"discount":{"percent":10}}`),
    (`"discount":"nothing",`, `"discount":{"amount":10},`),
    (`"days_to_pay"`, `"date":"2027-01-09","days_to_pay"`),
    (`"sheets":[`, `"sheets":[],"unread":[`),
    (
      `"price":100.00,"tax":{"rate":20.000,"is_included":false`,
      `"price":100.00,"tax":{"rate":20.000,"is_included":true`,
    ),
  )
  expect not is_read_with(json.encode(issue_all([one_hour])).replace(`"date":null,`, ""), was, now)
}

test "nor is one whose columns would hide its tax, its discount or an expense" {
  var discounted = plain, passed_on = plain
  discounted.lines[0].discount = :amount(0.01)
  passed_on.lines[0].terms.kind = :expense
  (draft, was) =
    each((one_hour, "only_tax"), (discounted, "only_discount"), (passed_on, "only_discount"))
  expect not is_read_with(json.encode(issue_all([draft])), was, "neither")
}

test "nor is one that couldn't have been issued" {
  (was, now) = each(
    (`"number":"A"`, `"number":""`),
    (`"number":"A"`, `"number":"a"`),
    (`"number":"A"`, `"number":"12345678901234567890"`),
    (`"Ada"`, `" "`),
    (`"Bo"`, `""`),
    (`"Work"`, `""`),
    (`"is_overfull":false`, `"is_overfull":true`),
  )
  expect not is_read_with(json.encode(issue_all([one_hour])), was, now)
}

test "an invoice whose client is one no-break space is still read" {
  expect is_read_with(json.encode(issue_all([one_hour])), "Bo", "\u{A0}")
}

test "only ASCII's spaces make a stored name or description blank" {
  free = Invoice { ..one_hour, lines: [Line { id: 1, description: "Work" }] }
  stored = json.encode(issue_all([free]))
  word = each(`"Ada"`, `"Bo"`, `"Work"`)
  for code in 0..=0x3000 {
    letter = Char.of(code) else panic("these are all characters")
    found = json.try_decode<Ledger>(stored.replace(word, json.encode("{letter}")))
    expect (found is none) == (code is 9..=13 | 32)
  }
}

// Nothing else on the invoice depends on a line's id or the days to pay.
fn count_refused_changes(stored: Str) -> Int {
  var changed = 0
  for at, byte in stored.bytes {
    if not byte.is_digit() { continue }
    (before, after) = (stored[..at], stored[at..])
    if not before.ends_with(`":`)
        or before.ends_with(`"id":`)
        or before.ends_with(`"days_to_pay":`) {
      continue
    }

    expect json.try_decode<Ledger>("{before}1{after}") is none
    changed += 1
  }

  changed
}

test "no figure that's part of a sum can be changed by itself" {
  set_time_limit(120s)
  expect count_refused_changes(first_ledger) > 150
}

test "an odd cent can't be moved to another rate, even if the sums are made to agree" {
  moved = first_ledger
    .replace(`"discount":0.01,"net":93.45`, `"discount":0.02,"net":93.44`)
    .replace(`"discount":0.02,"net":84.02`, `"discount":0.01,"net":84.03`)
  expect json.try_decode<Ledger>(moved) is none
}

fn numbers_in(text: Str) -> List<Text> { salvage(text).issued.map(entry => entry.number) }

test "the sound invoices are salvaged from a damaged ledger" {
  expect salvage(first_ledger) == json.decode_saved<Ledger>(first_ledger)
  expect numbers_in(first_ledger.replace("7798.86", "7798.87")) == ["2027-001"]
  expect numbers_in(first_ledger.replace("306.95", "null")) == ["EXAMPLE-1"]
  expect numbers_in(first_ledger.replace("2027-001", "EXAMPLE-1")) == ["EXAMPLE-1"]
  expect numbers_in(each("", "[]")).is_empty()
}

expect numbers_given(first_ledger[..first_ledger.size - 9]) == ["EXAMPLE-1", "2027-001"]
expect numbers_given("").is_empty()

expect numbers_given(json.encode(issue_all([Invoice { ..one_hour, notes: `"number":"B"` }])))
  == ["A"]

fn with_three_notes() -> Ledger {
  var books = issue_all([mixed])
  issue_note(edit books, "A", "N1", [2.5, 1, 0])
  issue_note(edit books, "A", "N2", [0, 0, 1])
  issue_note(edit books, "A", "N3", [7.5, 2, 0])
  books
}

test "a ledger is read back with its notes" {
  books = with_three_notes()
  expect json.decode_saved<Ledger>(json.encode(books)) == books
}

test "no figure on a note can be changed by itself" {
  set_time_limit(120s)
  expect count_refused_changes(json.encode(with_three_notes())) > 130
}

test "no number is used twice across invoices and notes" {
  var books = issue_all([plain])
  issue_note(edit books, "A", "N1", [1])
  expect books.add_note(note_on(books, "A", each("A", "N1"), [1])) fails NoteRefusal.number_taken
  expect books.add(
    Issued("N1", Document(Invoice { ..plain, id: "b" }, today))
  ) fails Refusal.number_taken
}

test "a note is refused if another has been issued since it was written" {
  var books = issue_all([plain])
  late = note_on(books, "A", "N2", [each(Quantity(1), 3)])
  issue_note(edit books, "A", "N1", [3])
  expect books.add_note(late) fails NoteRefusal.out_of_step
}

test "a note is refused by any invoice but its own" {
  given = note_on(issue_all([plain]), "A", "N1", [1])
  var books = issue_all([
    each(
      Invoice { ..plain, id: "b" },
      Invoice { ..plain, client: Party { name: "Cy" } },
      Invoice { ..plain, date: today.plus_days(-1) },
      Invoice { ..plain, lines: [Line { ..plain.lines[0], description: "Play" }] },
      Invoice { ..plain, lines: [Line { ..plain.lines[0], quantity: 0.5 }] },
    ),
  ])

  expect books.add_note(given) fails NoteRefusal.out_of_step
}

fn restored(here: Ledger, other: Ledger) -> List<Text> {
  var books = copy here
  books.merge(other)
  books.merge_notes(other)
  books.credit_notes.map(given => given.number)
}

test "a restore adds the notes that follow on from this browser's" {
  var here = issue_all([mixed])
  expect restored(each(Ledger(), copy here), with_three_notes()) == ["N1", "N2", "N3"]
  issue_note(edit here, "A", "N1", [2.5, 1, 0])
  expect restored(here, with_three_notes()) == ["N1", "N2", "N3"]
  expect restored(with_three_notes(), here) == ["N1", "N2", "N3"]
}

test "an earlier note with the same figures isn't the same note" {
  var here = issue_all([mixed])
  issue_note(edit here, "A", "M1", [2.5, 1, 0])
  expect restored(here, with_three_notes()) == ["M1"]
}

test "an invoice that only differs in what a note leaves out isn't its very invoice" {
  expect restored(issue_all([Invoice { ..mixed, notes: "Thanks" }]), with_three_notes()).is_empty()
}

test "a note whose number is taken keeps out the ones after it" {
  expect restored(issue_all([Invoice { ..plain, id: "n2" }]), with_three_notes()) == ["N1"]
}

test "an invoice isn't restored under a note's number" {
  var here = with_three_notes()
  here.merge(issue_all([Invoice { ..plain, id: "n2" }]))
  expect here == with_three_notes()
}

test "a note finds its invoice even if that gets another id here" {
  var here = Ledger()
  here.add(Issued("B", Document(plain, today)))
  expect restored(here, with_three_notes()) == ["N1", "N2", "N3"]
}

fn numbers_of(notes: [CreditNote]) -> Text { notes.map(given => given.number).join(" ") }

test "damage sets aside the notes that rest on it, until that's restored" {
  var whole = with_three_notes()
  whole.merge(issue_all([Invoice { ..plain, id: "b" }]))
  issue_note(edit whole, "B", "M1", [1])
  (was, now, kept, waiting) = each(
    (`"due":1124.71`, `"due":1124.72`, "M1", "N1 N2 N3"),
    (`"amount":271.40`, `"amount":271.41`, "M1", "N2 N3"),
    (`"quantity":2.50`, `"quantity":3.50`, "M1", "N2 N3"),
    (`"amount":69.49`, `"amount":null`, "N1 M1", "N3"),
    (`"amount":783.82`, `"amount":783.83`, "N1 N2 M1", ""),
  )
  text = json.encode(whole).replace(was, now)
  expect json.try_decode<Ledger>(text) is none
  var books = json.decode_saved<Ledger>(json.encode(salvage(text)))
  expect (numbers_of(books.credit_notes), numbers_of(books.set_aside)) == (kept, waiting)

  books.merge(whole)
  books.merge_notes(whole)
  books.bring_back()
  expect books.notes_on("A") == whole.notes_on("A") and books.set_aside.is_empty()
}

test "a note that was set aside doesn't come back to another invoice with that number" {
  var books = salvage(json.encode(with_three_notes()).replace("1124.71", "1124.72"))
  books.merge(issue_all([Invoice { ..mixed, client: Party { name: "Cy" } }]))
  books.bring_back()
  expect books.credit_notes.is_empty() and books.set_aside.size == 3
}

test "the invoices are salvaged even if the notes are no longer a list" {
  text = json.encode(with_three_notes()).replace(`"credit_notes":[`, `"credit_notes":0,"lost":[`)
  expect json.try_decode<Ledger>(text) is none and numbers_in(text) == ["A"]
}

// N1 credited one hour of A, and is damaged. N2 credited two more, and is set aside.
fn with_one_set_aside() -> Ledger {
  var books = issue_all([plain])
  issue_note(edit books, "A", "N1", [1])
  issue_note(edit books, "A", "N2", [2])
  salvage(json.encode(books).replace(`"amount":25.00`, `"amount":26.00`))
}

test "a restore gives a set-aside note's number to nothing else, and doesn't lose that note" {
  var books = with_one_set_aside()
  var other = issue_all([plain, Invoice { ..plain, id: "b", client: Party { name: "Cy" } }])
  held = copy books.set_aside[0]
  match each(1, 2, 3) {
    1 => other.add(Issued("N2", Document(Invoice { ..plain, id: "c" }, today)))
    2 => issue_note(edit other, "B", "N2", [2])
    else => {
      issue_note(edit other, "A", "N1", [1])
      issue_note(edit other, "A", "N2", [3])
    }
  }

  books.restore(other)
  expect books.numbered("B") is not none and books.numbered("N2") is none
  expect (books.credit_notes + books.set_aside).filter(given => given.number == "N2") == [held]
}

test "a note that's set aside, and damaged too, gives way to the backup's copy of it" {
  var whole = issue_all([plain])
  issue_note(edit whole, "A", "N1", [1])
  (was, now) = each(
    (`"price":25.00`, `"price":26.00`),
    (`"place":0`, `"place":7`),
    (`"invoice":"A"`, `"invoice":"Z"`),
  )
  var books = salvage(json.encode(whole).replace(was, now))
  expect numbers_of(books.set_aside) == "N1"
  books.restore(whole)
  expect books.credit_notes == whole.credit_notes and books.set_aside.is_empty()
}

test "a ledger in which a set-aside note's number was given again is read, and keeps both" {
  var listed = issue_all([plain, Invoice { ..plain, id: "b" }])
  issue_note(edit listed, "A", "N1", [1])
  if each(true, false) {
    issue_note(edit listed, "B", "N2", [2])
  } else {
    listed.add(Issued("N2", Document(Invoice { ..plain, id: "c" }, today)))
  }

  set_aside = with_one_set_aside().set_aside
  stored = Stored { issued: listed.issued, credit_notes: listed.credit_notes, set_aside }
  var books = json.decode_saved<Ledger>(json.encode(stored))
  books.restore(listed)
  expect json.encode(books) == json.encode(stored) and salvage(json.encode(books)) == books
}
