import json
import time { Date }
import ./invoice { Invoice }
import ./ledger { Issued, Refusal }
import ./money
import ./note { CreditNote }
import ./samples { next_note, one_hour }

fn dated(id: Str, year: Int) -> Document {
  Document(Invoice { ..one_hour, id }, Date.of(year, 6, 1) else panic("that's a date"))
}

fn ledger_of(numbers: [Str]) -> Ledger {
  var books = Ledger()
  for number in numbers { books.issue_invoice(Issued(number, dated(number, 2027))) }

  books
}

fn after(number: Str, year: Int) -> Text { suggest(ledger_of([number]), dated("next", year), []) }

expect suggest(Ledger(), dated("first", 2027), []) == "2027-001"
expect after("2027-009", 2027) == "2027-010"
expect after("2027-009", 2028) == "2028-001"
expect after("14/2027", 2027) == "15/2027"
expect after("14/2027", 2028) == "01/2028"
expect after("INV99", 2028) == "INV100"
expect after("FIRST", 2027) == "FIRST-2"
expect suggest(ledger_of(["A3", "A2", "A1"]), dated("next", 2027), []) == "A4"

test "a year in two digits isn't taken for the count" {
  (number, this_year, next_year) =
    each(("14/27", "15/27", "01/28"), ("27-014", "27-015", "28-001"), ("28/27", "29/27", "01/28"))
  expect (after(number, 2027), after(number, 2028)) == (this_year, next_year)
}

test "if several runs could be the year, it's where it was before, or else the last" {
  (numbers, this_year, next_year) = each(
    ("26/27 27/27", "28/27", "01/28"),
    ("27-26 27-27", "27-28", "28-01"),
    ("2027-26 27-27", "27-28", "28-01"),
    ("27-26 A27-27 B27-27", "B27-28", "B28-01"),
    ("27-27", "28-27", "01-28"),
    ("27-26 A1 27-27", "28-27", "01-28"),
    ("1-1-27 27-27", "28-27", "01-28"),
  )
  books = ledger_of(numbers.words().list())
  expect suggest(books, dated("next", 2027), []) == this_year
  expect suggest(books, dated("next", 2028), []) == next_year
}

test "passing over the numbers that are taken or lost doesn't move the year" {
  expect suggest(ledger_of(["27-27", "27-26"]), dated("next", 2027), ["27-28"]) == "27-29"
  expect suggest(ledger_of(["26/27"]), dated("next", 2027), ["27/27"]) == "28/27"
}

expect after("1001/27", 2027) == "1002/27"

test "a year that's joined to its count starts again" {
  (number, this_year, next_year) = each(
    ("20270041", "20270042", "20280001"),
    ("INV2027001", "INV2027002", "INV2028001"),
    ("2027999", "20271000", "2028001"),
    ("20272027", "20272028", "20280001"),
    ("RE-202701-05", "RE-202701-06", "RE-202801-01"),
  )
  expect (after(number, 2027), after(number, 2028)) == (this_year, next_year)
}

// None of these begins with its own year.
expect after("100041", each(2027, 2028)) == "100042"
expect after("20260041", each(2026, 2027, 2028)) == "20260042"
expect after("412027", each(2027, 2028)) == "412028"

// None of these has a year in two digits.
expect after("2027-27", 2027) == "2027-28"
expect after("2026-27", 2027) == "2026-28"
expect after("INV-27", each(2027, 2028)) == "INV-28"
expect after("14/027", 2027) == "14/028"
expect after("14/26", 2027) == "14/27"

expect read_number(" inv-7 ") == "INV-7"
expect read_number(each("", " ", "A 1", "12345678901234567")) is none

test "the example has numbers of its own" {
  var books = ledger_of(["A1"])
  sample = Document(example.draft, Date { year: 2027, month: 6, day: 1 })
  expect suggest(books, sample, []) == "EXAMPLE-1"
  books.issue_invoice(Issued("EXAMPLE-1", sample))
  expect suggest(books, dated("next", 2027), []) == "A2"
}

test "neither a number nor an invoice is issued twice" {
  var books = ledger_of(["A1"])
  expect books.issue_invoice(Issued("A1", dated("other", 2027))) fails Refusal.number_taken

  expect books.issue_invoice(Issued("A2", dated("A1", 2027))) fails Refusal.already_issued
}

test "an invoice that's dated last year doesn't start this year's numbers again" {
  var books = ledger_of(["2027-040"])
  books.issue_invoice(Issued("2026-099", dated("late", 2026)))
  expect suggest(books, dated("next", 2027), []) == "2027-041"
}

test "in whatever order the years come, each follows on from its own last number" (
  codes: List<u8>,
) {
  set_time_limit(120s)
  var books = ledger_of(["2027-040"]), counts = [0, 40, 0]
  for step, code in codes {
    year = 2026 + Int(code % 3)
    next = dated("{step}", year)
    counts[code % 3] += 1
    number = suggest(books, next, [])
    expect number == "{year}-{counts[code % 3].zero_pad(3)}"
    books.issue_invoice(Issued(number, next))
  }
}

// YYYY or YY stands for the year, and # for the count.
fn spelled(pattern: Str, year: Int, count: Int) -> Text {
  pattern.replace("YYYY", "{year}").replace("YY", "{year}"[2..]).replace("#", count.zero_pad(2))
}

// An invoice from after 2099 can no longer be issued, but may have been saved.
fn issued_as(number: Str, document: Document) -> Issued {
  if document.date.year <= 2099 { return Issued(number, document) }
  json.decode_saved<Issued>("\{\"number\":\"{number}\",\"document\":{json.encode(document)}}")
}

type YearsOn = Int where 0 <= it <= 2
type Years = List<YearsOn> where it.size <= 12

// The counts often meet the year's last two digits, and the years may cross a century.
test "however she writes the year, it stays put, and each year has its own count" (years: Years) {
  set_time_limit(120s)
  pattern = each(
    "#/YY",
    "YY-#",
    "INV-YY.#",
    "A#/YY-B",
    "7-YY-#",
    "7-#/YY",
    "#/YYYY",
    "YYYY-#",
    "YYYY#",
    "7-AYYYY#-B",
  )
  (first_year, first_count) = each((2027, 24), (2027, 26), (2099, 1), (2101, 1))
  var books = Ledger(), counts = [first_count + 1, 0, 0]
  for count in first_count..=first_count + 1 {
    books.issue_invoice(
      issued_as(spelled(pattern, first_year, count), dated("typed {count}", first_year))
    )
  }

  for step, years_on in years {
    next = dated("{step}", first_year + years_on)
    counts[years_on] += 1
    number = suggest(books, next, [])
    expect number == spelled(pattern, next.date.year, counts[years_on])
    books.issue_invoice(issued_as(number, next))
  }
}

fn small_note(books: Ledger, invoice: Str, year: Int) -> NoteDocument {
  lines = (books.numbered(invoice) else panic("that was issued")).document.invoice.lines
  date = Date.of(year, 7, 1) else panic("that's a date")
  next_note(books, invoice, lines.map(_ => money.Quantity(0.01)), date)
}

// Issues a note under the number that's typed, or else the one that's suggested, and returns that.
fn give_note(edit books: Ledger, invoice: Str, year: Int, typed: Text? = none) -> Text {
  next = small_note(books, invoice, year)
  number = typed else suggest_for_note(books, next, [])
  books.issue_note(CreditNote(number, next, false))
  number
}

test "notes have a series of their own, with a count for each year" {
  var books = ledger_of(["14/27"])
  expect give_note(edit books, "14/27", 2027) == "CN-2027-001"
  expect give_note(edit books, "14/27", 2028) == "CN-2028-001"
  expect give_note(edit books, "14/27", 2027) == "CN-2027-002"
  _ = give_note(edit books, "14/27", 2027, typed: "G-7")
  expect give_note(edit books, "14/27", 2027) == "G-8"
  expect suggest(books, dated("next", 2027), []) == "15/27"
}

test "each series passes over the other's numbers, and the lost ones" {
  var books = ledger_of(["CN-2027-001", "A1"])
  expect suggest_for_note(books, small_note(books, "A1", 2027), ["CN-2027-002"]) == "CN-2027-003"
  _ = give_note(edit books, "A1", 2027, typed: "A2")
  expect suggest(books, dated("next", 2027), []) == "A3"
}

test "the example's notes use none of her numbers" {
  var books = ledger_of(["A1"])
  books.issue_invoice(Issued("EXAMPLE-1", Document(example.draft, Date {
    year: 2027,
    month: 6,
    day: 1,
  })))

  expect give_note(edit books, "EXAMPLE-1", 2027) == "EXAMPLE-CN-1"
  expect give_note(edit books, "A1", 2027) == "CN-2027-001"
  expect give_note(edit books, "EXAMPLE-1", 2027) == "EXAMPLE-CN-2"
  expect give_note(edit books, "A1", 2027) == "CN-2027-002"
}

// Issues an invoice on the first of the month, and a note on it with CN- before the same number.
fn give_both(edit books: Ledger, number: Str, year: Int, month: Int) {
  date = Date.of(year, month, 1) else panic("that's a date")
  books.issue_invoice(Issued(number, Document(Invoice { ..one_hour, id: number }, date)))
  books.issue_note(CreditNote("CN-{number}", next_note(books, number, [0.01], date), false))
}

// Returns the next invoice's number, and expects the next note's to match it.
fn offered(books: Ledger, year: Int) -> Text {
  number = suggest(books, dated("next", year), [])
  original = books.issued.first() else panic("one was issued")
  expect suggest_for_note(books, small_note(books, original.number, year), []) == "CN-{number}"
  number
}

fn restore_one(edit books: Ledger, number: Str, year: Int, month: Int) {
  var other = Ledger()
  give_both(edit other, number, year, month)
  books.restore(other)
}

data Giving { is_restored: Bool, is_next_year: Bool, month: Month, count: Count }
type Month = Int where 1 <= it <= 3
type Count = Int where 1 <= it <= 20
type Givings = List<Giving> where it.size <= 6

test "whatever the dates, a number that she types sets the count, and a restore only raises it" (
  givings: Givings,
) {
  set_time_limit(240s)
  pattern = each("YYYY-#", "YYYY#", "INV#")
  var books = Ledger(), counts = [10, 0]
  give_both(edit books, spelled(pattern, 2027, 10), 2027, 2)
  for giving in givings {
    year = if giving.is_next_year { 2028 } else { 2027 }
    number = spelled(pattern, year, giving.count)
    if books.is_number_taken(number) { continue }
    edit count = counts[if pattern == "INV#" { 0 } else { year - 2027 }]
    if giving.is_restored {
      restore_one(edit books, number, year, giving.month)
      count = max(count, giving.count)
    } else {
      give_both(edit books, number, year, giving.month)
      count = giving.count
    }
  }

  // A new browser goes on from her backup just as this one does.
  var moved = Ledger()
  moved.restore(json.decode_saved<Ledger>(json.encode(books)))
  for year in [2027, 2028] {
    var next = counts[if pattern == "INV#" { 0 } else { year - 2027 }] + 1
    while books.is_number_taken(spelled(pattern, year, next)) { next += 1 }

    expect [offered(books, year), offered(moved, year)] == [spelled(pattern, year, next); 2]
  }
}

test "a restored number in another form is followed unless it's older than her latest" {
  (own, own_next) = each(("2027-050", "2027-051"), ("50/27", "51/27"), ("R50", "R51"))
  (other, other_next) = each(("A2027-7", "A2027-8"), ("INV-99", "INV-100"))
  month = each(1, 2, 3)
  var books = Ledger()
  give_both(edit books, own, 2027, 2)
  restore_one(edit books, other, 2027, month)
  expect offered(books, 2027) == if month == 1 { own_next } else { other_next }
}

test "a number in another form that she types is followed, even on an earlier date" {
  var books = Ledger(), moved = Ledger()
  give_both(edit books, "2027-050", 2027, 3)
  give_both(edit books, "B-7", 2027, 1)
  restore_one(edit books, "INV-1", 2027, 2)
  moved.restore(books)
  expect offered(books, 2027) == "B-8" and offered(moved, 2027) == "B-8"
}

test "an older number doesn't make her forget where the year is" {
  var books = Ledger()
  give_both(edit books, "27-26", 2027, 2)
  restore_one(edit books, "A1", 2027, 1)
  give_both(edit books, "27-27", 2027, 2)
  expect offered(books, 2027) == "27-28"
}

test "damage to one invoice doesn't let an older one lead" {
  var books = Ledger()
  give_both(edit books, "2027-050", 2027, 2)
  restore_one(edit books, "2027-001", 2027, 1)
  books.issue_invoice(Issued("2027-051", dated("Damaged", 2027)))
  sound = ledger.salvage(json.encode(books).replace(`"Damaged"`, "0"))
  expect sound.issued.size == 2 and offered(sound, 2027) == "2027-051"
}
