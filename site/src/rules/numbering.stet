// Suggests a number for an invoice or a credit note. She can type another, and the next suggestion
// in that series follows on from it.
import time { Date }
import ./document { Document }
import ./example
import ./ledger { Ledger }
import ./note { NoteDocument }

// This is as much as the letterhead has room for.
pub const max_length = 16

pub fn is_number(text: Str) -> Bool {
  1 <= text.size <= max_length
    and text.bytes.all(byte => byte is 'A'..='Z' | '0'..='9' | '-' | '/' | '.')
}

// Letters become capitals, so that a-1 and A-1 can't be two invoices.
pub fn read_number(typed: Str) -> Text? {
  number = typed.trim().upper_ascii()
  if is_number(number) { number } else { none }
}

// Both series go by the same rules, and neither steers the other.
table Series | prefix: Str {
  invoices   | ""
  notes      | "CN-"
}

// A number that's cut into its `pieces`, with the date of its invoice or note. `year_at` is the
// piece that stands for that date's year.
data Numbered { parts: List<Text>, date: Date, year_at: Size? = none }

// `lost` has the numbers that were given to invoices which can no longer be read.
pub fn suggest(books: Ledger, next: Document, lost: [Text]) -> Text {
  claim not books.is_number_taken(result) and not lost.has(result)

  is_example = example.is_example(next.invoice)
  first_free(first_guess(books, :invoices, next.date, is_example), books, lost)
}

pub fn suggest_for_note(books: Ledger, next: NoteDocument, lost: [Text]) -> Text {
  claim not books.is_number_taken(result) and not lost.has(result)

  first_free(first_guess(books, :notes, next.date, next.is_example()), books, lost)
}

fn first_free(first: Numbered, books: Ledger, lost: [Text]) -> Text {
  claim not books.is_number_taken(result) and not lost.has(result)

  var guess = copy first
  loop {
    number = guess.parts.join("")
    if not books.is_number_taken(number) and not lost.has(number) { return number }
    guess = guess.with_counter(count => count + 1)
  }
}

// Returns the number to count on from, which is often the last that was given. Trying out the
// example uses up none of her own numbers.
fn first_guess(books: Ledger, series: Series, date: Date, is_example: Bool) -> Numbered {
  if is_example {
    return Numbered { parts: pieces("EXAMPLE-{series.prefix}1"), date }
  }

  earlier = in_order(books, series)
  last = earlier.last() else return very_first(series, date)
  at = last.year_at else return Numbered { parts: last.parts, date }
  earlier.last_where(other => other.date.year == date.year and other.year_at is not none)
    else last.started_again(at, date)
}

fn very_first(series: Series, date: Date) -> Numbered {
  parts = pieces("{series.prefix}{date.year}-001")
  Numbered { parts, date, year_at: parts.find("{date.year}") }
}

// A number that has the year in it starts again with each year.
fn Numbered.started_again(self, year_at: Size, date: Date) -> Numbered {
  var parts = @parts.map(part => if part == "{@date.year}" { "{date.year}" } else { part })
  if parts[year_at] == two_digits(@date.year) { parts[year_at] = two_digits(date.year) }
  Numbered { parts, date, year_at }.with_counter(_ => 1)
}

// Returns her numbers that a suggestion may follow.
fn in_order(books: Ledger, series: Series) -> List<Numbered> {
  var found = List<Numbered>()
  match series {
    :invoices => for entry in books.issued {
      if example.is_example(entry.document.invoice) { continue }
      put_in_order(edit found, entry.number, entry.document.date, books)
    }
    :notes => for given in books.credit_notes {
      if given.document.is_example() { continue }
      put_in_order(edit found, given.number, given.document.date, books)
    }
  }

  found
}

// The numbers that she gave here keep their order. One that was restored goes by its date, but
// never takes a count back.
fn put_in_order(edit earlier: List<Numbered>, number: Str, date: Date, books: Ledger) {
  parts = with_year_apart(pieces(number), date.year)
  next = Numbered { parts, date, year_at: find_year(parts, date.year, earlier.last()?.year_at) }
  at = if books.restored.has(number) { place_for(next, earlier) } else { earlier.size }
  earlier.insert(at else return, next)
}

// This is none if her last number in the same form has a higher count.
fn place_for(restored: Numbered, earlier: [Numbered]) -> Size? {
  by_date = earlier.find_where(other => other.date > restored.date) else earlier.size
  at = restored.counter_at() else return by_date
  alike = earlier.find_last_where(other => differ_only_at(at, restored.parts, other.parts))
    else return by_date
  if count_of(restored.parts[at]) < count_of(earlier[alike].parts[at]) { return none }
  max(by_date, alike + 1)
}

fn differ_only_at(at: Size, parts: [Text], other: [Text]) -> Bool {
  parts.size == other.size and parts[..at] == other[..at] and parts[at + 1..] == other[at + 1..]
}

// Cuts 20270041 into its year and the rest. An empty piece goes where 2027-0041 has its dash, so
// that runs and other pieces still take turns, and a place means the same run in both numbers.
fn with_year_apart(take parts: List<Text>, year: Int) -> List<Text> {
  // Only a year of four digits is looked for. An earlier release could issue an invoice in the
  // year 27, and that doesn't make 27001 the first of that year.
  if year < 1000 { return parts }

  for at in reverse 0..parts.size {
    if parts[at].size <= 4 { continue }
    rest = Text(parts[at].strip_prefix("{year}") else continue)
    parts[at] = "{year}"
    parts.insert(at + 1, "")
    parts.insert(at + 2, rest)
  }

  parts
}

// `was_at` is where the year was in her previous number.
fn find_year(parts: [Text], year: Int, was_at: Size?) -> Size? {
  if parts.find("{year}") is some(at) { return at }

  // 2026-27 has its year in four digits, even if she only issues it in January 2027.
  if parts.has("{year - 1}") or parts.has("{year + 1}") or parts.count(is_run) < 2 { return none }
  short = two_digits(year)
  if was_at is some(at) and parts.get(at) == short { return at }
  parts.find_last_where(part => part == short)
}

fn two_digits(year: Int) -> Text { (year % 100).zero_pad(2) }

// The counter is the last run of digits that isn't the year, or failing that the last of all.
fn Numbered.counter_at(self) -> Size? {
  runs = List.filled_by(@parts.size, at => at).filter(at => is_run(@parts[at]))
  runs.last_where(at => at != @year_at and @parts[at] != "{@date.year}") else runs.last()
}

fn count_of(run: Str) -> Int { run.to_int() else panic("a number has at most 17 digits") }

fn Numbered.with_counter(self, count: fn(Int) -> Int) -> Numbered {
  at = @counter_at() else return Numbered { ..self, parts: pieces("{@parts.join("")}-2") }
  var parts = copy @parts
  parts[at] = count(count_of(parts[at])).zero_pad(parts[at].size)
  Numbered { ..self, parts }
}

// Cuts a number into its runs of digits, and what's around them. The first piece is what comes
// before any digit, even if that's nothing, so that a prefix doesn't move the runs.
fn pieces(number: Str) -> List<Text> {
  var parts: List<Text> = [""]
  for letter in number.chars {
    if is_run(parts[parts.size - 1]) != letter.is_digit() { parts.push("") }
    parts[parts.size - 1].push_char(letter)
  }

  parts
}

fn is_run(piece: Text) -> Bool { not piece.is_empty() and piece[0].is_digit() }
