// Suggests a number for an invoice or a credit note. She can type another, and the next suggestion
// in that series follows on from it.
import time { Date }
import ./document { Document }
import ./example
import ./ledger { Ledger }
import ./note { NoteDocument }

// This is as much as the letterhead has room for.
pub const max_length = 16

pub fn is_number(text: Str) -> Bool {
  1 <= text.size <= max_length
    and text.bytes.all(byte => byte is 'A'..='Z' | '0'..='9' | '-' | '/' | '.')
}

// Letters become capitals, so that a-1 and A-1 can't be two invoices.
pub fn read_number(typed: Str) -> Text? {
  number = typed.trim().upper_ascii()
  if is_number(number) { number } else { none }
}

// `lost` has the numbers that were given to invoices which can no longer be read.
pub fn suggest(issued: Ledger, next: Document, lost: [Text]) -> Text {
  claim not issued.is_number_taken(result) and not lost.has(result)

  var series = List<Given>()
  for entry in issued.issued {
    if example.is_example(entry.document.invoice) { continue }
    series.push(given_in(issued, entry.number, entry.document.date))
  }

  guess = first_guess(series, "", next.date.year, example.is_example(next.invoice))
  first_free(guess, issued, lost)
}

pub fn suggest_for_note(issued: Ledger, next: NoteDocument, lost: [Text]) -> Text {
  claim not issued.is_number_taken(result) and not lost.has(result)

  var series = List<Given>()
  for given in issued.credit_notes {
    if given.document.is_example() { continue }
    series.push(given_in(issued, given.number, given.document.date))
  }

  first_free(first_guess(series, "CN-", next.date.year, next.is_example()), issued, lost)
}

data Given { number: Text, date: Date, is_restored: Bool }

fn given_in(issued: Ledger, number: Str, date: Date) -> Given {
  Given { number, date, is_restored: issued.restored.has(number) }
}

fn first_free(first: Numbered, issued: Ledger, lost: [Text]) -> Text {
  claim not issued.is_number_taken(result) and not lost.has(result)

  var guess = copy first
  loop {
    number = guess.parts.join("")
    if not issued.is_number_taken(number) and not lost.has(number) { return number }
    guess = guess.with_counter(count => count + 1)
  }
}

// The pieces of a number for an invoice or a note of this year, and which stands for the year.
data Numbered { parts: List<Text>, year: Int, year_at: Size? = none }

// Trying out the example uses up none of her own numbers.
fn first_guess(series: [Given], prefix: Str, year: Int, is_example: Bool) -> Numbered {
  if is_example { return Numbered { parts: pieces("EXAMPLE-{prefix}1"), year } }
  earlier = in_order(series)
  last = earlier.last()
    else return Numbered { parts: pieces("{prefix}{year}-001"), year, year_at: 1 }
  at = last.year_at else return Numbered { parts: last.parts, year }
  if earlier.last_where(other => other.year == year and other.year_at is not none) is some(latest) {
    return latest
  }

  // A number that has the year in it starts again with each year.
  var parts = last.parts.map(part => if part == "{last.year}" { "{year}" } else { part })
  if parts[at] == two_digits(last.year) { parts[at] = two_digits(year) }
  Numbered { parts, year, year_at: at }.with_counter(_ => 1)
}

data Dated { numbered: Numbered, date: Date }

// Returns the numbers that a suggestion may follow, with their years found. Those that she gave
// here keep their order. One that was restored goes by its date, but never takes a count back.
fn in_order(series: [Given]) -> List<Numbered> {
  var found = List<Dated>()
  for given in series {
    year = given.date.year
    parts = with_year_apart(pieces(given.number), year)
    year_at = find_year(parts, year, found.last()?.numbered.year_at)
    next = Dated { numbered: Numbered { parts, year, year_at }, date: given.date }
    at = if given.is_restored { place_for(next, found) } else { found.size }
    found.insert(at else continue, next)
  }

  (take found).map(it => it.numbered)
}

// This is none if her last number in the same form has a higher count.
fn place_for(restored: Dated, earlier: [Dated]) -> Size? {
  by_date = earlier.find_where(other => other.date > restored.date) else earlier.size
  parts = restored.numbered.parts
  at = restored.numbered.counter_at() else return by_date
  alike = earlier.find_last_where(other => differ_only_at(at, parts, other.numbered.parts))
    else return by_date
  if count_of(parts[at]) < count_of(earlier[alike].numbered.parts[at]) { return none }
  max(by_date, alike + 1)
}

fn differ_only_at(at: Size, parts: [Text], other: [Text]) -> Bool {
  parts.size == other.size and parts[..at] == other[..at] and parts[at + 1..] == other[at + 1..]
}

// Cuts 20270041 into its year and the rest, with an empty piece between the two runs.
fn with_year_apart(take parts: List<Text>, year: Int) -> List<Text> {
  for at in reverse 0..parts.size {
    if parts[at].size <= 4 or year < 1000 { continue }
    rest = Text(parts[at].strip_prefix("{year}") else continue)
    parts[at] = "{year}"
    parts.insert(at + 1, "")
    parts.insert(at + 2, rest)
  }

  parts
}

// `was_at` is where the year was in her previous number.
fn find_year(parts: [Text], year: Int, was_at: Size?) -> Size? {
  if parts.find("{year}") is some(at) { return at }

  // 2026-27 has its year in four digits, even if she only issues it in January 2027.
  if parts.has("{year - 1}") or parts.has("{year + 1}") or parts.count(is_run) < 2 { return none }
  short = two_digits(year)
  if was_at is some(at) and parts.get(at) == short { return at }
  parts.find_last_where(part => part == short)
}

fn two_digits(year: Int) -> Text { (year % 100).zero_pad(2) }

// The counter is the last run of digits that isn't the year, or failing that the last of all.
fn Numbered.counter_at(self) -> Size? {
  runs = List.filled_by(@parts.size, at => at).filter(at => is_run(@parts[at]))
  runs.last_where(at => at != @year_at and @parts[at] != "{@year}") else runs.last()
}

fn count_of(run: Str) -> Int { run.to_int() else panic("a number has at most 17 digits") }

fn Numbered.with_counter(self, count: fn(Int) -> Int) -> Numbered {
  at = @counter_at() else return Numbered { ..self, parts: pieces("{@parts.join("")}-2") }
  var parts = copy @parts
  parts[at] = count(count_of(parts[at])).zero_pad(parts[at].size)
  Numbered { ..self, parts }
}

// Cuts a number into its runs of digits, and what's around them. The first piece is what comes
// before any digit, even if that's nothing, so that a prefix doesn't move the runs.
fn pieces(number: Str) -> List<Text> {
  var parts: List<Text> = [""]
  for letter in number.chars {
    if is_run(parts[parts.size - 1]) != letter.is_digit() { parts.push("") }
    parts[parts.size - 1].push_char(letter)
  }

  parts
}

fn is_run(piece: Text) -> Bool { not piece.is_empty() and piece[0].is_digit() }
