// Suggests a number for an invoice or a credit note. She can type another, and the next suggestion
// in that series follows on from it.
import time { Date }
import ./document { Document }
import ./example
import ./ledger { Ledger }
import ./note { NoteDocument }

// This is as much as the letterhead has room for.
pub const max_length = 16

pub fn is_number(text: Str) -> Bool {
  1 <= text.size <= max_length
    and text.bytes.all(byte => byte is 'A'..='Z' | '0'..='9' | '-' | '/' | '.')
}

// Letters become capitals, so that a-1 and A-1 can't be two invoices.
pub fn read_number(typed: Str) -> Text? {
  number = typed.trim().upper_ascii()
  if is_number(number) { number } else { none }
}

// `lost` has the numbers that were given to invoices which can no longer be read.
pub fn suggest(issued: Ledger, next: Document, lost: [Text]) -> Text {
  claim not issued.has_number(result) and not lost.has(result)

  var series = List<Given>()
  for entry in issued.issued {
    if example.is_example(entry.document.invoice) { continue }
    series.push(given_in(issued, entry.number, entry.document.date))
  }

  guess = first_guess(series, "", next.date.year, example.is_example(next.invoice))
  first_free(guess, issued, lost)
}

pub fn suggest_for_note(issued: Ledger, next: NoteDocument, lost: [Text]) -> Text {
  claim not issued.has_number(result) and not lost.has(result)

  var series = List<Given>()
  for given in issued.credit_notes {
    if given.document.is_example() { continue }
    series.push(given_in(issued, given.number, given.document.date))
  }

  first_free(first_guess(series, "CN-", next.date.year, next.is_example()), issued, lost)
}

data Given { number: Text, date: Date, is_restored: Bool }

fn given_in(issued: Ledger, number: Str, date: Date) -> Given {
  Given { number, date, is_restored: issued.restored.has(number) }
}

fn first_free(first: Numbered, issued: Ledger, lost: [Text]) -> Text {
  claim not issued.has_number(result) and not lost.has(result)

  var guess = copy first
  while issued.has_number(guess.number) or lost.has(guess.number) {
    guess = guess.with_counter(count => count + 1)
  }

  guess.number
}

// A number for an invoice or a note of this year, and which of its pieces stands for the year.
data Numbered { number: Text, year: Int, year_at: Size? = none }

// Trying out the example uses up none of her own numbers.
fn first_guess(series: [Given], prefix: Str, year: Int, is_example: Bool) -> Numbered {
  if is_example { return Numbered { number: "EXAMPLE-{prefix}1", year } }
  earlier = in_order(series)
  last = earlier.last() else return Numbered { number: "{prefix}{year}-001", year, year_at: 1 }
  at = last.year_at else return Numbered { number: last.number, year }
  if earlier.last_where(other => other.year == year and other.year_at is not none) is some(latest) {
    return latest
  }

  // A number that has the year in it starts again with each year.
  var parts = pieces(last.number).map(part => if part == "{last.year}" { "{year}" } else { part })
  if parts[at] == two_digits(last.year) { parts[at] = two_digits(year) }
  Numbered { number: parts.join(""), year, year_at: at }.with_counter(_ => 1)
}

// Two numbers have the same `form` if they differ only in their `count`.
data Placed { numbered: Numbered, date: Date, form: List<Text>, count: Int }

// Returns the numbers that a suggestion may follow, with their years found. Those that she gave
// here keep their order. One that was restored goes by its date, but never takes a count back.
fn in_order(series: [Given]) -> List<Numbered> {
  var found = List<Placed>()
  for given in series {
    next = placed(given, found.last()?.numbered.year_at)
    var at = found.size
    if given.is_restored {
      at = found.find_where(other => other.date > given.date) else found.size
      if found.find_last_where(other => other.form == next.form) is some(alike) {
        if next.count < found[alike].count { continue }
        at = max(at, alike + 1)
      }
    }

    found.insert(at, next)
  }

  found.map(it => it.numbered)
}

fn placed(given: Given, was_at: Size?) -> Placed {
  var form = pieces(given.number), count = 0
  year = given.date.year
  numbered = Numbered { number: given.number, year, year_at: find_year(form, year, was_at) }
  if numbered.counter_in(form) is some(at) { count = count_of(replace(edit form[at], "")) }
  Placed { numbered, date: given.date, form, count }
}

// `was_at` is where the year was in her previous number.
fn find_year(parts: [Text], year: Int, was_at: Size?) -> Size? {
  if parts.find("{year}") is some(at) { return at }

  // 2026-27 has its year in four digits, even if she only issues it in January 2027.
  if parts.has("{year - 1}") or parts.has("{year + 1}") or parts.count(is_run) < 2 { return none }
  short = two_digits(year)
  if was_at is some(at) and parts.get(at) == short { return at }
  parts.find_last_where(part => part == short)
}

fn two_digits(year: Int) -> Text { (year % 100).zero_pad(2) }

// The counter is the last run of digits that isn't the year, or failing that the last of all.
fn Numbered.counter_in(self, parts: [Text]) -> Size? {
  runs = List.filled_by(parts.size, at => at).filter(at => is_run(parts[at]))
  runs.last_where(at => at != @year_at and parts[at] != "{@year}") else runs.last()
}

fn count_of(run: Str) -> Int { run.to_int() else panic("a number has at most 17 digits") }

fn Numbered.with_counter(self, count: fn(Int) -> Int) -> Numbered {
  var parts = pieces(@number)
  at = @counter_in(parts) else return Numbered { ..self, number: "{@number}-2" }
  parts[at] = count(count_of(parts[at])).zero_pad(parts[at].size)
  Numbered { ..self, number: parts.join("") }
}

// Cuts a number into its runs of digits, and what's around them. The first piece is what comes
// before any digit, even if that's nothing, so that a prefix doesn't move the runs.
fn pieces(number: Str) -> List<Text> {
  var parts: List<Text> = [""]
  for letter in number.chars {
    if is_run(parts[parts.size - 1]) != letter.is_digit() { parts.push("") }
    parts[parts.size - 1].push_char(letter)
  }

  parts
}

fn is_run(piece: Text) -> Bool { not piece.is_empty() and piece[0].is_digit() }
