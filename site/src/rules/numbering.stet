// Suggests an invoice's number. She can type another, and the next suggestion follows on from it.
import ./document { Document }
import ./example
import ./ledger { Issued, Ledger }

// This is as much as the letterhead has room for.
pub const max_length = 16

pub fn is_number(text: Str) -> Bool {
  1 <= text.size <= max_length
    and text.bytes.all(byte => byte is 'A'..='Z' | '0'..='9' | '-' | '/' | '.')
}

// Letters become capitals, so that a-1 and A-1 can't be two invoices.
pub fn read_number(typed: Str) -> Text? {
  number = typed.trim().upper_ascii()
  if is_number(number) { number } else { none }
}

// `lost` has the numbers that were given to invoices which can no longer be read.
pub fn suggest(issued: Ledger, next: Document, lost: [Text]) -> Text {
  claim not issued.has_number(result) and not lost.has(result)

  var number = first_guess(issued.issued, next)
  while issued.has_number(number) or lost.has(number) { number = successor(number, next.date.year) }

  number
}

// Trying out the example uses up none of her own numbers.
fn first_guess(earlier: [Issued], next: Document) -> Text {
  if example.is_example(next.invoice) { return "EXAMPLE-1" }
  year = next.date.year
  last = earlier.last_where(is_own) else return "{year}-001"
  last_year = last.document.date.year
  if not is_numbered_in(last, last_year) { return last.number }
  if earlier.last_where(entry => is_own(entry) and is_numbered_in(entry, year)) is some(latest) {
    return latest.number
  }

  // A number that has the year in it starts again with each year.
  renewed = pieces(last.number).map(piece => if piece == "{last_year}" { "{year}" } else { piece })
  with_counter(renewed.join(""), year, _ => 1)
}

fn is_own(entry: Issued) -> Bool { not example.is_example(entry.document.invoice) }

fn is_numbered_in(entry: Issued, year: Int) -> Bool {
  entry.document.date.year == year and pieces(entry.number).has("{year}")
}

fn successor(number: Str, year: Int) -> Text { with_counter(number, year, count => count + 1) }

// The counter is the last run of digits, unless that's the year and there's another.
fn with_counter(number: Str, year: Int, count: fn(Int) -> Int) -> Text {
  var parts = pieces(number)
  found = parts.find_last_where(part => part[0].is_digit() and part != "{year}")
    else parts.find_last_where(part => part[0].is_digit())
  at = found else return "{number}-2"
  counter = parts[at].to_int() else panic("a number has at most 17 digits")
  parts[at] = count(counter).zero_pad(parts[at].size)
  parts.join("")
}

// Cuts a number into its runs of digits, and what's between them.
fn pieces(number: Str) -> List<Text> {
  var parts = List<Text>()
  for letter in number.chars {
    if parts.last()?.bytes.first()?.is_digit() != letter.is_digit() { parts.push("") }
    parts[parts.size - 1].push_char(letter)
  }

  parts
}
