// Turns rows that were copied from a spreadsheet into lines.
import extra/data_table/clipboard_text
import ./example
import ./figures { read_percent, read_price, read_quantity }
import ./invoice { Invoice }
import ./line { Line, Terms }
import ./money { Percent }
import ./prices { SavedPrice }
import ./style { Currency }

// Rows count from 1.
pub data UnreadableRow { row: Int }

// A tab alone doesn't say so, since a word processor's lists have them too.
pub fn is_from_spreadsheet(text: Str, currency: Currency) -> Bool {
  clipboard_text.read(text)
    .any(cells => cells.size > 1 and cells[1..].any(cell => is_figure(cell, currency)))
}

fn is_figure(cell: Str, currency: Currency) -> Bool {
  not cell.is_blank()
    and (read_quantity(cell) is not none or read_price(cell, currency) is not none)
}

// Returns the prices that may fill in a row. She hasn't chosen the example's, so they stay on it.
pub fn prices_for(draft: Invoice, saved: [SavedPrice]) -> List<SavedPrice> {
  saved.filter(price => example.is_example(draft) or not example.is_untouched_price(price))
}

// A row has a description, and may go on with a quantity, a price and a tax rate. What it leaves
// out comes from the saved price of that name, or else from `usual`.
pub fn read_rows(text: Str, saved: [SavedPrice], usual: Terms, currency: Currency) -> List<Line> {
  var lines = List<Line>()
  for index, cells in clipboard_text.read(text) {
    if cells.all(cell => cell.is_blank()) { continue }
    pasted = read_row(cells, saved, usual, currency) else fail UnreadableRow { row: index + 1 }
    lines.push(pasted)
  }

  lines
}

fn read_row(cells: [Text], saved: [SavedPrice], usual: Terms, currency: Currency) -> Line? {
  description = cells[0].trim()
  terms = saved.first_where(price => price.is_named(description))?.terms else usual
  var pasted = Line { id: 0, description, terms }
  for column in 1..cells.size {
    cell = cells[column]
    if cell.is_blank() { continue }
    match column {
      1 => pasted.quantity = try read_quantity(cell)
      2 => pasted.terms.price = try read_price(cell, currency)
      3 => pasted.terms.tax.rate = try read_rate(cell)
      else => return none
    }
  }

  pasted
}

// A fourth column is often the row's total, so it's only taken for a rate if it has a % sign.
fn read_rate(cell: Str) -> Percent? {
  if cell.has('%') { read_percent(cell) } else { none }
}
