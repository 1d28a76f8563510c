// The changes that can be made to a draft. A line is named by its id, since another tab may have
// moved or removed it.
import time { Date }
import ./invoice { Days, Invoice, Party, Passage }
import ./line { Discount, Line }
import ./style { Style }

pub type Edit =
  | insert(index: Size, lines: List<Line>)
  | replace(Line)
  | remove(id: Int)
  | move(id: Int, index: Size)
  | text(Passage, Text)
  | client(Party)
  | date(Date?)
  | days(Days)
  | discount(Discount)
  | style(Style)
  | restore(Invoice)

spec fn is_aimed_at(change: Edit, line: Line) -> Bool {
  match change {
    :replace(changed) => changed.id == line.id
    :remove(id) => id == line.id
    :restore(_) => true
    else => false
  }
}

pub fn apply(edit invoice: Invoice, change: Edit) {
  claim invoice.id == old invoice.id
  claim every line in old invoice.lines { invoice.lines.has(line) or is_aimed_at(change, line) }

  match change {
    :insert(index, lines) => insert(edit invoice.lines, index, lines)
    :replace(changed) => if invoice.lines.find_where(line => line.id == changed.id) is some(index) {
      invoice.lines[index] = changed
    }
    :remove(id) => invoice.lines.retain(line => line.id != id)
    :move(id, index) => move_line(edit invoice.lines, id, index)
    :text(passage, text) => invoice.text(passage) = text
    :client(client) => invoice.client = client
    :date(date) => invoice.date = date
    :days(days) => invoice.days_to_pay = days
    :discount(discount) => invoice.discount = discount
    :style(look) => invoice.style = look
    :restore(earlier) => invoice = Invoice { ..earlier, id: invoice.id }
  }
}

// The new lines are given ids that no other line has.
fn insert(edit lines: List<Line>, index: Size, added: [Line]) {
  start = min(index, lines.size)
  first_id = (lines.map(line => line.id).max() else 0) + 1
  for i, line in added { lines.insert(start + i, Line { ..line, id: first_id + i }) }
}

fn move_line(edit lines: List<Line>, id: Int, index: Size) {
  claim is_permutation(lines, old lines)

  moved = lines.remove(lines.find_where(line => line.id == id) else return)
  lines.insert(min(index, lines.size), moved)
}
