// An invoice that's been worked out and laid out on its sheets. It has all that the sheets show, so
// it's also what is frozen when the invoice is issued.
import json { Json }
import time { Date }
import ./bill { Bill, is_bill_for }
import ./columns { Columns, columns_for, has_room_for }
import ./invoice { Invoice }
import ./measures
import ./paging { Sheet, is_carried_through, paginate }

// One that's read back is tested against these claims. They leave out where the sheets break, so
// that old invoices can still be read after the measures change.
pub type Document {
  pub readonly invoice: Invoice,
  pub readonly date: Date,
  pub readonly bill: Bill,
  pub readonly sheets: List<Sheet>,
  // Invoices that were issued before a column could be left out don't have this, and keep both.
  pub readonly columns: Columns = :both,
}
  claim @bill.charges.size == @invoice.lines.size
  claim every sheet in @sheets { sheet.start <= sheet.end <= @invoice.lines.size }
  claim is_bill_for(@bill, @invoice.lines, @invoice.discount)
  claim is_carried_through(@sheets, @bill.charges.map(charge => charge.amount))
  claim @sheets.last() is some(last)
    and last.end == @invoice.lines.size
    and last.carried == @bill.subtotal
  claim if @invoice.date is some(chosen) { @date == chosen }
  claim every charge in @bill.charges { has_room_for(@columns, charge) }

pub Document is Json { omits_defaults = true }

pub fn Document.new(take invoice: Invoice, today: Date) -> Document {
  claim result.invoice == invoice and result.bill == Bill(invoice.lines, invoice.discount)
  claim result.columns == columns_for(invoice.lines)

  bill = Bill(invoice.lines, invoice.discount)
  heights = invoice.lines.map(measures.line_height)
  amounts = bill.charges.map(charge => charge.amount)
  sheets = paginate(heights, amounts, measures.room_for(invoice, bill.bands))
  date = invoice.date else today
  columns = columns_for(invoice.lines)
  Document { invoice, date, bill, sheets, columns }
}

pub fn Document.with_id(self, id: Str) -> Document {
  Document { ..self, invoice: Invoice { ..@invoice, id } }
}

// This is none if it would be past the end of the calendar.
pub fn Document.due_date(self) -> Date? { @date.plus_days(@invoice.days_to_pay) }
