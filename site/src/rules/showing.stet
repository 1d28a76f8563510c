// Proves that a column that's left out hides no tax and no discount, on an invoice or on its notes.
// None of this runs.
import ./columns { has_room_for }
import ./credit { Credit }
import ./document { Document }
import ./money
import ./together { are_right, discount_on, is_right_on, rates_of, rows_of, total_at }

pub proof fn an_invoice_hides_nothing(printed: Document) {
  spec bill = printed.bill
  claim if not printed.columns.has_tax {
    (every band in bill.bands { band.tax_amount == 0 })
      and bill.due == bill.subtotal - bill.discount
  }

  claim if not printed.columns.has_discount {
    every i in 0..printed.invoice.lines.size {
      line = printed.invoice.lines[i]
      bill.charges[i].amount == money.times(line.terms.price, line.quantity)
    }
  }
}

// A note is printed in its invoice's columns, whichever lines it credits.
pub proof fn a_note_hides_nothing(original: Document, earlier: [Credit], next: Credit) {
  require are_right(original, earlier) and are_right(original, earlier + [next])
  claim every row in next.rows { has_room_for(original.columns, row.charge) }
  claim if not original.columns.has_tax {
    every band in next.bands {
      band.tax.rate == 0 and total_at(band.tax, next.bands).tax_amount == 0
    }
  }

  (rows, rates) = (rows_of(earlier + [next]), rates_of(earlier + [next]))
  prove rows == rows_of(earlier) + next.rows
  prove rates == rates_of(earlier) + next.bands
  prove every row in next.rows { has_room_for(original.columns, row.charge) } by {
    prove rows.has(row) and is_right_on(row.index, original, rows)
    prove row.charge.discount <= discount_on(row.index, rows)
  }
}
