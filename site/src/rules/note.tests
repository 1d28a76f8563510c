import ./document { Document }
import ./invoice { Invoice, Party }
import ./line { Line, Terms }
import ./problems
import ./samples { mixed, one_hour, plain, today }

fn issued(invoice: Invoice) -> Issued { Issued("A", Document(invoice, today)) }

fn laid_out(invoice: Invoice, draft: NoteDraft, address: Str = "") -> NoteDocument {
  lay_out(draft, issued(invoice), [], address, today) else panic("that much is left")
}

test "a note has her address as it's given, and none of the invoice's bank details or notes" {
  old_details = Invoice {
    ..mixed,
    sender: Party { name: "Ada", details: "Old Street" },
    payment: "IBAN",
    notes: "Thanks",
  }

  made = laid_out(old_details, NoteDraft { quantities: [1, 0, 0] }, address: "New Street")
  expect made.source.heading.sender == Party { name: "Ada", details: "New Street" }
  expect (made.source.invoice, made.source.date, made.date) == ("A", today, today)
  expect not json.encode(made).contains(each("Old Street", "IBAN", "Thanks", "Book"))
}

test "each thing that stands in the way is found" {
  yesterday = today.plus_days(-1)
  sound = NoteDraft { quantities: [4], reason: "Wrong client" }
  expect problems_in(laid_out(plain, sound)).is_empty()
  expect problems_in(laid_out(plain, NoteDraft { quantities: [0], reason: " \n", date: yesterday }))
    == [:no_quantity, :no_reason, :before_invoice]
  expect problems_in(laid_out(plain, NoteDraft { ..sound, reason: "why\n".repeat(60) }))
    == [:overfull(1)]
  expect problems_in(laid_out(plain, sound, address: "where\n".repeat(60))) == [:overfull(0)]

  too_much = NoteDraft { ..sound, quantities: [4.01] }
  expect lay_out(too_much, issued(plain), [], "", today) is none
  expect excesses(too_much, [4]) == [:too_much(0, 4)]
}

test "only the credited lines take room, and their subtotal is carried" {
  lines = List.filled_by(60, id => Line { id, description: "Pen", terms: Terms { price: 10.00 } })
  quantities = List.filled_by(60, i => if i % 3 == 0 { Quantity(0) } else { Quantity(1) })
  made = laid_out(Invoice { ..one_hour, lines }, NoteDraft { quantities, reason: "Why" })
  expect made.sheets.map(sheet => sheet.carried) == [140.00, 310.00, 400.00]
}

test "an invoice that only just fits its paper can still be credited" {
  tall = "row\n".repeat(each(30..50))
  long_line = Line { ..mixed.lines[0], description: tall }
  invoice = each(
    Invoice { ..mixed, client: Party { name: "Bo", details: tall } },
    Invoice { ..mixed, lines: mixed.lines + [long_line] },
  )

  if not problems.problems_in(Document(invoice, today)).is_empty() { return }
  draft = NoteDraft { quantities: invoice.lines.map(line => line.quantity), reason: "Why" }
  expect problems_in(laid_out(invoice, draft)).is_empty()
}
