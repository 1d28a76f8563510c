import time { Date }
import ./example
import ./invoice { Invoice }
import ./line { Line }

fn check(draft: Invoice) -> List<Problem> {
  problems_in(Document(draft, Date { year: 2027, month: 6, day: 1 }))
}

expect check(example.draft).is_empty()
expect check(Invoice { id: "a", lines: [Line { id: 1 }] }) == [:no_sender, :no_client, :no_lines]

test "a discount may take off everything, but no more" {
  var draft = example.draft
  draft.lines[0].discount = :amount(570.00)
  draft.lines[6].discount = :amount(999.00)  // This is an expense, so it's ignored.
  draft.discount = :amount(5926.20)
  expect check(draft).is_empty()
  draft.lines[0].discount = :amount(570.01)
  draft.discount = :amount(5926.21)
  expect check(draft) == [:line_discount_too_large(0), :discount_too_large]
}

test "a description can't be missing, or longer than a sheet" {
  var draft = example.draft
  draft.lines[1].description = " "
  draft.lines[2].description = "more\n".repeat(60)
  expect check(draft) == [:no_description(1), :overfull(1)]
}

// The dialog looks for problems in the draft, and then issues it without its blank lines.
test "a draft that's ready is still ready without its blank lines" (rows: List<u8>, notes: u8) {
  lines = rows.map(count => Line {
    id: 0,
    description: "more\n".repeat(if count % 3 == 0 { 0 } else { count % 50 }),
  })

  draft = Invoice { ..example.draft, lines, notes: "more\n".repeat(notes % 50) }
  if check(draft).is_empty() { expect check(draft.without_blank_lines()).is_empty() }
}
