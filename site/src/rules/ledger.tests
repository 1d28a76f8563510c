// The first release saved this. Don't write it again: people have invoices like these, and if a
// change to the rules can't read them, it needs a new version of the saved type.
const first_ledger: Str = embed "golden/first-ledger.json"

test "what the first release saved is read back whole" {
  books = json.decode_saved<Ledger>(first_ledger)
  expect books.issued.map(entry => entry.document.bill.due) == [7798.86, 306.95]
  expect json.encode(books) == first_ledger
}
