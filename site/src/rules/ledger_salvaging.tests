import ./invoice { Invoice }
import ./samples { first_ledger, issue_all, one_hour }

fn numbers_in(text: Str) -> List<Text> { salvage(text).issued.map(entry => entry.number) }

test "the sound invoices are salvaged from a damaged ledger" {
  expect salvage(first_ledger) == json.decode_saved<Ledger>(first_ledger)
  expect numbers_in(first_ledger.replace("7798.86", "7798.87")) == ["2027-001"]
  expect numbers_in(first_ledger.replace("306.95", "null")) == ["EXAMPLE-1"]
  expect numbers_in(first_ledger.replace("2027-001", "EXAMPLE-1")) == ["EXAMPLE-1"]
  expect numbers_in(each("", "[]")).is_empty()
}

expect numbers_given(first_ledger[..first_ledger.size - 9]) == ["EXAMPLE-1", "2027-001"]
expect numbers_given("").is_empty()

expect numbers_given(json.encode(issue_all([Invoice { ..one_hour, notes: `"number":"B"` }])))
  == ["A"]

test "the invoices are salvaged even if the notes are no longer a list" {
  text = json.encode(with_three_notes()).replace(`"credit_notes":[`, `"credit_notes":0,"lost":[`)
  expect json.try_decode<Ledger>(text) is none and numbers_in(text) == ["A"]
}
