import time { Date }
import ./samples { issue_all, one_hour }

const old_account = Invoice { ..one_hour, id: "b", payment: "IBAN OLD" }
const new_account = Invoice { ..one_hour, id: "a", payment: "IBAN NEW" }

test "of two invoices with one date, the latest is the last that was issued or restored" {
  var books = issue_all([old_account])
  books.restore(issue_all([new_account]))
  expect brought_up_to_date(each(old_account, new_account), books).invoice.payment == "IBAN NEW"
}

test "an invoice's date counts for more than when it was issued" {
  postdated = Invoice { ..new_account, date: Date { year: 2072, month: 1, day: 1 } }
  expect brought_up_to_date(old_account, issue_all([postdated, old_account])).payment_from == "A"
}

test "an account that she has taken off doesn't come back" {
  books = issue_all([old_account, Invoice { ..new_account, payment: "" }])
  expect brought_up_to_date(old_account, books)
    == Model { invoice: Invoice { ..old_account, payment: "" }, payment_from: "A" }
}

test "a name has to match exactly" {
  other = Invoice { ..new_account, sender: Party { name: each("ada", "Ada B"), details: "Kiln" } }
  expect brought_up_to_date(old_account, issue_all([old_account, other])).invoice == old_account
}
