import test_tabs { css }
import ../helpers { due, open_listed, open_with_ledger }
import ../rules/invoice { Invoice }
import ../rules/ledger { Ledger }
import ../rules/samples { issue_all, issue_note, mixed }

with test_tabs

fn partly_credited() -> Ledger {
  var books = issue_all([Invoice { ..mixed, subject: "Menu", payment: "IBAN", notes: "Thanks" }])
  issue_note(edit books, "A", "N1", [2.5, 1, 0])
  issue_note(edit books, "A", "N2", [0, 0, 1])
  books
}

test "a note prints its own lines and rates, and nothing about paying" {
  set_time_limit(120s)
  tab = open_with_ledger(partly_credited())
  tab.click("N1")
  expect tab.title() == "Credit note N1 for Bo"
  expect tab.texts(css(".line")) == [
    "1 Layout 2.5 hours 95.00 excl. VAT 10% −23.75 19% 213.75",
    "2 Book 1 item 32.10 incl. VAT 7% 32.10",
  ]
  expect tab.texts(css(".totals > div"))
    == ["Discount on 245.85 −12.93", "VAT 19% on 202.51 38.48", "Amount credited €271.40"]
  expect tab.texts(css(".tax-table tbody tr"))
    == ["19% added 213.75 −11.24 202.51 38.48 240.99", "7% included 32.10 −1.69 28.42 1.99 30.41"]

  tab.click("Open its invoice")
  tab.click("N2")
  tab.reload()
  expect tab.texts(css(".sheet > *")) == [
    "Ada Credit note Credited to Bo Number N2 Date 8 January 2027 Invoice A Invoice date 8 January 2027 Menu",
    "# Description Qty Price Discount VAT Amount EUR 3 Train 1 expense 58.40 excl. VAT at cost 19% 58.40 Subtotal 58.40",
    "Reason Why VAT 19% on 58.40 11.09 Amount credited €69.49",
    "VAT rate Lines Discount Net VAT Gross 19% added 58.40 0.00 58.40 11.09 69.49",
    "Ada Credit note N2 · Sheet 1 of 1",
  ]
}

test "an invoice lists its notes and what remains, and still prints its own amount" {
  set_time_limit(120s)
  tab = open_with_ledger(partly_credited())
  expect tab.texts(css(".credits li"))
    == ["N1 8 January 2027 −€271.40", "N2 8 January 2027 −€69.49", "What remains €783.82"]
  expect due(tab) == "€1,124.71" and tab.texts(css(".stamp")) == ["Issued"]
}

test "New invoice from a note acts as from its invoice" {
  set_time_limit(120s)
  var books = partly_credited()
  books.restore(issue_all([Invoice { ..mixed, id: "b", sender: mixed.client, payment: "Cash" }]))
  books.restore(issue_all([Invoice { ..mixed, id: "c", payment: "IBAN NEW", days_to_pay: 30 }]))
  tab = open_with_ledger(books)
  open_listed(tab, "Bo", row: "A")
  tab.click("N1")
  tab.click("New invoice")
  expect ["Your name", "How to pay", "Days to pay"].map(field => tab.value(field))
    == ["Ada", "IBAN NEW", "14"]
}
