import test_tabs { BrowserTab, css, open_tab, wait }
import ../helpers { credit, due, issue, open_issued, open_listed, stats, write_invoice, write_note }
import ../rules/samples { mixed, plain }

with test_tabs

test "the list has each invoice's status, and adds up what's owed" {
  set_time_limit(120s)
  tab = open_tab("/")
  write_invoice(tab, "Bo", "10")
  issue(tab)
  tab.click("It has been paid")
  write_invoice(tab, "Cy", "200")
  tab.type("Days to pay", "0")
  issue(tab)
  write_invoice(tab, "Di", "3000")
  tab.type("Days to pay", "1")
  issue(tab)
  wait(16h)

  tab.click("All invoices")
  expect tab.texts(css("tbody tr")) == [
    "Korn & Kruste Bakery A new identity for the bakery Draft €7,798.86",
    "Di 2027-003 1 March 2027 2 March 2027 Open €3,000.00",
    "Cy 2027-002 1 March 2027 1 March 2027 Overdue €200.00",
    "Bo 2027-001 1 March 2027 15 March 2027 Paid €10.00",
  ]
  expect tab.texts(css(".stats dd")) == ["€3,200.00", "€200.00", "€10.00"]

  open_listed(tab, "Bo")
  expect due(tab) == "€10.00" and tab.is_checked("It has been paid")
  tab.click("It has been paid")
  tab.click("All invoices")
  expect tab.texts(css(".stats dd")) == ["€3,210.00", "€200.00", "—"]
}

test "an empty list says so, and asking twice for a new invoice makes one" {
  tab = open_tab("/")
  tab.click("More")
  tab.click("Delete the draft")
  tab.click("All invoices")
  expect tab.is_visible("There are no invoices yet.")
  tab.click("New invoice")
  tab.click("New invoice")
  tab.click("All invoices")
  expect tab.texts(css("tbody tr")) == ["No client yet Draft €0.00"]
}

test "issuing the example doesn't count as money that she's owed" {
  tab = open_tab("/")
  issue(tab)
  expect not tab.is_visible("It has been paid")
  tab.click("All invoices")
  expect tab.texts(css("tbody .badge")) == ["Example"]
    and tab.texts(css(".stats dd")) == ["—", "—", "—"]
}

fn switch_paid(tab: BrowserTab) {
  open_listed(tab, "Bo", row: "2027-001")
  tab.click("It has been paid")
}

test "a note comes off what's waiting, or is to refund if its invoice was paid" {
  set_time_limit(180s)
  tab = open_issued(plain)
  credit(tab, ["1"])
  expect stats(tab) == ["€75.00", "—", "—", "—"]
  expect tab.texts(css("tbody tr")) == [
    "Bo Credit note for 2027-001 CN-2027-001 1 March 2027 Credited −€25.00",
    "Bo 2027-001 1 March 2027 15 March 2027 Open €100.00",
  ]
  switch_paid(tab)
  expect stats(tab) == ["—", "—", "€75.00", "—"]

  tab.click("Sheet")
  credit(tab, ["1"])
  expect stats(tab) == ["—", "—", "€75.00", "€25.00"]
  expect tab.texts(css("tbody .badge")) == ["To refund", "Credited", "Paid"]
  switch_paid(tab)
  expect stats(tab) == ["€50.00", "—", "—", "—"]
  switch_paid(tab)
  expect stats(tab) == ["—", "—", "€75.00", "€25.00"]

  open_listed(tab, "Bo", row: "CN-2027-001")
  expect due(tab) == "€25.00" and not tab.is_visible("It has been refunded")
  open_listed(tab, "Bo", row: "CN-2027-002")
  tab.click("It has been refunded")
  tab.reload()
  expect stats(tab) == ["—", "—", "€50.00", "—"]
  expect tab.texts(css("tbody .badge")) == ["Refunded", "Credited", "Paid"]
}

test "what remains is waiting, until the invoice is cancelled" {
  set_time_limit(120s)
  tab = open_issued(mixed)
  credit(tab, ["2:30", "1"])
  expect stats(tab) == ["€853.31", "—", "—", "—"]
  tab.click("Sheet")
  credit(tab, ["7.5", "2", "1"])
  expect stats(tab) == ["—", "—", "—", "—"]
  expect tab.texts(css("tbody .badge")) == ["Credited", "Credited", "Cancelled"]
}

test "the example's notes count in no total" {
  set_time_limit(120s)
  tab = open_tab("/")
  issue(tab)
  write_note(tab, ["1"])
  issue(tab)
  expect tab.title() == "Credit note EXAMPLE-CN-1 for Korn & Kruste Bakery"
  expect stats(tab) == ["—", "—", "—", "—"]
  expect tab.texts(css("tbody .badge")) == ["Example", "Example"]
}
