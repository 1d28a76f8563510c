import test_tabs { css, open_tab, wait }
import ../helpers { due, issue, write_invoice }

with test_tabs

test "the list has each invoice's status, and adds up what's owed" {
  set_time_limit(120s)
  tab = open_tab("/")
  write_invoice(tab, "Bo", "10")
  issue(tab)
  tab.click("It has been paid")
  write_invoice(tab, "Cy", "200")
  tab.type("Days to pay", "0")
  issue(tab)
  write_invoice(tab, "Di", "3000")
  tab.type("Days to pay", "1")
  issue(tab)
  wait(16h)

  tab.click("All invoices")
  expect tab.texts(css("tbody tr")) == [
    "Korn & Kruste Bakery A new identity for the bakery Draft €7,798.86",
    "Di 2027-003 1 March 2027 2 March 2027 Open €3,000.00",
    "Cy 2027-002 1 March 2027 1 March 2027 Overdue €200.00",
    "Bo 2027-001 1 March 2027 15 March 2027 Paid €10.00",
  ]
  expect tab.texts(css(".stats dd")) == ["€3,200.00", "€200.00", "€10.00"]

  tab.click("Bo")
  expect due(tab) == "€10.00" and tab.is_checked("It has been paid")
  tab.click("It has been paid")
  tab.click("All invoices")
  expect tab.texts(css(".stats dd")) == ["€3,210.00", "€200.00", "—"]
}

test "an empty list says so, and asking twice for a new invoice makes one" {
  tab = open_tab("/")
  tab.click("More")
  tab.click("Delete the draft")
  tab.click("All invoices")
  expect tab.is_visible("There are no invoices yet.")
  tab.click("New invoice")
  tab.click("New invoice")
  tab.click("All invoices")
  expect tab.texts(css("tbody tr")) == ["No client yet Draft €0.00"]
}

test "issuing the example doesn't count as money that she's owed" {
  tab = open_tab("/")
  issue(tab)
  expect not tab.is_visible("It has been paid")
  tab.click("All invoices")
  expect tab.texts(css("tbody .badge")) == ["Example"]
    and tab.texts(css(".stats dd")) == ["—", "—", "—"]
}
