import test_tabs { BrowserTab, css, open_tab }
import ../helpers {
  backup_of, due, issue, issue_as, open_listed, restore_in, stored_invoices, write_invoice,
}

with test_tabs

fn write_with(tab: BrowserTab, client: Str, address: Str, payment: Str) {
  write_invoice(tab, client, "100")
  tab.type("Your address", address)
  tab.type("How to pay", payment)
}

fn her_details(tab: BrowserTab) -> (Text, Text) {
  (tab.value("Your address"), tab.value("How to pay"))
}

test "starting from an old invoice doesn't bring back her old address and account" {
  set_time_limit(120s)
  tab = open_tab("/")
  write_with(tab, "Bo", "1 Old Street", "IBAN OLD")
  issue(tab)
  sheets = tab.texts(css(".sheet"))
  write_with(tab, "Cy", "2 New Street", "IBAN NEW")
  issue(tab)
  stored = stored_invoices(tab)

  for button in ["New invoice", "Copy as draft"] {
    open_listed(tab, "Bo", row: "2027-001")
    if button == "New invoice" { tab.click("It has been paid") }
    tab.click(button)
    expect her_details(tab) == ("2 New Street", "IBAN NEW")
    expect tab.has_text(css(".toast"), "your address and “How to pay” from invoice 2027-002.")
    tab.reload()
  }

  expect (tab.value("Client"), tab.value("Price of line 1"), due(tab))
    == ("Bo", "100.00", "€100.00")
  open_listed(tab, "Bo", row: "2027-001")
  expect tab.texts(css(".sheet")) == sheets and stored_invoices(tab) == stored
  expect tab.is_visible("1 Old Street") and tab.is_visible("IBAN OLD")

  open_listed(tab, "Cy", row: "2027-002")
  tab.click("New invoice")
  expect her_details(tab) == ("2 New Street", "IBAN NEW") and tab.count(css(".toast")) == 0
}

test "her businesses and her currencies stay apart, and a draft passes on its own details" {
  set_time_limit(120s)
  tab = open_tab("/")
  write_with(tab, "Bo", "1 Old Street", "US ACCOUNT")
  tab.type("Currency", "USD")
  issue(tab)
  write_with(tab, "Cy", "2 New Street", "IBAN NEW")
  tab.type("Currency", "EUR")
  issue(tab)
  write_with(tab, "Di", "9 Kiln Lane", "IBAN POTS")
  tab.type("Your name", "Ada Pottery")
  issue(tab)

  open_listed(tab, "Bo", row: "2027-001")
  tab.click("New invoice")
  expect her_details(tab) == ("2 New Street", "US ACCOUNT") and due(tab) == "$0.00"
  expect tab.has_text(css(".toast"), "has your address from invoice 2027-002.")

  tab.reload()
  open_listed(tab, "Cy", row: "2027-002")
  tab.click("New invoice")
  expect her_details(tab) == ("2 New Street", "IBAN NEW")
  tab.type("Client", "Ed")
  tab.type("How to pay", "IBAN THIRD")
  tab.click("New invoice")
  expect her_details(tab) == ("2 New Street", "IBAN THIRD") and tab.value("Client") == ""
  tab.click("More")
  tab.click("Copy the draft")
  expect her_details(tab) == ("2 New Street", "IBAN THIRD")
  expect tab.texts(css(".toast")) == ["You’re now working on a copy. ×"]
}

test "restoring an older invoice doesn't bring back her old account" {
  set_time_limit(120s)
  (home, away) = (open_tab("/"), open_tab("/", browser: "away"))
  write_with(away, "Bo", "", "IBAN OLD")
  away.type("Date", "2027-01-05")
  issue(away)
  home.click("Navy")  // The restore would remove an untouched example.
  write_with(home, "Cy", "", "IBAN NEW")
  issue_as(home, "2027-050")
  restore_in(home, backup_of(away))

  // From the example, New invoice starts from the last in the ledger, which is the restored one.
  (row, client) = each(("2027-001", "Bo"), ("2027-050", "Cy"), ("Draft", "Korn & Kruste Bakery"))
  open_listed(home, client, row: row)
  home.click("New invoice")
  expect her_details(home) == ("", "IBAN NEW")
  expect home.has_text(css(".toast"), "has “How to pay” from invoice 2027-050.") == (client != "Cy")
}

test "she's told of both invoices, if her address and her account come from two" {
  set_time_limit(120s)
  (first, second) = (open_tab("/"), open_tab("/"))
  write_with(first, "Bo", "1 Old Street", "IBAN OLD")
  issue(first)
  write_with(second, "Cy", "1 Old Street", "IBAN NEW")
  issue(second)
  write_with(second, "Di", "2 New Street", "US ACCOUNT")
  second.type("Currency", "USD")
  issue(second)

  first.click("Copy as draft")
  expect her_details(first) == ("2 New Street", "IBAN NEW")
  sources = "your address from invoice 2027-003 and “How to pay” from invoice 2027-002."
  expect first.has_text(css(".toast"), sources)
}
