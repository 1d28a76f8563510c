import test_tabs { BrowserTab, css, open_tab, role, wait }
import ../helpers {
  backup_of, damage, due, expect_to_lead, issue, issue_as, open_listed, press_keys, refusals,
  restore_in, stored_invoices, write_invoice, write_note,
}
import ../rules/samples { untaxed_ledger }

with test_tabs

test "an issued invoice has a number and no fields, and keeps its date" {
  set_time_limit(120s)
  tab = open_tab("/")
  tab.type("Your name", "Ada")
  tab.click("Add goods")
  tab.click("Issue")
  expect tab.texts(css(".gist")) == ["€7,798.86 from Korn & Kruste Bakery, dated 1 March 2027."]
  tab.press("enter")
  expect tab.title() == "Invoice 2027-001 for Korn & Kruste Bakery"
  expect tab.count(css(".sheet :is(input, textarea, select, button)")) == 0
  expect tab.texts(css(".headline")) == ["Amount due €7,798.86 15 lines on 2 sheets Issued"]

  sheets = tab.texts(css(".sheet"))
  wait(16h)
  tab.reload()
  expect tab.texts(css(".sheet")) == sheets
  expect tab.texts(css(".facts dd")) == ["2027-001", "1 March 2027", "14 days", "15 March 2027"]
}

test "a draft that isn't ready says why, and leads to the field" {
  tab = open_tab("/")
  tab.type("Client", "")
  tab.type("Discount on line 5", "300")
  tab.click("Preview")
  tab.click("Issue")
  expect tab.texts(css(".problems li"))
    == ["Add your client’s name", "Line 5’s discount is more than the line"]
  expect not tab.is_visible("Issue and freeze")
  tab.click("Line 5’s discount is more than the line")
  expect tab.is_focused("Discount on line 5")
}

test "an invoice can't be issued without a number" {
  tab = open_tab("/")
  tab.click("Issue")
  tab.type("Invoice number", " ")
  tab.click("Issue and freeze")
  expect tab.has_text(role(:dialog), "A number has 1 to 16 letters")
  tab.click("Keep editing")
  expect tab.is_visible("Price of line 1")
}

test "after 14/27 she's offered 15/27, or 01/28 in the next year" {
  set_time_limit(120s)
  tab = open_tab("/")
  write_invoice(tab, "Bo", "10")
  issue_as(tab, "14/27")
  tab.click("Copy as draft")
  tab.click("Issue")
  expect tab.value("Invoice number") == "15/27"
  tab.click("Keep editing")
  tab.type("Date", "2028-01-03")
  tab.click("Issue")
  expect tab.value("Invoice number") == "01/28"
}

test "two tabs that are both about to issue a draft issue it once" {
  (first, second) = (open_tab("/"), open_tab("/"))
  second.click("Issue")
  first.type("Overall discount", "")
  expect second.has_text(css(".gist"), "€8,176.64")
  issue(first)
  expect not second.is_visible("Issue and freeze")
  expect second.is_visible("Print") and due(second) == "€8,176.64"
}

test "an invoice that can't be saved stays a draft, and can be issued later" {
  tab = open_tab("/")
  tab.set_storage_full(true)
  issue(tab)
  expect tab.has_text(role(:dialog), "so it hasn’t been issued")
  tab.set_storage_full(false)
  tab.click("Issue and freeze")
  tab.reload()
  expect tab.texts(css(".facts dd"))[0] == "EXAMPLE-1"
}

test "a saved invoice whose total has been tampered with isn't shown" {
  tab = open_tab("/")
  issue(tab)
  damage(tab, "7798.86", "7798.87")
  expect due(tab) == "€7,798.86"
  tab.reload()
  expect tab.has_text(role(:alert), "can’t be read") and tab.count(css(".sheet")) == 0
}

// Returns what the dialog warns of, and closes it.
fn warnings(tab: BrowserTab) -> List<Text> {
  tab.click("Issue")
  expect tab.is_enabled("Issue and freeze")
  found = tab.texts(css("dialog .warning"))
  tab.click("Keep editing")
  found
}

fn differs(label: Str, number: Str) -> Text {
  "“{label}” differs from that on your latest invoice, {number}. Check which is right."
}

test "she's warned when a forgotten draft brings back her old account" {
  set_time_limit(180s)
  tab = open_tab("/")
  write_invoice(tab, "Di", "100")
  tab.type("How to pay", "IBAN OLD")
  write_invoice(tab, "Bo", "100")
  tab.type("How to pay", "IBAN NEW")
  expect warnings(tab).is_empty()
  issue(tab)

  open_listed(tab, "Di", row: "Draft")
  expect warnings(tab) == [differs("How to pay", "2027-001")]
  write_invoice(tab, "Cy", "100")
  expect warnings(tab) == [differs("How to pay", "2027-001")]
  tab.type("Currency", "GBP")
  expect warnings(tab).is_empty()
  tab.type("Currency", "EUR")
  tab.type("How to pay", "IBAN NEW")
  expect warnings(tab).is_empty()
  tab.type("Your address", "2 New Street")
  expect warnings(tab) == [differs("Your address", "2027-001")]
  issue(tab)
  expect tab.title() == "Invoice 2027-002 for Cy" and tab.is_visible("2 New Street")
}

fn bad_year(year: Int) -> Text { "The year is {year}, but has to be from 2000 to 2099" }

test "an invoice or a note is refused unless its year is from 2000 to 2099" {
  set_time_limit(180s)
  tab = open_tab("/")
  write_invoice(tab, "Bo", "100")
  tab.focus("Date")
  press_keys(tab, "0 1 0 8 2 7")
  tab.click("Issue")
  tab.click(bad_year(27))
  expect tab.is_focused("Date")
  for (date, year) in [("1999-12-31", 1999), ("2100-01-01", 2100)] {
    tab.type("Date", date)
    expect refusals(tab) == [bad_year(year)]
  }

  for date in ["2099-12-31", "2000-01-01"] {
    tab.type("Date", date)
    expect refusals(tab).is_empty()
  }

  issue(tab)
  write_note(tab, ["1"])
  tab.type("Date", "2100-01-01")
  expect refusals(tab) == [bad_year(2100)]
  tab.type("Date", "2099-12-31")
  expect refusals(tab).is_empty()
}

test "what was issued in the year 27 still opens and restores, and can be credited today" {
  set_time_limit(180s)
  (home, away) = (open_tab("/"), open_tab("/", browser: "away"))
  stored = untaxed_ledger.replace("2027-03-01", "0027-01-08")
  home.store(:unsent, "ledger", stored)
  restore_in(away, backup_of(home))
  expect away.stored(:unsent, "ledger") == stored and stored_invoices(away).size == 1
  for tab in [home, away] {
    open_listed(tab, "Bo", row: "2027-001")
    expect tab.texts(css(".facts dd")) == ["2027-001", "8 January 27", "14 days", "22 January 27"]
    write_note(tab, ["1"])
    issue(tab)
    expect tab.texts(css(".facts dd"))
      == ["CN-2027-002", "1 March 2027", "2027-001", "8 January 27"]
  }
}

test "after 20270041 she's offered 20270042, or 20280001 in the next year" {
  set_time_limit(120s)
  tab = open_tab("/")
  write_invoice(tab, "Bo", "10")
  issue_as(tab, "20270041")
  tab.click("Copy as draft")
  tab.click("Issue")
  expect tab.value("Invoice number") == "20270042"
  tab.click("Keep editing")
  tab.type("Date", "2028-01-05")
  tab.click("Issue")
  expect tab.value("Invoice number") == "20280001"
}

test "each thing that an empty invoice lacks leads to its field, even from Preview" {
  set_time_limit(120s)
  tab = open_tab("/")
  tab.click("New invoice")
  problems: List<Text> = ["Add your name", "Add your client’s name", "Add at least one line"]
  for i, field in ["Your name", "Client", "Description of line 1"] {
    tab.click("Preview")
    expect refusals(tab) == problems
    expect_to_lead(tab, problems[i], field)
  }

  tab.click("Remove line 1")
  expect_to_lead(tab, "Add at least one line", "Add hours")
}

test "a line with no description and too large an overall discount each lead to their field" {
  set_time_limit(120s)
  tab = open_tab("/")
  write_invoice(tab, "Bo", "25.00")
  tab.type("Quantity of line 1", "4")
  tab.click("Add hours")
  tab.type("Price of line 2", "10.00")
  tab.type("Overall discount", "110.01")
  too_large = "The overall discount is more than it can come off"
  expect refusals(tab) == ["Describe line 2", too_large]
  expect_to_lead(tab, "Describe line 2", "Description of line 2")
  expect_to_lead(tab, too_large, "Overall discount")
  tab.type("Overall discount", "110.00")
  expect refusals(tab) == ["Describe line 2"]
}

test "a first sheet that's overfull leads to her address" {
  set_time_limit(120s)
  tab = open_tab("/")
  write_invoice(tab, "Bo", "25.00")
  tab.type("Your address", List.filled(60, Text("Row")).join("\n"))
  tab.focus("Client")
  expect_to_lead(tab, "Shorten the text that runs off sheet 1", "Your address")
}

test "a refused number is forgotten once it's changed, and the warnings about her details stay" {
  set_time_limit(180s)
  tab = open_tab("/")
  for (address, payment, currency) in [
    ("1 Old Street", "IBAN A", "EUR"),
    ("1 Old Street", "US B", "USD"),
    ("2 New Street", "IBAN C", "EUR"),
  ] {
    write_invoice(tab, "Bo", "100")
    tab.type("Your address", address)
    tab.type("How to pay", payment)
    tab.type("Currency", currency)
    if payment != "IBAN C" { issue(tab) }
  }

  both: List<Text> = [differs("Your address", "2027-002"), differs("How to pay", "2027-001")]
  expect warnings(tab) == both
  issue_as(tab, "2027-001")
  expect tab.texts(css("dialog [role=alert]")) == both + ["There’s already an invoice 2027-001."]
  tab.type("Invoice number", "2027-00")
  expect tab.texts(css("dialog [role=alert]")) == both
}
