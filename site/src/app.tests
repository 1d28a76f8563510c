import test_tabs { css, open_tab, role }
import ./helpers {
  credit, due, issue, open_issued, open_listed, stored_invoices, stored_notes, write_invoice,
  write_note,
}
import ./rules/samples { mixed }

with test_tabs

test "a new invoice takes her details from the last, but nothing from the example" {
  tab = open_tab("/")
  tab.click("start your own")
  expect tab.is_focused("Your name") and not tab.is_visible("start your own")
  expect (tab.value("Your name"), tab.value("How to pay"), due(tab)) == ("", "", "€0.00")

  write_invoice(tab, "Bo", "10")
  tab.type("How to pay", "Cash")
  tab.type("Tax rate of line 1", "20")
  tab.click("New invoice")
  expect tab.is_focused("Client") and tab.value("Client") == "" and due(tab) == "€0.00"
  expect (tab.value("Your name"), tab.value("How to pay")) == ("Ada", "Cash")
  expect tab.value("Tax rate of line 1") == "20%"
}

test "a copy of an issued invoice is a draft, which gets the next number" {
  tab = open_tab("/")
  write_invoice(tab, "Bo", "10")
  issue(tab)
  tab.click("Copy as draft")
  tab.type("Quantity of line 1", "3")
  issue(tab)
  expect (tab.title(), due(tab)) == ("Invoice 2027-002 for Bo", "€30.00")
}

test "two tabs that are offered the same number can't both have it" {
  set_time_limit(120s)
  (first, second) = (open_tab("/"), open_tab("/"))
  write_invoice(first, "Bo", "10")
  write_invoice(second, "Cy", "20")
  second.click("Issue")
  issue(first)
  second.click("Issue and freeze")
  expect second.has_text(role(:dialog), "There’s already an invoice 2027-001.")
  second.type("Invoice number", "b7")
  second.press("enter")
  expect (first.title(), second.title()) == ("Invoice 2027-001 for Bo", "Invoice B7 for Cy")
}

test "a deleted draft can be brought back" {
  tab = open_tab("/")
  tab.click("More")
  tab.click("Delete the draft")
  expect tab.is_visible("Your desk is clear.")
  tab.click("Bring it back")
  expect due(tab) == "€7,798.86"
}

test "every screen fits a phone and a tablet" {
  tab = open_tab("/")
  tab.resize(each(360, 860), 740)
  for control in ["Sheet", "Preview", "All invoices", "Saved prices"] {
    tab.click(control)
    expect not tab.overflows_horizontally(css("html, .sheet"))
  }
}

test "on every screen, whatever has a tip can be reached by the keyboard" {
  tab = open_tab("/")
  expect tab.count(css("[data-tip]")) > 0
  for control in ["Sheet", "Preview", "All invoices", "Saved prices"] {
    tab.click(control)
    expect tab.count(css("[data-tip]:not(button, [tabindex='0'])")) == 0
  }
}

test "clicking and typing at random never breaks the page" {
  set_time_limit(180s)
  open_tab("/").run_random_steps(80)
}

test "clicking and typing at random never changes or loses an issued invoice" {
  set_time_limit(300s)
  tab = open_tab("/")
  write_invoice(tab, "Bo", "10")
  tab.click("Save the price of line 1")
  issue(tab)
  sheets = tab.texts(css(".sheet"))
  expect stored_invoices(tab).size == 1

  // Each round also watches over whatever the ones before it issued.
  for _ in 0..5 {
    kept = stored_invoices(tab)
    always(
      () => stored_invoices(tab).join("\n").starts_with(kept.join("\n")),
      () => tab.run_random_steps(20),
    )
  }

  tab.reload()
  open_listed(tab, "Bo", row: "2027-001")
  expect tab.texts(css(".sheet")) == sheets
}

test "clicking and typing at random around a credit note never changes or loses one" {
  set_time_limit(300s)
  tab = open_issued(mixed)
  credit(tab, ["1", "1"])
  write_note(tab, ["2"])
  expect stored_notes(tab).size == 1
  for _ in 0..4 {
    kept = stored_notes(tab)
    always(
      () => stored_notes(tab).join("\n").starts_with(kept.join("\n")),
      () => tab.run_random_steps(20),
    )
  }
}

test "a credit note and its draft fit a phone and a tablet" {
  set_time_limit(180s)
  tab = open_issued(mixed)
  tab.resize(each(360, 860), 740)
  write_note(tab, ["1", "1"])
  for control in ["Issue", "Issue and freeze", "Open its invoice", "All invoices"] {
    tab.click(control)
    expect not tab.overflows_horizontally(css("html, .sheet"))
  }
}

test "the README's first invoice comes to 443.96" {
  set_time_limit(120s)
  tab = open_tab("/")
  tab.click("New invoice")
  tab.type("Your name", "Ada")
  tab.type("Client", "Bo")
  tab.type("Description of line 1", "Writing")
  tab.type("Quantity of line 1", "6")
  tab.type("Price of line 1", "60")
  tab.type("Discount on line 1", "10%")
  tab.type("Tax rate of line 1", "19")
  tab.click(css(".add-buttons button", text: "Expense"))
  tab.type("Description of line 2", "Train")
  tab.type("Price of line 2", "58.40")
  tab.type("Tax rate of line 2", "0")
  expect tab.texts(css(".amount")) == ["324.00", "58.40"] and due(tab) == "€443.96"

  issue(tab)
  expect tab.title() == "Invoice 2027-001 for Bo" and tab.is_enabled("Print")
  tab.set_printing(true)
  expect tab.texts(css(".totals > div")) == ["VAT 19% on 324.00 61.56", "Amount due €443.96"]
}
