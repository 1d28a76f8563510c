import test_tabs { css, open_tab }
import ../helpers { due, press_keys }

with test_tabs

test "picking a saved price fills in the line" {
  tab = open_tab("/")
  tab.click("New invoice")
  tab.type("Description of line 1", "book")
  expect tab.texts(css(".suggestions [role=option]"))
    == ["Brand book, hardbound 32.10 · 7% included"]
  press_keys(tab, "down enter 3")
  expect tab.value("Description of line 1") == "Brand book, hardbound"
  expect (tab.value("Kind of line 1"), due(tab)) == ("goods", "€96.30")
}

test "Enter keeps what was typed, unless a suggestion was chosen" {
  tab = open_tab("/")
  tab.type("Description of line 1", "art")
  tab.press("enter")
  expect tab.is_focused("Quantity of line 1")
  expect (tab.value("Description of line 1"), tab.value("Price of line 1")) == ("art", "95.00")
}

test "a line's price is saved for the next invoice" {
  tab = open_tab("/")
  tab.click("Save the price of line 13")
  tab.click("Save the price of line 13")
  tab.click("New invoice")
  tab.type("Description of line 1", "rub")
  tab.click(css(".suggestions [role=option]"))
  expect due(tab) == "€28.56"
}

test "a saved price is only replaced if she says so" {
  tab = open_tab("/")
  tab.type("Price of line 2", "99")
  tab.click("Save the price of line 2")
  tab.click("Cancel")
  expect tab.value("Price of line 3") == "95.00"
  tab.click("Save the price of line 2")
  tab.click("Replace it")
  expect tab.value("Price of line 3") == "99.00"
}

test "picking a past client fills in their address" {
  tab = open_tab("/")
  tab.click("New invoice")
  tab.type("Client", "kru")
  press_keys(tab, "down enter")
  expect tab.value("Client") == "Korn & Kruste Bakery" and tab.is_focused("Subject")
  expect tab.value("Client’s address") == "Jonas Weidner\nBäckergasse 3, 01067 Dresden"
}

test "rows from a spreadsheet become lines, all of them or none" {
  tab = open_tab("/")
  tab.click("New invoice")
  tab.paste("Description of line 1", "Call\t1\t40\nInk\tsome\n")
  expect tab.has_text(css(".toast"), "row 2 can’t be read") and due(tab) == "€0.00"
  tab.paste("Description of line 1", "Call\t0:30\t40\nDesign\t2\n")
  expect tab.texts(css(".amount")) == ["20.00", "190.00", "0.00"] and due(tab) == "€246.10"
  expect tab.is_focused("Description of line 3")
  tab.click("Undo")
  expect tab.texts(css(".amount")) == ["0.00"]
}
