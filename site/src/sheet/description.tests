import json
import test_tabs { BrowserTab, css, open_tab }
import ../helpers { change_price, due, press_keys }
import ../rules/desk { Desk }
import ../rules/example
import ../rules/samples { one_hour }

with test_tabs

test "picking a saved price fills in the line" {
  tab = open_tab("/")
  tab.click("New invoice")
  tab.type("Description of line 1", "book")
  expect tab.texts(css(".suggestions [role=option]"))
    == ["Brand book, hardbound 32.10 · 7% included"]
  press_keys(tab, "down enter 3")
  expect tab.value("Description of line 1") == "Brand book, hardbound"
  expect (tab.value("Kind of line 1"), due(tab)) == ("goods", "€96.30")
}

test "Enter keeps what was typed, unless a suggestion was chosen" {
  tab = open_tab("/")
  tab.type("Description of line 1", "art")
  tab.press("enter")
  expect tab.is_focused("Quantity of line 1")
  expect (tab.value("Description of line 1"), tab.value("Price of line 1")) == ("art", "95.00")
}

test "a line's price is saved for the next invoice" {
  tab = open_tab("/")
  tab.click("Save the price of line 13")
  tab.click("Save the price of line 13")
  tab.click("New invoice")
  tab.type("Description of line 1", "rub")
  tab.click(css(".suggestions [role=option]"))
  expect due(tab) == "€28.56"
}

test "a saved price is only replaced if she says so" {
  tab = open_tab("/")
  tab.type("Price of line 2", "99")
  tab.click("Save the price of line 2")
  tab.click("Cancel")
  expect tab.value("Price of line 3") == "95.00"
  tab.click("Save the price of line 2")
  tab.click("Replace it")
  expect tab.value("Price of line 3") == "99.00"
}

test "picking a past client fills in their address" {
  tab = open_tab("/")
  tab.click("New invoice")
  tab.type("Client", "kru")
  press_keys(tab, "down enter")
  expect tab.value("Client") == "Korn & Kruste Bakery" and tab.is_focused("Subject")
  expect tab.value("Client’s address") == "Jonas Weidner\nBäckergasse 3, 01067 Dresden"
}

test "rows from a spreadsheet become lines, all of them or none" {
  tab = open_tab("/")
  tab.click("Save the price of line 2")
  tab.click("New invoice")
  tab.paste("Description of line 1", "Call\t1\t40\nInk\tsome\n")
  expect tab.has_text(css(".toast"), "row 2 can’t be read") and due(tab) == "€0.00"
  tab.paste("Description of line 1", "Call\t0:30\t40\nDesign\t2\n")
  expect tab.texts(css(".amount")) == ["20.00", "190.00", "0.00"] and due(tab) == "€246.10"
  expect tab.is_focused("Description of line 3")
  tab.click("Undo")
  expect tab.texts(css(".amount")) == ["0.00"]
}

test "a row is read whose spaces are no-break ones" {
  tab = open_tab("/")
  tab.click("New invoice")
  tab.paste("Description of line 1", "Logo\t1\t1\u{202F}250,00\u{A0}€\t20\u{A0}%")
  expect due(tab) == "€1,500.00"
  for typed in ["12\u{A0}50", "12\u{202F}50", "12'50", "12€50"] {
    tab.type("Price of line 1", typed)
    expect tab.attribute("Price of line 1", "aria-invalid") == "true" and due(tab) == "€1,500.00"
  }
}

const rows_in_francs = "Logo\t2\tCHF 25.00\nSite\t1\t1’250.00 CHF"

test "an invoice in francs reads prices and discounts in francs" {
  tab = open_tab("/")
  tab.click("New invoice")
  tab.type("Currency", "CHF")
  tab.paste("Description of line 1", rows_in_francs)
  expect due(tab) == "CHF 1,300.00"
  tab.type("Overall discount", "CHF100")
  expect due(tab) == "CHF 1,200.00"
  tab.type("Price of line 1", "CHF 30.00")
  tab.type("Discount on line 2", "50 CHF")
  expect due(tab) == "CHF 1,160.00"
}

test "an invoice in euros reads euros, and refuses francs" {
  tab = open_tab("/")
  tab.click("New invoice")
  tab.paste("Description of line 1", rows_in_francs)
  expect tab.has_text(css(".toast"), "row 1 can’t be read") and due(tab) == "€0.00"
  tab.type("Price of line 1", "CHF 25")
  expect due(tab) == "€0.00"
  tab.type("Price of line 1", "EUR 25")
  tab.type("Discount on line 1", "CHF 5")
  tab.type("Overall discount", "CHF 5")
  expect tab.value("Price of line 1") == "25.00" and due(tab) == "€25.00"
}

test "a pasted row takes nothing from the example's prices, but does from her own" {
  set_time_limit(120s)
  tab = open_tab("/")
  tab.click("New invoice")
  tab.type("Tax rate of line 1", "20")
  tab.paste("Description of line 1", "Research\t2\t80\nDesign\t10\t80\nBuild\t5\t80")
  expect [1, 2, 3].map(line => tab.value("Tax rate of line {line}")) == ["20%", "20%", "20%"]
  expect tab.texts(css(".totals dd")).has("272.00") and due(tab) == "€1,632.00"

  tab.click("Saved prices")
  tab.click("Add a price")
  tab.type("Name of the price", "Audit")
  tab.type("Price for one", "50")
  tab.type("Tax rate", "7")
  tab.click("Save")
  tab.click("New invoice")
  expect tab.value("Tax rate of line 1") == "20%"
  tab.paste("Description of line 1", "Audit\t2")
  expect due(tab) == "€107.00"
}

fn stored_lines(tab: BrowserTab) -> List<Line> {
  stored = tab.stored(:unsent, "desk") else panic("it was saved")
  json.decode_saved<Desk>(stored).drafts.flat_map(draft => draft.lines)
}

test "until she picks one, her invoice is the same with the example's prices as without them" {
  set_time_limit(240s)
  tabs = [open_tab("/"), open_tab("/", browser: "away")]
  tabs[0].store(:unsent, "desk", json.encode(Desk { drafts: [one_hour] }))
  with_prices = Desk { drafts: [one_hour], prices: example.saved_prices }
  tabs[1].store(:unsent, "desk", json.encode(with_prices))
  name = each(example.saved_prices).name
  rows =
    ["", "\t2", "\t2\t80", "\t\t80\t5%"].map(cells => "{name}{cells}\n{name.lower_ascii()}{cells}")
  for tab in tabs {
    tab.paste("Description of line 1", rows.join("\n"))
    for key in ["enter", "tab"] {
      tab.click("Add hours")
      tab.type("Description of line {stored_lines(tab).size}", name)
      tab.press(key)
    }
  }

  expect stored_lines(tabs[0]).size == 11 and stored_lines(tabs[1]) == stored_lines(tabs[0])
}

test "the example's prices still fill in a row on the example, or once she has changed them" {
  set_time_limit(120s)
  tab = open_tab("/")
  tab.paste("Description of line 6", "Design\t2")
  expect (tab.value("Price of line 7"), tab.value("Tax rate of line 7")) == ("95.00", "19%")
  change_price(tab, "Design", "100")
  tab.click("New invoice")
  tab.paste("Description of line 1", "Design\t2")
  expect due(tab) == "€238.00"
}
