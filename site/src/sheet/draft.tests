import test_tabs { css, open_tab, wait }
import ../helpers { due, press_keys }
import ../rules/style { Currency }

with test_tabs

test "what's typed on the sheet is printed, and is still there after a reload" {
  set_time_limit(120s)
  tab = open_tab("/")
  for passage in Passage.all { tab.type(passage.label, "New {passage.label}") }
  tab.type("Date", "2027-01-31")
  tab.type("Days to pay", "30")
  tab.reload()
  tab.click("Preview")
  expect tab.texts(css(".sender-name, .client-name, .address, .subject, .payment, .notes")) == [
    "New Your name",
    "New Your address",
    "New Client",
    "New Client’s address",
    "New Subject",
    "New How to pay",
    "New Notes",
  ]
  expect tab.texts(css(".facts dd")) == ["Draft", "31 January 2027", "30 days", "2 March 2027"]
}

test "the overall discount is a percentage or an amount" {
  tab = open_tab("/")
  tab.type("Overall discount", "")
  expect due(tab) == "€8,176.64"
  tab.type("Overall discount", "100")
  expect tab.texts(css(".tax-table td:nth-child(3)")) == ["−85.83", "−14.17", "0.00"]
  expect due(tab) == "€8,060.33"

  // That leaves the three expenses, and the tax on the typeface.
  tab.type("Overall discount", "100%")
  expect due(tab) == "€621.00"
}

test "a figure that can't be read puts back the one before, and says why" {
  tab = open_tab("/")
  tab.type("Overall discount", "150%")
  expect due(tab) == "€7,798.86"
  expect tab.attribute("Overall discount", "aria-invalid") == "true"
  tab.press("tab")
  expect tab.value("Overall discount") == "5%"
  expect tab.has_text(css(".toast"), "“150%” wasn’t entered.")
}

test "typing goes on when it pushes its field onto a new sheet" {
  tab = open_tab("/")
  tab.type("Notes", "a")
  tab.paste("Notes", "\n".repeat(33))
  expect tab.count(css(".draft .sheet")) == 2
  press_keys(tab, "enter enter enter b c")
  expect tab.count(css(".draft .sheet")) == 3
  expect tab.value("Notes") == "a{"\n".repeat(36)}bc"
}

test "a draft that's left open overnight takes the new date" {
  tab = open_tab("/")
  expect tab.value("Date") == "2027-03-01"
  wait(16h)
  expect tab.value("Date") == "2027-03-02"
}

test "every field for a figure takes no-break spaces" {
  set_time_limit(120s)
  tab = open_tab("/")
  tab.click("New invoice")
  fields = [
    "Days to pay", "Quantity of line 1", "Price of line 1", "Discount on line 1",
    "Tax rate of line 1", "Overall discount",
  ]
  expect tab.count(css(".draft input:not([type=date])")) == fields.size
  for field in fields { tab.type(field, "\u{A0}20\u{202F}") }
  tab.press("tab")
  expect fields.map(field => tab.value(field)) == ["20", "20", "20.00", "20.00", "20%", "20.00"]
}

test "in every currency, the amount that the page prints can be typed as a price" {
  set_time_limit(120s)
  tab = open_tab("/")
  tab.click("New invoice")
  tab.type("Quantity of line 1", "2")
  tab.type("Price of line 1", "1")
  for index, currency in Currency.all {
    tab.type("Currency", currency.code)
    tab.type("Price of line 1", due(tab))
    expect due(tab) == "{currency.sign}{2.pow(index + 2).with_commas()}.00"
  }
}
