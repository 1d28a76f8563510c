import test_tabs { BrowserTab, css, open_tab, role }
import ../helpers { issue }

with test_tabs

fn change_design(tab: BrowserTab, price: Str, rate: Str) {
  tab.click("Saved prices")
  tab.click("Change Design")
  tab.type("Price for one", price)
  tab.type("Tax rate", rate)
  tab.click("Save")
}

test "a draft follows a saved price, except where she typed over it" {
  tab = open_tab("/")
  tab.type("Price of line 9", "90")
  change_design(tab, "100", "19")
  expect tab.has_text(css(".toast"), "That changed 2 lines in your drafts.")
  expect tab.texts(css("tbody tr")) == [
    "Brand book, hardbound Goods 7% included 32.10",
    "Design Hours 19% added 100.00",
    "Print artwork Hours 19% added 70.00",
  ]

  // Line 1 has the same price as Design had, but another name.
  tab.click("Sheet")
  expect [1, 2, 3, 9].map(line => tab.value("Price of line {line}"))
    == ["95.00", "100.00", "100.00", "90.00"]
}

test "an issued invoice stays the same when saved prices change, while its copy follows them" {
  set_time_limit(120s)
  tab = open_tab("/")
  issue(tab)
  (sheets, stored) = (tab.texts(css(".sheet")), tab.stored(:unsent, "ledger"))

  other = open_tab("/")
  other.click("Copy as draft")
  change_design(other, "120", "25")
  other.click("Forget Print artwork")
  other.click("Forget it")
  expect other.count(css("tbody tr")) == 2
  other.click("Sheet")
  expect (other.value("Price of line 2"), other.value("Tax rate of line 2")) == ("120.00", "25%")

  tab.reload()
  expect tab.texts(css(".sheet")) == sheets and tab.stored(:unsent, "ledger") == stored
}

test "a new price needs a name of its own and figures that can be read" {
  tab = open_tab("/")
  tab.click("Saved prices")
  tab.click("Add a price")
  tab.click("Save")
  expect tab.has_text(role(:dialog), "Give the price a name.")
  tab.type("Name of the price", "design ")
  tab.click("Save")
  expect tab.has_text(role(:dialog), "There’s already a price with that name.")
  tab.type("Name of the price", "Ad")
  tab.type("Price for one", "x")
  tab.click("Save")
  expect tab.has_text(role(:dialog), "Type a price")

  tab.type("Price for one", "5,5")
  tab.type("What it’s for", "Expense")
  tab.click("The price includes tax")
  tab.click("Save")
  expect tab.texts(css("tbody tr"))[0] == "Ad Expense 0% included 5.50"
}

test "a saved price may have no-break spaces and apostrophes" {
  tab = open_tab("/")
  change_design(tab, "1’250.00\u{A0}", "20\u{202F}%")
  expect tab.texts(css("tbody tr"))[1] == "Design Hours 20% added 1,250.00"
}
