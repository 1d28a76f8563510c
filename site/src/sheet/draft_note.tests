import test_tabs { css }
import ../helpers { credit_line, due, open_listed, open_with_ledger, press_keys }
import ../rules/samples { issue_all, issue_note, mixed }

with test_tabs

test "the sheet has what's left of each line, and the figures follow what's typed" {
  set_time_limit(120s)
  var books = issue_all([mixed])
  issue_note(edit books, "A", "N1", [2.5, 1, 0])
  tab = open_with_ledger(books)
  tab.click("Credit")
  expect tab.texts(css(".to-credit small")) == ["7.5 left", "2 left", "1 left"]
  expect due(tab) == "€0.00" and tab.value("Date") == "2027-03-01"
  expect tab.count(css(".draft :is(input, textarea, select, button)")) == 5

  credit_line(tab, 3, "1")
  expect tab.texts(css(".amount")) == ["", "", "58.40"] and due(tab) == "€69.49"
  credit_line(tab, 2, "2.01")
  expect due(tab) == "" and tab.texts(css(".too-much small")) == ["2 left"]
  expect tab.is_visible("That’s more than is left to credit.")

  tab.click("Credit everything left")
  expect tab.texts(css(".amount")) == ["641.25", "64.20", "58.40"]
  expect tab.texts(css(".headline")) == ["Amount credited €853.31 3 lines on 1 sheet Draft"]
}

test "Enter goes down the quantities to the reason, and a preview has only what's credited" {
  set_time_limit(120s)
  tab = open_with_ledger(issue_all([mixed]))
  tab.click("Credit")
  tab.focus("Quantity to credit on line 1")
  press_keys(tab, "enter 2 enter enter n o")
  tab.click("Preview")
  expect tab.texts(css(".line")) == ["2 Book 2 items 32.10 incl. VAT 7% 64.20"]
  expect tab.texts(css(".reason, .facts dd"))
    == ["Draft", "1 March 2027", "A", "8 January 2027", "no"]
}

test "a draft counts for nothing, and is kept until it's discarded" {
  set_time_limit(120s)
  tab = open_with_ledger(issue_all([mixed]))
  tab.click("Credit")
  credit_line(tab, 1, "2:30")
  tab.click("All invoices")
  expect tab.count(css("tbody tr")) == 1 and tab.texts(css(".stats dd"))[0] == "€1,124.71"
  open_listed(tab, "Bo")
  tab.click("Credit")
  expect tab.value("Quantity to credit on line 1") == "2.5"
  tab.click("Discard")
  tab.click("Credit")
  expect tab.value("Quantity to credit on line 1") == ""
}
