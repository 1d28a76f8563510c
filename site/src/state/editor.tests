import test_tabs { css, open_tab }
import ../helpers { due, press_keys }

with test_tabs

test "Undo takes back a removal, and then all that was typed in a field" {
  tab = open_tab("/")
  tab.type("Price of line 14", "300")
  tab.click("Remove line 14")
  expect due(tab) == "€7,508.86"
  tab.press("ctrl+z")
  expect due(tab) == "€7,808.86"
  tab.click("Undo")
  expect tab.value("Price of line 14") == "290.00" and tab.is_disabled("Undo")
  tab.click("Redo")
  expect tab.value("Price of line 14") == "300.00"
}

test "a change of kind can be undone" {
  tab = open_tab("/")
  tab.click("Remove line 15")
  tab.type("Kind of line 1", "expense")
  tab.click("Undo")
  expect tab.value("Kind of line 1") == "hours" and not tab.is_visible("Price of line 15")
}

test "Undo never erases another tab's work, or reaches into another draft" {
  (first, second) = (open_tab("/"), open_tab("/"))
  first.type("Subject", "a")
  expect first.is_enabled("Undo")
  second.type("Notes", "b")
  expect first.is_disabled("Undo") and first.value("Notes") == "b"
  second.click("New invoice")
  expect second.is_disabled("Undo")
}

test "Ctrl+Z after a paste takes back the rows, and leaves the price that was typed before" {
  set_time_limit(120s)
  tab = open_tab("/")
  tab.click("New invoice")
  tab.type("Description of line 1", "Writing")
  press_keys(tab, "enter 6 enter 6 0 . 0 0 enter")
  tab.paste("Description of line 2", "Editing\t2\t45.00\nProofs\t1\t30.00")
  expect due(tab) == "€480.00"
  tab.press("ctrl+z")
  expect tab.texts(css(".amount")) == ["360.00", "0.00"] and due(tab) == "€360.00"
  expect (tab.value("Quantity of line 1"), tab.value("Price of line 1")) == ("6", "60.00")
  tab.click("Redo")
  expect tab.texts(css(".amount")) == ["360.00", "90.00", "30.00", "0.00"] and due(tab) == "€480.00"
}
