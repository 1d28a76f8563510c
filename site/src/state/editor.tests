import test_tabs { open_tab }
import ../helpers { due }

with test_tabs

test "Undo takes back a removal, and then all that was typed in a field" {
  tab = open_tab("/")
  tab.type("Price of line 14", "300")
  tab.click("Remove line 14")
  expect due(tab) == "€7,508.86"
  tab.press("ctrl+z")
  expect due(tab) == "€7,808.86"
  tab.click("Undo")
  expect tab.value("Price of line 14") == "290.00" and tab.is_disabled("Undo")
  tab.click("Redo")
  expect tab.value("Price of line 14") == "300.00"
}

test "a change of kind can be undone" {
  tab = open_tab("/")
  tab.click("Remove line 15")
  tab.type("Kind of line 1", "expense")
  tab.click("Undo")
  expect tab.value("Kind of line 1") == "hours" and not tab.is_visible("Price of line 15")
}

test "Undo never erases another tab's work, or reaches into another draft" {
  (first, second) = (open_tab("/"), open_tab("/"))
  first.type("Subject", "a")
  expect first.is_enabled("Undo")
  second.type("Notes", "b")
  expect first.is_disabled("Undo") and first.value("Notes") == "b"
  second.click("New invoice")
  expect second.is_disabled("Undo")
}
