import random
import test_tabs { BrowserTab, css, open_tab }
import ../helpers { due, press_keys }

with test_tabs

test "Undo takes back a removal, and then all that was typed in a field" {
  tab = open_tab("/")
  tab.type("Price of line 14", "300")
  tab.click("Remove line 14")
  expect due(tab) == "€7,508.86"
  tab.press("ctrl+z")
  expect due(tab) == "€7,808.86"
  tab.click("Undo")
  expect tab.value("Price of line 14") == "290.00" and tab.is_disabled("Undo")
  tab.click("Redo")
  expect tab.value("Price of line 14") == "300.00"
}

test "a change of kind can be undone" {
  tab = open_tab("/")
  tab.click("Remove line 15")
  tab.type("Kind of line 1", "expense")
  tab.click("Undo")
  expect tab.value("Kind of line 1") == "hours" and not tab.is_visible("Price of line 15")
}

test "Undo never erases another tab's work, or reaches into another draft" {
  (first, second) = (open_tab("/"), open_tab("/"))
  first.type("Subject", "a")
  expect first.is_enabled("Undo")
  second.type("Notes", "b")
  expect first.is_disabled("Undo") and first.value("Notes") == "b"
  second.click("New invoice")
  expect second.is_disabled("Undo")
}

test "Ctrl+Z after a paste takes back the rows, and leaves the price that was typed before" {
  set_time_limit(120s)
  tab = open_tab("/")
  tab.click("New invoice")
  tab.type("Description of line 1", "Writing")
  press_keys(tab, "enter 6 enter 6 0 . 0 0 enter")
  tab.paste("Description of line 2", "Editing\t2\t45.00\nProofs\t1\t30.00")
  expect due(tab) == "€480.00"
  tab.press("ctrl+z")
  expect tab.texts(css(".amount")) == ["360.00", "0.00"] and due(tab) == "€360.00"
  expect (tab.value("Quantity of line 1"), tab.value("Price of line 1")) == ("6", "60.00")
  tab.click("Redo")
  expect tab.texts(css(".amount")) == ["360.00", "90.00", "30.00", "0.00"] and due(tab) == "€480.00"
}

type Deed = subject | quantity | price | date | pick | rows | words | add_line | kind

fn perform(tab: BrowserTab, deed: Deed) {
  match deed {
    :subject => tab.type("Subject", "May")
    :quantity => tab.type("Quantity of line 1", "6")
    :price => tab.type("Price of line 1", "61.00")
    :date => tab.press_in("Date", "up")
    :pick => {
      tab.press_in("Client", "down")
      tab.press("enter")
    }
    :rows => tab.paste("Description of line 1", "Editing\t2\t45")
    :words => tab.paste("Subject", " and June")
    :add_line => tab.click("Add goods")
    :kind => tab.type("Kind of line 1", "expense")
  }
}

const fields = ["Subject", "Date", "Description of line 1", "Quantity of line 1", "Price of line 1"]

// Returns what's saved, and what the fields show.
fn state_of(tab: BrowserTab) -> List<Text?> {
  [tab.stored(:unsent, "desk")] + fields.map(field => some(tab.value(field)))
}

test "wherever the focus is, the keys undo and redo one thing that she did at a time" {
  set_time_limit(240s)
  tab = open_tab("/")
  tab.click("New invoice")
  var dice = random.new(each(1, 2, 3)), deeds: List<Deed> = Deed.all[..]
  dice.shuffle(edit deeds)
  var states: List<List<Text?>> = [state_of(tab)]
  for deed in deeds {
    perform(tab, deed)
    states.push(state_of(tab))
    tab.press("ctrl+z")
    expect state_of(tab) == states[states.size - 2]
    tab.press(if dice.below(2) == 0 { "ctrl+shift+z" } else { "ctrl+y" })
    expect state_of(tab) == states[states.size - 1]
  }

  for state in reverse states[..deeds.size] {
    tab.press_in(fields[dice.below(fields.size)], "ctrl+z")
    expect state_of(tab) == state
  }
}

test "words that are pasted while she types are taken back alone" {
  tab = open_tab("/")
  tab.type("Subject", "May")
  tab.paste("Subject", " and June")
  for subject in ["May", "A new identity for the bakery"] {
    tab.press("ctrl+z")
    expect tab.value("Subject") == subject
  }
}

test "a figure that's taken back is selected, so that the next one replaces it" {
  tab = open_tab("/")
  tab.type("Quantity of line 1", each("7", "seven"))
  press_keys(tab, "ctrl+z 8")
  expect tab.value("Quantity of line 1") == "8"
}

test "Ctrl+Z in the Issue dialog doesn't reach the sheet behind it" {
  set_time_limit(120s)
  tab = open_tab("/")
  helpers.write_invoice(tab, "Bo", "60")
  tab.click("Issue")
  tab.type("Invoice number", "7")
  press_keys(tab, "ctrl+z ctrl+z ctrl+z")
  expect tab.value("Invoice number") == "2027-001"
  tab.click("Keep editing")
  expect due(tab) == "€60.00"
}
