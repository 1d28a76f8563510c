import test_tabs { BrowserTab, css, open_tab, role, wait }
import ../helpers { due, press_keys }

with test_tabs

fn amount(tab: BrowserTab, position: Int) -> Text { tab.texts(css(".amount"))[position - 1] }

fn subtotals(tab: BrowserTab) -> List<Text> { tab.texts(css(".carry b")) }

test "lines are typed one after another, with only the keyboard" {
  set_time_limit(120s)
  tab = open_tab("/")
  tab.click("Add hours")
  press_keys(tab, "c a l l enter 1 : 3 0 enter 8 0 enter m a i l enter enter 5 , 5 enter")
  expect (amount(tab, 16), amount(tab, 17)) == ("120.00", "5.50")
  expect (tab.value("Description of line 17"), tab.value("Quantity of line 16")) == ("mail", "1.5")
  expect tab.value("Tax rate of line 17") == "19%"
  expect subtotals(tab) == ["6,978.00", "6,978.00", "7,208.50"]

  // The empty line that's left at the end makes no more of them, and isn't printed.
  press_keys(tab, "enter enter enter")
  expect tab.count(css(".draft .line")) == 18
  tab.click("Preview")
  expect tab.texts(css(".line")).size == 17
}

test "a line's discount changes the subtotal that's carried" {
  tab = open_tab("/")
  tab.type("Discount on line 1", "10%")
  tab.type("Discount on line 2", "7.50")
  expect (amount(tab, 1), amount(tab, 2)) == ("513.00", "1,750.00")
  expect tab.texts(css(".discount small")) == ["−57.00", "−7.50", "−171.00", "−40.00"]
  expect subtotals(tab) == ["6,913.50", "6,913.50", "7,018.50"]
}

test "a line loses both discounts when it's marked as an expense" {
  tab = open_tab("/")
  tab.type("Overall discount", "100%")
  tab.type("Kind of line 8", "expense")
  expect amount(tab, 8) == "340.00" and not tab.is_visible("Discount on line 8")
  expect due(tab) == "€1,025.60"
  tab.type("Kind of line 8", "item")
  expect amount(tab, 8) == "300.00" and tab.is_visible("Discount on line 8")
}

test "tax is added to a price unless it's marked as included" {
  tab = open_tab("/")
  tab.type("Tax rate of line 14", "16")
  expect due(tab) == "€7,845.26"
  tab.click("Price of line 14 includes tax")
  expect due(tab) == "€7,798.86"
  expect tab.texts(css(".tax-table tbody tr"))[1] == "16% included 290.00 0.00 250.00 40.00 290.00"
}

test "a description keeps its caret as it outgrows its sheet, and as it comes back" {
  tab = open_tab("/")
  tab.type("Description of line 14", "az")
  press_keys(tab, "left shift+enter shift+enter shift+enter b")
  expect tab.value("Description of line 14") == "a\n\n\nbz"
  expect subtotals(tab) == ["6,688.00", "6,688.00", "7,083.00"]
  press_keys(tab, "backspace backspace c")
  expect tab.value("Description of line 14") == "a\n\ncz"
  expect subtotals(tab) == ["6,978.00", "6,978.00", "7,083.00"]
}

test "every line can be removed, and a new one added" {
  set_time_limit(120s)
  tab = open_tab("/")
  tab.click("Remove line 2")
  expect subtotals(tab) == ["5,325.50", "5,325.50", "5,325.50"]
  for _ in 0..14 { tab.click("Remove line 1") }
  expect subtotals(tab) == ["0.00"] and due(tab) == "€0.00"
  tab.click("Add expense")
  expect tab.is_focused("Description of line 1") and tab.is_visible("at cost")
}

test "a line is dragged to the next sheet, and the subtotals follow" {
  tab = open_tab("/")
  tab.resize(1280, 1700)
  tab.point_at("Move line 2", 15.0, 15.0)
  tab.pointer_down()
  tab.point_at("Move line 3", 15.0, 15.0)
  (height, position) = each((3.0, 14), (45.0, 15))
  tab.point_at("Move line 15", 15.0, height)
  tab.pointer_up()
  expect amount(tab, position) == "1,757.50"
  carried = if position == 14 { "6,978.00" } else { "5,325.50" }
  expect subtotals(tab) == [carried, carried, "7,083.00"]
  tab.click("Undo")
  expect amount(tab, 2) == "1,757.50"
}

test "a line is moved by the keys, unless Escape calls it off" {
  tab = open_tab("/")
  tab.focus("Move line 1")
  press_keys(tab, "space down escape")
  expect amount(tab, 1) == "570.00"
  press_keys(tab, "space down down space")
  expect [1, 2, 3].map(position => amount(tab, position)) == ["1,757.50", "969.00", "570.00"]
}

test "the keyboard can find out why an expense has no discount" {
  tab = open_tab("/")
  tab.press_in("Price of line 7 includes tax", "tab")
  wait(1s)
  expect tab.texts(role(:tooltip)) == ["A passed-on expense is never discounted"]
}
