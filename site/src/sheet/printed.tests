import test_tabs { css, open_tab }

with test_tabs

test "the example's sheets carry their subtotal, and add up to the amount due" {
  tab = open_tab("/")
  tab.click("Preview")
  expect tab.texts(css(".carry"))
    == ["Carried forward 6,978.00", "Brought forward 6,978.00", "Subtotal 7,083.00"]
  expect tab.texts(css(".totals > div")) == [
    "Discount 5% on 6,496.20 (not on expenses) −324.81",
    "VAT 19% on 5,477.20 1,040.67",
    "Amount due €7,798.86",
  ]
  expect tab.texts(css(".tax-table tbody tr")) == [
    "19% added 5,756.00 −278.80 5,477.20 1,040.67 6,517.87",
    "7% included 1,037.00 −46.01 926.16 64.83 990.99",
    "0% added 290.00 0.00 290.00 0.00 290.00",
  ]
}

test "each kind of line prints its own figures" {
  tab = open_tab("/")
  tab.click("Preview")
  lines = tab.texts(css(".line"))
  expect lines.size == 15
  expect lines[2]
    == "3 Design Bread bags, cake boxes and cups 12 hours 95.00 excl. VAT 15% −171.00 19% 969.00"
  expect lines[6] == "7 Train to Dresden and back 2 expense 58.40 incl. VAT at cost 7% 116.80"
  expect lines[7] == "8 Enamel shop sign 1 item 340.00 excl. VAT −40.00 19% 300.00"
  expect lines[14] == "15 Handover of files and templates 1.5 hours 70.00 excl. VAT 19% 105.00"
}
