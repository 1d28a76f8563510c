import test_tabs { BrowserTab, css, open_tab, role, wait }
import ../helpers {
  change_price, credit, credit_line, due, expect_to_lead, issue, issue_as, issue_note_as,
  open_issued, open_listed, refusals, write_invoice, write_note,
}
import ../rules/invoice { Invoice }
import ../rules/line { Line, Terms }
import ../rules/samples { mixed, one_hour, plain }

with test_tabs

fn sheets(tab: BrowserTab) -> List<Text> { tab.texts(css(".sheet")) }

// Returns the lines' amounts, and then the figures of the totals.
fn column(tab: BrowserTab) -> List<Text> { tab.texts(css(".amount, .totals dd")) }

fn taxes(tab: BrowserTab) -> List<Text> { tab.texts(css(".tax-table td:nth-child(5)")) }

test "crediting everything cancels an invoice, which can still be printed and copied" {
  set_time_limit(120s)
  tab = open_issued(mixed)
  as_issued = sheets(tab)
  tab.click(role(:button, "Credit"))
  tab.click("Credit everything left")
  tab.type("Reason", "Wrong client")
  tab.click("Issue")
  expect tab.texts(css(".gist")) == ["€1,124.71 to Bo, on invoice 2027-001, dated 1 March 2027."]
  tab.press("enter")
  expect tab.texts(css(".facts dd")) == ["CN-2027-001", "1 March 2027", "2027-001", "1 March 2027"]
  expect column(tab) == ["855.00", "96.30", "58.40", "−50.00", "165.01", "€1,124.71"]
  expect taxes(tab) == ["165.01", "5.97"] and tab.texts(css(".reason")) == ["Wrong client"]
  expect tab.count(css(".sheet :is(input, textarea, select, button)")) == 0

  tab.click("Open its invoice")
  expect tab.texts(css(".stamp")) == ["Cancelled"] and not tab.is_visible(role(:button, "Credit"))
  expect sheets(tab) == as_issued and tab.is_visible("Print")
  tab.click("Copy as draft")
  tab.click("Issue")
  expect tab.value("Invoice number") == "2027-002"
}

test "three notes take the mixed invoice back, and print the same on another day" {
  set_time_limit(180s)
  tab = open_issued(mixed)
  write_note(tab, ["2:30", "1"])
  issue(tab)
  expect column(tab) == ["213.75", "32.10", "−12.93", "38.48", "€271.40"]
  var printouts = sheets(tab)

  tab.click("Open its invoice")
  write_note(tab, ["", "", "1"])
  issue(tab)
  expect column(tab) == ["58.40", "11.09", "€69.49"] and tab.texts(css(".position")) == ["3"]
  printouts += sheets(tab)

  tab.click("Open its invoice")
  write_note(tab, [])
  tab.click("Credit everything left")
  issue(tab)
  expect column(tab) == ["641.25", "64.20", "−37.07", "115.44", "€783.82"]
  expect taxes(tab) == ["115.44", "3.98"]
  printouts += sheets(tab)

  wait(16h)
  tab.reload()
  for i, printout in printouts {
    tab.click("Open its invoice")
    tab.click("CN-2027-00{i + 1}")
    expect sheets(tab) == [printout]
  }
}

test "a note that can't be issued says why, and leads to the field" {
  set_time_limit(180s)
  tab = open_issued(plain)
  tab.click("Credit")
  expect refusals(tab) == ["Type a quantity to credit", "Give a reason"]
  credit_line(tab, 1, "4.01")
  tab.type("Reason", "Too much")
  expect refusals(tab) == ["Line 1 has only 4 left to credit"]
  credit_line(tab, 1, "4")
  tab.type("Reason", "why\n".repeat(60))
  expect refusals(tab) == ["Shorten the reason, which runs off sheet 2"]
  tab.type("Reason", "Too much")
  tab.type("Date", "2027-02-28")
  tab.click("Issue")
  tab.click("The date is before the invoice’s, 1 March 2027")
  expect tab.is_focused("Date")

  tab.type("Date", "2027-03-02")
  issue_note_as(tab, "2027-001")
  expect tab.texts(role(:alert)) == ["There’s already an invoice 2027-001."]
  tab.type("Credit note number", "cn 1")
  tab.press("enter")
  expect tab.has_text(role(:dialog), "A number has 1 to 16 letters")
  tab.type("Credit note number", "cn-1")
  tab.press("enter")
  expect tab.texts(css(".facts dd")) == ["CN-1", "2 March 2027", "2027-001", "1 March 2027"]
}

test "two tabs can't credit the same hours, and the two series keep apart" {
  set_time_limit(180s)
  (first, second) = (open_issued(plain), open_tab("/"))
  write_note(first, ["3"])
  write_note(second, ["3"])
  second.click("Issue")
  issue(first)
  expect second.texts(css(".problems li")) == ["Line 1 has only 1 left to credit"]
  expect not second.is_visible("Issue and freeze")

  write_invoice(first, "Cy", "10")
  issue_as(first, "CN-2027-001")
  expect first.texts(role(:alert)) == ["There’s already a credit note CN-2027-001."]
  first.click("Keep editing")

  second.click("Keep editing")
  credit_line(second, 1, "0:30")
  issue_note_as(second, "G-7")
  second.click("Open its invoice")
  write_note(second, ["0:30"])
  second.click("Issue")
  first.click("Issue")
  expect (second.value("Credit note number"), first.value("Invoice number")) == ("G-8", "2027-002")
}

test "if both tabs' notes fit, the second takes the first's rounding into account" {
  set_time_limit(120s)
  hour = Invoice { ..plain, lines: [Line { ..one_hour.lines[0], terms: Terms { price: 33.33 } }] }
  (first, second) = (open_issued(hour), open_tab("/"))
  write_note(first, ["0.5"])
  write_note(second, ["0.5"])
  second.click("Issue")
  issue(first)
  second.click("Issue and freeze")
  expect second.texts(role(:alert)) == ["There’s already a credit note CN-2027-001."]
  second.type("Credit note number", "CN-2027-002")
  second.press("enter")
  expect (due(first), due(second)) == ("€16.67", "€16.66")
}

test "a note has her latest address, no bank details, and the invoice's price" {
  set_time_limit(180s)
  tab = open_tab("/")
  write_invoice(tab, "Bo", "25")
  tab.type("Quantity of line 1", "4")
  tab.type("Your address", "1 Old Street")
  tab.type("How to pay", "IBAN OLD")
  tab.click("Save the price of line 1")
  issue(tab)
  write_invoice(tab, "Cy", "10")
  tab.type("Your address", "2 New Street")
  issue(tab)
  change_price(tab, "Work", "40")

  open_listed(tab, "Bo")
  write_note(tab, ["1"])
  issue(tab)
  expect tab.has_text(css(".sheet"), "2 New Street") and due(tab) == "€25.00"
  expect not tab.has_text(css(".sheet"), "IBAN")
  tab.click("Open its invoice")
  expect tab.has_text(css(".sheet"), "1 Old Street") and tab.has_text(css(".sheet"), "IBAN OLD")
}

test "a long note keeps its lines' numbers, carries its subtotal and fits its paper" {
  set_time_limit(180s)
  pen = Terms { kind: :goods, price: 10.00 }
  lines = List.filled_by(60, id => Line { id, description: "Pen", terms: pen })
  tab = open_issued(Invoice { ..plain, lines })
  write_note(tab, [])
  tab.click("Credit everything left")
  credit_line(tab, 1, "")
  issue(tab)
  tab.set_printing(true)
  expect tab.texts(css(".position")) == List.filled_by(59, i => "{i + 2}")
  expect tab.bounding_boxes(css(".sheet")).map(box => (box.y, box.height))
    == [0.0, 1122.0, 2244.0, 3366.0].map(y => (y, 1122.0))
  expect sheets(tab).all(sheet => sheet.contains("Credit note CN-2027-001"))
  expect tab.texts(css(".carry td"))
    == ["140.00", "140.00", "310.00", "310.00", "480.00", "480.00", "590.00"]
  expect due(tab) == "€590.00"
  tab.set_printing(false)
  expect helpers.stats(tab)[0] == "€10.00"
}

test "the longest reason that's allowed fits its paper, even with a table of rates" {
  set_time_limit(180s)
  tab = open_issued(mixed)
  write_note(tab, ["1", "1", "1"])
  tab.type("Reason", "why\n".repeat(40))
  expect refusals(tab).size == 1
  tab.type("Reason", "why\n".repeat(39))
  issue(tab)
  expect tab.bounding_boxes(css(".sheet")).map(box => box.height) == [1122.0, 1122.0]
}

test "a note that can't be saved stays a draft, and can be issued later" {
  set_time_limit(120s)
  tab = open_issued(plain)
  write_note(tab, ["1"])
  tab.set_storage_full(true)
  issue(tab)
  expect tab.has_text(role(:dialog), "so it hasn’t been issued")
  tab.set_storage_full(false)
  tab.click("Issue and freeze")
  tab.reload()
  expect tab.title() == "Credit note CN-2027-001 for Bo"
}

test "a line with nothing left, no quantity and no reason each lead to their field" {
  set_time_limit(180s)
  extra = Line { id: 2, description: "Extra", terms: Terms { price: 10.00 } }
  tab = open_issued(Invoice { ..plain, lines: plain.lines + [extra] })
  credit(tab, ["", "1"])
  write_note(tab, ["", "1"])
  expect tab.has_text(css(".headline"), "More than is left") and tab.is_disabled("Preview")
  expect refusals(tab) == ["Line 2 has nothing left to credit"]
  expect_to_lead(tab, "Line 2 has nothing left to credit", "Quantity to credit on line 2")

  credit_line(tab, 2, "")
  tab.type("Reason", "")
  expect_to_lead(tab, "Type a quantity to credit", "Quantity to credit on line 1")
  expect_to_lead(tab, "Give a reason", "Reason")
}

test "the two dialogs each say what they're about to issue" {
  set_time_limit(120s)
  tab = helpers.open_with(plain)
  tab.click("Issue")
  expect tab.texts(css("dialog :is(h2, label, .muted)")) == [
    "Issue this invoice?",
    "Invoice number",
    "Once it has its number, it’s frozen. You can print it or copy it, but not change it.",
  ]
  tab.click("Issue and freeze")
  write_note(tab, ["1"])
  tab.click("Issue")
  expect tab.texts(css("dialog :is(h2, label, .muted)")) == [
    "Issue this credit note?",
    "Credit note number",
    "Once it has its number, it’s frozen. You can print it, but not change it.",
  ]
}
