// Which columns the lines are printed in.
import test_tabs { BrowserTab, css, open_tab }
import ../helpers {
  backup_of, due, issue, open_issued, open_listed, restore_in, write_invoice, write_note,
}
import ../rules/columns { Columns }
import ../rules/samples { kept_to, mixed, untaxed_ledger }

with test_tabs

const all_heads = "# Description Qty Price Discount VAT Amount EUR"
const five_heads = "# Description Qty Price Amount EUR"
const with_discount = "# Description Qty Price Discount Amount EUR"
const with_vat = "# Description Qty Price VAT Amount EUR"

// Returns the heads of each sheet that has lines.
fn heads(tab: BrowserTab) -> List<Text> { tab.texts(css(".line-grid.heads")) }

fn lines(tab: BrowserTab) -> List<Text> { tab.texts(css(".line")) }

fn type_two_lines() -> BrowserTab {
  tab = open_tab("/")
  write_invoice(tab, "Bo", "60")
  tab.type("Description of line 1", "Writing")
  tab.type("Quantity of line 1", "6")
  tab.click("Add hours")
  tab.type("Description of line 2", "Editing")
  tab.type("Quantity of line 2", "2")
  tab.type("Price of line 2", "45")
  tab
}

// A note has these heads while it's typed, in its preview, and once it's issued and reloaded.
fn issue_note_under(tab: BrowserTab, wanted: Str, quantities: [Str]) {
  write_note(tab, quantities)
  expect heads(tab) == [wanted]
  tab.click("Preview")
  expect heads(tab) == [wanted]
  issue(tab)
  tab.reload()
  expect heads(tab) == [wanted]
}

fn expect_five_columns(tab: BrowserTab) {
  expect heads(tab) == [five_heads] and due(tab) == "€450.00"
  expect lines(tab) == ["1 Writing 6 hours 60.00 360.00", "2 Editing 2 hours 45.00 90.00"]
  for word in ["VAT", "excl.", "incl.", "0%", "Discount"] {
    expect not tab.texts(css(".sheet")).join(" ").contains(word)
  }
}

test "with no tax and no discount, an invoice and its note have five columns" {
  set_time_limit(120s)
  tab = type_two_lines()
  expect heads(tab) == [all_heads]
  tab.set_printing(true)
  expect_five_columns(tab)
  tab.set_printing(false)
  tab.click("Preview")
  expect_five_columns(tab)
  issue(tab)
  tab.reload()
  expect_five_columns(tab)
  expect tab.attribute(css(".carry th"), "colspan") == "4"

  issue_note_under(tab, five_heads, ["1"])
  expect lines(tab) == ["1 Writing 1 hour 60.00 60.00"] and due(tab) == "€60.00"
}

test "a discount on one line brings its column, even to a note on another line" {
  set_time_limit(120s)
  tab = type_two_lines()
  tab.type("Discount on line 1", "10%")
  issue(tab)
  expect heads(tab) == [with_discount] and due(tab) == "€414.00"
  expect lines(tab)
    == ["1 Writing 6 hours 60.00 10% −36.00 324.00", "2 Editing 2 hours 45.00 90.00"]

  issue_note_under(tab, with_discount, ["", "1"])
  expect lines(tab) == ["2 Editing 1 hour 45.00 45.00"] and due(tab) == "€45.00"
}

test "tax on one line is shown on every line, even on a note that credits none" {
  set_time_limit(120s)
  tab = type_two_lines()
  tab.type("Tax rate of line 2", "19")
  issue(tab)
  expect heads(tab) == [with_vat]
  expect lines(tab) == [
    "1 Writing 6 hours 60.00 excl. VAT 0% 360.00",
    "2 Editing 2 hours 45.00 excl. VAT 19% 90.00",
  ]
  expect tab.texts(css(".totals > div")) == ["VAT 19% on 90.00 17.10", "Amount due €467.10"]
  expect tab.texts(css(".tax-table tr")) == [
    "VAT rate Lines Discount Net VAT Gross",
    "19% added 90.00 0.00 90.00 17.10 107.10",
    "0% added 360.00 0.00 360.00 0.00 360.00",
  ]

  issue_note_under(tab, with_vat, ["1"])
  expect lines(tab) == ["1 Writing 1 hour 60.00 excl. VAT 0% 60.00"] and due(tab) == "€60.00"
}

test "an expense brings the Discount column back, and the overall discount doesn't" {
  set_time_limit(120s)
  tab = type_two_lines()
  tab.type("Overall discount", "10%")
  tab.click("Preview")
  expect heads(tab) == [five_heads]
  expect tab.texts(css(".totals > div")) == ["Discount 10% on 450.00 −45.00", "Amount due €405.00"]

  tab.click("Preview")
  tab.click("Add expense")
  tab.type("Description of line 3", "Train")
  tab.type("Price of line 3", "58.40")
  tab.click("Preview")
  expect heads(tab) == [with_discount] and due(tab) == "€463.40"
  expect lines(tab)[2] == "3 Train 1 expense 58.40 at cost 58.40"
}

test "a blank line brings no column, and her own words about tax are printed" {
  set_time_limit(120s)
  tab = type_two_lines()
  tab.type(css(".thirds label:nth-child(2) select"), "GST")
  tab.click("Price of line 1 includes tax")
  expect tab.is_visible("incl. GST")
  tab.type("Notes", "Not registered for GST.")
  tab.click(each("Add hours", "Add expense"))
  tab.type("Tax rate of line 3", "19")
  issue(tab)
  expect_five_columns(tab)
  expect tab.texts(css(".notes")) == ["Not registered for GST."]
  expect tab.texts(css(".sheet"))[0].split_text("GST").list().size == 2
}

test "a copy has all its fields, and its preview follows what's typed and undone" {
  set_time_limit(120s)
  tab = type_two_lines()
  issue(tab)
  tab.click("Copy as draft")
  expect heads(tab) == [all_heads] and tab.is_visible("Discount on line 1")
  tab.type("Tax rate of line 1", "7")
  tab.click("Preview")
  expect heads(tab) == [with_vat] and due(tab) == "€475.20"
  tab.click("Undo")
  expect_five_columns(tab)
}

test "every sheet has the column that only the last line needs" {
  set_time_limit(180s)
  tab = open_tab("/")
  write_invoice(tab, "Bo", "0")
  tab.type("Description of line 1", "")
  tab.paste("Description of line 1", "Pen\t1\t10.00\n".repeat(60))
  sums: List<Text> = ["140.00", "310.00", "480.00", "600.00"]
  expect tab.texts(css(".carry:not(.brought) b")) == sums
  tab.click("Preview")
  expect heads(tab) == List.filled(4, Text(five_heads)) and due(tab) == "€600.00"
  expect tab.texts(css(".carry:not(.brought) td")) == sums

  tab.click("Preview")
  tab.type("Tax rate of line 60", "7")
  issue(tab)
  expect heads(tab) == List.filled(4, Text(with_vat)) and due(tab) == "€600.70"
  expect tab.texts(css(".carry:not(.brought) td")) == sums
}

// Returns where each of a row's figures has its left and right edges, in whole pixels.
fn edges_in(tab: BrowserTab, row: Str) -> List<(F64, F64)> {
  tab.bounding_boxes(css("{row} > :nth-child(n + 3)"))
    .map(box => (box.x.round(), (box.x + box.width).round()))
}

fn expect_closed_up(tab: BrowserTab, columns: Columns, is_phone: Bool) {
  edges = edges_in(tab, ".line:first-child")
  expect edges.size
    == 3 + (if columns.has_discount { 1 } else { 0 }) + (if columns.has_tax { 1 } else { 0 })
  for i in 1..edges.size { expect edges[i].0 == edges[i - 1].1 }

  subtotal = tab.bounding_box(css(".carry td"))
  expect edges[edges.size - 1].1 == (subtotal.x + subtotal.width).round()
  expect not tab.overflows_horizontally(css("html, .sheet"))

  // A phone has no heads, and has the description on a row of its own.
  if is_phone { return }
  description = tab.bounding_boxes(css(".description"))[0]
  expect edges[0].0 == (description.x + description.width).round()
  expect edges_in(tab, ".line-grid.heads") == edges
}

test "the figures close up to the right margin, under their heads, on any screen and on paper" {
  set_time_limit(240s)
  columns = each(Columns.all)
  tab = open_issued(kept_to(columns, mixed))
  for is_note in [false, true] {
    if is_note { write_note(tab, ["1"]) }
    for width in [1280, 360] {
      tab.resize(width, 800)
      expect_closed_up(tab, columns, width == 360)
    }

    tab.resize(793, 1122)
    tab.set_printing(true)
    expect_closed_up(tab, columns, false)
    tab.set_printing(false)
  }
}

fn open_old_invoice() -> BrowserTab {
  tab = open_tab("/")
  tab.store(:unsent, "ledger", untaxed_ledger)
  open_listed(tab, "Bo", row: "2027-001")
  tab
}

test "an invoice and a note that were issued with every column still print that way" {
  set_time_limit(120s)
  tab = open_old_invoice()
  expect heads(tab) == [all_heads] and lines(tab) == ["1 Work 6 hours 60.00 excl. VAT 0% 360.00"]
  tab.click("CN-2027-001")
  expect heads(tab) == [all_heads] and lines(tab) == ["1 Work 1 hour 60.00 excl. VAT 0% 60.00"]
}

test "so do they from a backup, and so does a new note on that invoice" {
  set_time_limit(120s)
  tab = open_tab("/", browser: "away")
  restore_in(tab, backup_of(open_old_invoice()))
  expect tab.stored(:unsent, "ledger") == untaxed_ledger
  open_listed(tab, "Bo", row: "2027-001")
  expect heads(tab) == [all_heads]
  write_note(tab, ["2"])
  issue(tab)
  expect heads(tab) == [all_heads] and due(tab) == "€120.00"
}

test "a copy of that invoice prints only the columns that it uses, even from a backup" {
  set_time_limit(120s)
  home = open_old_invoice()
  home.click("Copy as draft")
  issue(home)
  away = open_tab("/", browser: "away")
  restore_in(away, backup_of(home))
  open_listed(away, "Bo", row: "2027-002")
  expect heads(away) == [five_heads] and lines(away) == ["1 Work 6 hours 60.00 360.00"]
}
