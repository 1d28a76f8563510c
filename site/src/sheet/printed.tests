import test_tabs { BrowserTab, css, open_tab }
import ../helpers { issue, open_with }
import ../rules/columns { Columns }
import ../rules/invoice { Invoice, Party }
import ../rules/line { Tax, Terms }
import ../rules/samples { kept_to }
import ../rules/style

with test_tabs

test "the example's sheets carry their subtotal, and add up to the amount due" {
  tab = open_tab("/")
  tab.click("Preview")
  expect tab.texts(css(".carry"))
    == ["Carried forward 6,978.00", "Brought forward 6,978.00", "Subtotal 7,083.00"]
  expect tab.texts(css(".totals > div")) == [
    "Discount 5% on 6,496.20 (not on expenses) −324.81",
    "VAT 19% on 5,477.20 1,040.67",
    "Amount due €7,798.86",
  ]
  expect tab.texts(css(".tax-table tbody tr")) == [
    "19% added 5,756.00 −278.80 5,477.20 1,040.67 6,517.87",
    "7% included 1,037.00 −46.01 926.16 64.83 990.99",
    "0% added 290.00 0.00 290.00 0.00 290.00",
  ]
}

test "each kind of line prints its own figures" {
  tab = open_tab("/")
  tab.click("Preview")
  lines = tab.texts(css(".line"))
  expect lines.size == 15
  expect lines[2]
    == "3 Design Bread bags, cake boxes and cups 12 hours 95.00 excl. VAT 15% −171.00 19% 969.00"
  expect lines[6] == "7 Train to Dresden and back 2 expense 58.40 incl. VAT at cost 7% 116.80"
  expect lines[7] == "8 Enamel shop sign 1 item 340.00 excl. VAT −40.00 19% 300.00"
  expect lines[14] == "15 Handover of files and templates 1.5 hours 70.00 excl. VAT 19% 105.00"
}

const awkward_texts = [
  "Revised the wording of the spring menu, ",
  "WWW MMM @@@ ",
  "https://example.com/a-long/address?with=no_spaces",
  "Größenänderung für Übergrößen ",
  "Широкая реклама ",
  "請求書の作成",
  "🥐🥖 ",
  "a\n",
  "i ",
  "x\ty ",
]

fn awkward_invoice(paper: style.Paper) -> Invoice {
  lines = List.filled_by(60, id => Line {
    id,
    description: awkward_texts[id % awkward_texts.size].repeat(1 + id % 13),
    terms: Terms {
      price: 1.00,
      tax: Tax { rate: money.Percent(id % 9), is_included: id % 4 == 0 },
    },
    discount: if id == 0 { :percent(10) } else { :nothing },
  })

  party = Party { name: awkward_texts[1].repeat(4), details: awkward_texts[0].repeat(5) }
  long = awkward_texts[3].repeat(9)
  Invoice {
    id: "a",
    sender: party,
    client: party,
    subject: long,
    lines,
    payment: long,
    notes: long,
    style: Style { paper },
  }
}

fn sheet_heights(tab: BrowserTab) -> List<F64> {
  tab.bounding_boxes(css(".sheet")).map(box => box.height)
}

fn lines_on_each_sheet(tab: BrowserTab) -> List<List<Text>> {
  List.filled_by(
    sheet_heights(tab).size,
    i => tab.texts(css(".sheet:nth-child({i + 1}) .position")),
  )
}

// A sheet grows if what's on it doesn't fit, so this compares the rules' measures with the
// browser's.
test "awkward text never makes a sheet taller than its paper, or moves a line, in any columns" {
  set_time_limit(240s)
  paper = each(style.Paper.a4, style.Paper.letter)
  tab = open_with(kept_to(each(Columns.all), awkward_invoice(paper)))
  as_typed = lines_on_each_sheet(tab)
  on_screen = sheet_heights(tab)
  expect on_screen.size > 5 and on_screen.all(height => height == F64(paper.height))
  tab.set_printing(true)
  expect sheet_heights(tab) == on_screen and lines_on_each_sheet(tab) == as_typed
  expect tab.texts(css(".position")) == List.filled_by(60, i => "{i + 1}")
}

test "only the sheets are printed, one under another from the top" {
  tab = open_tab("/")
  if each(false, true) { issue(tab) }
  tab.set_printing(true)
  expect tab.bounding_boxes(css(".sheet")).map(box => box.y) == [0.0, 1122.0]
  expect tab.texts(css("button, input, textarea")).is_empty()
}

test "the largest figures stay inside their columns" {
  set_time_limit(120s)
  terms = Terms { price: 9_999_999.99, tax: Tax { rate: 99.999 } }
  largest = Line {
    id: 1,
    description: "All",
    quantity: 99_999.99,
    terms,
    discount: :percent(33.333),
  }

  tab = open_with(kept_to(each(Columns.all), Invoice {
    id: "a",
    lines: [largest],
    discount: :percent(33.333),
  }))

  tab.click("Preview")
  expect not tab.overflows_horizontally(css(".sheet td, .totals > div"))
}

test "on a phone, the largest amount stays clear of the figure that has closed up to it" {
  set_time_limit(120s)
  terms = Terms { price: 9_999_999.99, tax: Tax { rate: 19 } }
  largest = Line { id: 1, description: "All", quantity: 99_999.99, terms, discount: :amount(1.00) }
  columns = each(Columns.only_discount, Columns.only_tax, Columns.neither)
  tab = open_with(kept_to(columns, Invoice { id: "a", lines: [largest] }))
  tab.resize(360, 740)
  tab.click("Preview")
  expect not tab.overflows_horizontally(css(".amount"))
}

test "each sheet says which invoice it's from, even one that has only the totals" {
  tab = open_tab("/")
  tab.click("Remove line 15")
  tab.type("Days to pay", "0")
  issue(tab)
  expect tab.texts(css(".facts dd")) == ["EXAMPLE-1", "1 March 2027", "On receipt", "1 March 2027"]
  expect tab.texts(css(".running-head")) == ["Invoice EXAMPLE-1 Korn & Kruste Bakery"]
  expect tab.texts(css(".sheet-foot"))
    == [1, 2].map(sheet => "Mara Lindqvist Design Invoice EXAMPLE-1 · Sheet {sheet} of 2")
  expect tab.texts(css(".carry td")) == ["6,978.00", "6,978.00", "6,978.00"]
}
