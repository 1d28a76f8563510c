// A client checks an invoice with her calculator. She has only the printed text, and uses none of
// the page's own code.
import random
import test_tabs { BrowserTab, css, open_tab }
import ./helpers {
  backup_of, credit_line, issue, open_issued, open_listed, open_with, restore_in, write_note,
}
import ./rules/invoice { Invoice, Party }
import ./rules/line { Discount, Kind, Line, Tax, Terms }
import ./rules/money { Hundredths, Money, Percent }

with test_tabs

// She counts a percentage in thousandths.
const hundred_percent = 100_000

// Reads a printed figure as a whole number of its smallest place.
fn units(text: Str, places: Size) -> Int {
  plain = text.replace("€", "").replace("%", "").replace(",", "").replace("−", "-")
  (whole, fraction) = plain.cut('.')
  "{whole}{(fraction else "").pad_end(places, fill: '0')}".to_int()
    else panic("that isn't a figure")
}

fn cents(text: Str) -> Int { units(text, 2) }

fn cents_in(tab: BrowserTab, selector: Str) -> Int {
  tab.texts(css(selector)).sum(text => cents(text))
}

fn nearest(numerator: Int, denominator: Int) -> Int {
  (2 * numerator + denominator) / (2 * denominator)
}

// `rate` is as the table of rates words it, such as "7% included".
data Row { rate: Text, amount: Int, is_expense: Bool }

// The description has to be one word.
fn check_line(text: Str) -> Row {
  words = text.words().list()
  [_, _, quantity, unit, price, basis, ..] = words else panic("that isn't a line")
  (rate, amount) = (words[words.size - 2], cents(words[words.size - 1]))
  full = nearest(units(quantity, 2) * cents(price), 100)
  discount = words[7..words.size - 2]
  expect (discount == ["at", "cost"]) == (unit == "expense")
  match discount {
    [] | ["at", "cost"] => expect amount == full
    [minus] => expect amount == full + cents(minus) and cents(minus) < 0
    [percent, minus] => {
      expect -cents(minus) == nearest(full * units(percent, 3), hundred_percent)
      expect amount == full + cents(minus)
    }
    else => panic("that isn't a discount")
  }

  Row {
    rate: "{rate} {if basis == "incl." { "included" } else { "added" }}",
    amount,
    is_expense: unit == "expense",
  }
}

fn check_sheets(tab: BrowserTab) -> List<Row> {
  var rows = List<Row>()
  for index in 0..tab.texts(css(".sheet")).size {
    sheet = ".sheet:nth-child({index + 1})"
    expect cents_in(tab, "{sheet} .brought td") == rows.sum(row => row.amount)
    for text in tab.texts(css("{sheet} .line")) { rows.push(check_line(text)) }
    expect cents_in(tab, "{sheet} .carry:not(.brought) td") == rows.sum(row => row.amount)
  }

  rows
}

fn without_expenses(rows: [Row]) -> Int {
  rows.filter(row => not row.is_expense).sum(row => row.amount)
}

fn check_overall_discount(tab: BrowserTab, rows: [Row]) -> Int {
  totals = tab.texts(css(".totals > div"))
  text = totals.first_where(total => total.starts_with("Discount")) else return 0
  figures = text.replace("(not on expenses)", "")
  words = figures.words().list()
  (base, discount) = (cents(words[words.size - 2]), -cents(words[words.size - 1]))
  expect base == without_expenses(rows) and 0 < discount <= base
  if words[1] != "on" {
    expect discount == nearest(base * units(words[1], 3), hundred_percent)
  }

  discount
}

fn check_rates(tab: BrowserTab, rows: [Row], discount: Int) {
  totals = tab.texts(css(".totals > div"))
  base = without_expenses(rows)
  for text in tab.texts(css(".tax-table tbody tr")) {
    words = text.words().list()
    [percent, basis, lines, minus, net, tax, gross] = words else panic("that isn't a rate")
    own = rows.filter(row => row.rate == "{percent} {basis}")
    expect cents(lines) == own.sum(row => row.amount)
    expect (-cents(minus) * base - discount * without_expenses(own)).abs() < max(base, 1)

    (left, rate) = (cents(lines) + cents(minus), units(percent, 3))
    expect cents(net) + cents(tax) == cents(gross)
    if basis == "included" {
      expect cents(gross) == left and cents(tax) == nearest(left * rate, hundred_percent + rate)
    } else {
      expect cents(net) == left and cents(tax) == nearest(left * rate, hundred_percent)
      expect cents(tax) == 0 or totals.has("VAT {percent} on {net} {tax}")
    }
  }

  expect cents_in(tab, ".tax-table td:nth-child(2)") == rows.sum(row => row.amount)
  expect cents_in(tab, ".tax-table td:nth-child(3)") == -discount
  expect cents_in(tab, ".tax-table td:nth-child(6)") == cents_in(tab, ".due dd")
}

fn check_printout(tab: BrowserTab, line_count: Size) {
  tab.set_printing(true)
  rows = check_sheets(tab)
  expect rows.size == line_count
  check_rates(tab, rows, check_overall_discount(tab, rows))
  due = cents_in(tab, ".due dd")
  expect due > 0 and rows.sum(row => row.amount) + cents_in(tab, ".totals > :not(.due) dd") == due
  tab.set_printing(false)
}

fn mixed_invoice(seed: u64, overall: Discount) -> Invoice {
  var dice = random.new(seed), lines = List<Line>()
  rates: List<Percent> = [0, 5.5, 8.875, 21]
  discounts: List<Discount> = [:nothing, :percent(12.5), :amount(3.33)]
  for id in 0..(30 + dice.below(20)) {
    tax = Tax { rate: rates[dice.below(4)], is_included: dice.below(2) == 0 }
    lines.push(Line {
      id,
      description: "Work",
      quantity: Hundredths.units(1 + dice.below(999)),
      terms: Terms { kind: Kind.all[dice.below(3)], price: Money.units(dice.below(99_999)), tax },
      discount: discounts[dice.below(3)],
    })
  }

  Invoice {
    id: "a",
    sender: Party { name: "Ada" },
    client: Party { name: "Bo" },
    lines,
    discount: overall,
  }
}

test "a client with a calculator gets every figure on a draft" {
  set_time_limit(120s)
  draft = mixed_invoice(each(1, 2, 3), :percent(7.77))
  check_printout(open_with(draft), draft.lines.size)
}

test "she gets every figure on an issued invoice, after a reload and from a backup" {
  set_time_limit(180s)
  (seed, overall) = each((u64(4), Discount.percent(33.333)), (5, :amount(100.01)), (6, :nothing))
  draft = mixed_invoice(seed, overall)
  home = open_with(draft)
  issue(home)
  as_issued = home.texts(css(".sheet"))
  home.reload()
  expect home.texts(css(".sheet")) == as_issued and home.is_visible("Issued")
  check_printout(home, draft.lines.size)

  away = open_tab("/", browser: "away")
  restore_in(away, backup_of(home))
  open_listed(away, "Bo")
  expect away.texts(css(".sheet")) == as_issued
  check_printout(away, draft.lines.size)
}

// Returns the lines' amounts, the overall discount, the tax and the total.
fn sums_on(tab: BrowserTab) -> List<Int> {
  [".amount", ".tax-table td:nth-child(3)", ".tax-table td:nth-child(5)", ".due dd"].map(
    selector => cents_in(tab, selector)
  )
}

// A note's figures may each be a cent from her own, but they have to add up.
fn check_note(tab: BrowserTab) {
  var subtotal = 0
  for index in 0..tab.texts(css(".sheet")).size {
    sheet = ".sheet:nth-child({index + 1})"
    expect cents_in(tab, "{sheet} .brought td") == subtotal
    subtotal += cents_in(tab, "{sheet} .amount")
    expect cents_in(tab, "{sheet} .carry:not(.brought) td") == subtotal
  }

  credited = cents_in(tab, ".due dd")
  expect credited > 0 and subtotal + cents_in(tab, ".totals > :not(.due) dd") == credited
  expect cents_in(tab, ".tax-table td:nth-child(2)") == subtotal
  expect cents_in(tab, ".tax-table td:nth-child(6)") == credited
  for text in tab.texts(css(".line")) {
    if text.contains("expense") { expect text.contains("at cost") and not text.contains("−") }
  }
}

test "each of two credit notes adds up, and together they come to the invoice" {
  set_time_limit(240s)
  draft = mixed_invoice(4, :percent(33.333))
  tab = open_issued(draft)
  charged = sums_on(tab)
  write_note(tab, [])
  for i in 0..draft.lines.size by 5 {
    credit_line(tab, i + 1, Hundredths.units(draft.lines[i].quantity.units / 3).text())
  }

  issue(tab)
  check_note(tab)
  first = sums_on(tab)

  tab.click("Open its invoice")
  write_note(tab, [])
  tab.click("Credit everything left")
  issue(tab)
  tab.reload()
  check_note(tab)
  second = sums_on(tab)
  expect List.filled_by(charged.size, i => first[i] + second[i]) == charged
}
