// Which columns the lines are printed in.
import test_tabs { BrowserTab, css, open_tab }
import ../helpers { backup_of, due, issue, restore_in, write_note }

with test_tabs

const all_heads = "# Description Qty Price Discount VAT Amount EUR"

// Returns the heads of each sheet that has lines.
fn heads(tab: BrowserTab) -> List<Text> { tab.texts(css(".line-grid.heads")) }

fn lines(tab: BrowserTab) -> List<Text> { tab.texts(css(".line")) }

// The last release to print every column saved this. Don't write it again. It has an invoice and a
// note, with no tax and no discount.
const untaxed_ledger: Str = embed "../rules/golden/untaxed-ledger.json"

fn open_old_invoice() -> BrowserTab {
  tab = open_tab("/")
  tab.store(:unsent, "ledger", untaxed_ledger)
  tab.click("All invoices")
  tab.click(css("tbody tr:last-child .row-link"))
  tab
}

test "an invoice and a note that were issued with every column still print that way" {
  set_time_limit(120s)
  tab = open_old_invoice()
  expect heads(tab) == [all_heads] and lines(tab) == ["1 Work 6 hours 60.00 excl. VAT 0% 360.00"]
  tab.click("CN-2027-001")
  expect heads(tab) == [all_heads] and lines(tab) == ["1 Work 1 hour 60.00 excl. VAT 0% 60.00"]
}

test "so do they from a backup, and so does a new note on that invoice" {
  set_time_limit(120s)
  tab = open_tab("/", browser: "away")
  restore_in(tab, backup_of(open_old_invoice()))
  expect tab.stored(:unsent, "ledger") == untaxed_ledger
  tab.click(css("tbody tr:last-child .row-link"))
  expect heads(tab) == [all_heads]
  write_note(tab, ["2"])
  issue(tab)
  expect heads(tab) == [all_heads] and due(tab) == "€120.00"
}
