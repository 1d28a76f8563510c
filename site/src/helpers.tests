// Steps and questions that the page tests share.
import json { Json }
import test_tabs { BrowserTab, css, in_row, open_tab }
import ./rules/desk { Desk }
import ./rules/invoice { Invoice }
import ./rules/ledger { Ledger }

pub fn open_with(draft: Invoice) -> BrowserTab {
  tab = open_tab("/")
  tab.store(:unsent, "desk", json.encode(Desk { drafts: [draft] }))
  tab
}

pub fn open_with_ledger(books: Ledger) -> BrowserTab {
  tab = open_tab("/")
  tab.store(:unsent, "ledger", json.encode(books))
  tab.store(:unsent, "desk", json.encode(Desk {}))
  tab
}

// Opens something from All invoices. The client has to be listed just once, unless `row` is another
// text in the row, such as its number.
pub fn open_listed(tab: BrowserTab, client: Str, row: Str? = none) {
  tab.click("All invoices")
  tab.click(if row is some(text) { in_row(text, client) } else { Text(client) })
}

// Changes what's stored, as another tab would, and returns the new text.
pub fn damage(tab: BrowserTab, was: Str, now: Str, slot: Str = "ledger") -> ignorable Text {
  text = (tab.stored(:unsent, slot) else panic("it was saved")).replace(was, now)
  tab.store(:unsent, slot, text)
  text
}

pub fn change_price(tab: BrowserTab, name: Str, price: Str) {
  tab.click("Saved prices")
  tab.click("Change {name}")
  tab.type("Price for one", price)
  tab.click("Save")
}

pub fn due(tab: BrowserTab) -> Text { tab.texts(css(".due dd")).join(" and ") }

// Presses keys wherever the focus is, so that a test notices if it's lost.
pub fn press_keys(tab: BrowserTab, keys: Str) {
  for key in keys.words() { tab.press(key) }
}

pub fn issue(tab: BrowserTab) {
  tab.click("Issue")
  tab.click("Issue and freeze")
}

pub fn issue_as(tab: BrowserTab, number: Str) {
  tab.click("Issue")
  tab.type("Invoice number", number)
  tab.click("Issue and freeze")
}

// Types a new invoice of one line, with no tax.
pub fn write_invoice(tab: BrowserTab, client: Str, price: Str) {
  tab.click("New invoice")
  tab.type("Your name", "Ada")
  tab.type("Client", client)
  tab.type("Description of line 1", "Work")
  tab.type("Price of line 1", price)
}

pub fn restore_in(tab: BrowserTab, contents: [u8]) {
  tab.click("All invoices")
  tab.add_file("backup.json", "application/json", contents)
  tab.type(css("input[type=file]"), "backup.json")
}

pub fn backup_of(tab: BrowserTab) -> List<u8> {
  tab.click("All invoices")
  tab.click("Download a backup")
  (tab.downloads().last() else panic("it was downloaded")).body
}

data StoredLedger is Json { issued: List<json.RawJson>, credit_notes: List<json.RawJson> = [] }

// Returns the text of each credit note, just as the browser has it.
pub fn stored_notes(tab: BrowserTab) -> List<Text> {
  text = tab.stored(:unsent, "ledger") else return []
  stored = json.try_decode<StoredLedger>(text) else return []
  stored.credit_notes.map(given => Text(given.text()))
}

// Returns the text of each issued invoice, just as the browser has it.
pub fn stored_invoices(tab: BrowserTab) -> List<Text> {
  text = tab.stored(:unsent, "ledger") else return []
  stored = json.try_decode<StoredLedger>(text) else return []
  stored.issued.map(entry => Text(entry.text()))
}

pub fn credit_line(tab: BrowserTab, position: Int, quantity: Str) {
  tab.type("Quantity to credit on line {position}", quantity)
}

// Issues the draft, and leaves its invoice open.
pub fn open_issued(draft: Invoice) -> BrowserTab {
  tab = open_with(draft)
  issue(tab)
  tab
}

// Starts a note on the open invoice, with these quantities for its first lines.
pub fn write_note(tab: BrowserTab, quantities: [Str]) {
  tab.click("Credit")
  for i, quantity in quantities { credit_line(tab, i + 1, quantity) }

  tab.type("Reason", "Too much")
}

// Credits the open invoice, and goes back to it.
pub fn credit(tab: BrowserTab, quantities: [Str]) {
  write_note(tab, quantities)
  issue(tab)
  tab.click("Open its invoice")
}

pub fn issue_note_as(tab: BrowserTab, number: Str) {
  tab.click("Issue")
  tab.type("Credit note number", number)
  tab.click("Issue and freeze")
}

// Returns what's waiting, overdue and paid, and once she has a credit note, what's to refund.
pub fn stats(tab: BrowserTab) -> List<Text> {
  tab.click("All invoices")
  tab.texts(css(".stats dd"))
}

// Returns what the Issue dialog says is wrong, and closes it.
pub fn refusals(tab: BrowserTab) -> List<Text> {
  tab.click("Issue")
  found = tab.texts(css(".problems li"))
  expect tab.is_visible("Issue and freeze") == found.is_empty()
  tab.click("Keep editing")
  found
}

// Picks a problem in the Issue dialog, and expects the caret to go to the field with this label.
pub fn expect_to_lead(tab: BrowserTab, problem: Str, field: Str) {
  tab.click("Issue")
  tab.click(problem)
  expect tab.is_focused(field)
}
