import random
import test_tabs { BrowserTab, css, open_tab, role }
import ../helpers {
  backup_of, change_price, credit, damage, issue, open_issued, open_listed, restore_in, stats,
  stored_invoices, write_invoice, write_note,
}
import ../rules/samples { plain }

with test_tabs

type Deed =
  | issue_new
  | issue_copy
  | change_copy
  | delete_copy
  | save_price
  | mark_paid
  | undo
  | restore
  | reload

// Each invoice has a client of its own, which it's opened by.
data Printout { client: Text, sheets: List<Text> }

fn copy_invoice(tab: BrowserTab, original: Printout, client: Str) {
  open_listed(tab, original.client)
  tab.click("Copy as draft")
  tab.type("Client", client)
}

fn issue_for(tab: BrowserTab, client: Str) -> Printout {
  issue(tab)
  Printout { client, sheets: tab.texts(css(".sheet")) }
}

test "in whatever order two tabs work, every issued invoice is stored and shown as it was issued" {
  set_time_limit(300s)
  tabs = [open_tab("/"), open_tab("/")]
  write_invoice(tabs[0], "Bo", "10")
  tabs[0].click("Save the price of line 1")
  early_backup = backup_of(tabs[1])
  var printouts: List<Printout> = [issue_for(tabs[0], "Bo")]

  var dice = random.new(each(1, 2)), deeds: List<Deed> = Deed.all[..] + Deed.all
  dice.shuffle(edit deeds)
  for step, deed in deeds {
    (tab, client) = (tabs[dice.below(2)], "C{step}")
    chosen = copy printouts[dice.below(printouts.size)]
    before = stored_invoices(tab)
    match deed {
      :issue_new => {
        write_invoice(tab, client, "10")
        printouts.push(issue_for(tab, client))
      }
      :issue_copy => {
        copy_invoice(tab, chosen, client)
        printouts.push(issue_for(tab, client))
      }
      :change_copy => {
        copy_invoice(tab, chosen, client)
        tab.click("Remove line 1")
      }
      :delete_copy => {
        copy_invoice(tab, chosen, client)
        tab.click("More")
        tab.click("Delete the draft")
      }
      :save_price => { change_price(tab, "Work", "{step + 11}") }
      :mark_paid => {
        open_listed(tab, chosen.client)
        tab.click("It has been paid")
      }
      :undo => {
        open_listed(tab, chosen.client)
        tab.press("ctrl+z")
      }
      :restore => restore_in(tab, early_backup)
      :reload => tab.reload()
    }

    after = stored_invoices(tab)
    expect after.size == printouts.size and after[..before.size] == before
  }

  for printout in printouts {
    for tab in tabs {
      open_listed(tab, printout.client)
      expect tab.texts(css(".sheet")) == printout.sheets
    }
  }
}

fn issue_one_hour(tab: BrowserTab) {
  write_invoice(tab, "Cy", "100")
  tab.type("Tax rate of line 1", "20")
  issue(tab)
}

test "an invoice that doesn't add up is neither shown after a reload nor restored" {
  set_time_limit(180s)
  (was, now) = each(
    (`"carried":100.00`, `"carried":900.00`),
    (`"price":100.00`, `"price":900.00`),
    (`"end":1`, `"end":0`),
  )
  (home, away) = (open_tab("/"), open_tab("/", browser: "away"))
  issue_one_hour(home)
  restore_in(away, backup_of(home).replace(was, now))
  expect away.has_text(css(".toast"), "can’t be read as a backup")
    and stored_invoices(away).is_empty()

  expect home.is_visible("2027-001")
  damage(home, was, now)
  home.reload()
  expect home.has_text(role(:alert), "can’t be read") and not home.is_visible("Issued")
  home.click("All invoices")
  expect not home.is_visible("2027-001")
}

test "one damaged invoice doesn't take the others with it, and a backup brings it back" {
  set_time_limit(180s)
  tab = open_tab("/")
  issue_one_hour(tab)
  write_invoice(tab, "Bo", "10")
  issue(tab)
  (sound, contents) = (stored_invoices(tab), backup_of(tab))
  damaged = damage(tab, `"price":100.00`, `"price":900.00`)
  if each(true, false) { tab.reload() }
  expect tab.is_visible("2027-002")

  write_invoice(tab, "Di", "30")
  issue(tab)
  expect tab.title() == "Invoice 2027-003 for Di" and stored_invoices(tab).has(sound[1])
  expect tab.stored(:unsent, "ledger.unread") == damaged

  restore_in(tab, contents)
  expect stored_invoices(tab).size == 3 and stored_invoices(tab).has(sound[0])
}

test "a damaged invoice's number isn't suggested for another client" {
  set_time_limit(120s)
  tab = open_tab("/")
  early_backup = backup_of(tab)
  issue_one_hour(tab)
  damage(tab, `"price":100.00`, `"price":900.00`)
  tab.reload()
  if each(false, true) { restore_in(tab, early_backup) }
  write_invoice(tab, "Di", "30")
  issue(tab)
  expect tab.title() == "Invoice 2027-002 for Di"
}

// Only Chromium has a real limit on storage, and asking for a size moves the test there.
fn fill_storage(tab: BrowserTab, leaving: Size) {
  _ = tab.bounding_box(css("html"))
  used = ["desk", "ledger"].sum(key => tab.stored(:unsent, key)?.size else 0)
  tab.store(:local, "filler", "x".repeat(5 * 1024 * 1024 - used - leaving))
}

test "an invoice isn't issued if there's room for it, but not to move a damaged ledger's text" {
  set_time_limit(180s)
  tab = open_tab("/")
  issue(tab)
  damaged = damage(tab, "7798.86", "7798.87")
  write_invoice(tab, "Bo", "10")
  fill_storage(tab, 2500)
  issue(tab)
  expect tab.title() == "Draft invoice" and tab.stored(:unsent, "ledger") == damaged
  expect tab.has_text(role(:dialog), "so it hasn’t been issued")

  tab.store(:local, "filler", none)
  tab.click("Issue and freeze")
  tab.reload()
  expect tab.title() == "Invoice 2027-001 for Bo"
}

test "however little room there is, an invoice is shown as issued exactly when it's stored" {
  set_time_limit(300s)
  (is_restored, is_spoiled) = each((false, false), (false, true), (true, true))
  (tab, away) = (open_tab("/"), open_tab("/", browser: "away"))
  if is_spoiled { tab.store(:unsent, "ledger", "x".repeat(600)) }
  var contents = List<u8>()
  if is_restored {
    away.click("More")
    away.click("Delete the draft")
    issue_one_hour(away)
    contents = backup_of(away)
  } else {
    write_invoice(tab, "Cy", "100")
    tab.click("Issue")
  }

  for step in 0..100 {
    fill_storage(tab, 1000 + step * (if is_spoiled { 100 } else { 8 }))
    if is_restored { restore_in(tab, contents) } else { tab.click("Issue and freeze") }
    is_stored = stored_invoices(tab).size == 1
    expect tab.has_text(css("[role=tabpanel]"), "2027-001") == is_stored
    expect tab.has_text(css("body"), "Restored") == (is_restored and is_stored)
    if is_stored {
      expect step > 0
      break
    }
  }

  expect stored_invoices(tab).size == 1
  expect (tab.stored(:unsent, "ledger.unread") is not none) == is_spoiled
}

test "taking back a change that wasn't saved never erases another tab's invoice" {
  set_time_limit(180s)
  (first, second) = (open_tab("/"), open_tab("/"))
  first.store(:unsent, "ledger", "x".repeat(5000))
  write_invoice(first, "Bo", "10")
  write_invoice(second, "Cy", "20")
  fill_storage(first, 2500)
  issue(first)
  expect first.has_text(role(:dialog), "so it hasn’t been issued")

  second.store(:local, "filler", none)
  issue(second)
  kept = stored_invoices(second)
  first.click("Issue and freeze")
  expect kept.size == 1 and stored_invoices(first) == kept and first.title() == "Draft invoice"
  first.reload()
  issue(first)
  expect first.title() == "Invoice 2027-002 for Bo"
}

test "a damaged note is hidden and warned of, its number is passed over, and a backup has it" {
  set_time_limit(180s)
  tab = open_issued(plain)
  credit(tab, ["1"])
  contents = backup_of(tab)
  damaged = damage(tab, `"amount":25.00`, `"amount":26.00`)
  tab.reload()
  expect tab.has_text(role(:alert), "can’t be read") and tab.title() == "Invoice 2027-001 for Bo"
  expect stats(tab)[0] == "€100.00" and not tab.has_text(css("body"), "CN-2027-001")

  open_listed(tab, "Bo")
  write_note(tab, ["2"])
  tab.click("Issue")
  expect tab.value("Credit note number") == "CN-2027-002"
  tab.click("Keep editing")

  restore_in(tab, contents)
  expect stats(tab)[0] == "€75.00" and not tab.has_text(css("body"), "can’t be read")
  expect tab.stored(:unsent, "ledger.unread") == damaged
}

test "a backup from before a note was issued brings it back with what it rests on" {
  set_time_limit(240s)
  tab = open_issued(plain)
  credit(tab, ["1"])
  early_backup = backup_of(tab)
  tab.click("Sheet")
  credit(tab, ["2"])
  (was, now) = each((`"due":100.00`, `"due":900.00`), (`"amount":25.00`, `"amount":26.00`))

  away = open_tab("/", browser: "away")
  restore_in(away, backup_of(tab).replace(was, now))
  expect away.has_text(css(".toast"), "can’t be read")
    and away.has_text(css(".toast"), "CN-2027-002.")
  expect not away.has_text(css(".screen"), "CN-2027")

  damage(tab, was, now)
  tab.reload()
  write_invoice(tab, "Cy", "7")
  issue(tab)
  tab.click("All invoices")
  expect tab.has_text(css(".screen"), "Credit note CN-2027-002 isn’t listed or counted")
  restore_in(tab, early_backup)
  expect stats(tab)[0] == "€32.00" and not tab.has_text(css(".screen"), "isn’t listed")
}

test "a note that's given a damaged one's number doesn't get its refund" {
  set_time_limit(180s)
  tab = open_issued(plain)
  tab.click("It has been paid")
  write_note(tab, ["1"])
  issue(tab)
  tab.click("It has been refunded")
  damage(tab, `"amount":25.00`, `"amount":26.00`)
  tab.reload()
  write_note(tab, ["2"])
  helpers.issue_note_as(tab, "CN-2027-001")
  expect stats(tab) == ["—", "—", "€100.00", "€50.00"]
}

test "while a note is set aside, its invoice can't be credited, and its number isn't given again" {
  set_time_limit(300s)
  tab = open_issued(plain)
  credit(tab, ["1"])
  credit(tab, ["2"])
  contents = backup_of(tab)
  damage(tab, `"amount":25.00`, `"amount":26.00`)
  tab.reload()
  expect_no_credit(tab)

  kept = "Credit note CN-2027-002 is set aside, and keeps its number."
  write_invoice(tab, "Cy", "7")
  helpers.issue_as(tab, "CN-2027-002")
  expect tab.texts(css("dialog [role=alert]")) == [kept]
  tab.click("Keep editing")
  issue(tab)
  tab.reload()
  expect_no_credit(tab)

  open_listed(tab, "Cy")
  write_note(tab, ["1"])
  helpers.issue_note_as(tab, "CN-2027-002")
  expect tab.texts(css("dialog [role=alert]")) == [kept]
  tab.click("Keep editing")
  issue(tab)
  expect tab.title() == "Credit note CN-2027-003 for Cy"

  restore_in(tab, contents)
  open_listed(tab, "Bo", row: "2027-001")
  expect tab.texts(css(".credits .link")) == ["CN-2027-001", "CN-2027-002"]
  write_note(tab, [])
  tab.click("Credit everything left")
  issue(tab)
  expect (tab.title(), helpers.due(tab)) == ("Credit note CN-2027-004 for Bo", "€25.00")
}

fn expect_no_credit(tab: BrowserTab) {
  open_listed(tab, "Bo")
  write_note(tab, ["4"])
  expect tab.has_text(css(".tools"), "CN-2027-002")
  tab.click("Issue")
  expect tab.has_text(role(:dialog), "CN-2027-002") and not tab.is_visible("Issue and freeze")
  tab.click("Close")
}
