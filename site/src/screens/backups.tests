import test_tabs { BrowserTab, css, open_tab }
import ../helpers {
  backup_of, change_price, credit, issue, issue_as, issue_note_as, open_issued, open_listed,
  restore_in, stats, write_invoice, write_note,
}
import ../rules/samples { first_ledger, plain }

with test_tabs

test "a backup takes everything to another browser, even if it's restored twice" {
  (home, away) = (open_tab("/"), open_tab("/", browser: "away"))
  home.type("Your name", "Ada")
  issue(home)
  home.click("It has been paid")
  home.click("Copy as draft")
  contents = backup_of(home)
  restore_in(away, contents)
  restore_in(away, contents)
  expect away.count(css("tbody tr")) == 2
    and away.texts(css("tbody tr")) == home.texts(css("tbody tr"))
}

test "a backup never replaces an issued invoice" {
  (home, away) = (open_tab("/"), open_tab("/", browser: "away"))
  home.click("Remove line 1")
  issue(home)
  issue(away)
  restore_in(away, backup_of(home))
  expect away.has_text(css(".toast"), "disagree about an issued invoice")
  expect away.texts(css("tbody td:last-child")) == ["€7,798.86"]
}

test "a draft that was changed here and issued elsewhere is listed beside the invoice" {
  (home, away) = (open_tab("/"), open_tab("/", browser: "away"))
  issue(home)
  away.click("Remove line 14")
  contents = backup_of(home)
  restore_in(away, contents)
  restore_in(away, contents)
  expect away.texts(css("tbody td:last-child")) == ["€7,508.86", "€7,798.86"]
}

test "a file that isn't a backup is turned away" {
  tab = open_tab("/")
  restore_in(tab, "[]")
  expect tab.has_text(css(".toast"), "can’t be read as a backup")
}

test "an old backup leaves no unseen draft of an issued invoice to follow a price" {
  set_time_limit(120s)
  tab = open_tab("/")
  contents = backup_of(tab)
  tab.click("Sheet")
  issue(tab)
  restore_in(tab, contents)
  tab.reload()
  change_price(tab, "Design", "1")
  expect tab.texts(css(".toast")) == ["Saved the price of “Design”. ×"]
}

test "a draft that she typed over the example is restored, even where the example was touched" {
  set_time_limit(120s)
  (home, away) = (open_tab("/"), open_tab("/", browser: "away"))
  home.click("Remove line 14")
  is_draft = each(true, false)
  if is_draft { away.click("Navy") } else { issue(away) }
  contents = backup_of(home)
  restore_in(away, contents)
  restore_in(away, contents)
  expect away.texts(css("tbody td:last-child")) == ["€7,508.86", "€7,798.86"]
  expect away.has_text(css(".toast"), "both versions were kept") == is_draft
}

test "trying out the example in a new browser doesn't shut out her backup" {
  set_time_limit(120s)
  (home, away) = (open_tab("/"), open_tab("/", browser: "away"))
  home.type("Your name", "Ada")
  home.click("Remove line 14")
  issue(home)
  home.click("It has been paid")
  issue(away)
  contents = backup_of(home)
  restore_in(away, contents)
  restore_in(away, contents)
  restore_in(home, backup_of(away))
  for tab in [home, away] {
    expect tab.texts(css("tbody .badge")).sorted() == ["Example", "Paid"]
    expect tab.texts(css(".stats dd")) == ["—", "—", "€7,508.86"]
    expect not tab.has_text(css(".toast"), "disagree")
  }
}

test "one number that both browsers have given doesn't shut out the rest of her backup" {
  set_time_limit(120s)
  (home, away) = (open_tab("/"), open_tab("/", browser: "away"))
  write_invoice(home, "Bo", "10")
  issue(home)
  home.click("It has been paid")
  write_invoice(home, "Cy", "200")
  issue(home)
  write_invoice(away, "Di", "3000")
  issue(away)
  restore_in(away, backup_of(home))
  expect away.texts(css(".row-link")) == ["Cy", "Di"]
  expect away.texts(css(".stats dd")) == ["€3,200.00", "—", "—"]
  expect away.has_text(css(".toast"), "apart from 2027-001.")
}

test "one damaged invoice doesn't shut out the rest of her backup" {
  set_time_limit(120s)
  (home, away) = (open_tab("/"), open_tab("/", browser: "away"))
  write_invoice(home, "Bo", "10")
  issue(home)
  write_invoice(home, "Cy", "200")
  issue(home)
  restore_in(away, backup_of(home).replace(`"price":10.00`, `"price":90.00`))
  expect away.texts(css(".row-link")) == ["Cy"]
  expect away.texts(css(".toast"))
    == ["Some of that file can’t be read as a backup, and was left out. ×"]
}

test "a note is only restored onto its very invoice, after the same notes" {
  set_time_limit(240s)
  (first, second) = (open_issued(plain), open_tab("/", browser: "second"))
  restore_in(second, backup_of(first))
  open_listed(first, "Bo")
  credit(first, ["3"])
  open_listed(second, "Bo")
  write_note(second, ["2"])
  issue_note_as(second, "CN-2027-050")
  contents = backup_of(first)
  restore_in(second, contents)
  expect second.has_text(css(".toast"), "apart from CN-2027-001.")
  expect stats(second)[0] == "€50.00" and not second.has_text(css("tbody"), "CN-2027-001")

  third = open_tab("/", browser: "third")
  restore_in(third, contents)
  restore_in(third, contents)
  expect third.texts(css("tbody td:last-child")) == ["−€75.00", "€100.00"]
  expect stats(third)[0] == "€25.00" and not third.has_text(css(".toast"), "apart from")

  fourth = open_tab("/", browser: "fourth")
  write_invoice(fourth, "Cy", "100")
  issue(fourth)
  restore_in(fourth, contents)
  expect fourth.has_text(css(".toast"), "apart from 2027-001, CN-2027-001.")
  expect fourth.texts(css(".row-link")) == ["Cy"]
}

test "a backup carries what's to refund, and what has been refunded" {
  set_time_limit(180s)
  (home, away) = (open_issued(plain), open_tab("/", browser: "away"))
  home.click("It has been paid")
  credit(home, ["1"])
  early = backup_of(home)
  restore_in(away, early)
  expect stats(away) == ["—", "—", "€100.00", "€25.00"]

  open_listed(home, "Bo", row: "CN-2027-001")
  home.click("It has been refunded")
  restore_in(away, backup_of(home))
  restore_in(away, early)
  expect stats(away) == ["—", "—", "€75.00", "—"]
}

test "a backup from before there were credit notes is restored, and its invoice can be credited" {
  set_time_limit(120s)
  tab = open_tab("/")
  restore_in(tab, `{"desk":{"drafts":[],"prices":[],"paid":[]},"ledger":` + first_ledger + "}")
  expect tab.stored(:unsent, "ledger") == first_ledger
  open_listed(tab, "Bo", row: "2027-001")
  write_note(tab, [])
  tab.click("Credit everything left")
  issue(tab)
  expect helpers.due(tab) == "€306.95"
}

test "a kept version that she has issued doesn't come back, though a copy of it does" {
  set_time_limit(180s)
  (home, away) = (open_tab("/"), open_tab("/", browser: "away"))
  write_invoice(home, "Bo", "100")
  contents = backup_of(home)
  home.click("Sheet")
  home.type("Price of line 1", "200")
  restore_in(home, contents)
  open_listed(home, "Bo", row: "€100.00")
  issue(home)
  home.reload()
  restore_in(home, contents)
  restore_in(home, contents)
  expect home.texts(css("tbody td:last-child")) == ["€200.00", "€100.00"]
  expect home.texts(css("tbody .badge")) == ["Draft", "Open"]
  expect not home.has_text(css(".toast"), "both versions were kept")

  open_listed(home, "Bo", row: "2027-001")
  home.click("Copy as draft")
  restore_in(away, backup_of(home))
  expect away.texts(css("tbody td:last-child")) == ["€100.00", "€200.00", "€100.00"]
  expect away.texts(css("tbody .badge")) == ["Draft", "Draft", "Open"]
}

fn issue_dated(tab: BrowserTab, number: Str, date: Str) {
  write_invoice(tab, "Bo", "50")
  tab.type("Quantity of line 1", "2")
  tab.type("Date", date)
  issue_as(tab, number)
}

fn credit_dated(tab: BrowserTab, number: Str, date: Str) {
  write_note(tab, ["1"])
  tab.type("Date", date)
  issue_note_as(tab, number)
}

// Returns the numbers that the next note on 2027-050 and the next invoice are offered.
fn offers(tab: BrowserTab) -> (Text, Text) {
  open_listed(tab, "Bo", row: "2027-050")
  write_note(tab, ["1"])
  tab.click("Issue")
  for_note = tab.value("Credit note number")
  tab.click("Keep editing")
  write_invoice(tab, "Cy", "10")
  tab.click("Issue")
  for_invoice = tab.value("Invoice number")
  tab.click("Keep editing")
  (for_note, for_invoice)
}

test "restoring older invoices and notes doesn't send her numbers back, and later ones go on" {
  set_time_limit(300s)
  (home, away) = (open_tab("/"), open_tab("/", browser: "away"))
  issue_dated(home, "2027-050", "2027-03-01")
  credit_dated(home, "CN-2027-010", "2027-03-01")
  issue_dated(away, "2027-001", "2027-01-02")
  credit_dated(away, "CN-2027-001", "2027-01-03")
  restore_in(home, backup_of(away))
  expect offers(home) == ("CN-2027-011", "2027-051")
  home.reload()
  expect offers(home) == ("CN-2027-011", "2027-051")

  issue_dated(away, "2027-060", "2027-03-02")
  restore_in(home, backup_of(away))
  expect offers(home) == ("CN-2027-011", "2027-061")
}

test "a backup's price replaces the example's, unless she has saved that herself" {
  set_time_limit(120s)
  (home, away) = (open_tab("/"), open_tab("/", browser: "away"))
  change_price(home, "Design", "120.00")
  (is_saved, price) = each((false, "120.00"), (true, "95.00"))
  if is_saved {
    away.click("Saved prices")
    away.click("Change Design")
    away.click("Save")
  }

  restore_in(away, backup_of(home))
  away.click("Saved prices")
  expect away.texts(css("tbody tr", text: "Design Hours 19% added {price}")).size == 1
    and away.count(css("tbody tr")) == 3
}

test "she's told both of damage in the file and of a number that's taken" {
  set_time_limit(180s)
  (home, away) = (open_tab("/"), open_tab("/", browser: "away"))
  for (client, price) in [("Bo", "10"), ("Cy", "200"), ("Di", "30")] {
    write_invoice(home, client, price)
    issue(home)
  }

  write_invoice(away, "Ed", "5")
  issue(away)
  restore_in(away, backup_of(home).replace(`"price":200.00`, `"price":900.00`))
  expect away.texts(css(".toast")) == [
    "Restored the backup, apart from 2027-001. Where the two disagree about an issued invoice, this browser’s stays. So keep the file. ×",
    "Some of that file can’t be read as a backup, and was left out. ×",
  ]
  expect away.texts(css(".row-link")) == ["Di", "Ed"]
  write_invoice(away, "Bo", "10")
  away.click("Issue")
  expect away.value("Invoice number") == "2027-004"
}

test "a browser with only the example goes on as the backup did, and any other from the highest" {
  set_time_limit(180s)
  (home, away) = (open_tab("/"), open_tab("/", browser: "away"))
  for number in ["2027-050", "2027-010"] {
    write_invoice(home, "Bo", "10")
    issue_as(home, number)
  }

  (own, next) = each(("EXAMPLE-1", "2027-011"), ("2027-001", "2027-051"))
  if own == "2027-001" { write_invoice(away, "Bo", "10") }
  issue(away)
  expect away.texts(css(".facts dd"))[0] == own
  restore_in(away, backup_of(home))
  write_invoice(away, "Bo", "10")
  away.click("Issue")
  expect away.value("Invoice number") == next
}
