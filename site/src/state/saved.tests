import test_tabs { css, open_tab, role }
import ../helpers { backup_of, damage, restore_in, write_invoice }
import ../rules/samples { issue_all, one_hour }

with test_tabs

test "one damaged draft doesn't take the other drafts, the prices and the payments with it" {
  set_time_limit(180s)
  tab = open_tab("/")
  write_invoice(tab, "Bo", "10")
  tab.click("Save the price of line 1")
  helpers.issue(tab)
  tab.click("It has been paid")
  write_invoice(tab, "Cy", "77")
  write_invoice(tab, "Di", "30")
  damaged = damage(tab, "77.00", "-77.00", slot: "desk")
  is_reloaded = each(true, false)
  if is_reloaded { tab.reload() }
  expect tab.has_text(role(:alert), "can’t be read") and tab.value("Client") == "Di"

  tab.type("Client", "Ed")
  tab.reload()
  expect tab.stored(:unsent, "desk.unread") == damaged
  tab.click("All invoices")

  // A tab that was open all along still has the draft as it was, and saves it again.
  survivors = if is_reloaded { "Ed" } else { "Ed, Cy" }
  expect tab.texts(css(".row-link")).join(", ") == "{survivors}, Korn & Kruste Bakery, Bo"
  expect tab.texts(css(".stats dd")) == ["—", "—", "€10.00"]
  tab.click("Saved prices")
  expect tab.is_visible("Change Work")
}

// Two drafts, two prices, two issued invoices and their two payments.
const items = [`"Dora"`, `"Dirk"`, `"Pens"`, `"Paper"`, `"Ida"`, `"Ivo"`, `["i"`, `"j"]`]

fn all_but(lost: Str) -> Backup {
  begun = [("d", "Dora"), ("e", "Dirk")].filter(it => not lost.contains(it.1))
  issued = [("i", "Ida"), ("j", "Ivo")].filter(it => not lost.contains(it.1))
  names = ["Pens", "Paper"].filter(name => not lost.contains(name))
  kept = Desk {
    drafts: begun.map(((id, subject)) => Invoice { ..one_hour, id, subject }),
    prices: names.map(name => SavedPrice { name, terms: one_hour.lines[0].terms }),
    paid: ["i", "j"].filter(id => not lost.contains("\"{id}\"")).map(id => Text(id)),
  }

  Backup {
    desk: kept,
    ledger: issue_all(issued.map(((id, subject)) => Invoice { ..one_hour, id, subject })),
  }
}

// Puts a number in the place of the item's quoted text.
fn spoil(text: Str, item: Str) -> Text {
  parts = item.split('"').list()
  text.replace(item, "{parts[0]}0{parts[2]}")
}

test "whichever item is damaged, in storage or in a backup, all the others are kept" {
  set_time_limit(180s)
  (item, whole) = (each(items), all_but(""))
  var expected = all_but(item)
  tab = open_tab("/")
  if each(true, false) {
    tab.store(:unsent, "desk", spoil(json.encode(whole.desk), item))
    tab.store(:unsent, "ledger", spoil(json.encode(whole.ledger), item))
  } else {
    tab.store(:unsent, "desk", json.encode(Desk {}))
    restore_in(tab, spoil(json.encode(whole), item))
    expected.desk.paid.retain(id => expected.ledger.has_invoice(id))
  }

  expect tab.has_text(css("body"), "can’t be read")
  expect json.try_decode<Backup>(backup_of(tab).utf8_lossy()) == expected
}
