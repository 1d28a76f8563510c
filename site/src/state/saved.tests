import test_tabs { css, open_tab, role }
import ../helpers { write_invoice }

with test_tabs

test "one damaged draft doesn't take the other drafts, the prices and the payments with it" {
  set_time_limit(180s)
  tab = open_tab("/")
  write_invoice(tab, "Bo", "10")
  tab.click("Save the price of line 1")
  helpers.issue(tab)
  tab.click("It has been paid")
  write_invoice(tab, "Cy", "77")
  write_invoice(tab, "Di", "30")
  damaged = (tab.stored(:unsent, "desk") else panic("it was saved")).replace("77.00", "-77.00")
  tab.store(:unsent, "desk", damaged)
  if each(true, false) { tab.reload() }
  expect tab.has_text(role(:alert), "can’t be read") and tab.value("Client") == "Di"

  tab.type("Client", "Ed")
  tab.reload()
  expect tab.stored(:unsent, "desk.unread") == damaged
  tab.click("All invoices")
  expect tab.texts(css(".row-link")) == ["Ed", "Korn & Kruste Bakery", "Bo"]
  expect tab.texts(css(".stats dd")) == ["—", "—", "€10.00"]
  tab.click("Saved prices")
  expect tab.is_visible("Change Work")
}
