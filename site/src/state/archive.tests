import random
import test_tabs { BrowserTab, css, open_tab }
import ../helpers { backup_of, issue, restore_in, stored_invoices, write_invoice }

with test_tabs

type Deed =
  | issue_new
  | issue_copy
  | change_copy
  | delete_copy
  | save_price
  | mark_paid
  | undo
  | restore
  | reload

// Each invoice has a client of its own, which it's opened by.
data Printout { client: Text, sheets: List<Text> }

fn open_invoice(tab: BrowserTab, client: Str) {
  tab.click("All invoices")
  tab.click(client)
}

fn copy_invoice(tab: BrowserTab, original: Printout, client: Str) {
  open_invoice(tab, original.client)
  tab.click("Copy as draft")
  tab.type("Client", client)
}

fn issue_for(tab: BrowserTab, client: Str) -> Printout {
  issue(tab)
  Printout { client, sheets: tab.texts(css(".sheet")) }
}

test "in whatever order two tabs work, every issued invoice is stored and shown as it was issued" {
  set_time_limit(300s)
  tabs = [open_tab("/"), open_tab("/")]
  write_invoice(tabs[0], "Bo", "10")
  tabs[0].click("Save the price of line 1")
  early_backup = backup_of(tabs[1])
  var printouts: List<Printout> = [issue_for(tabs[0], "Bo")]

  var dice = random.new(each(1, 2)), deeds: List<Deed> = Deed.all[..] + Deed.all
  dice.shuffle(edit deeds)
  for step, deed in deeds {
    (tab, client) = (tabs[dice.below(2)], "C{step}")
    chosen = copy printouts[dice.below(printouts.size)]
    before = stored_invoices(tab)
    match deed {
      :issue_new => {
        write_invoice(tab, client, "10")
        printouts.push(issue_for(tab, client))
      }
      :issue_copy => {
        copy_invoice(tab, chosen, client)
        printouts.push(issue_for(tab, client))
      }
      :change_copy => {
        copy_invoice(tab, chosen, client)
        tab.click("Remove line 1")
      }
      :delete_copy => {
        copy_invoice(tab, chosen, client)
        tab.click("More")
        tab.click("Delete the draft")
      }
      :save_price => {
        tab.click("Saved prices")
        tab.click("Change Work")
        tab.type("Price for one", "{step + 11}")
        tab.click("Save")
      }
      :mark_paid => {
        open_invoice(tab, chosen.client)
        tab.click("It has been paid")
      }
      :undo => {
        open_invoice(tab, chosen.client)
        tab.press("ctrl+z")
      }
      :restore => restore_in(tab, early_backup)
      :reload => tab.reload()
    }

    after = stored_invoices(tab)
    expect after.size == printouts.size and after[..before.size] == before
  }

  for printout in printouts {
    for tab in tabs {
      open_invoice(tab, printout.client)
      expect tab.texts(css(".sheet")) == printout.sheets
    }
  }
}
