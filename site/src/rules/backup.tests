import time { Date }
import ./document { Document }
import ./invoice { Invoice }
import ./ledger { Issued }
import ./line { Terms }
import ./prices { SavedPrice }
import ./samples { one_hour }

test "her own work stays, and the example gives way" {
  design = SavedPrice { name: "Design", terms: Terms { price: 1.00 } }
  (own_ink, old_ink) =
    (SavedPrice { name: "Ink", terms: Terms {} }, SavedPrice { ..design, name: "ink" })
  (own, other) = (Invoice { id: "a", subject: "newer" }, Invoice { id: "b" })
  var here = Desk { drafts: [example.draft, own], prices: [example.saved_prices[0], own_ink] }
  there = Desk { drafts: [Invoice { id: "a" }, other], prices: [design, old_ink], paid: ["c"] }
  Backup { desk: there, ledger: Ledger() }.add_to(edit here)
  expect here == Desk { drafts: [own, other], prices: [own_ink, design], paid: ["c"] }
}

test "a draft that was changed here and issued elsewhere isn't lost" {
  var issued = Ledger()
  issued.add(Issued("1", Document(one_hour, Date { year: 2027, month: 1, day: 1 })))

  var here = Desk { drafts: [Invoice { id: "a", subject: "newer" }] }
  Backup { desk: Desk {}, ledger: issued }.add_to(edit here)
  expect here.drafts[0].subject == "newer" and not issued.has_invoice(here.drafts[0].id)
}
