import random
import ./document { Document }
import ./line { Terms }
import ./samples { issue_all, issue_note, one_hour, plain, today }

fn Backup.restore(self, edit here: Desk, books: Ledger) -> ignorable Outcome {
  var merged = copy books
  merged.restore(@ledger)
  Restore { backup: self, ledger_before: books, ledger_after: merged }.add_to(edit here)
}

test "her own work stays, and the example gives way" {
  design = SavedPrice { name: "Design", terms: Terms { price: 1.00 } }
  (own_ink, old_ink) =
    (SavedPrice { name: "Ink", terms: Terms {} }, SavedPrice { ..design, name: "ink" })
  (own, other) = (Invoice { id: "a", subject: "newer" }, Invoice { id: "b" })
  var here = Desk { drafts: [example.draft, own], prices: [example.saved_prices[0], own_ink] }
  older = Invoice { id: "a", subject: "older" }
  there = Desk { drafts: [older, other], prices: [design, old_ink], paid: ["c"] }
  issued = issue_all([Invoice { ..one_hour, id: "c" }])
  Backup { desk: there, ledger: issued }.restore(edit here, Ledger())
  kept = Invoice { ..older, id: versions.id_from_words(older) }
  expect here == Desk { drafts: [own, kept, other], prices: [own_ink, design], paid: ["c"] }
}

test "a draft that was changed here and issued elsewhere isn't lost" {
  issued = issue_all([one_hour])
  var here = Desk { drafts: [Invoice { id: "a", subject: "newer" }] }
  Backup { desk: Desk {}, ledger: issued }.restore(edit here, Ledger())
  expect here.drafts[0].subject == "newer" and not issued.has_invoice(here.drafts[0].id)
}

test "nor is it lost if the other browser kept a version too, and issued that" {
  issued = issue_all([one_hour, Invoice { ..one_hour, id: "a-kept" }])
  var here = Desk { drafts: [Invoice { id: "a", subject: "mine" }] }
  Backup { desk: Desk {}, ledger: issued }.restore(edit here, Ledger())
  expect here.drafts[0].subject == "mine" and not issued.has_invoice(here.drafts[0].id)
}

test "a kept draft doesn't shut out the one that the other browser kept" {
  var here = Desk { drafts: [Invoice { id: "a", subject: "mine" }] }
  there = Desk { drafts: [Invoice { id: "a-kept", subject: "theirs" }] }
  Backup { desk: there, ledger: issue_all([one_hour]) }.restore(edit here, Ledger())
  expect here.drafts.map(draft => draft.subject) == ["mine", "theirs"]
}

test "a draft that was issued as it stands, apart from blank lines, doesn't stay a draft" {
  issued = issue_all([one_hour])
  var here = Desk {
    drafts: [Invoice { ..one_hour, lines: one_hour.lines + [one_hour.blank_line(:goods)] }],
  }

  Backup { desk: Desk {}, ledger: issued }.restore(edit here, Ledger())
  expect here.drafts.all(draft => issued.has_invoice(draft.id))
}

test "an old backup and then a new one don't bring back an early draft of an issued invoice" {
  issued = issue_all([one_hour])
  var here = Desk {}
  Backup { desk: Desk { drafts: [Invoice { id: "a" }] }, ledger: Ledger() }.restore(
    edit here,
    issued,
  )
  Backup { desk: Desk {}, ledger: issued }.restore(edit here, issued)
  expect here.drafts.all(draft => issued.has_invoice(draft.id))
}

test "two browsers that swap backups each end up with both versions of a draft, once" {
  var home = Desk { drafts: [Invoice { id: "a", subject: "older" }] }
  var away = Desk { drafts: [Invoice { id: "a", subject: "newer" }] }
  for _ in 0..3 {
    Backup { desk: away, ledger: Ledger() }.restore(edit home, Ledger())
    Backup { desk: home, ledger: Ledger() }.restore(edit away, Ledger())
  }

  expect home.drafts.map(draft => draft.subject) == ["older", "newer"]
  expect away.drafts.map(draft => draft.subject) == ["newer", "older"]
}

test "a kept draft isn't taken for an early draft of what this browser kept and issued" {
  var here = Desk {}
  there = Desk { drafts: [Invoice { id: "a-kept", subject: "theirs" }] }
  books = issue_all([Invoice { ..one_hour, id: "a-kept" }])
  Backup { desk: there, ledger: Ledger() }.restore(edit here, books)
  expect here.drafts.map(draft => draft.subject) == ["theirs"]
}

test "the backup's refund doesn't mark another note that has the same number" {
  var own = issue_all([plain]), other = issue_all([plain]), here = Desk {}
  issue_note(edit own, "A", "N1", [1])
  issue_note(edit other, "A", "N1", [2])
  Backup { desk: Desk { refunded: ["N1"] }, ledger: other }.restore(edit here, own)
  expect here.refunded.is_empty()
}

type Deed = begin | change | back_up | restore | issue

// A draft is known here by the subjects that it has had, and no two changes give the same one.
data Life { subjects: List<Text>, was_restored: Bool = false }

// It was issued with this subject, or was restored with it and issued later.
fn Life.is_billed_as(self, subject: Text) -> Bool {
  @subjects.last() == subject or (@was_restored and @subjects.first() == subject)
}

test "in whatever order she works, a restore brings all that's unbilled and nothing that's billed" (
  seed: u8,
) {
  set_time_limit(120s)
  var dice = random.new(seed), here = Desk {}, books = Ledger(), backups = List<Backup>()
  var lives = Map<Text, Life>(), billed = List<Life>()
  for step in 0..30 {
    deed = if here.drafts.is_empty() { Deed.begin } else { Deed.all[1 + dice.below(4)] }
    at = dice.below(max(here.drafts.size, 1))
    match deed {
      :begin => {
        here.drafts.push(Invoice { ..plain, id: "{step}", subject: "{step}" })
        lives["{step}"] = Life { subjects: ["{step}"] }
      }
      :change => {
        here.drafts[at].subject = "{step}"
        lives.get_or_insert(here.drafts[at].id, Life { subjects: [] }).subjects.push("{step}")
      }
      :back_up => backups.push(Backup { desk: here, ledger: books })
      :issue => {
        draft = here.drafts.remove(at)
        books.issue_invoice(Issued("{step}", Document(draft, today)))
        billed.push(lives.get(draft.id) else panic("it was on the desk"))
      }
      :restore => {
        if backups.is_empty() { continue }
        (found, before) = (backups[dice.below(backups.size)], copy here.drafts)
        found.restore(edit here, books)
        expect here.drafts[..before.size] == before
        since = billed[found.ledger.issued.size..]
        for arrived in here.drafts[before.size..] {
          expect not since.any(life => life.is_billed_as(arrived.subject))
          lives[arrived.id] = Life { subjects: [arrived.subject], was_restored: true }
        }

        for draft in found.desk.drafts {
          expect here.drafts.any(own => own.subject == draft.subject)
            or since.any(life => life.subjects.has(draft.subject))
        }
      }
    }
  }
}

test "her draft goes if the backup has issued it as it stands, as whichever version" {
  (draft_id, issued_id) = each(("a", "a-kept"), ("a-kept", "a"), ("a-kept", "a-kept-kept"))
  var here = Desk { drafts: [Invoice { ..one_hour, id: draft_id }] }
  issued = issue_all([Invoice { ..one_hour, id: issued_id }])
  Backup { desk: Desk {}, ledger: issued }.restore(edit here, Ledger())
  expect here.drafts.is_empty()
}

test "a draft that only reads like an issued invoice is neither removed nor left out" {
  twin = Invoice { ..one_hour, id: each("b", "b-kept", "example") }
  issued = issue_all([one_hour])
  var here = Desk { drafts: [twin] }, empty = Desk {}
  Backup { desk: Desk {}, ledger: issued }.restore(edit here, Ledger())
  Backup { desk: Desk { drafts: [twin] }, ledger: Ledger() }.restore(edit empty, issued)
  expect here.drafts == [twin] and empty.drafts == [twin]
}

test "nor is a version that she has kept beside the invoice, to bill the same again" {
  issued = issue_all([Invoice { ..one_hour, id: "a-kept" }])
  found = Backup { desk: Desk { drafts: [one_hour] }, ledger: issued }
  var here = copy found.desk, empty = Desk {}
  Backup { desk: Desk {}, ledger: issued }.restore(edit here, issued)
  found.restore(edit empty, Ledger())
  expect here == found.desk and empty == found.desk
}

test "a restore tells what it left out and that it kept both versions, the second time too" {
  var other = issue_all([plain]), here = Desk { drafts: [Invoice { id: "b", subject: "newer" }] }
  issue_note(edit other, "A", "N1", [1])
  found = Backup { desk: Desk { drafts: [Invoice { id: "b", subject: "older" }] }, ledger: other }
  for _ in 0..2 {
    expect found.restore(edit here, issue_all([one_hour]))
      == Outcome { invoices_left_out: ["A"], notes_left_out: ["N1"], has_kept_both: true }
  }

  var empty = Desk {}
  expect found.restore(edit empty, Ledger())
    == Outcome { invoices_left_out: [], notes_left_out: [], has_kept_both: false }
}
