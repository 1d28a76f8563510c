import ./invoice { Invoice, Party }
import ./samples { issue_all, issue_note, mixed, plain, today }

fn restored(here: Ledger, other: Ledger) -> List<Text> {
  var books = copy here
  books.restore(other)
  books.credit_notes.map(given => given.number)
}

test "a restore adds the notes that follow on from this browser's" {
  var here = issue_all([mixed])
  expect restored(each(Ledger(), copy here), with_three_notes()) == ["N1", "N2", "N3"]
  issue_note(edit here, "A", "N1", [2.5, 1, 0])
  expect restored(here, with_three_notes()) == ["N1", "N2", "N3"]
  expect restored(with_three_notes(), here) == ["N1", "N2", "N3"]
}

test "an earlier note with the same figures isn't the same note" {
  var here = issue_all([mixed])
  issue_note(edit here, "A", "M1", [2.5, 1, 0])
  expect restored(here, with_three_notes()) == ["M1"]
}

test "an invoice that only differs in what a note leaves out isn't its very invoice" {
  expect restored(issue_all([Invoice { ..mixed, notes: "Thanks" }]), with_three_notes()).is_empty()
}

test "a note whose number is taken keeps out the ones after it" {
  expect restored(issue_all([Invoice { ..plain, id: "n2" }]), with_three_notes()) == ["N1"]
}

test "an invoice isn't restored under a note's number" {
  var here = with_three_notes()
  here.restore(issue_all([Invoice { ..plain, id: "n2" }]))
  expect here == with_three_notes()
}

test "a note finds its invoice even if that gets another id here" {
  var here = Ledger()
  here.issue_invoice(Issued("B", Document(plain, today)))
  expect restored(here, with_three_notes()) == ["N1", "N2", "N3"]
}

fn numbers_of(notes: [CreditNote]) -> Text { notes.map(given => given.number).join(" ") }

test "damage sets aside the notes that rest on it, until that's restored" {
  var whole = with_three_notes()
  whole.restore(issue_all([Invoice { ..plain, id: "b" }]))
  issue_note(edit whole, "B", "M1", [1])
  (was, now, kept, waiting) = each(
    (`"due":1124.71`, `"due":1124.72`, "M1", "N1 N2 N3"),
    (`"amount":271.40`, `"amount":271.41`, "M1", "N2 N3"),
    (`"quantity":2.50`, `"quantity":3.50`, "M1", "N2 N3"),
    (`"amount":69.49`, `"amount":null`, "N1 M1", "N3"),
    (`"amount":783.82`, `"amount":783.83`, "N1 N2 M1", ""),
  )
  text = json.encode(whole).replace(was, now)
  expect json.try_decode<Ledger>(text) is none
  var books = json.decode_saved<Ledger>(json.encode(salvage(text)))
  expect (numbers_of(books.credit_notes), numbers_of(books.set_aside)) == (kept, waiting)

  books.restore(whole)
  expect books.notes_on("A") == whole.notes_on("A") and books.set_aside.is_empty()
}

test "a note that was set aside doesn't come back to another invoice with that number" {
  var books = salvage(json.encode(with_three_notes()).replace("1124.71", "1124.72"))
  books.restore(issue_all([Invoice { ..mixed, client: Party { name: "Cy" } }]))
  expect books.credit_notes.is_empty() and books.set_aside.size == 3
}

// N1 credited one hour of A, and is damaged. N2 credited two more, and is set aside.
fn with_one_set_aside() -> Ledger {
  var books = issue_all([plain])
  issue_note(edit books, "A", "N1", [1])
  issue_note(edit books, "A", "N2", [2])
  salvage(json.encode(books).replace(`"amount":25.00`, `"amount":26.00`))
}

test "a restore gives a set-aside note's number to nothing else, and doesn't lose that note" {
  var books = with_one_set_aside()
  var other = issue_all([plain, Invoice { ..plain, id: "b", client: Party { name: "Cy" } }])
  held = copy books.set_aside[0]
  match each(1, 2, 3) {
    1 => other.issue_invoice(Issued("N2", Document(Invoice { ..plain, id: "c" }, today)))
    2 => issue_note(edit other, "B", "N2", [2])
    else => {
      issue_note(edit other, "A", "N1", [1])
      issue_note(edit other, "A", "N2", [3])
    }
  }

  books.restore(other)
  expect books.numbered("B") is not none and books.numbered("N2") is none
  expect (books.credit_notes + books.set_aside).filter(given => given.number == "N2") == [held]
}

test "a note that's set aside, and damaged too, gives way to the backup's copy of it" {
  var whole = issue_all([plain])
  issue_note(edit whole, "A", "N1", [1])
  (was, now) = each(
    (`"price":25.00`, `"price":26.00`),
    (`"place":0`, `"place":7`),
    (`"invoice":"A"`, `"invoice":"Z"`),
  )
  var books = salvage(json.encode(whole).replace(was, now))
  expect numbers_of(books.set_aside) == "N1"
  books.restore(whole)
  expect books.credit_notes == whole.credit_notes and books.set_aside.is_empty()
}

test "a ledger in which a set-aside note's number was given again is read, and keeps both" {
  var listed = issue_all([plain, Invoice { ..plain, id: "b" }])
  issue_note(edit listed, "A", "N1", [1])
  if each(true, false) {
    issue_note(edit listed, "B", "N2", [2])
  } else {
    listed.issue_invoice(Issued("N2", Document(Invoice { ..plain, id: "c" }, today)))
  }

  set_aside = with_one_set_aside().set_aside
  stored = Stored { issued: listed.issued, credit_notes: listed.credit_notes, set_aside }
  var books = json.decode_saved<Ledger>(json.encode(stored))
  books.restore(listed)
  expect json.encode(books) == json.encode(stored) and salvage(json.encode(books)) == books
}
