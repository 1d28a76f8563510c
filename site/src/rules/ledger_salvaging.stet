// Finds what's still sound in a saved ledger that can't be read as a whole.
part of ledger

// The text is read once for each of these, since a record is read whole or not at all. If the notes
// or the restored numbers are no longer a list, that then costs nothing else. The items stay raw
// for the same reason.
data OnlyInvoices is Json { issued: List<json.RawJson> }

data OnlyNotes is Json { credit_notes: List<json.RawJson> = [], set_aside: List<json.RawJson> = [] }

data OnlyRestored is Json { restored: List<Text> = [] }

// Returns the sound invoices and notes. If the invoices aren't a list, nothing is salvaged.
pub fn salvage(text: Str) -> Ledger {
  var sound = Ledger()
  invoices = json.try_decode<OnlyInvoices>(text) else return sound
  for stored in invoices.issued {
    sound.issue_invoice(json.decode_saved<Issued>(stored.text())) catch _ { continue }
  }

  if json.try_decode<OnlyRestored>(text) is some(numbers) { sound.restored = numbers.restored }
  if json.try_decode<OnlyNotes>(text) is some(notes) { salvage_notes(edit sound, notes) }
  sound
}

// A note that's refused for want of what it follows is set aside. One that's refused though all of
// that is here is damaged itself, and is dropped unless it was set aside already.
fn salvage_notes(edit sound: Ledger, notes: OnlyNotes) {
  for at, stored in notes.credit_notes + notes.set_aside {
    given = json.decode_saved<CreditNote>(stored.text()) catch _ { continue }
    was_set_aside = at >= notes.credit_notes.size
    sound.admit_note(given) catch _ {
      if was_set_aside or sound.lacks_what_precedes(given) { sound.set_aside.push(given) }
    }
  }
}

fn Ledger.lacks_what_precedes(self, given: CreditNote) -> Bool {
  number = given.invoice_number()
  @numbered(number) is none or @notes_on(number).size < given.document.place
}

// Returns the numbers in a saved ledger, even one that's no longer JSON.
pub fn numbers_given(text: Str) -> List<Text> {
  text.split_text(`"number":"`).list()[1..].map(rest => Text(rest.cut('"').0))
}
