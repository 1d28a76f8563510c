// Finds what's still sound in a saved ledger that can't be read as a whole.
part of ledger

data Unread is Json { issued: List<json.RawJson> }

data UnreadNotes is Json {
  credit_notes: List<json.RawJson> = [],
  set_aside: List<json.RawJson> = [],
}

data UnreadOrder is Json { restored: List<Text> = [] }

// Returns the sound invoices and notes in a saved ledger that can't be read as a whole.
pub fn salvage(text: Str) -> Ledger {
  var sound = Ledger()
  unread = json.try_decode<Unread>(text) else return sound
  for entry in unread.issued {
    sound.add(json.decode_saved<Issued>(entry.text())) catch _ { continue }
  }

  if json.try_decode<UnreadOrder>(text) is some(order) { sound.restored = order.restored }
  notes = json.try_decode<UnreadNotes>(text) else return sound
  for at, stored in notes.credit_notes + notes.set_aside {
    given = json.decode_saved<CreditNote>(stored.text()) catch _ { continue }
    was_set_aside = at >= notes.credit_notes.size
    sound.add_note(given) catch _ {
      if was_set_aside or sound.lacks_what_precedes(given) { sound.set_aside.push(given) }
    }
  }

  sound
}

fn Ledger.lacks_what_precedes(self, given: CreditNote) -> Bool {
  number = given.invoice_number()
  @numbered(number) is none or @notes_on(number).size < given.document.place
}

// Returns the numbers in a saved ledger, even one that's no longer JSON.
pub fn numbers_given(text: Str) -> List<Text> {
  text.split_text(`"number":"`).list()[1..].map(rest => Text(rest.cut('"').0))
}
