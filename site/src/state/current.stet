// The invoice that's open in this tab.
import storage
import ../rules/document { Document }
import ../rules/edits { Edit }
import ../rules/invoice { Invoice }
import ../rules/ledger { Issued }
import ../rules/line { Line }
import ./calendar
import ./saved

live chosen = storage.slot("open", Text(""), area: :session, shows_notice: false)

// If the one that was chosen has gone, the newest draft takes its place, or else the newest
// invoice.
pub live id: Text = {
  ids = saved.books.issued.map(entry => Text(entry.id())) + saved.drafts.map(other => other.id)
  if ids.has(@chosen.value) { @chosen.value } else { ids.last() else "" }
}

// Without this, a draft that's begun in another tab would take this one's place.
task stay_with_it {
  restart on @id

  @chosen.set(@id)
}

live typed: Invoice? = saved.drafts.first_where(other => other.id == @id)
pub live issued: Issued? = saved.books.issued.first_where(entry => entry.id() == @id)

pub live draft: Document? = @typed.map(invoice => Document(invoice, calendar.today))

pub fn apply(change: Edit) { saved.change_draft(@id, change) }

// Puts the caret in the description of the line at this index, if there is one.
pub fn go_to_line(index: Size) -> ignorable Bool {
  line = @typed?.lines.get(index) else return false
  Window.focus("description-{line.id}")
  true
}

pub fn insert_line(index: Size, line: Line) {
  apply(:insert(index, [line]))
  go_to_line(index)
}
