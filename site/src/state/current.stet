// The invoice that's open in this tab.
import ../rules/document { Document }
import ../rules/edits { Edit }
import ../rules/invoice { Invoice }
import ../rules/line { Line }
import ./calendar
import ./saved

live typed: Invoice? = saved.drafts.last()

pub live draft: Document? = @typed.map(invoice => Document(invoice, calendar.today))

pub fn apply(change: Edit) {
  id = copy (@typed?.id else return)
  saved.change_draft(id, change)
}

// Puts the caret in the description of the line at this index, if there is one.
pub fn go_to_line(index: Size) -> ignorable Bool {
  line = @typed?.lines.get(index) else return false
  Window.focus("description-{line.id}")
  true
}

pub fn insert_line(index: Size, line: Line) {
  apply(:insert(index, [line]))
  go_to_line(index)
}
