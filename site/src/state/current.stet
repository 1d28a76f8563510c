// The invoice that's open in this tab.
import ../rules/document { Document }
import ../rules/edits { Edit }
import ../rules/invoice { Invoice }
import ./calendar
import ./saved

live typed: Invoice? = saved.drafts.last()

pub live draft: Document? = @typed.map(invoice => Document(invoice, calendar.today))

pub fn apply(change: Edit) {
  id = copy (@typed?.id else return)
  saved.change_draft(id, change)
}
