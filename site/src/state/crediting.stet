// The credit notes that are being written in this tab. They aren't saved.
import ../rules/ledger { Issued }
import ../rules/money { Quantity }
import ../rules/note { NoteDraft }

// These are kept by the invoice's id, so that she can look at something else and come back.
var drafts = Map<Text, NoteDraft>()

pub fn draft_for(original: Issued) -> NoteDraft {
  @drafts.get(original.id())
    else NoteDraft { quantities: original.document.invoice.lines.map(_ => Quantity(0)) }
}

pub fn change(original: Issued, make_change: fn(edit NoteDraft)) {
  var draft = draft_for(original)
  make_change(edit draft)
  @drafts[original.id()] = draft
}

pub fn discard(original: Issued) { _ = @drafts.swap_remove(original.id()) }
