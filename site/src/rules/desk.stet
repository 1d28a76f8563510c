// The work that can still change.
import json { Json }
import ./edits { Edit }
import ./invoice { Invoice }

// `paid` has the ids of issued invoices.
pub data Desk { drafts: List<Invoice> = [], paid: List<Text> = [] }

pub Desk is Json

pub fn Desk.change_draft(edit self, id: Str, change: Edit) {
  for edit draft in @drafts {
    if draft.id == id { edits.apply(edit draft, change) }
  }
}

pub fn Desk.remove_draft(edit self, id: Str) { @drafts.retain(draft => draft.id != id) }

pub fn Desk.add_draft(edit self, added: Invoice) {
  if not @drafts.any(draft => draft.id == added.id) { @drafts.push(added) }
}

pub fn Desk.set_paid(edit self, id: Str, is_paid: Bool) {
  @paid.retain(other => other != id)
  if is_paid { @paid.push(id) }
}
