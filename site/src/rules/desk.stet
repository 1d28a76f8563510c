// The work that can still change.
import json { Json }
import ./edits { Edit }
import ./invoice { Invoice }

pub data Desk { drafts: List<Invoice> = [] }

pub Desk is Json

pub fn Desk.change_draft(edit self, id: Str, change: Edit) {
  for edit draft in @drafts {
    if draft.id == id { edits.apply(edit draft, change) }
  }
}

pub fn Desk.remove_draft(edit self, id: Str) { @drafts.retain(draft => draft.id != id) }

pub fn Desk.add_draft(edit self, added: Invoice) {
  if not @drafts.any(draft => draft.id == added.id) { @drafts.push(added) }
}
