// What this browser keeps, and every way of changing it.
import storage
import ../rules/desk { Desk }
import ../rules/edits { Edit }
import ../rules/example

// The area :unsent is the one that outlasts a crash of the browser.
live desk_slot = storage.slot("desk", Desk { drafts: [example.draft] }, area: :unsent)

pub live drafts = @desk_slot.value.drafts

pub fn change_draft(id: Str, change: Edit) {
  @desk_slot.change(desk => desk.change_draft(id, change))
}
