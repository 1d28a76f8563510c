// Changes the open draft, and remembers the changes for Undo.
import extra/undo { History }
import ../rules/edits { Edit }
import ../rules/invoice { Invoice }
import ../rules/line { Line }
import ./current
import ./focus
import ./saved

var history = History<Invoice>.new(max_steps: 200)
var is_in_burst = false

// The draft as this tab left it. If another tab or a saved price has changed it since, or another
// draft is open, the history no longer applies.
var left_as: Invoice? = none

live is_in_step = current.typed is not none and current.typed == @left_as
pub live can_undo = @is_in_step and @history.can_undo()
pub live can_redo = @is_in_step and @history.can_redo()

pub fn apply(change: Edit) {
  before = copy (current.typed else return)
  if not @is_in_step {
    @history.clear()
    end_burst()
  }

  save(change)
  if not @is_in_burst { @history.record(before) }
}

// The changes after the first key in a field are one step with it, until she leaves or pastes.
pub fn continue_burst() { @is_in_burst = true }

pub fn end_burst() { @is_in_burst = false }

pub type Direction = back | forward

pub fn step(direction: Direction) {
  if not @is_in_step { return }
  var draft = current.typed else return
  has_moved = if direction == :back { @history.undo(edit draft) } else { @history.redo(edit draft) }
  if has_moved { save(:restore(draft)) }
  end_burst()
}

fn save(change: Edit) {
  saved.change_draft(current.id, change)
  @left_as = current.typed
}

// Puts the caret in the description of the line at this index, if there is one.
pub fn go_to_line(index: Size) -> ignorable Bool {
  line = current.typed?.lines.get(index) else return false
  focus.move_to(:description(line.id))
  true
}

pub fn insert_line(index: Size, line: Line) {
  apply(:insert(index, [line]))
  go_to_line(index)
}
