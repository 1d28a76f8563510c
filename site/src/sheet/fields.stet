// Fields that look like the print that they stand for, and take effect at each key.
import browser
import time { Date }
import widgets/combobox
import widgets/toasts
import ../rules/figures { date_text }
import ../rules/wrapping { TextBox }
import ../state/current
import ../state/editor { Direction }
import ../state/focus { Field }

// `before` is what the field had when the typing began.
data Typing { field: Field, text: Text, before: Text }

// This is kept outside the field, so that it outlasts a move to another sheet.
var typing: Typing? = none

// A field that's taken away while it has the focus never hears that it was left.
pub fn forget_typing() { @typing = none }

// Undoes or redoes while a field may have the focus, which then shows the draft's text again.
pub action step(direction: Direction) {
  overlap if running

  editor.step(direction)
  forget_typing()
  await next_draw()
  if document.active_element is some(focused) { select_all(focused.id) }
}

// `options` are suggested under it. If it has a `next` field, Enter goes there, and a new
// line takes Shift as well.
pub view TextField<T: Copy + Equal + Owned>(
  field: Field,
  text: Str,
  box: TextBox,
  next: Field?,
  options: [T],
  option: view(T),
  on.enter: Text,
  on.pick: T,
  ...textarea,
) {
  live list = combobox.choices(options, on.pick: on.pick(value))

  fn press(key: KeyEvent) {
    if not options.is_empty() and @list.press(key) { return }
    if key.key == "Enter" and not key.shift and next is some(other) {
      key.prevent_default()
      focus.move_to(other)
    }
  }

  <textarea
    id={field.id()}
    rows={box.line_count(text)}
    value={text}
    aria-controls={@list.id}
    aria-activedescendant={@list.active_id}
    on.input={
      keeping_caret(field, value, event, () => on.enter(value))
      @list.start_over()
    }
    on.keydown={press(event)}
    on.blur={@list.close()}
    ...
  ></textarea>
  <combobox.Listbox list={@list} popup_class="suggestions" row={option}/>
}

// Text that `read` refuses puts back what was there before, and not the last part of it that could
// be read. So a rate of "190" doesn't become 19%. `advice` then says what to type.
pub view FigureField<T: Owned + Copy>(
  field: Field,
  text: Str,
  read: fn(Str) -> T?,
  advice: Str,
  on.enter: T,
  ...input,
) {
  live own: Typing? = if @typing is some(typing) and typing.field == field { typing } else { none }
  live is_refused = @own is some(own) and read(own.text) is none

  fn enter(typed: Str) {
    before = Text(@own?.before else text)
    @typing = Typing { field, text: typed, before }
    if (read(typed) else read(before)) is some(figure) { on.enter(figure) }
  }

  fn leave() {
    typed = copy (@own?.text else return)
    if @is_refused {
      toasts.show("“{typed}” wasn’t entered. {advice}", kind: :warning)
    }

    @typing = none
  }

  <input
    id={field.id()}
    autocomplete="off"
    value={@own?.text else text}
    aria-invalid={@is_refused}
    on.input={keeping_caret(field, value, event, () => enter(value))}
    on.focus={if @own is none { select_all(field.id()) }}
    on.blur={leave()}
    ...
  />
}

// The field has its own text while it has the focus, since a date that's half typed is no date. One
// that's left empty goes back to following the calendar.
pub view DateField(date: Date, on.enter: Date?) {
  live typed: Text? = if @typing is some(own) and own.field == :date { own.text } else { none }

  <input
    id={Field.date.id()}
    type="date"
    aria-label="Date"
    value={@typed else "{date}"}
    on.input={
      @typing = Typing { field: :date, text: value, before: "{date}" }
      on.enter(Date.parse(value))
    }
    on.blur={forget_typing()}
  />
  <span aria-hidden="true">{date_text(date)}</span>
}

// A figure is usually replaced, and seldom added to.
fn select_all(id: Str) {
  if document.get_element_by_id(id)?.as<HTMLInputElement>() is some(field) { field.select() }
}

// A key can move the page breaks, and with them the field. It's then a new element on another
// sheet, which has to be given the caret.
fn keeping_caret(field: Field, text: Str, event: TextEvent, change: fn()) {
  before = breaks()
  change()
  if breaks() == before { return }
  focus.move_to(field)
  Window.place_caret(field.id(), text.first_bytes(event.selection?.1 else text.size))
}

fn breaks() -> List<Size> {
  draft = current.draft else return []
  draft.sheets.map(sheet => sheet.end)
}
