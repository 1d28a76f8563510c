// Where a line meets the saved prices. Its description offers them, and its bookmark adds to them.
import icons { Icon }
import widgets/toasts
import ../rules/figures { money_text }
import ../rules/line { Line }
import ../rules/measures
import ../rules/pasting
import ../rules/prices { price_of, suggestions }
import ../rules/style { Currency }
import ../state/current
import ../state/editor
import ../state/focus
import ../state/pricing
import ../state/saved
import ./fields { TextField }
import ./wording

pub view DescriptionCell(index: Size, line: Line, name: Str, currency: Currency) {
  <div class="description">
    <TextField
      field={:description(line.id)}
      aria-label="Description of {name}"
      placeholder="What was it?"
      text={line.description}
      box={measures.description}
      next={:quantity(line.id)}
      options={suggestions(saved.price_list, line)}
      on.enter={editor.apply(:replace(Line { ..line, description: value }))}
      on.paste={
        if not pasting.is_from_spreadsheet(event.text, currency) { return }
        event.prevent_default()
        paste_rows(event.text, index, line, currency)
      }
      on.pick={
        editor.apply(:replace(Line { ..line, description: value.name, terms: value.terms }))
        focus.move_to(:quantity(line.id))
      }
    >
      view option(price) {
        <span>{price.name}</span>
        <small>"{money_text(price.terms.price)} · {wording.band_name(price.terms.tax)}"</small>
      }
    </TextField>
  </div>
}

// The rows go below the line that they're pasted into, or above it if it's still blank.
fn paste_rows(text: Str, index: Size, target: Line, currency: Currency) {
  prices = pasting.prices_for(current.typed else return, saved.price_list)
  lines = pasting.read_rows(text, prices, target.terms, currency) catch unreadable {
    columns = "a description, a quantity, a price and a tax rate with a % sign"
    toasts.show(
      "Nothing was pasted, since row {unreadable.row} can’t be read. The columns are {columns}.",
      kind: :warning,
      duration: 10s,
    )
    return
  }

  editor.end_burst()
  editor.apply(:insert(if target.is_blank() { index } else { index + 1 }, lines))
  editor.go_to_line(index + lines.size)
  toasts.show("Added {lines.size.with_noun("line", "lines")}.", kind: :success)
}

pub view SaveButton(line: Line, name: Str) {
  is_saved = saved.price_list.any(price => price.is_used_by(line))

  <button
    class.is-saved={is_saved}
    aria-label="Save the price of {name}"
    data-tip={if is_saved { "This follows a saved price" } else { "Save this price for next time" }}
    disabled={price_of(line).name.is_empty()}
    on.click={pricing.remember(price_of(line))}
  >
    <Icon name={icons.bookmark}/>
  </button>
}
