// Where a line meets the saved prices. Its description offers them, and its bookmark adds to them.
import icons { Icon }
import ../rules/figures { money_text }
import ../rules/line { Line }
import ../rules/measures
import ../rules/prices { price_of, suggestions }
import ../state/editor
import ../state/pricing
import ../state/saved
import ./fields { TextField }
import ./wording

pub view DescriptionCell(line: Line, name: Str) {
  <div class="description">
    <TextField
      id="description-{line.id}"
      aria-label="Description of {name}"
      placeholder="What was it?"
      text={line.description}
      box={measures.description}
      next="quantity-{line.id}"
      options={suggestions(saved.price_list, line)}
      on.enter={editor.apply(:replace(Line { ..line, description: value }))}
      on.pick={
        editor.apply(:replace(Line { ..line, description: value.name, terms: value.terms }))
        Window.focus("quantity-{line.id}")
      }
    >
      view option(price) {
        <span>{price.name}</span>
        <small>"{money_text(price.terms.price)} · {wording.band_name(price.terms.tax)}"</small>
      }
    </TextField>
  </div>
}

pub view SaveButton(line: Line, name: Str) {
  is_saved = saved.price_list.any(price => price.is_used_by(line))

  <button
    class.is-saved={is_saved}
    aria-label="Save the price of {name}"
    data-tip={if is_saved { "This follows a saved price" } else { "Save this price for next time" }}
    disabled={price_of(line).name.is_empty()}
    on.click={pricing.remember(price_of(line))}
  >
    <Icon name={icons.bookmark}/>
  </button>
}
