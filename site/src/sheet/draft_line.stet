// One line of a draft. Enter goes from its description to its quantity, its price and the next
// line.
import icons { Icon }
import ../rules/figures { discount_text, minus_text, money_text, percent_text, quantity_text }
import ../rules/line { Charge, Kind, Line, Tax, Terms }
import ../rules/style { Style }
import ../state/editor
import ../state/focus
import ./description { DescriptionCell, SaveButton }
import ./fields { FigureField }
import ./parts { Figure }
import ./wording

pub view LineFields(index: Size, line: Line, charge: Charge, look: Style) {
  fn go_on() {
    if editor.go_to_line(index + 1) or line.is_blank() { return }
    editor.insert_line(index + 1, Line { id: 0, terms: Terms { ..line.terms, price: 0 } })
  }

  name = "line {index + 1}"

  <div class="line-grid line">
    <div class="position">{index + 1}</div>
    <DescriptionCell index={index} line={line} name={name} currency={look.currency}/>
    <QuantityCell line={line} name={name}/>
    <PriceCell line={line} name={name} look={look} on.done={go_on()}/>
    <DiscountCell line={line} name={name} charge={charge} look={look} on.done={go_on()}/>
    <div data-label={look.tax_name.label}>
      <FigureField
        field={:rate(line.id)}
        aria-label="Tax rate of {name}"
        inputmode="decimal"
        text={percent_text(line.terms.tax.rate)}
        read={figures.read_percent}
        advice={wording.rate_advice}
        on.enter={set_tax(line, Tax { ..line.terms.tax, rate: value })}
        on.keydown.enter.prevent={go_on()}
      />
    </div>
    <div class="amount"><Figure text={money_text(charge.amount)} room={14}/></div>
    <div class="line-buttons">
      <SaveButton line={line} name={name}/>
      <button
        aria-label="Remove {name}"
        data-tip="Remove this line"
        on.click={editor.apply(:remove(line.id))}
      >
        <Icon name={icons.x}/>
      </button>
    </div>
  </div>
}

view QuantityCell(line: Line, name: Str) {
  <div>
    <FigureField
      field={:quantity(line.id)}
      aria-label="Quantity of {name}"
      inputmode="decimal"
      text={quantity_text(line.quantity)}
      read={figures.read_quantity}
      advice={wording.quantity_advice}
      on.enter={put(Line { ..line, quantity: value })}
      on.keydown.enter.prevent={focus.move_to(:price(line.id))}
    />
    <select
      class="choice"
      aria-label="Kind of {name}"
      value={line.terms.kind}
      on.change={put(Line { ..line, terms: Terms { ..line.terms, kind: value } })}
    >
      for kind in Kind.all {
        <option value={kind.name}>{wording.unit(kind, line.quantity)}</option>
      }
    </select>
  </div>
}

view PriceCell(line: Line, name: Str, look: Style, on.done) {
  tax = line.terms.tax

  <div>
    <FigureField
      field={:price(line.id)}
      aria-label="Price of {name}"
      inputmode="decimal"
      text={money_text(line.terms.price)}
      read={figures.read_price(_, look.currency)}
      advice={wording.price_advice}
      on.enter={put(Line { ..line, terms: Terms { ..line.terms, price: value } })}
      on.keydown.enter.prevent={on.done()}
    />
    <button
      class="choice"
      aria-label="Price of {name} includes tax"
      aria-pressed={tax.is_included}
      on.click={set_tax(line, Tax { ..tax, is_included: not tax.is_included })}
    >
      {wording.basis(tax, look)}
    </button>
  </div>
}

view DiscountCell(line: Line, name: Str, charge: Charge, look: Style, on.done) {
  <div class="discount">
    if charge.is_expense {
      <span class="at-cost" tabindex="0" data-tip="A passed-on expense is never discounted">
        "at cost"
      </span>
    } else {
      <FigureField
        field={:discount(line.id)}
        aria-label="Discount on {name}"
        placeholder={wording.discount_hint(look)}
        text={discount_text(line.discount)}
        read={figures.read_discount(_, look.currency)}
        advice={wording.discount_advice}
        on.enter={put(Line { ..line, discount: value })}
        on.keydown.enter.prevent={on.done()}
      />
      if line.discount != :nothing {
        <small><Figure text={minus_text(charge.discount)}/></small>
      }
    }
  </div>
}

fn put(line: Line) { editor.apply(:replace(line)) }

fn set_tax(line: Line, tax: Tax) { put(Line { ..line, terms: Terms { ..line.terms, tax } }) }
