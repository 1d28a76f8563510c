// A draft's currency, paper and ink.
import ../rules/style { Currency, Ink, Paper, Style, TaxName }
import ../state/editor

pub view Stationery(look: Style) {
  <section class="card stack">
    <div class="thirds">
      <label>
        "Currency"
        <select value={look.currency} on.change={choose(Style { ..look, currency: value })}>
          for currency in Currency.all { <option value={currency.name}>{currency.code}</option> }
        </select>
      </label>
      <label>
        "Tax"
        <select value={look.tax_name} on.change={choose(Style { ..look, tax_name: value })}>
          for tax_name in TaxName.all { <option value={tax_name.name}>{tax_name.label}</option> }
        </select>
      </label>
      <label>
        "Paper"
        <select value={look.paper} on.change={choose(Style { ..look, paper: value })}>
          for paper in Paper.all { <option value={paper.name}>{paper.label}</option> }
        </select>
      </label>
    </div>
    <div class="inks" role="group" aria-label="Ink">
      <span>"Ink"</span>
      for ink in Ink.all {
        <button
          class="plain"
          aria-label={ink.label}
          aria-pressed={ink == look.ink}
          style.color={ink.color}
          on.click={choose(Style { ..look, ink })}
        ></button>
      }
    </div>
  </section>
}

fn choose(look: Style) { editor.apply(:style(look)) }
