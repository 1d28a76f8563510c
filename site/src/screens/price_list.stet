// Her saved prices, and the form that changes one.
import icons { Icon }
import extra/data_table { DataTable }
import widgets/dialog
import ../rules/figures { money_text, percent_text, read_percent, read_price }
import ../rules/line { Kind, Tax, Terms }
import ../rules/prices { SavedPrice }
import ../sheet/wording
import ../state/pricing
import ../state/saved

pub view PriceList() {
  var editing: SavedPrice? = none
  live columns = [
    data_table.column("name", "Name", cell_class: "wrap"),
    data_table.column("terms.kind", "Kind"),
    data_table.column("terms.tax.rate", "Tax"),
    data_table.column("terms.price", "Price"),
    data_table.actions_column("Actions", width: 104),
  ]
  live table =
    data_table.table(saved.price_list, price => price.name, @columns, default_sort: "name")

  <title>"Saved prices"</title>
  <div class="screen">
    <header>
      <h2>"Saved prices"</h2>
      <p class="muted">
        "When a price changes, the drafts that use it follow. Issued invoices never do."
      </p>
    </header>
    <DataTable table={@table} label="Prices" empty="No prices are saved yet.">
      view buttons() {
        <button class="primary" on.click={@editing = SavedPrice { name: "", terms: Terms {} }}>
          "Add a price"
        </button>
      }
      view cell(price, field) {
        <Cell price={price} field={field} on.edit={@editing = price}/>
      }
    </DataTable>
    if @editing is some(price) {
      <PriceDialog key={price.name} price={price} on.close={@editing = none}/>
    }
  </div>
}

view Cell(price: SavedPrice, field: Str, on.edit) {
  match field {
    "name" => "{price.name}"
    "terms.kind" => "{price.terms.kind.label}"
    "terms.tax.rate" => "{wording.band_name(price.terms.tax)}"
    "terms.price" => "{money_text(price.terms.price)}"
    else => {
      <button
        class="ghost icon"
        aria-label="Change {price.name}"
        data-tip="Change"
        on.click={on.edit()}
      >
        <Icon name={icons.pencil}/>
      </button>
      <button
        class="ghost icon"
        aria-label="Forget {price.name}"
        data-tip="Forget"
        on.click={pricing.remove(price.name)}
      >
        <Icon name={icons.trash}/>
      </button>
    }
  }
}

view PriceDialog(price: SavedPrice, on.close) {
  var name = price.name
  var kind = price.terms.kind
  var amount = money_text(price.terms.price)
  var rate = percent_text(price.terms.tax.rate)
  var is_included = price.terms.tax.is_included
  var refusal: Text? = none

  // Returns what's wrong, if it can't be saved.
  fn save() -> Text? {
    new_name = @name.trim()
    if new_name.is_empty() { return "Give the price a name." }
    if saved.price_list.any(other => other.is_named(new_name) and not other.is_named(price.name)) {
      return "There’s already a price with that name."
    }

    tax = Tax {
      rate: read_percent(@rate) else return wording.rate_advice,
      is_included: @is_included,
    }

    figure = read_price(@amount, none) else return wording.price_advice
    terms = Terms { kind: @kind, price: figure, tax }
    pricing.save(price.name, SavedPrice { name: new_name, terms })
    on.close()
    none
  }

  <dialog.Dialog aria-label="Saved price" on.close={on.close()}>
    <form on.submit={@refusal = save()}>
      <h2>
        if price.name.is_empty() { "Add a price" } else { "Change a price" }
      </h2>
      <label>"Name of the price" <input autocomplete="off" value={edit @name}/></label>
      <div class="thirds">
        <label>
          "What it’s for"
          <select value={edit @kind}>
            for choice in Kind.all { <option value={choice.name}>{choice.label}</option> }
          </select>
        </label>
        <label>"Price for one" <input inputmode="decimal" value={edit @amount}/></label>
        <label>"Tax rate" <input inputmode="decimal" value={edit @rate}/></label>
      </div>
      <label><input type="checkbox" checked={edit @is_included}/>"The price includes tax"</label>
      if @refusal is some(reason) { <p class="danger" role="alert">{reason}</p> }
      <footer>
        <button type="button" on.click={on.close()}>"Cancel"</button>
        <button class="primary">"Save"</button>
      </footer>
    </form>
  </dialog.Dialog>
}
