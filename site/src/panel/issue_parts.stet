// What the dialogs that issue an invoice and a credit note have in common.
import icons { Icon }
import ../rules/numbering
import ../rules/problems { first_year, last_year }
import ../state/focus { Field }
import ../state/saved

pub table Issuable | noun: Str     | number_label: Str    | once_frozen: Str {
  invoice          | "invoice"     | "Invoice number"     | "print it or copy it"
  credit_note      | "credit note" | "Credit note number" | "print it"
}

// What to put right, and the field to do it in.
pub data Mend { advice: Text, field: Field }

pub view NotReady(what: Issuable, mends: [Mend], on.close, on.mend: Field) {
  <h2>"Not quite ready"</h2>
  <p class="muted">"An issued {what.noun} can’t be changed, so put these right first."</p>
  <ul class="problems">
    for i, mend in mends key i {
      <li>
        <button on.click={on.mend(mend.field)}>
          {mend.advice}<Icon name={icons.arrow_right}/>
        </button>
      </li>
    }
  </ul>
  <footer><button on.click={on.close()}>"Keep editing"</button></footer>
}

// Asks for the number, below children that say what's about to be issued. `on.issue` is only given
// a well-formed one, and sets `refusal` if it can't issue it.
pub view IssueForm(
  what: Issuable,
  suggested: Str,
  edit refusal: Text?,
  children: view(),
  on.issue: Text,
  on.close,
) {
  var typed = Text(suggested)

  fn submit() {
    number = numbering.read_number(@typed) else {
      @refusal =
        "A number has 1 to {numbering.max_length} letters, digits, dashes, slashes or points."
      return
    }

    on.issue(number)
  }

  <form on.submit={submit()}>
    <h2>"Issue this {what.noun}?"</h2>
    children()
    <label>
      {what.number_label}
      <input autofocus autocomplete="off" value={edit @typed} on.input={@refusal = none}/>
    </label>
    if @refusal is some(reason) { <p class="danger" role="alert">{reason}</p> }
    <p class="muted">
      "Once it has its number, it’s frozen. You can {what.once_frozen}, but not change it."
    </p>
    <footer>
      <button type="button" on.click={on.close()}>"Keep editing"</button>
      <button class="primary">"Issue and freeze"</button>
    </footer>
  </form>
}

pub fn year_mend(year: Int) -> Mend {
  Mend {
    advice: "The year is {year}, but has to be from {first_year} to {last_year}",
    field: :date,
  }
}

pub fn taken_advice(number: Str) -> Text {
  if saved.books.has_set_aside_note(number) {
    return "Credit note {number} is set aside, and keeps its number."
  }

  holder: Str = if saved.books.has_listed_note(number) { "a credit note" } else { "an invoice" }
  "There’s already {holder} {number}."
}

pub fn not_saved_advice(what: Issuable) -> Text {
  "This browser couldn’t save the {what.noun}, so it hasn’t been issued."
}
