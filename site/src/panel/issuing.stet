// The dialog that issues a draft, or says what stands in the way.
import icons { Icon }
import widgets/dialog
import ../rules/details
import ../rules/document { Document }
import ../rules/figures { date_text }
import ../rules/invoice { Passage }
import ../rules/ledger { Issued, Refusal }
import ../rules/numbering
import ../rules/problems { Problem, first_year, last_year, problems_in }
import ../state/archive { NotSaved }
import ../state/saved

// `finished` is the draft without its blank lines. `on.mend` is given the id of the field to go to.
pub view IssueDialog(draft: Document, finished: Document, on.close, on.mend: Text) {
  found = problems_in(draft)

  <dialog.Dialog aria-label="Issue this invoice" on.close={on.close()}>
    if found.is_empty() {
      <IssueForm document={finished} on.close={on.close()}/>
    } else {
      <NotReady
        noun="invoice"
        mends={found.map(problem => Mend {
          advice: advice(problem),
          field: field_for(problem, draft),
        })}
        on.close={on.close()}
        on.mend={on.mend(value)}
      />
    }
  </dialog.Dialog>
}

// What to put right, and the id of the field to do it in.
pub data Mend { advice: Text, field: Text }

pub view NotReady(noun: Str, mends: [Mend], on.close, on.mend: Text) {
  <h2>"Not quite ready"</h2>
  <p class="muted">"An issued {noun} can’t be changed, so put these right first."</p>
  <ul class="problems">
    for i, mend in mends key i {
      <li>
        <button on.click={on.mend(mend.field)}>
          {mend.advice}<Icon name={icons.arrow_right}/>
        </button>
      </li>
    }
  </ul>
  <footer><button on.click={on.close()}>"Keep editing"</button></footer>
}

view IssueForm(document: Document, on.close) {
  var typed = numbering.suggest(saved.books, document, archive.lost_numbers())
  var refusal: Text? = none
  live differences = details.differences(document.invoice, saved.books)

  fn issue() {
    number = numbering.read_number(@typed) else {
      @refusal = number_advice()
      return
    }

    saved.issue(Issued(number, document)) catch failure {
      @refusal = match failure {
        Refusal(:number_taken) => taken_advice(number)
        Refusal(:already_issued) => "This invoice has just been issued in another tab."
        NotSaved(_) => "This browser couldn’t save the invoice, so it hasn’t been issued."
      }
    }
  }

  <form on.submit={issue()}>
    <h2>"Issue this invoice?"</h2>
    <p class="gist">
      <strong>{document.invoice.style.currency.show(document.bill.due)}</strong>
      " from {document.invoice.client.name}, dated {date_text(document.date)}."
    </p>
    <Difference passage={:sender_details} latest={@differences.address}/>
    <Difference passage={:payment} latest={@differences.payment}/>
    <label>
      "Invoice number"
      <input autofocus autocomplete="off" value={edit @typed} on.input={@refusal = none}/>
    </label>
    if @refusal is some(reason) { <p class="danger" role="alert">{reason}</p> }
    <p class="muted">
      "Once it has its number, it’s frozen. You can print it or copy it, but not change it."
    </p>
    <footer>
      <button type="button" on.click={on.close()}>"Keep editing"</button>
      <button class="primary">"Issue and freeze"</button>
    </footer>
  </form>
}

view Difference(passage: Passage, latest: Text?) {
  number = latest else return

  <p class="alert warning" role="alert">
    "“{passage.label}” differs from that on your latest invoice, {number}. Check which is right."
  </p>
}

pub fn number_advice() -> Text {
  "A number has 1 to {numbering.max_length} letters, digits, dashes, slashes or points."
}

pub fn year_advice(year: Int) -> Text {
  "The year is {year}, but has to be from {first_year} to {last_year}"
}

pub fn taken_advice(number: Str) -> Text {
  if saved.books.has_set_aside_note(number) {
    return "Credit note {number} is set aside, and keeps its number."
  }

  "There’s already {if saved.books.has_listed_note(number) { "a credit note" } else { "an invoice" }} {number}."
}

fn advice(problem: Problem) -> Text {
  match problem {
    :no_sender => "Add your name"
    :no_client => "Add your client’s name"
    :unlikely_year(year) => year_advice(year)
    :no_lines => "Add at least one line"
    :no_description(index) => "Describe line {index + 1}"
    :line_discount_too_large(index) => "Line {index + 1}’s discount is more than the line"
    :discount_too_large => "The overall discount is more than it can come off"
    :overfull(index) => "Shorten the text that runs off sheet {index + 1}"
  }
}

fn field_for(problem: Problem, draft: Document) -> Text {
  lines = draft.invoice.lines
  match problem {
    :no_sender => "text-sender_name"
    :no_client => "text-client_name"
    :unlikely_year(_) => "date"
    :no_lines => if lines.first() is some(line) { "description-{line.id}" } else { "add-hours" }
    :no_description(index) => "description-{lines[index].id}"
    :line_discount_too_large(index) => "discount-{lines[index].id}"
    :discount_too_large => "discount"
    :overfull(0) => "text-sender_details"
    :overfull(index) => {
      sheet = draft.sheets[index]
      if sheet.end > sheet.start { "description-{lines[sheet.start].id}" } else { "text-notes" }
    }
  }
}
