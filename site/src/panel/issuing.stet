// The dialog that issues a draft, or says what stands in the way.
import icons { Icon }
import widgets/dialog
import ../rules/details
import ../rules/document { Document }
import ../rules/figures { date_text }
import ../rules/invoice { Passage }
import ../rules/ledger { Issued, Refusal }
import ../rules/numbering
import ../rules/problems { Problem, first_year, last_year, problems_in }
import ../state/archive { NotSaved }
import ../state/focus { Field }
import ../state/saved

// `finished` is the draft without its blank lines.
pub view IssueDialog(draft: Document, finished: Document, on.close, on.mend: Field) {
  found = problems_in(draft)

  <dialog.Dialog aria-label="Issue this invoice" on.close={on.close()}>
    if found.is_empty() {
      <IssueForm document={finished} on.close={on.close()}/>
    } else {
      <NotReady
        noun="invoice"
        mends={found.map(problem => mend_for(problem, draft))}
        on.close={on.close()}
        on.mend={on.mend(value)}
      />
    }
  </dialog.Dialog>
}

// What to put right, and the field to do it in.
pub data Mend { advice: Text, field: Field }

pub view NotReady(noun: Str, mends: [Mend], on.close, on.mend: Field) {
  <h2>"Not quite ready"</h2>
  <p class="muted">"An issued {noun} can’t be changed, so put these right first."</p>
  <ul class="problems">
    for i, mend in mends key i {
      <li>
        <button on.click={on.mend(mend.field)}>
          {mend.advice}<Icon name={icons.arrow_right}/>
        </button>
      </li>
    }
  </ul>
  <footer><button on.click={on.close()}>"Keep editing"</button></footer>
}

view IssueForm(document: Document, on.close) {
  var typed = numbering.suggest(saved.books, document, archive.lost_numbers())
  var refusal: Text? = none
  live differences = details.differences(document.invoice, saved.books)

  fn issue() {
    number = numbering.read_number(@typed) else {
      @refusal = number_advice()
      return
    }

    saved.issue(Issued(number, document)) catch failure {
      @refusal = match failure {
        Refusal(:number_taken) => taken_advice(number)
        Refusal(:already_issued) => "This invoice has just been issued in another tab."
        NotSaved(_) => "This browser couldn’t save the invoice, so it hasn’t been issued."
      }
    }
  }

  <form on.submit={issue()}>
    <h2>"Issue this invoice?"</h2>
    <p class="gist">
      <strong>{document.invoice.style.currency.show(document.bill.due)}</strong>
      " from {document.invoice.client.name}, dated {date_text(document.date)}."
    </p>
    <Difference passage={:sender_details} latest={@differences.address}/>
    <Difference passage={:payment} latest={@differences.payment}/>
    <label>
      "Invoice number"
      <input autofocus autocomplete="off" value={edit @typed} on.input={@refusal = none}/>
    </label>
    if @refusal is some(reason) { <p class="danger" role="alert">{reason}</p> }
    <p class="muted">
      "Once it has its number, it’s frozen. You can print it or copy it, but not change it."
    </p>
    <footer>
      <button type="button" on.click={on.close()}>"Keep editing"</button>
      <button class="primary">"Issue and freeze"</button>
    </footer>
  </form>
}

view Difference(passage: Passage, latest: Text?) {
  number = latest else return

  <p class="alert warning" role="alert">
    "“{passage.label}” differs from that on your latest invoice, {number}. Check which is right."
  </p>
}

pub fn number_advice() -> Text {
  "A number has 1 to {numbering.max_length} letters, digits, dashes, slashes or points."
}

pub fn year_advice(year: Int) -> Text {
  "The year is {year}, but has to be from {first_year} to {last_year}"
}

pub fn taken_advice(number: Str) -> Text {
  if saved.books.has_set_aside_note(number) {
    return "Credit note {number} is set aside, and keeps its number."
  }

  "There’s already {if saved.books.has_listed_note(number) { "a credit note" } else { "an invoice" }} {number}."
}

fn mend_for(problem: Problem, draft: Document) -> Mend {
  lines = draft.invoice.lines
  match problem {
    :no_sender => Mend { advice: "Add your name", field: :text(:sender_name) }
    :no_client => Mend { advice: "Add your client’s name", field: :text(:client_name) }
    :unlikely_year(year) => Mend { advice: year_advice(year), field: :date }
    :no_lines => Mend {
      advice: "Add at least one line",
      field: if lines.first() is some(line) { :description(line.id) } else { :add_button(:hours) },
    }
    :no_description(index) => Mend {
      advice: "Describe line {index + 1}",
      field: :description(lines[index].id),
    }
    :line_discount_too_large(index) => Mend {
      advice: "Line {index + 1}’s discount is more than the line",
      field: :discount(lines[index].id),
    }
    :discount_too_large => Mend {
      advice: "The overall discount is more than it can come off",
      field: :overall_discount,
    }
    :overfull(index) => Mend {
      advice: "Shorten the text that runs off sheet {index + 1}",
      field: likely_too_long(draft, index),
    }
  }
}

fn likely_too_long(draft: Document, sheet_index: Size) -> Field {
  if sheet_index == 0 { return :text(:sender_details) }
  sheet = draft.sheets[sheet_index]
  if sheet.end > sheet.start {
    :description(draft.invoice.lines[sheet.start].id)
  } else {
    :text(:notes)
  }
}
