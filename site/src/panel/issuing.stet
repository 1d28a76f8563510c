// The dialog that issues a draft, or says what stands in the way.
import widgets/dialog
import ../rules/details
import ../rules/document { Document }
import ../rules/figures { date_text }
import ../rules/invoice { Passage }
import ../rules/ledger { Issued, Refusal }
import ../rules/numbering
import ../rules/problems { Problem, problems_in }
import ../state/archive { NotSaved }
import ../state/focus { Field }
import ../state/saved
import ./issue_parts { IssueForm, Mend, NotReady, not_saved_advice, taken_advice, year_mend }

// `finished` is the draft without its blank lines.
pub view IssueDialog(draft: Document, finished: Document, on.close, on.mend: Field) {
  found = problems_in(draft)

  <dialog.Dialog aria-label="Issue this invoice" on.close={on.close()}>
    if found.is_empty() {
      <InvoiceForm document={finished} on.close={on.close()}/>
    } else {
      <NotReady
        what={:invoice}
        mends={found.map(problem => mend_for(problem, draft))}
        on.close={on.close()}
        on.mend={on.mend(value)}
      />
    }
  </dialog.Dialog>
}

view InvoiceForm(document: Document, on.close) {
  var suggested = numbering.suggest(saved.books, document, archive.lost_numbers())
  var refusal: Text? = none
  live differences = details.differences(document.invoice, saved.books)

  fn issue(number: Str) {
    saved.issue(Issued(number, document)) catch failure {
      @refusal = match failure {
        Refusal(:number_taken) => taken_advice(number)
        Refusal(:already_issued) => "This invoice has just been issued in another tab."
        NotSaved(_) => not_saved_advice(:invoice)
      }
    }
  }

  <IssueForm
    what={:invoice}
    suggested={@suggested}
    refusal={edit @refusal}
    on.issue={issue(value)}
    on.close={on.close()}
  >
    <p class="gist">
      <strong>{document.invoice.style.currency.show(document.bill.due)}</strong>
      " from {document.invoice.client.name}, dated {date_text(document.date)}."
    </p>
    <Difference passage={:sender_details} latest={@differences.address}/>
    <Difference passage={:payment} latest={@differences.payment}/>
  </IssueForm>
}

view Difference(passage: Passage, latest: Text?) {
  number = latest else return

  <p class="alert warning" role="alert">
    "“{passage.label}” differs from that on your latest invoice, {number}. Check which is right."
  </p>
}

fn mend_for(problem: Problem, draft: Document) -> Mend {
  lines = draft.invoice.lines
  match problem {
    :no_sender => Mend { advice: "Add your name", field: :text(:sender_name) }
    :no_client => Mend { advice: "Add your client’s name", field: :text(:client_name) }
    :unlikely_year(year) => year_mend(year)
    :no_lines => Mend {
      advice: "Add at least one line",
      field: if lines.first() is some(line) { :description(line.id) } else { :add_button(:hours) },
    }
    :no_description(index) => Mend {
      advice: "Describe line {index + 1}",
      field: :description(lines[index].id),
    }
    :line_discount_too_large(index) => Mend {
      advice: "Line {index + 1}’s discount is more than the line",
      field: :discount(lines[index].id),
    }
    :discount_too_large => Mend {
      advice: "The overall discount is more than it can come off",
      field: :overall_discount,
    }
    :overfull(index) => Mend {
      advice: "Shorten the text that runs off sheet {index + 1}",
      field: likely_too_long(draft, index),
    }
  }
}

// Returns the field that most likely makes this sheet overfull.
fn likely_too_long(draft: Document, sheet_index: Size) -> Field {
  if sheet_index == 0 { return :text(:sender_details) }
  sheet = draft.sheets[sheet_index]
  if sheet.end > sheet.start {
    :description(draft.invoice.lines[sheet.start].id)
  } else {
    :text(:notes)
  }
}
