// The dialog that issues a credit note, or says what stands in the way.
import widgets/dialog
import ../rules/figures { date_text, quantity_text }
import ../rules/ledger { Issued, NoteRefusal }
import ../rules/note { CreditNote, NoteDocument, NoteProblem }
import ../rules/numbering
import ../state/archive { NotSaved }
import ../state/crediting
import ../state/current
import ../state/focus { Field }
import ../state/saved
import ./issue_parts { IssueForm, Mend, NotReady, not_saved_advice, taken_advice, year_mend }

// A draft that asks for too much has its `excesses`, and isn't `finished`.
pub view IssueNoteDialog(
  original: Issued,
  finished: NoteDocument?,
  excesses: [NoteProblem],
  on.close,
  on.mend: Field,
) {
  <dialog.Dialog aria-label="Issue this credit note" on.close={on.close()}>
    if saved.books.set_aside_on(original.number) is some(held) {
      <h2>"This invoice can’t be credited now"</h2>
      <p>{held_up_advice(held)}</p>
      <footer><button on.click={on.close()}>"Close"</button></footer>
    } else if finished is some(document) and note.problems_in(document).is_empty() {
      <NoteForm original={original} document={document} on.close={on.close()}/>
    } else {
      found = finished.map(document => note.problems_in(document)) else excesses.list()
      <NotReady
        what={:credit_note}
        mends={found.map(problem => mend_for(problem, original))}
        on.close={on.close()}
        on.mend={on.mend(value)}
      />
    }
  </dialog.Dialog>
}

view NoteForm(original: Issued, document: NoteDocument, on.close) {
  var suggested = numbering.suggest_for_note(saved.books, document, archive.lost_numbers())
  var refusal: Text? = none

  fn issue(number: Str) {
    given = CreditNote(number, document, saved.paid.has(original.id()))
    saved.issue_note(given) catch failure {
      @refusal = match failure {
        NoteRefusal(:number_taken) => taken_advice(number)
        NoteRefusal(:out_of_step) => "This invoice has just been credited in another tab."
        NoteRefusal(:held_up_by(held)) => held_up_advice(held)
        NotSaved(_) => not_saved_advice(:credit_note)
      }

      return
    }

    crediting.discard(original)
    current.open(given.id())
  }

  heading = document.source.heading

  <IssueForm
    what={:credit_note}
    suggested={@suggested}
    refusal={edit @refusal}
    on.issue={issue(value)}
    on.close={on.close()}
  >
    <p class="gist">
      <strong>{heading.style.currency.show(document.credit.amount)}</strong>
      " to {heading.client.name}, on invoice {original.number}, dated {date_text(document.date)}."
    </p>
  </IssueForm>
}

pub fn held_up_advice(number: Str) -> Text {
  "Credit note {number} is set aside, since something that it rests on was damaged. No new note can be issued on this invoice until a backup brings that back."
}

fn mend_for(problem: NoteProblem, original: Issued) -> Mend {
  match problem {
    :too_much(index, left) => Mend {
      advice: "Line {index + 1} has {if left == 0 { "nothing" } else { "only {quantity_text(left)}" }} left to credit",
      field: :to_credit(index),
    }
    :no_quantity => Mend { advice: "Type a quantity to credit", field: :to_credit(0) }
    :no_reason => Mend { advice: "Give a reason", field: :reason }
    :unlikely_year(year) => year_mend(year)
    :before_invoice => Mend {
      advice: "The date is before the invoice’s, {date_text(original.document.date)}",
      field: :date,
    }
    // The first sheet's letterhead only grows with her address, which can't be typed over here.
    :overfull(0) => Mend {
      advice: "Your address, from your latest invoice, runs off sheet 1",
      field: :reason,
    }
    :overfull(index) => Mend {
      advice: "Shorten the reason, which runs off sheet {index + 1}",
      field: :reason,
    }
  }
}
