// The open credit note, with the tools for it.
import icons { Icon }
import ../panel/headline { Headline }
import ../panel/issuing_note { IssueNoteDialog, held_up_advice }
import ../rules/credit
import ../rules/details
import ../rules/ledger { Issued }
import ../rules/note { CreditNote, NoteDocument }
import ../sheet/draft_note { DraftNoteSheet }
import ../sheet/printed_note { NoteSheets }
import ../sheet/wording
import ../state/calendar
import ../state/crediting
import ../state/current
import ../state/focus { Field }
import ../state/saved

pub view DraftNoteWorkspace(original: Issued) {
  var is_previewing = false
  var is_issuing = false
  live draft = crediting.draft_for(original)
  live earlier = saved.books.credits_on(original.number)
  live left = credit.left_on(original.document, @earlier)
  live address: Text =
    details.brought_up_to_date(original.document.invoice, saved.books).invoice.sender.details
  live finished = note.lay_out(@draft, original, @earlier, @address, calendar.today)
  live is_proof_shown = @is_previewing and @finished is not none

  fn take_everything() {
    everything = copy @left
    crediting.change(original, it => it.quantities = copy everything)
  }

  fn go_to(field: Field) {
    (@is_issuing, @is_previewing) = (false, false)
    focus.move_to(field)
  }

  fn discard() {
    crediting.discard(original)
    current.open(original.id())
  }

  <title>"Draft credit note"</title>
  <div class="workspace">
    <aside class="tools" aria-label="Tools">
      if saved.books.set_aside_on(original.number) is some(held) {
        <p class="alert warning">{held_up_advice(held)}</p>
      }
      <section class="card stack summary">
        <NoteHeadline document={@finished}><span class="badge warning">"Draft"</span></NoteHeadline>
        <button on.click={take_everything()}>"Credit everything left"</button>
        <div class="actions">
          <button on.click={discard()}>"Discard"</button>
          <button
            aria-pressed={@is_proof_shown}
            disabled={@finished is none}
            on.click={@is_previewing = not @is_previewing}
          >
            "Preview"
          </button>
          <button class="primary" on.click={@is_issuing = true}>
            <Icon name={icons.stamp}/>"Issue"
          </button>
        </div>
      </section>
    </aside>
    if not @is_proof_shown {
      <DraftNoteSheet
        original={original}
        source={note.source_in(original, @address)}
        draft={@draft}
        date={@draft.date else calendar.today}
        left={@left}
        figures={@finished?.credit}
      />
    }
    // The printer always gets these, and never the fields.
    if @finished is some(document) {
      <div class="proof" class.print-only={not @is_proof_shown}>
        <NoteSheets document={document} columns={original.document.columns} number={none}/>
      </div>
    }
    if @is_issuing {
      <IssueNoteDialog
        original={original}
        finished={@finished}
        excesses={note.excesses(@draft, @left)}
        on.close={@is_issuing = false}
        on.mend={go_to(value)}
      />
    }
  </div>
}

pub view NoteWorkspace(given: CreditNote, original: Issued) {
  task show_the_number { Window.scroll("html", 0, 0) }

  is_refunded = saved.refunded.has(given.number)
  is_to_refund =
    given.was_paid and saved.paid.has(original.id()) and not given.document.is_example()

  // Browsers name a PDF after the title.
  <title>"Credit note {given.number} for {given.document.source.heading.client.name}"</title>
  <div class="workspace">
    <aside class="tools" aria-label="Tools">
      <section class="card stack summary">
        <NoteHeadline document={given.document}><span class="stamp">"Issued"</span></NoteHeadline>
        <p class="muted">
          "Credit note {given.number} is frozen. Print it, or choose “Save as PDF” as the printer."
        </p>
        <div class="actions">
          <button on.click={current.open(original.id())}>
            <Icon name={icons.arrow_left}/>"Open its invoice"
          </button>
          <button class="primary" autofocus on.click={Window.print()}>
            <Icon name={icons.printer}/>"Print"
          </button>
        </div>
        <label hidden={not (is_to_refund or is_refunded)}>
          <input
            type="checkbox"
            role="switch"
            checked={is_refunded}
            on.change={saved.set_refunded(given.number, checked)}
          />
          "It has been refunded"
        </label>
      </section>
    </aside>
    <NoteSheets
      document={given.document}
      columns={original.document.columns}
      number={given.number}
    />
  </div>
}

view NoteHeadline(document: read NoteDocument?, children: view()) {
  <Headline
    label="Amount credited"
    amount={document.map(it => it.source.heading.style.currency.show(it.credit.amount)) else "—"}
    size={
      document.map(it => wording.extent(it.credit.rows.size, it.sheets.size))
        else "More than is left"
    }
  >
    children()
  </Headline>
}
