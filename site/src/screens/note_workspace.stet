// The open credit note, with the tools for it.
import icons { Icon }
import ../panel/headline { Headline }
import ../rules/ledger { Issued }
import ../rules/note { CreditNote, NoteDocument }
import ../sheet/printed_note { NoteSheets }
import ../state/current

pub view NoteWorkspace(given: CreditNote, original: Issued) {
  task show_the_number { Window.scroll("html", 0, 0) }

  // Browsers name a PDF after the title.
  <title>"Credit note {given.number} for {given.document.source.heading.client.name}"</title>
  <div class="workspace">
    <aside class="tools" aria-label="Tools">
      <section class="card stack summary">
        <NoteHeadline document={given.document}><span class="stamp">"Issued"</span></NoteHeadline>
        <p class="muted">
          "Credit note {given.number} is frozen. Print it, or choose “Save as PDF” as the printer."
        </p>
        <div class="actions">
          <button on.click={current.open(original.id())}>
            <Icon name={icons.arrow_left}/>"Open its invoice"
          </button>
          <button class="primary" autofocus on.click={Window.print()}>
            <Icon name={icons.printer}/>"Print"
          </button>
        </div>
      </section>
    </aside>
    <NoteSheets document={given.document} number={given.number}/>
  </div>
}

view NoteHeadline(document: NoteDocument, children: view()) {
  <Headline
    label="Amount credited"
    amount={document.source.heading.style.currency.show(document.credit.amount)}
    lines={document.credit.rows.size}
    sheets={document.sheets.size}
  >
    children()
  </Headline>
}
