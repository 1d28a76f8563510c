// The open invoice, with the tools for it.
import icons { Icon }
import widgets/menus
import widgets/toasts
import ../panel/credits { Credits }
import ../panel/headline { Headline }
import ../panel/hints { Hints, Welcome }
import ../panel/issuing { IssueDialog }
import ../panel/sharing { Sharing }
import ../panel/stationery { Stationery }
import ../rules/credit
import ../rules/document { Document }
import ../rules/example
import ../rules/ledger { Issued }
import ../sheet/draft { DraftSheets }
import ../sheet/printed { PrintedSheets }
import ../sheet/wording
import ../state/current
import ../state/focus { Field }
import ../state/saved

pub view DraftWorkspace(document: Document) {
  var is_previewing = false
  var is_issuing = false
  live finished = Document(document.invoice.without_blank_lines(), document.date)

  fn go_to(field: Field) {
    (@is_issuing, @is_previewing) = (false, false)
    focus.move_to(field)
  }

  <title>"Draft invoice"</title>
  <div class="workspace">
    <aside class="tools" aria-label="Tools">
      if example.is_example(document.invoice) { <Welcome/> }
      <section class="card stack summary">
        <InvoiceHeadline document={@finished}>
          <span class="badge warning">"Draft"</span>
        </InvoiceHeadline>
        <div class="actions">
          <button aria-pressed={@is_previewing} on.click={@is_previewing = not @is_previewing}>
            <Icon name={icons.eye}/>"Preview"
          </button>
          <button class="primary" on.click={@is_issuing = true}>
            <Icon name={icons.stamp}/>"Issue"
          </button>
          <DraftMenu document={document}/>
        </div>
      </section>
      <Sharing bill={@finished.bill}/>
      <Stationery look={document.invoice.style}/>
      <Hints/>
    </aside>
    if not @is_previewing { <DraftSheets document={document}/> }
    // The printer always gets these, and never the fields.
    <div class="proof" class.print-only={not @is_previewing}>
      <PrintedSheets document={@finished} number={none}/>
    </div>
    if @is_issuing {
      <IssueDialog
        draft={document}
        finished={@finished}
        on.close={@is_issuing = false}
        on.mend={go_to(value)}
      />
    }
  </div>
}

pub view IssuedWorkspace(entry: Issued) {
  live earlier = saved.books.credits_on(entry.number)

  task show_the_number { Window.scroll("html", 0, 0) }

  document = entry.document

  // Browsers name a PDF after the title.
  <title>"Invoice {entry.number} for {document.invoice.client.name}"</title>
  <div class="workspace">
    <aside class="tools" aria-label="Tools">
      <section class="card stack summary">
        <InvoiceHeadline document={document}>
          if credit.is_cancelled(document, @earlier) {
            <span class="stamp cancelled">"Cancelled"</span>
          } else {
            <span class="stamp">"Issued"</span>
          }
        </InvoiceHeadline>
        <p class="muted">
          "Invoice {entry.number} is frozen. Print it, or choose “Save as PDF” as the printer."
        </p>
        <div class="actions">
          <button on.click={copy_to_draft(document)}>
            <Icon name={icons.copy_plus}/>"Copy as draft"
          </button>
          <button class="primary" autofocus on.click={Window.print()}>
            <Icon name={icons.printer}/>"Print"
          </button>
        </div>
        if credit.left_on(document, @earlier).any(left => left > 0) {
          <button on.click={current.start_note()}><Icon name={icons.file_minus}/>"Credit"</button>
        }
        <label hidden={example.is_example(document.invoice)}>
          <input
            type="checkbox"
            role="switch"
            checked={saved.paid.has(entry.id())}
            on.change={saved.set_paid(entry.id(), checked)}
          />
          "It has been paid"
        </label>
      </section>
      <Credits entry={entry}/>
      <Sharing bill={document.bill}/>
    </aside>
    <PrintedSheets document={document} number={entry.number}/>
  </div>
}

view DraftMenu(document: Document) {
  <menus.Menu class="icon" aria-label="More">
    view label() { <Icon name={icons.ellipsis}/> }
    <menus.MenuItem on.click={Window.print()}>"Print the draft"</menus.MenuItem>
    <menus.MenuItem on.click={copy_to_draft(document)}>"Copy the draft"</menus.MenuItem>
    <menus.MenuItem class="danger" on.click={current.delete_draft(document.invoice)}>
      "Delete the draft"
    </menus.MenuItem>
  </menus.Menu>
}

fn copy_to_draft(original: Document) {
  current.start_copy(original.invoice)
  toasts.show("You’re now working on a copy.")
}

view InvoiceHeadline(document: Document, children: view()) {
  <Headline
    label="Amount due"
    amount={document.invoice.style.currency.show(document.bill.due)}
    size={wording.extent(document.invoice.lines.size, document.sheets.size)}
  >
    children()
  </Headline>
}
