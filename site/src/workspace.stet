// The open invoice, with the tools for it.
import icons { Icon }
import ./rules/document { Document }
import ./sheet/draft { DraftSheets }
import ./sheet/printed { PrintedSheets }

pub view DraftWorkspace(document: Document) {
  var is_previewing = false
  live finished = Document(document.invoice.without_blank_lines(), document.date)

  <div class="workspace">
    <aside class="tools" aria-label="Tools">
      <div class="row">
        <button aria-pressed={@is_previewing} on.click={@is_previewing = not @is_previewing}>
          <Icon name={icons.eye}/>"Preview"
        </button>
      </div>
    </aside>
    if not @is_previewing { <DraftSheets document={document}/> }
    // The printer always gets these, and never the fields.
    <div class="proof" class.print-only={not @is_previewing}>
      <PrintedSheets document={@finished} number={none}/>
    </div>
  </div>
}
