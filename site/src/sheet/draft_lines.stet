// The lines on one sheet of a draft, between the subtotals that are brought and carried.
import icons { Icon }
import ../rules/document { Document }
import ../rules/figures { money_text }
import ../rules/invoice { Invoice }
import ../rules/line { Kind }
import ../state/editor
import ./draft_line { LineFields }
import ./wording

pub view Lines(document: Document, index: Size) {
  sheet = document.sheets[index]
  invoice = document.invoice
  has_lines = sheet.end > sheet.start or (index == 0 and invoice.lines.is_empty())

  if has_lines {
    <div class="line-grid heads" aria-hidden="true">
      for head in wording.column_heads(invoice.style) { <span>{head}</span> }
    </div>
  }
  if index > 0 {
    <div class="carry brought">
      <span>"Brought forward"</span><b>{money_text(sheet.brought)}</b>
    </div>
  }
  <ul aria-label="Lines on sheet {index + 1}">
    for at in sheet.start..sheet.end key invoice.lines[at].id {
      <li>
        <LineFields
          index={at}
          line={invoice.lines[at]}
          charge={document.bill.charges[at]}
          look={invoice.style}
        />
      </li>
    }
  </ul>
  <div class="carry">
    if has_lines and sheet.end == invoice.lines.size { <AddButtons invoice={invoice}/> }
    <span>{wording.carry_label(index == document.sheets.size - 1)}</span>
    <b>{money_text(sheet.carried)}</b>
  </div>
}

view AddButtons(invoice: Invoice) {
  <div class="add-buttons">
    for kind in Kind.all {
      <button
        id="add-{kind.name}"
        aria-label="Add {kind.name}"
        on.click={editor.insert_line(invoice.lines.size, invoice.blank_line(kind))}
      >
        <Icon name={icons.plus}/>{kind.label}
      </button>
    }
  </div>
}
