// The lines on one sheet of a draft, between the subtotals that are brought and carried.
import icons { Icon }
import extra/sortable
import ../rules/document { Document }
import ../rules/figures { money_text }
import ../rules/invoice { Invoice }
import ../rules/line { Charge, Kind, Line }
import ../state/editor
import ../state/focus { Field }
import ./draft_line { LineFields }
import ./wording

pub data Row { index: Size, line: Line, charge: Charge }

pub fn rows_by_sheet(draft: Document) -> List<List<Row>> {
  rows = List.filled_by(draft.invoice.lines.size, index => Row {
    index,
    line: draft.invoice.lines[index],
    charge: draft.bill.charges[index],
  })

  draft.sheets.map(sheet => rows[sheet.start..sheet.end].list())
}

// A drop's place is counted on its own sheet, and leaves out the line that's being moved.
pub fn drop_line(move: sortable.Move<Int>, draft: Document) {
  earlier =
    draft.invoice.lines[..draft.sheets[move.to.list].start].count(line => line.id != move.id)
  editor.apply(:move(move.id, earlier + move.to.index))
}

pub view Lines(document: Document, index: Size, board: sortable.board<Row, Int>) {
  sheet = document.sheets[index]
  invoice = document.invoice
  has_lines = sheet.end > sheet.start or (index == 0 and invoice.lines.is_empty())

  if has_lines {
    <div class="line-grid heads" aria-hidden="true">
      for head in wording.column_heads(invoice.style, :both) { <span>{head}</span> }
    </div>
  }
  if index > 0 {
    <div class="carry brought">
      <span>"Brought forward"</span><b>{money_text(sheet.brought)}</b>
    </div>
  }
  <sortable.Column
    board={board}
    index={index}
    label="Lines on sheet {index + 1}"
    by_handle_only={true}
  >
    view row(row) {
      <LineFields index={row.index} line={row.line} charge={row.charge} look={invoice.style}/>
    }
  </sortable.Column>
  <div class="carry">
    if has_lines and sheet.end == invoice.lines.size { <AddButtons invoice={invoice}/> }
    <span>{wording.carry_label(index == document.sheets.size - 1)}</span>
    <b>{money_text(sheet.carried)}</b>
  </div>
}

view AddButtons(invoice: Invoice) {
  <div class="add-buttons">
    for kind in Kind.all {
      <button
        id={Field.add_button(kind).id()}
        aria-label="Add {kind.name}"
        on.click={editor.insert_line(invoice.lines.size, invoice.blank_line(kind))}
      >
        <Icon name={icons.plus}/>{kind.label}
      </button>
    }
  </div>
}
