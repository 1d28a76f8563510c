// A credit note while it's being written. This has all of the invoice's lines on one sheet, since
// the page breaks depend on which of them are credited.
import time { Date }
import ../rules/credit { Credit }
import ../rules/figures { money_text, quantity_text, read_quantity }
import ../rules/ledger { Issued }
import ../rules/line { Charge, Line }
import ../rules/measures
import ../rules/money { Quantity }
import ../rules/note { NoteDraft, Source }
import ../state/crediting
import ../state/focus { Field }
import ./fields { DateField, FigureField }
import ./printed { Carry, ColumnHeads, Figures }
import ./printed_note { NoteClosing, NoteLetterhead }
import ./wording

// There are no `figures` while the draft asks for more than is `left`.
pub view DraftNoteSheet(
  original: Issued,
  source: Source,
  draft: NoteDraft,
  date: Date,
  left: [Quantity],
  figures: Credit?,
) {
  live charges: Map<Size, Charge> = if figures is some(credited) {
    Map.of(credited.rows, row => (row.index, row.charge))
  } else {
    Map()
  }

  task start_afresh { fields.forget_typing() }

  (style, columns) = (source.heading.style, original.document.columns)

  <div class="sheets draft">
    <section
      class="sheet light paper-{style.paper.name}"
      style.--ink={style.ink.color}
      aria-label="Draft credit note"
    >
      <NoteLetterhead source={source} number={none}>
        <DateField date={date} on.enter={crediting.change(original, it => it.date = value)}/>
      </NoteLetterhead>
      <table class="columns-{columns.name}" aria-label="The invoice’s lines">
        <ColumnHeads style={style} columns={columns}/>
        <tbody>
          for index, line in original.document.invoice.lines key index {
            <tr class="line-grid line">
              <td class="position">{index + 1}</td>
              <td class="description">{line.description}</td>
              <QuantityCell
                index={index}
                quantity={draft.quantities[index]}
                left={left[index]}
                next={if index + 1 < left.size { :to_credit(index + 1) } else { :reason }}
                on.enter={crediting.change(original, it => it.quantities[index] = value)}
              />
              <Figures line={line} charge={@charges.get(index)} look={style} columns={columns}/>
            </tr>
          }
          if figures is some(credited) {
            <Carry label="Subtotal" amount={credited.subtotal} columns={columns}/>
          }
        </tbody>
      </table>
      <NoteClosing source={source} figures={figures}>
        <textarea
          id={Field.reason.id()}
          aria-label="Reason"
          placeholder="Why this is credited"
          rows={measures.remark.line_count(draft.reason)}
          value={draft.reason}
          on.input={crediting.change(original, it => it.reason = copy value)}
        ></textarea>
      </NoteClosing>
    </section>
  </div>
}

view QuantityCell(
  index: Size,
  quantity: Quantity,
  left: Quantity,
  next: Field,
  on.enter: Quantity,
) {
  <td class="to-credit" class.too-much={quantity > left}>
    <FigureField
      field={:to_credit(index)}
      aria-label="Quantity to credit on line {index + 1}"
      inputmode="decimal"
      placeholder="0"
      text={if quantity == 0 { "" } else { quantity_text(quantity) }}
      read={read_quantity}
      advice={wording.quantity_advice}
      on.enter={on.enter(value)}
      on.keydown.enter.prevent={focus.move_to(next)}
    />
    <small>"{quantity_text(left)} left"</small>
  </td>
}
