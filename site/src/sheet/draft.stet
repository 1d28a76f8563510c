// A draft's sheets, with a field in the place of everything that can be typed.
import extra/sortable
import ../rules/document { Document }
import ../rules/figures { discount_text, minus_text, money_text, read_days, read_discount }
import ../rules/invoice { Days, Invoice, Party, Passage, past_clients }
import ../rules/measures
import ../state/editor { Direction }
import ../state/focus { Field }
import ../state/saved
import ./draft_lines { Lines, drop_line, rows_by_sheet }
import ./fields { DateField, FigureField, TextField }
import ./parts { Closing, DiscountBase, Letterhead, Paper }
import ./wording

pub view DraftSheets(document: Document) {
  live rows = rows_by_sheet(document)
  live board = sortable.board(
    @rows,
    row => row.line.id,
    row => "line {row.index + 1}",
    on.move: drop_line(value, document),
  )

  task start_afresh { fields.forget_typing() }

  invoice = document.invoice

  // Typing has an input type, where a pick from a list has none.
  <div
    class="sheets draft"
    on.input={if not event.input_type.is_empty() { editor.continue_burst() }}
    on.beforeinput={take_over_undo(event)}
    on.paste={editor.end_burst()}
    on.focusout={editor.end_burst()}
  >
    for index in 0..document.sheets.size {
      <Paper
        heading={invoice.heading()}
        title="Draft invoice"
        sheets={document.sheets}
        index={index}
      >
        if index == 0 {
          <Letterhead document={document} number={none}>
            view text(passage) { <PassageField invoice={invoice} passage={passage}/> }
            view date() {
              <DateField date={document.date} on.enter={editor.apply(:date(value))}/>
            }
            view days() { <DaysField days={invoice.days_to_pay}/> }
          </Letterhead>
        }
        <Lines document={document} index={index} board={@board}/>
        if index == document.sheets.size - 1 {
          <Closing document={document}>
            view text(passage) { <PassageField invoice={invoice} passage={passage}/> }
            view discount() { <OverallDiscount document={document}/> }
          </Closing>
        }
      </Paper>
    }
  </div>
}

// The browser's menus have an Undo too, which mustn't erase what the page's own would leave.
fn take_over_undo(event: TextEvent) {
  direction: Direction = match event.input_type {
    "historyUndo" => :back
    "historyRedo" => :forward
    else => return
  }

  event.prevent_default()

  // It's sent to the last field that she typed in, even if that's behind a dialog.
  if Window.find("dialog[open]", "open").is_empty() { fields.step(direction) }
}

view PassageField(invoice: Invoice, passage: Passage) {
  live clients: List<Party> = if passage == :client_name {
    past_clients(saved.invoices, invoice)
  } else {
    []
  }

  <TextField
    field={:text(passage)}
    aria-label={passage.label}
    placeholder={passage.hint}
    text={invoice.text(passage)}
    box={measures.box_for(passage)}
    next={field_after(passage, invoice)}
    options={@clients}
    on.enter={editor.apply(:text(passage, value))}
    on.pick={
      editor.apply(:client(value))
      focus.move_to(:text(:subject))
    }
  >
    view option(client) {
      <span>{client.name}</span><small>{client.details.cut('\n').0}</small>
    }
  </TextField>
}

fn field_after(passage: Passage, invoice: Invoice) -> Field? {
  match passage {
    :sender_name => :text(:sender_details)
    :client_name => :text(:client_details)
    :subject => :description((try invoice.lines.first()).id)
    else => none
  }
}

view DaysField(days: Days) {
  <FigureField
    field={:days}
    class="days"
    aria-label="Days to pay"
    inputmode="numeric"
    text="{days}"
    read={read_days}
    advice="Type a number of days, or 0 for payment on receipt."
    on.enter={editor.apply(:days(value))}
  />
  if days == 1 { " day" } else { " days" }
}

view OverallDiscount(document: Document) {
  <div>
    <dt>
      "Discount "
      <FigureField
        field={:overall_discount}
        class="overall"
        aria-label="Overall discount"
        placeholder={wording.discount_hint(document.invoice.style)}
        text={discount_text(document.invoice.discount)}
        read={read_discount(_, document.invoice.style.currency)}
        advice={wording.discount_advice}
        on.enter={editor.apply(:discount(value))}
      />
      <DiscountBase discountable={document.bill.discountable} subtotal={document.bill.subtotal}/>
    </dt>
    <dd>{minus_text(document.bill.discount)}</dd>
  </div>
}
