// An invoice as it's printed. These views read nothing but the document that they're given.
import ../rules/columns { Columns }
import ../rules/document { Document }
import ../rules/figures { date_text, minus_text, money_text, percent_text, quantity_text }
import ../rules/line { Charge, Discount, Line }
import ../rules/money { Money }
import ../rules/paging { Sheet }
import ../rules/style { Style }
import ./parts { Closing, DiscountBase, Figure, Letterhead, Paper }
import ./wording

pub view PrintedSheets(document: Document, number: Text?) {
  (invoice, bill) = (document.invoice, document.bill)
  title = if number is some(given) { "Invoice {given}" } else { "Draft invoice" }

  <div class="sheets printed">
    for index in 0..document.sheets.size {
      <Paper heading={invoice.heading()} title={title} sheets={document.sheets} index={index}>
        if index == 0 {
          <Letterhead document={document} number={number}>
            view text(passage) { {invoice.text(passage)} }
            view date() { {date_text(document.date)} }
            view days() {
              if invoice.days_to_pay == 0 {
                "On receipt"
              } else {
                {invoice.days_to_pay.with_noun("day", "days")}
              }
            }
          </Letterhead>
        }
        <Lines
          sheets={document.sheets}
          index={index}
          style={invoice.style}
          columns={document.columns}
        >
          view row(at) {
            <Row
              position={at + 1}
              line={invoice.lines[at]}
              charge={bill.charges[at]}
              look={invoice.style}
              columns={document.columns}
            />
          }
        </Lines>
        if index == document.sheets.size - 1 {
          <Closing document={document}>
            view text(passage) { {invoice.text(passage)} }
            view discount() {
              <OverallDiscount
                typed={invoice.discount}
                amount={bill.discount}
                discountable={bill.discountable}
                subtotal={bill.subtotal}
              />
            }
          </Closing>
        }
      </Paper>
    }
  </div>
}

pub view Lines(sheets: [Sheet], index: Size, style: Style, columns: Columns, row: view(Size)) {
  sheet = sheets[index]

  <table class="columns-{columns.name}" aria-label="Lines on sheet {index + 1}">
    if sheet.end > sheet.start { <ColumnHeads style={style} columns={columns}/> }
    <tbody>
      if index > 0 {
        <Carry class="brought" label="Brought forward" amount={sheet.brought} columns={columns}/>
      }
      for at in sheet.start..sheet.end { row(at) }
      <Carry
        label={wording.carry_label(index == sheets.size - 1)}
        amount={sheet.carried}
        columns={columns}
      />
    </tbody>
  </table>
}

pub view ColumnHeads(style: Style, columns: Columns) {
  <thead>
    <tr class="line-grid heads">
      for head in wording.column_heads(style, columns) { <th>{head}</th> }
    </tr>
  </thead>
}

pub view Carry(label: Str, amount: Money, columns: Columns, ...tr) {
  before_amount = 4 + [columns.has_discount, columns.has_tax].count(is_printed => is_printed)

  <tr class="carry" ...>
    <th scope="row" colspan={before_amount}>{label}</th>
    <td>{money_text(amount)}</td>
  </tr>
}

pub view Row(position: Int, line: Line, charge: Charge, look: Style, columns: Columns) {
  <tr class="line-grid line">
    <td class="position">{position}</td>
    <td class="description">{line.description}</td>
    <td>
      {quantity_text(line.quantity)}<small>{wording.unit(line.terms.kind, line.quantity)}</small>
    </td>
    <Figures line={line} charge={charge} look={look} columns={columns}/>
  </tr>
}

// A row's cells from its price onward. On a credit note's draft, a line may have no charge.
pub view Figures(line: Line, charge: Charge?, look: Style, columns: Columns) {
  tax = line.terms.tax

  <td>
    <Figure text={money_text(line.terms.price)}/>
    if columns.has_tax { <small>{wording.basis(tax, look)}</small> }
  </td>
  if columns.has_discount {
    <td>
      if line.is_expense() {
        <span class="at-cost">"at cost"</span>
      } else if line.discount is :percent(percent) {
        {percent_text(percent)}
        if charge is some(it) { <small><Figure text={minus_text(it.discount)}/></small> }
      } else if charge is some(it) and it.discount != 0 {
        <Figure text={minus_text(it.discount)}/>
      }
    </td>
  }
  if columns.has_tax {
    <td data-label={look.tax_name.label}>{percent_text(tax.rate)}</td>
  }
  <td class="amount">
    if charge is some(it) { <Figure text={money_text(it.amount)} room={14}/> }
  </td>
}

pub view OverallDiscount(typed: Discount, amount: Money, discountable: Money, subtotal: Money) {
  if amount == 0 { return }

  <div>
    <dt>
      "Discount"
      if typed is :percent(percent) { " {percent_text(percent)}" }
      <DiscountBase discountable={discountable} subtotal={subtotal}/>
    </dt>
    <dd>{minus_text(amount)}</dd>
  </div>
}
