// An invoice as it's printed. These views read nothing but the document that they're given.
import ../rules/document { Document }
import ../rules/figures { date_text, minus_text, money_text, percent_text, quantity_text }
import ../rules/line { Charge, Line }
import ../rules/money { Money }
import ../rules/style { Style }
import ./parts { Closing, DiscountBase, Figure, Letterhead, Paper }
import ./wording

pub view PrintedSheets(document: Document, number: Text?) {
  invoice = document.invoice

  <div class="sheets printed">
    for index in 0..document.sheets.size {
      <Paper document={document} number={number} index={index}>
        if index == 0 {
          <Letterhead document={document} number={number}>
            view text(passage) { {invoice.text(passage)} }
            view date() { {date_text(document.date)} }
            view days() {
              if invoice.days_to_pay == 0 {
                "On receipt"
              } else {
                {invoice.days_to_pay.with_noun("day", "days")}
              }
            }
          </Letterhead>
        }
        <Lines document={document} index={index}/>
        if index == document.sheets.size - 1 {
          <Closing document={document}>
            view text(passage) { {invoice.text(passage)} }
            view discount() {
              if document.bill.discount != 0 { <OverallDiscount document={document}/> }
            }
          </Closing>
        }
      </Paper>
    }
  </div>
}

view Lines(document: Document, index: Size) {
  sheet = document.sheets[index]
  style = document.invoice.style

  <table aria-label="Lines on sheet {index + 1}">
    if sheet.end > sheet.start {
      <thead>
        <tr class="line-grid heads">
          for head in wording.column_heads(style) { <th>{head}</th> }
        </tr>
      </thead>
    }
    <tbody>
      if index > 0 {
        <Carry class="brought" label="Brought forward" amount={sheet.brought}/>
      }
      for at in sheet.start..sheet.end {
        <Row
          position={at + 1}
          line={document.invoice.lines[at]}
          charge={document.bill.charges[at]}
          look={style}
        />
      }
      <Carry label={wording.carry_label(index == document.sheets.size - 1)} amount={sheet.carried}/>
    </tbody>
  </table>
}

view Carry(label: Str, amount: Money, ...tr) {
  <tr class="carry" ...><th scope="row" colspan="6">{label}</th><td>{money_text(amount)}</td></tr>
}

view Row(position: Int, line: Line, charge: Charge, look: Style) {
  <tr class="line-grid line">
    <td class="position">{position}</td>
    <td class="description">{line.description}</td>
    <td>
      {quantity_text(line.quantity)}<small>{wording.unit(line.terms.kind, line.quantity)}</small>
    </td>
    <td>
      <Figure text={money_text(line.terms.price)}/><small>{wording.basis(charge.tax, look)}</small>
    </td>
    <td>
      if charge.is_expense {
        <span class="at-cost">"at cost"</span>
      } else if line.discount is :percent(percent) {
        {percent_text(percent)}
        <small><Figure text={minus_text(charge.discount)}/></small>
      } else if charge.discount != 0 {
        <Figure text={minus_text(charge.discount)}/>
      }
    </td>
    <td data-label={look.tax_name.label}>{percent_text(charge.tax.rate)}</td>
    <td class="amount"><Figure text={money_text(charge.amount)} room={14}/></td>
  </tr>
}

view OverallDiscount(document: Document) {
  bill = document.bill

  <div>
    <dt>
      "Discount"
      if document.invoice.discount is :percent(percent) { " {percent_text(percent)}" }
      <DiscountBase bill={bill}/>
    </dt>
    <dd>{minus_text(bill.discount)}</dd>
  </div>
}
