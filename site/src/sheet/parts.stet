// The parts of a sheet that are the same whether it's being typed on or printed. Each leaves a slot
// for whatever can be typed.
import ../rules/bill { Bill }
import ../rules/document { Document }
import ../rules/figures { date_text, minus_text, money_text, percent_text }
import ../rules/invoice { Passage }
import ./wording

// `number` is none for a draft.
pub view Paper(document: Document, number: Text?, index: Size, children: view()) {
  invoice = document.invoice
  title = if number is some(given) { "Invoice {given}" } else { "Draft invoice" }

  <section
    class="sheet light paper-{invoice.style.paper.name}"
    class.overfull={document.sheets[index].is_overfull}
    style.--ink={invoice.style.ink.color}
    aria-label="Sheet {index + 1}"
  >
    if index > 0 {
      <div class="running-head"><span>{title}</span><span>{invoice.client.name}</span></div>
    }
    children()
    <div class="sheet-foot">
      <span>{invoice.sender.name}</span>
      <span>"{title} · Sheet {index + 1} of {document.sheets.size}"</span>
    </div>
  </section>
}

pub view Letterhead(
  document: Document,
  number: Text?,
  text: view(Passage),
  date: view(),
  days: view(),
) {
  <div class="letterhead">
    <div>
      <div class="sender-name">text(:sender_name)</div>
      <div class="address">text(:sender_details)</div>
    </div>
    <h2>"Invoice"</h2>
    <div>
      <h3>"Billed to"</h3>
      <div class="client-name">text(:client_name)</div>
      <div class="address">text(:client_details)</div>
    </div>
    <dl class="facts">
      <div>
        <dt>"Number"</dt>
        <dd>
          if number is some(given) { {given} } else { <span class="draft-mark">"Draft"</span> }
        </dd>
      </div>
      <div><dt>"Date"</dt><dd>date()</dd></div>
      <div><dt>"Terms"</dt><dd>days()</dd></div>
      <div><dt>"Due"</dt><dd>{document.due_date().map(date_text) else ""}</dd></div>
    </dl>
    <div class="subject">text(:subject)</div>
  </div>
}

pub view Closing(document: Document, text: view(Passage), discount: view()) {
  <div class="closing">
    <div class="remarks">
      <h3 class.unused={document.invoice.payment.is_blank()}>"Payment"</h3>
      <div class="payment">text(:payment)</div>
      <div class="notes">text(:notes)</div>
    </div>
    <Totals document={document}>discount()</Totals>
  </div>
  if document.bill.bands.any(band => band.tax.rate > 0) { <TaxTable document={document}/> }
}

// The children are the overall discount's row.
view Totals(document: Document, children: view()) {
  style = document.invoice.style

  <dl class="totals">
    children()
    for i, band in document.bill.bands if band.adds_tax() key i {
      <div>
        <dt>"{style.tax_name.label} {percent_text(band.tax.rate)} on {money_text(band.net)}"</dt>
        <dd>{money_text(band.added_tax())}</dd>
      </div>
    }
    <div class="due"><dt>"Amount due"</dt><dd>{style.currency.show(document.bill.due)}</dd></div>
  </dl>
}

pub view DiscountBase(bill: Bill) {
  " on {money_text(bill.discountable)}"
  if bill.discountable != bill.subtotal { <small>" (not on expenses)"</small> }
}

view TaxTable(document: Document) {
  tax_name = document.invoice.style.tax_name.label

  <table class="tax-table" aria-label="{tax_name} by rate">
    <thead>
      <tr class="heads">
        <th>"{tax_name} rate"</th>
        <th>"Lines"</th>
        <th>"Discount"</th>
        <th>"Net"</th>
        <th>{tax_name}</th>
        <th>"Gross"</th>
      </tr>
    </thead>
    <tbody>
      for i, band in document.bill.bands key i {
        <tr>
          <th scope="row">{wording.band_name(band.tax)}</th>
          <td>{money_text(band.amount())}</td>
          <td>{minus_text(band.discount)}</td>
          <td>{money_text(band.net)}</td>
          <td>{money_text(band.tax_amount)}</td>
          <td>{money_text(band.gross())}</td>
        </tr>
      }
    </tbody>
  </table>
}

// A figure that has more characters than its column has `room` for is set smaller.
pub view Figure(text: Str, room: Size = 11) {
  <span class="figure" style.font-size="{100 * room / max(room, text.char_count())}%">{text}</span>
}
