// The parts of a sheet that are the same whether it's being typed on or printed. Each leaves a slot
// for whatever can be typed.
import ../rules/bands { Band }
import ../rules/document { Document }
import ../rules/figures { date_text, minus_text, money_text, percent_text }
import ../rules/invoice { Heading, Passage }
import ../rules/money { Money }
import ../rules/paging { Sheet }
import ../rules/style { Style }
import ./wording

pub view Paper(heading: Heading, title: Str, sheets: [Sheet], index: Size, children: view()) {
  <section
    class="sheet light paper-{heading.style.paper.name}"
    class.overfull={sheets[index].is_overfull}
    style.--ink={heading.style.ink.color}
    aria-label="Sheet {index + 1}"
  >
    if index > 0 {
      <div class="running-head"><span>{title}</span><span>{heading.client.name}</span></div>
    }
    children()
    <div class="sheet-foot">
      <span>{heading.sender.name}</span>
      <span>"{title} · Sheet {index + 1} of {sheets.size}"</span>
    </div>
  </section>
}

// `number` is none for a draft.
pub view Letterhead(
  document: Document,
  number: Text?,
  text: view(Passage),
  date: view(),
  days: view(),
) {
  <div class="letterhead">
    <div>
      <div class="sender-name">text(:sender_name)</div>
      <div class="address">text(:sender_details)</div>
    </div>
    <h2>"Invoice"</h2>
    <div>
      <h3>"Billed to"</h3>
      <div class="client-name">text(:client_name)</div>
      <div class="address">text(:client_details)</div>
    </div>
    <dl class="facts">
      <Number number={number}/>
      <div><dt>"Date"</dt><dd>date()</dd></div>
      <div><dt>"Terms"</dt><dd>days()</dd></div>
      <div><dt>"Due"</dt><dd>{document.due_date().map(date_text) else ""}</dd></div>
    </dl>
    <div class="subject">text(:subject)</div>
  </div>
}

pub view Number(number: Text?) {
  <div>
    <dt>"Number"</dt>
    <dd>
      if number is some(given) { {given} } else { <span class="draft-mark">"Draft"</span> }
    </dd>
  </div>
}

pub view Closing(document: Document, text: view(Passage), discount: view()) {
  (bill, style) = (document.bill, document.invoice.style)

  <div class="closing">
    <div class="remarks">
      <h3 class.unused={document.invoice.payment.is_blank()}>"Payment"</h3>
      <div class="payment">text(:payment)</div>
      <div class="notes">text(:notes)</div>
    </div>
    <Totals bands={bill.bands} style={style} label="Amount due" amount={bill.due}>
      discount()
    </Totals>
  </div>
  <TaxTable bands={bill.bands} style={style}/>
}

// The children are the overall discount's row.
pub view Totals(bands: [Band], style: Style, label: Str, amount: Money, children: view()) {
  <dl class="totals">
    children()
    for i, band in bands if band.adds_tax() key i {
      <div>
        <dt>"{style.tax_name.label} {percent_text(band.tax.rate)} on {money_text(band.net)}"</dt>
        <dd>{money_text(band.added_tax())}</dd>
      </div>
    }
    <div class="due"><dt>{label}</dt><dd>{style.currency.show(amount)}</dd></div>
  </dl>
}

pub view DiscountBase(discountable: Money, subtotal: Money) {
  " on {money_text(discountable)}"
  if discountable != subtotal { <small>" (not on expenses)"</small> }
}

pub view TaxTable(bands: [Band], style: Style) {
  if bands.all(band => band.tax.rate == 0) { return }

  tax_name = style.tax_name.label

  <table class="tax-table" aria-label="{tax_name} by rate">
    <thead>
      <tr class="heads">
        <th>"{tax_name} rate"</th>
        <th>"Lines"</th>
        <th>"Discount"</th>
        <th>"Net"</th>
        <th>{tax_name}</th>
        <th>"Gross"</th>
      </tr>
    </thead>
    <tbody>
      for i, band in bands key i {
        <tr>
          <th scope="row">{wording.band_name(band.tax)}</th>
          <td>{money_text(band.amount())}</td>
          <td>{minus_text(band.discount)}</td>
          <td>{money_text(band.net)}</td>
          <td>{money_text(band.tax_amount)}</td>
          <td>{money_text(band.gross())}</td>
        </tr>
      }
    </tbody>
  </table>
}

// A figure that has more characters than its column has `room` for is set smaller.
pub view Figure(text: Str, room: Size = 11) {
  <span class="figure" style.font-size="{100 * room / max(room, text.char_count())}%">{text}</span>
}
