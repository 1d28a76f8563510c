// A credit note as it's printed, and the parts of it that its draft shares.
import ../rules/columns { Columns }
import ../rules/credit { Credit }
import ../rules/figures { date_text }
import ../rules/note { NoteDocument, Source }
import ./parts { Number, Paper, TaxTable, Totals }
import ./printed { Lines, OverallDiscount, Row }

// The `columns` are its invoice's. `number` is none for a draft.
pub view NoteSheets(document: NoteDocument, columns: Columns, number: Text?) {
  (source, sheets) = (document.source, document.sheets)
  title = if number is some(given) { "Credit note {given}" } else { "Draft credit note" }

  <div class="sheets printed">
    for index in 0..sheets.size {
      <Paper heading={source.heading} title={title} sheets={sheets} index={index}>
        if index == 0 {
          <NoteLetterhead source={source} number={number}>
            {date_text(document.date)}
          </NoteLetterhead>
        }
        <Lines sheets={sheets} index={index} style={source.heading.style} columns={columns}>
          view row(at) {
            credited = document.credit.rows[at]
            <Row
              position={credited.index + 1}
              line={credited.line}
              charge={credited.charge}
              look={source.heading.style}
              columns={columns}
            />
          }
        </Lines>
        if index == sheets.size - 1 {
          <NoteClosing source={source} figures={document.credit}>{document.reason}</NoteClosing>
        }
      </Paper>
    }
  </div>
}

// This is as tall as an invoice's. The children are the date.
pub view NoteLetterhead(source: Source, number: Text?, children: view()) {
  heading = source.heading

  <div class="letterhead">
    <div>
      <div class="sender-name">{heading.sender.name}</div>
      <div class="address">{heading.sender.details}</div>
    </div>
    <h2>"Credit note"</h2>
    <div>
      <h3>"Credited to"</h3>
      <div class="client-name">{heading.client.name}</div>
      <div class="address">{heading.client.details}</div>
    </div>
    <dl class="facts">
      <Number number={number}/>
      <div><dt>"Date"</dt><dd>children()</dd></div>
      <div><dt>"Invoice"</dt><dd>{source.invoice}</dd></div>
      <div><dt>"Invoice date"</dt><dd>{date_text(source.date)}</dd></div>
    </dl>
    <div class="subject">{heading.subject}</div>
  </div>
}

// The children are the reason. A draft has no figures while it asks for more than is left.
pub view NoteClosing(source: Source, figures: read Credit?, children: view()) {
  style = source.heading.style

  <div class="closing">
    <div class="remarks">
      <h3>"Reason"</h3>
      <div class="reason">children()</div>
    </div>
    if figures is some(it) {
      <Totals bands={it.bands} style={style} label="Amount credited" amount={it.amount}>
        <OverallDiscount
          typed={source.discount}
          amount={it.discount}
          discountable={it.discountable}
          subtotal={it.subtotal}
        />
      </Totals>
    } else {
      <p class="too-much">"That’s more than is left to credit."</p>
    }
  </div>
  if figures is some(it) { <TaxTable bands={it.bands} style={style}/> }
}
