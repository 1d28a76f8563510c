// A credit note, from what she types to what's frozen.
import json { Json }
import time { Date }
import ./credit { Credit }
import ./example
import ./invoice { Heading }
import ./ledger { Issued }
import ./line { Discount, is_unfilled }
import ./measures
import ./money { Quantity }
import ./numbering { is_number }
import ./paging { Sheet, is_carried_through, paginate }
import ./problems { is_likely }
import ./together { quantity_on }

// There's a quantity for each of the invoice's lines. Unless a date is chosen, it's dated today.
pub data NoteDraft { quantities: List<Quantity>, reason: Text = "", date: Date? = none }

// What a note takes from its invoice. The address in the heading may be a later one.
pub data Source { invoice: Text, date: Date, heading: Heading, discount: Discount }

pub fn source_in(original: Issued, address: Str) -> Source {
  frozen = original.document
  var heading = frozen.invoice.heading()
  heading.sender.details = address
  Source { invoice: original.number, date: frozen.date, heading, discount: frozen.invoice.discount }
}

// A note that's been worked out and laid out. It has all that the sheets show, and is printed in
// its invoice's columns.
pub type NoteDocument {
  pub readonly source: Source,
  // How many of the invoice's notes came before this one.
  pub readonly place: Size,
  pub readonly date: Date,
  pub readonly reason: Text,
  pub readonly credit: Credit,
  pub readonly sheets: List<Sheet>,
}
  claim is_carried_through(@sheets, @credit.rows.map(row => row.charge.amount))
  claim @sheets.last() is some(last)
    and last.end == @credit.rows.size
    and last.carried == @credit.subtotal

pub NoteDocument is Json

// This is none if the draft asks for more than the `earlier` notes have left.
pub fn lay_out(
  draft: NoteDraft,
  original: Issued,
  earlier: [Credit],
  address: Str,
  today: Date,
) -> NoteDocument? {
  claim (result is none) == not credit.is_left(original.document, earlier, draft.quantities)
  claim if result is some(made) {
    made.reason == draft.reason
      and made.date == (draft.date else today)
      and made.source == source_in(original, address)
      and every i in 0..draft.quantities.size {
        quantity_on(i, made.credit.rows) == draft.quantities[i]
      }
  }

  if not credit.is_left(original.document, earlier, draft.quantities) { return none }
  source = source_in(original, address)
  figures = Credit(original.document, earlier, draft.quantities)
  sheets = paginate(
    figures.rows.map(row => measures.line_height(row.line)),
    figures.rows.map(row => row.charge.amount),
    measures.room_for_note(source.heading, draft.reason, figures.bands),
  )

  date = draft.date else today
  NoteDocument { source, place: earlier.size, date, reason: draft.reason, credit: figures, sheets }
}

pub fn NoteDocument.is_example(self) -> Bool { example.is_its_sender(@source.heading.sender) }

// Whether this was written for that invoice, when it had just those notes.
pub fn NoteDocument.follows(self, original: Issued, earlier: [Credit]) -> Bool {
  @place == earlier.size
    and @source == source_in(original, @source.heading.sender.details)
    and @credit.follows(original.document, earlier)
}

// Lines and sheets are named by their indexes.
pub type NoteProblem =
  | too_much(line: Size, left: Quantity)
  | no_quantity
  | no_reason
  | unlikely_year(Int)
  | before_invoice
  | overfull(Size)

// A draft that has any of these has no figures, and can't be laid out.
pub fn excesses(draft: NoteDraft, left: [Quantity]) -> List<NoteProblem> {
  require draft.quantities.size == left.size
  claim result.is_empty() == every i in 0..left.size { draft.quantities[i] <= left[i] }

  var found = List<NoteProblem>()
  for i, quantity in draft.quantities {
    if quantity > left[i] { found.push(:too_much(i, left[i])) }
  }

  found
}

pub spec fn is_ready(document: NoteDocument) -> Bool {
  document.credit.rows.size > 0
    and not is_unfilled(document.reason)
    and document.date >= document.source.date
    and (every sheet in document.sheets { not sheet.is_overfull })
}

pub fn problems_in(document: NoteDocument) -> List<NoteProblem> {
  claim result.is_empty() == (is_ready(document) and 2000 <= document.date.year <= 2099)

  var found = List<NoteProblem>()
  if document.credit.rows.is_empty() { found.push(:no_quantity) }
  if is_unfilled(document.reason) { found.push(:no_reason) }
  if not is_likely(document.date) { found.push(:unlikely_year(document.date.year)) }
  if document.date < document.source.date { found.push(:before_invoice) }
  for i, sheet in document.sheets {
    if sheet.is_overfull { found.push(:overfull(i)) }
  }

  found
}

// `was_paid` is whether its invoice was marked paid when it was issued.
pub type CreditNote {
  pub readonly number: Text,
  pub readonly document: NoteDocument,
  pub readonly was_paid: Bool,
}
  claim is_number(@number) and is_ready(@document)

pub CreditNote is Json

pub fn CreditNote.new(number: Str, take document: NoteDocument, was_paid: Bool) -> CreditNote {
  require is_number(number) and problems_in(document).is_empty()
  claim result.number == number and result.document == document and result.was_paid == was_paid

  // This isn't a claim of the type, since earlier notes have other years and have to be read.
  claim 2000 <= result.document.date.year <= 2099

  CreditNote { number, document, was_paid }
}

pub fn CreditNote.invoice_number(self) -> Str { @document.source.invoice }

// A tab opens it by this, and no draft or invoice has such an id.
pub fn CreditNote.id(self) -> Text { "note {@number}" }

// Whether these could be two copies of one note, though the figures or the place of one are
// damaged.
pub fn CreditNote.resembles(self, other: CreditNote) -> Bool {
  @number == other.number
    and @document.date == other.document.date
    and @document.reason == other.document.reason
    and @document.source.heading == other.document.source.heading
}
