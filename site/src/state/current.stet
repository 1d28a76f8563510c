// The invoice or credit note that's open in this tab.
import page
import storage
import widgets/toasts
import ../rules/details
import ../rules/document { Document }
import ../rules/example
import ../rules/invoice { Invoice }
import ../rules/ledger { Issued }
import ../rules/note { CreditNote }
import ./calendar
import ./focus
import ./saved

pub table Screen | label: Str {
  sheet          | "Sheet"
  invoices       | "All invoices"
  prices         | "Saved prices"
}

pub var screen = Screen.sheet

// The id of the invoice that she's writing a credit note for, until she opens something.
var credited: Text? = none

live chosen = storage.slot("open", Text(""), area: :session, shows_notice: false)

fn choose(other_id: Str) { @chosen.set(other_id) }

pub live credit_note: CreditNote? =
  saved.books.credit_notes.first_where(given => given.id() == @chosen.value)

// While a note is open, this is its invoice's. If the one that was chosen has gone, the newest
// draft takes its place, or else the newest invoice.
pub live id: Text = {
  ids = saved.invoices.map(other => other.id)
  if @credit_note is some(given) and saved.books.numbered(given.invoice_number()) is some(entry) {
    entry.id()
  } else if ids.has(@chosen.value) {
    @chosen.value
  } else {
    ids.last() else ""
  }
}

// Without this, a draft that's begun in another tab would take this one's place.
task stay_with_it {
  restart on @id

  if @credit_note is none { choose(@id) }
}

pub live typed: Invoice? = saved.drafts.first_where(other => other.id == @id)
pub live issued: Issued? = saved.books.issued.first_where(entry => entry.id() == @id)

pub live is_crediting = @credited == @id

pub live draft: Document? = @typed.map(invoice => Document(invoice, calendar.today))

// The example's made-up details aren't passed on.
pub fn start_blank() {
  own = saved.invoices.filter(other => not example.is_example(other))
  model = own.first_where(other => other.id == @id) else own.last() else Invoice { id: "" }
  is_blank_already = @typed == model.next(@id)
  if is_blank_already { show(:sheet) } else { start(with_latest_details(model).next(page.uuid())) }
  focus.move_to(:text(if model.sender.name.is_blank() { :sender_name } else { :client_name }))
}

pub fn start_copy(original: Invoice) {
  start(Invoice { ..with_latest_details(original), id: page.uuid(), date: none })
}

// Tells her if that changes anything.
fn with_latest_details(original: Invoice) -> Invoice {
  model = details.brought_up_to_date(original, saved.books)
  taken = match (model.address_from, model.payment_from) {
    (none, none) => return model.invoice
    (some(number), none) => "your address from invoice {number}"
    (none, some(number)) => "“How to pay” from invoice {number}"
    (some(first), some(second)) if first != second =>
      "your address from invoice {first} and “How to pay” from invoice {second}"
    (some(number), some(_)) => "your address and “How to pay” from invoice {number}"
  }

  notice = "Your details have changed, so this draft has {taken}."
  toasts.show(notice, kind: :warning, duration: 10s)
  model.invoice
}

pub fn start(fresh: Invoice) {
  saved.add_draft(fresh)
  open(fresh.id)
}

pub fn start_note() {
  @credited = @id
  show(:sheet)
}

pub fn open(other_id: Str) {
  @credited = none
  choose(other_id)
  show(:sheet)
}

pub fn show(other: Screen) {
  @screen = other
  Window.scroll("html", 0, 0)
}

pub action delete_draft(doomed: Invoice) {
  overlap if running

  saved.remove_draft(doomed.id)
  if await toasts.show_with_button("The draft was deleted.", "Bring it back") { start(doomed) }
}
