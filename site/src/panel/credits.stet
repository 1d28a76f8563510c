// An invoice's credit notes, and what remains of it.
import ../rules/credit
import ../rules/figures { date_text }
import ../rules/ledger { Issued }
import ../state/current
import ../state/saved

pub view Credits(entry: Issued) {
  live notes = saved.books.notes_on(entry.number)

  if @notes.is_empty() { return }

  currency = entry.document.invoice.style.currency
  remains = credit.remaining(entry.document, saved.books.credits_on(entry.number))

  <section class="card stack credits">
    <h2>"Credit notes"</h2>
    <ul>
      for given in @notes key given.number {
        <li>
          <button class="link" on.click={current.open(given.id())}>{given.number}</button>
          <span class="muted">{date_text(given.document.date)}</span>
          <span>{currency.show(-given.document.credit.amount)}</span>
        </li>
      }
      <li class="remains"><span>"What remains"</span><span>{currency.show(remains)}</span></li>
    </ul>
  </section>
}
