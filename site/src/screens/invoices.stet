// All her invoices, credit notes and drafts.
import extra/data_table { DataTable }
import ../rules/figures { date_text }
import ../rules/register { Entry, total_text }
import ../state/calendar
import ../state/current
import ../state/saved
import ./backups { Backups }

pub view Invoices() {
  live entries =
    register.entries(saved.books, saved.drafts, saved.paid, saved.refunded, calendar.today)
  live columns = [
    data_table.column("client", "Client", cell_class: "wrap", also_shows: ["subject"]),
    data_table.column("number", "Number"),
    data_table.column("date", "Date"),
    data_table.column("due_date", "Due"),
    data_table.column("status", "Status", filter: true),
    data_table.column("amount", "Amount"),
  ]
  live table = data_table.table(@entries, entry => entry.id, @columns)

  <title>"Invoices"</title>
  <div class="screen">
    <header><h2>"Invoices"</h2></header>
    <dl class="stats">
      <div><dt>"Waiting to be paid"</dt><dd>{total_text(@entries, [:open, :overdue])}</dd></div>
      <div><dt>"Of that, overdue"</dt><dd>{total_text(@entries, [:overdue])}</dd></div>
      <div><dt>"Paid"</dt><dd>{total_text(@entries, [:paid])}</dd></div>
      if not saved.books.credit_notes.is_empty() {
        <div><dt>"To refund"</dt><dd>{total_text(@entries, [:to_refund])}</dd></div>
      }
    </dl>
    for i, given in saved.books.set_aside key i {
      <p class="alert warning">
        "Credit note {given.number} isn’t listed or counted, since invoice {given.invoice_number()} or an earlier note on it was damaged. Restoring that from a backup brings it back."
      </p>
    }
    <DataTable table={@table} label="Invoices" empty="There are no invoices yet.">
      view cell(entry, field) { <Cell entry={entry} field={field}/> }
    </DataTable>
    <Backups/>
  </div>
}

view Cell(entry: Entry, field: Str) {
  match field {
    "client" => {
      <button class="link row-link" on.click={current.open(entry.id)}>
        if entry.client.is_blank() { "No client yet" } else { {entry.client} }
      </button>
      <div class="muted">{entry.subject}</div>
    }
    "number" => "{entry.number}"
    "date" => "{entry.date.map(date_text) else ""}"
    "due_date" => "{entry.due_date.map(date_text) else ""}"
    "status" => <span class="badge {entry.status.tone}">{entry.status.label}</span>
    else => "{entry.currency.show(entry.amount)}"
  }
}
