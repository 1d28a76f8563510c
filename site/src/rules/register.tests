import ./samples { issue_all, next_note, plain, today }

fn owed(amount: Money, currency: Currency) -> Entry {
  Entry { id: "", client: "", subject: "", amount, currency, status: :open, counts_as: :open }
}

expect total_text([owed(1.00, :eur), owed(2.00, :usd), owed(4.00, :eur)], [:open])
  == "€5.00 + $2.00"

type Deed = credit_an_hour | switch_paid | switch_refunded(u8)

data Hour { was_paid: Bool, is_refunded: Bool = false }

fn euros(hours: Int) -> Text { "€{25 * hours}.00" }

// The model counts in hours of the plain invoice, each of which is 25.00.
test "in whatever order she credits, is paid and refunds, the totals agree with a model" (
  deeds: List<Deed>,
  is_late: Bool,
) {
  var books = issue_all([plain]), hours = List<Hour>(), is_paid = false
  now = if is_late { Date { year: 2028, month: 1, day: 1 } } else { today }
  for deed in deeds {
    match deed {
      :credit_an_hour => if hours.size < 4 {
        books.issue_note(CreditNote("{hours.size}", next_note(books, "A", [1], today), is_paid))
        hours.push(Hour { was_paid: is_paid })
      }
      :switch_paid => is_paid = not is_paid
      :switch_refunded(at) => if edit hours.get(at % 4) is some(hour) and hour.was_paid {
        hour.is_refunded = not hour.is_refunded
      }
    }

    var refunded = List<Text>()
    for at, hour in hours {
      if hour.is_refunded { refunded.push("{at}") }
    }

    paid: List<Text> = if is_paid { ["a"] } else { [] }
    all = entries(books, [], paid, refunded, now)
    to_refund = hours.count(hour => is_paid and hour.was_paid and not hour.is_refunded)
    waiting: Text = if is_paid or hours.size == 4 { "—" } else { euros(4 - hours.size) }
    expect total_text(all, [:open, :overdue]) == waiting
    expect total_text(all, [:overdue]) == if is_late { waiting } else { "—" }
    expect total_text(all, [:paid]) == if is_paid { euros(4 - hours.size + to_refund) } else { "—" }
    expect total_text(all, [:to_refund]) == if to_refund > 0 { euros(to_refund) } else { "—" }
    expect all.count(entry => entry.status == :to_refund) == to_refund
    expect all.any(entry => entry.status == :cancelled) == (hours.size == 4)
  }
}
