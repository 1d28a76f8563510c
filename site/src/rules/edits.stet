// The changes that can be made to a draft. A line is named by its id, since another tab may have
// moved or removed it.
import time { Date }
import ./invoice { Days, Invoice, Passage }
import ./line { Discount }

pub type Edit = text(Passage, Text) | date(Date?) | days(Days) | discount(Discount)

pub fn apply(edit invoice: Invoice, change: Edit) {
  claim invoice.id == old invoice.id

  match change {
    :text(passage, text) => invoice.text(passage) = text
    :date(date) => invoice.date = date
    :days(days) => invoice.days_to_pay = days
    :discount(discount) => invoice.discount = discount
  }
}
