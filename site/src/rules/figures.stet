// Reads figures as people type them, and writes them as the sheet prints them. The browser's
// language plays no part, so an issued invoice reads the same everywhere.
import time { Date }
import ./invoice { Days }
import ./line { Discount }
import ./money { Hundredths, Money, Percent, Price, Quantity, Thousandths }
import ./style { Currency }

const month_names = [
  "January", "February", "March", "April", "May", "June", "July", "August", "September", "October",
  "November", "December",
]

pub fn money_text(amount: Money) -> Text { amount.text().with_commas() }

// Writes an amount that's taken off.
pub fn minus_text(amount: Money) -> Text {
  if amount == 0 { "0.00" } else { "−{money_text(amount)}" }
}

pub fn quantity_text(quantity: Quantity) -> Text {
  quantity.text().without_trailing_zeros().with_commas()
}

pub fn percent_text(percent: Percent) -> Text { "{percent.text().without_trailing_zeros()}%" }

pub fn discount_text(discount: Discount) -> Text {
  match discount {
    :nothing => ""
    :percent(percent) => percent_text(percent)
    :amount(amount) => money_text(amount)
  }
}

pub fn date_text(date: Date) -> Text { "{date.day} {month_names[date.month - 1]} {date.year}" }

// Reads 1,234.50, 1.234,50 or €1234.5. An empty field is zero. `currency` is the invoice's, and a
// saved price has none.
pub fn read_price(typed: Str, currency: Currency?) -> Price? {
  signed = plainly_spaced(typed)
  sign = sign_in(signed, currency) else ""
  text = signed.strip_prefix(sign) else signed.strip_suffix(sign) else signed
  Price.of(try Money.read(try plain_number(text)))
}

// The invoice's own code or sign counts if there's a figure with it. Those are looked for first,
// and in that order, since CA$ has a $ in it and ZAR an R. The other four signs do on any invoice.
fn sign_in(text: Str, currency: Currency?) -> Text? {
  own: List<Text> = if currency is some(it) { [it.code, it.sign.trim()] } else { [] }
  own.first_where(sign => text.contains(sign) and text != sign)
    else ["€", "$", "£", "₹"].first_where(sign => text.contains(sign))
}

// Also reads hours and minutes, such as 1:30, to the nearest hundredth of an hour.
pub fn read_quantity(typed: Str) -> Quantity? {
  spaced = plainly_spaced(typed)
  text = spaced.strip_suffix("h") else spaced
  (hours, some(minutes_text)) =
    text.trim().cut(':') else return Quantity.of(try Hundredths.read(try plain_number(text)))

  minutes = try minutes_text.parse_digits(10)
  if minutes_text.size != 2 or minutes >= 60 or not is_digits(hours) { return none }
  hundredths = (minutes * 100 + 30) / 60
  Quantity.of(try Hundredths.read("{hours}.{hundredths.zero_pad(2)}"))
}

pub fn read_percent(typed: Str) -> Percent? {
  spaced = plainly_spaced(typed)
  text = (spaced.strip_suffix("%") else spaced).trim().replace(",", ".")
  if not is_digits(text.replace(".", "")) { return none }
  Percent.of(try Thousandths.read("0{text}"))
}

// A discount is a percentage if it ends in %, and otherwise an amount. It may have a minus sign.
pub fn read_discount(typed: Str, currency: Currency) -> Discount? {
  signed = plainly_spaced(typed)
  text = signed.strip_prefix("-") else signed.strip_prefix("−") else signed
  if text.ends_with("%") {
    percent = try read_percent(text)
    return if percent == 0 { :nothing } else { :percent(percent) }
  }

  amount = try read_price(text, currency)
  if amount == 0 { :nothing } else { :amount(amount) }
}

pub fn read_days(typed: Str) -> Days? { Days.of(try "0{plainly_spaced(typed)}".parse_digits(10)) }

// Every reader starts here, since a spreadsheet's no-break spaces look like any other.
fn plainly_spaced(typed: Str) -> Text {
  typed.replace("\u{A0}", " ").replace("\u{202F}", " ").trim()
}

// Respells a number of at most two places with a point and no grouping. Something like 1.000 is
// refused, since it's a thousand to some people and one to others.
fn plain_number(typed: Str) -> Text? {
  text = typed.trim()
  has_decimal_comma = text.cut_last(',').1 is some(after) and after.size <= 2
  (whole, places) = text.cut(if has_decimal_comma { ',' } else { '.' })
  fraction = places else ""
  if fraction.size > 2 or not is_digits(fraction) { return none }
  spaced = whole.replace(if has_decimal_comma { "." } else { "," }, " ")
  "0{try ungrouped(spaced)}.{fraction}"
}

// Joins groups of thousands, such as "12 500" or "12'500", and refuses any other space or
// apostrophe.
fn ungrouped(grouped: Str) -> Text? {
  text = grouped.replace("'", " ").replace("’", " ").replace("‘", " ")
  groups = text.split(' ').list()
  is_grouped = 1 <= groups[0].size <= 3
    and not text.starts_with("0")
    and groups[1..].all(group => group.size == 3)
  digits = text.replace(" ", "")
  if is_digits(digits) and (groups.size == 1 or is_grouped) { digits } else { none }
}

fn is_digits(text: Str) -> Bool { text.bytes.all(byte => byte.is_digit()) }
