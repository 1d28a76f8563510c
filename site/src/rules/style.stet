// The choices that set how an invoice looks, and not what it comes to.
import ./figures { money_text }
import ./money { Money }

// Each of these has a hundred cents to the unit.
pub table Currency | code: Str | sign: Str {
  eur              | "EUR"     | "€"
  usd              | "USD"     | "$"
  gbp              | "GBP"     | "£"
  aud              | "AUD"     | "A$"
  cad              | "CAD"     | "CA$"
  chf              | "CHF"     | "CHF "
  dkk              | "DKK"     | "DKK "
  inr              | "INR"     | "₹"
  nok              | "NOK"     | "NOK "
  nzd              | "NZD"     | "NZ$"
  pln              | "PLN"     | "PLN "
  sek              | "SEK"     | "SEK "
  sgd              | "SGD"     | "S$"
  zar              | "ZAR"     | "R "
}

pub fn Currency.show(self, amount: Money) -> Text {
  if amount < 0 { "−{@sign}{money_text(-amount)}" } else { "{@sign}{money_text(amount)}" }
}

// Heights are in CSS pixels, at 96 to the inch.
pub table Paper | label: Str | height: Int {
  a4            | "A4"       | 1122
  letter        | "Letter"   | 1056
}

pub table Ink | label: Str | color: Literal {
  pine        | "Pine"     | "#1d5c4d"
  navy        | "Navy"     | "#23427a"
  plum        | "Plum"     | "#6b2f63"
  rust        | "Rust"     | "#a3421f"
  black       | "Black"    | "#1f2323"
}

pub table TaxName | label: Str {
  vat             | "VAT"
  gst             | "GST"
  tax             | "Tax"
}

pub data Style {
  currency: Currency = :eur,
  paper: Paper = :a4,
  ink: Ink = :pine,
  tax_name: TaxName = :vat,
}
