// The words that a sheet prints beside its figures.
import ../rules/figures { percent_text }
import ../rules/line { Kind, Tax }
import ../rules/money { Quantity }
import ../rules/style { Style }

pub fn column_heads(style: Style) -> List<Text> {
  [
    "#",
    "Description",
    "Qty",
    "Price",
    "Discount",
    style.tax_name.label,
    "Amount {style.currency.code}",
  ]
}

pub fn unit(kind: Kind, quantity: Quantity) -> Text {
  if quantity == 1 { kind.singular } else { kind.plural }
}

pub fn basis(tax: Tax, style: Style) -> Text {
  "{if tax.is_included { "incl." } else { "excl." }} {style.tax_name.label}"
}

pub fn band_name(tax: Tax) -> Text {
  "{percent_text(tax.rate)} {if tax.is_included { "included" } else { "added" }}"
}

pub fn carry_label(is_last_sheet: Bool) -> Text {
  if is_last_sheet { "Subtotal" } else { "Carried forward" }
}

pub fn discount_hint(style: Style) -> Text { "% or {style.currency.sign.trim()}" }

pub const discount_advice = "Type a percentage up to 100, such as 10%, or an amount, such as 25.00."
pub const price_advice = "Type a price from 0 to 9,999,999.99, with at most two decimals."
pub const rate_advice = "Type a rate from 0 to 100, such as 19 or 8.875."
