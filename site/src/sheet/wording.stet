// The words that a sheet prints beside its figures.
import ../rules/columns { Columns }
import ../rules/figures { percent_text }
import ../rules/line { Kind, Tax }
import ../rules/money { Quantity }
import ../rules/style { Style }

pub fn column_heads(style: Style, columns: Columns) -> List<Text> {
  var heads: List<Text> = ["#", "Description", "Qty", "Price"]
  if columns.has_discount { heads.push("Discount") }
  if columns.has_tax { heads.push(style.tax_name.label) }
  heads.push("Amount {style.currency.code}")
  heads
}

pub fn unit(kind: Kind, quantity: Quantity) -> Text {
  if quantity == 1 { kind.singular } else { kind.plural }
}

pub fn basis(tax: Tax, style: Style) -> Text {
  "{if tax.is_included { "incl." } else { "excl." }} {style.tax_name.label}"
}

pub fn band_name(tax: Tax) -> Text {
  "{percent_text(tax.rate)} {if tax.is_included { "included" } else { "added" }}"
}

pub fn carry_label(is_last_sheet: Bool) -> Text {
  if is_last_sheet { "Subtotal" } else { "Carried forward" }
}

pub fn extent(lines: Size, sheets: Size) -> Text {
  "{lines.with_noun("line", "lines")} on {sheets.with_noun("sheet", "sheets")}"
}

pub fn discount_hint(style: Style) -> Text { "% or {style.currency.sign.trim()}" }

pub const discount_advice = "Type a percentage up to 100, such as 10%, or an amount, such as 25.00."
pub const price_advice = "Type a price from 0 to 9,999,999.99, with at most two decimals."
pub const rate_advice = "Type a rate from 0 to 100, such as 19 or 8.875."
pub const quantity_advice = "Type a quantity under 100,000, such as 2.25, or a time, such as 2:15."
