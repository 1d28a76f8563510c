// The prices that she's saved for use on later invoices.
import fields
import json { Json }
import text_search
import ./line { Line, Terms }

// `is_chosen` is set whenever she saves a price, and only `example.is_untouched_price` reads it.
// Prices that an earlier release saved lack it, so that also compares the name and the terms.
pub data SavedPrice { key name: Text, terms: Terms, is_chosen: Bool = false }

pub SavedPrice is fields.Fields
pub SavedPrice is Json

pub fn SavedPrice.is_named(self, name: Str) -> Bool { text_search.equals_no_case(@name, name) }

// A line is named by the first row of its description, which leaves the rest for details.
pub fn price_of(sold: Line) -> SavedPrice {
  SavedPrice { name: sold.description.cut('\n').0.trim(), terms: sold.terms }
}

pub fn SavedPrice.names(self, sold: Line) -> Bool { @is_named(price_of(sold).name) }

// A line stops using a saved price when she types another name, price or tax over it.
pub fn SavedPrice.is_used_by(self, sold: Line) -> Bool { sold.terms == @terms and @names(sold) }

// Returns the prices to offer for a line's description. Once it's using one, there are none.
pub fn suggestions(saved: [SavedPrice], sold: Line) -> List<SavedPrice> {
  if saved.any(price => price.is_used_by(sold)) { return [] }
  saved.filter(price => text_search.contains(price.name, sold.description))
}
