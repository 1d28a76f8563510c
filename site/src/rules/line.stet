// One line of an invoice, as it's typed, and what it comes to.
import json { Json }
import ./money { Money, Percent, Price, Quantity }

pub table Kind | label: Str | plural: Str | singular: Str {
  hours        | "Hours"    | "hours"     | "hour"
  goods        | "Goods"    | "items"     | "item"
  expense      | "Expense"  | "expense"   | "expense"
}

// Two lines are taxed together if they agree on both of these.
pub data Tax { rate: Percent = 0, is_included: Bool = false }

pub type Discount = nothing | percent(Percent) | amount(Price)

// What one unit is and costs. This is the part of a line that a saved price fills in.
pub data Terms { kind: Kind = :hours, price: Price = 0, tax: Tax = Tax {} }

pub data Line {
  key id: Int,
  description: Text = "",
  quantity: Quantity = 1,
  terms: Terms = Terms {},
  // An expense keeps what was typed here, in case it's changed back, but isn't given it.
  discount: Discount = :nothing,
}

pub Line is Json
pub Terms is Json
pub Discount is Json

// What a line comes to, before the overall discount.
pub data Charge { full: Money, discount: Money, amount: Money, tax: Tax, is_expense: Bool }
  where 0 <= discount <= full and amount == full - discount and (discount == 0 or not is_expense)

pub Charge is Json

pub spec fn is_taken_off(taken: Money, discount: Discount, base: Money) -> Bool {
  match discount {
    :nothing => taken == 0
    :percent(percent) => money.is_rounded(taken.units, base.units, percent.units, 100_000)
    :amount(amount) => taken == min(amount, base)
  }
}

// A line is its quantity times its price, less its discount unless it's an expense.
pub spec fn is_charge_for(charge: Charge, line: Line) -> Bool {
  money.is_rounded(charge.full.units, line.terms.price.units, line.quantity.units, 100)
    and charge.tax == line.terms.tax
    and charge.is_expense == (line.terms.kind == :expense)
    and (charge.is_expense or is_taken_off(charge.discount, line.discount, charge.full))
}

// Returns how much comes off `base`. No discount takes off more than there is.
pub fn Discount.off(self, base: Money) -> Money {
  require base >= 0
  claim 0 <= result <= base
  claim is_taken_off(result, self, base)

  match self {
    :nothing => 0
    :percent(percent) => money.percent_of(base, percent)
    :amount(amount) => min(amount, base)
  }
}

pub fn Line.is_expense(self) -> Bool { @terms.kind == :expense }

pub fn Line.is_blank(self) -> Bool { is_unfilled(@description) and @terms.price == 0 }

// Stored invoices are held to this, so it must never count more characters than it does now.
// Str.is_blank would also count Unicode's spaces.
pub fn is_unfilled(text: Str) -> Bool { text.bytes.all(byte => byte is ' ' | '\t'..='\r') }

pub fn Line.charge(self) -> Charge {
  claim is_charge_for(result, self)
  claim if @terms.kind == :expense {
    result.amount == result.full
  } else {
    result.amount == result.full - @discount.off(result.full)
  }

  full = money.times(@terms.price, @quantity)
  discount: Money = if @is_expense() { 0 } else { @discount.off(full) }
  Charge { full, discount, amount: full - discount, tax: @terms.tax, is_expense: @is_expense() }
}
