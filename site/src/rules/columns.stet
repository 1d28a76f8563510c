// Which columns an invoice's lines are printed in.
import ./line { Charge, Line }
import ./money

// The five that are always printed aren't named here. With the tax column comes "excl." or "incl."
// under each price.
pub table Columns | has_discount: Bool | has_tax: Bool {
  both            | true               | true
  only_discount   | true               | false
  only_tax        | false              | true
  neither         | false              | false
}

// Whatever sets this line's amount or its tax has a column to be printed in.
pub spec fn has_room_for(columns: Columns, charge: Charge) -> Bool {
  (columns.has_tax or charge.tax.rate == 0)
    and (columns.has_discount or (charge.amount == charge.full and not charge.is_expense))
}

pub fn columns_for(lines: [Line]) -> Columns {
  claim result.has_tax == not every line in lines { line.terms.tax.rate == 0 }
  claim result.has_discount == any line in lines {
    line.terms.kind == :expense or match line.discount {
      :nothing => false
      :percent(_) => true
      :amount(amount) => amount > 0 and money.times(line.terms.price, line.quantity) > 0
    }
  }

  match (lines.any(fills_discount_column), lines.any(line => line.terms.tax.rate > 0)) {
    (true, true) => :both
    (true, false) => :only_discount
    (false, true) => :only_tax
    (false, false) => :neither
  }
}

// An expense says "at cost" there, and a percentage is printed even if it comes to nothing.
fn fills_discount_column(line: Line) -> Bool {
  line.is_expense() or line.discount is :percent(_) or line.charge().discount != 0
}
