// Proves that the amount due doesn't depend on the order of the lines, or on any blank ones. None
// of this runs.
import ./bands {
  Band, are_in_order, comes_before, discountable_at, expense_total, expenses_at, is_taxed,
}
import ./bill { Bill, is_bill_for }
import ./invoice { Invoice }
import ./line { Charge, Discount, Line, Tax, is_taken_off }
import ./money { Money }

pub proof fn order_is_ignored(lines: [Line], moved: [Line], overall: Discount) {
  require is_permutation(lines, moved)
  claim Bill(lines, overall).due == Bill(moved, overall).due

  only_what_is_written_counts(lines, moved, overall)
}

// So the sheet that she types on and the one that's printed ask for the same amount.
pub proof fn blank_lines_are_ignored(draft: Invoice) {
  spec printed = draft.without_blank_lines()
  claim Bill(draft.lines, draft.discount).due == Bill(printed.lines, printed.discount).due

  only_what_is_written_counts(draft.lines, printed.lines, draft.discount)
}

proof fn only_what_is_written_counts(lines: [Line], others: [Line], overall: Discount) {
  require are_rearranged(lines, others)
  claim Bill(lines, overall).due == Bill(others, overall).due

  (first, second) = (Bill(lines, overall), Bill(others, overall))
  same_sum(lines, others, charge => charge.amount)
  same_sum(lines, others, charge => if charge.is_expense { charge.full } else { 0 })
  prove every tax: Tax { agree_at(tax, first.charges, second.charges) } by {
    same_sums_at(tax, lines, others)
  }

  same_due(first, second)
}

spec fn are_rearranged(lines: [Line], others: [Line]) -> Bool {
  is_permutation(
    lines.filter(line => not line.is_blank()),
    others.filter(line => not line.is_blank()),
  )
}

proof fn same_sums_at(tax: Tax, lines: [Line], others: [Line]) {
  require are_rearranged(lines, others)
  claim agree_at(tax, lines.map(line => line.charge()), others.map(line => line.charge()))

  same_sum(lines, others, it => if it.tax == tax and not it.is_expense { it.amount } else { 0 })
  same_sum(lines, others, it => if it.tax == tax and it.is_expense { it.full } else { 0 })
}

proof fn same_sum(lines: [Line], others: [Line], figure: fn(Charge) -> Money) {
  require are_rearranged(lines, others)
  require every charge: Charge {
    if charge.full == 0 { figure(charge) == 0 }
  }

  claim lines.map(line => line.charge()).sum(figure)
    == others.map(line => line.charge()).sum(figure)

  // Without their blank lines, the two lists have the same items.
  blanks_add_nothing(lines, figure)
  blanks_add_nothing(others, figure)
}

proof fn blanks_add_nothing(lines: [Line], figure: fn(Charge) -> Money) {
  require every charge: Charge {
    if charge.full == 0 { figure(charge) == 0 }
  }

  claim lines.map(line => line.charge()).sum(figure)
    == lines.filter(line => not line.is_blank()).sum(line => figure(line.charge()))

  if lines.size > 0 { blanks_add_nothing(lines[..lines.size - 1], figure) }
}

spec fn agree_at(tax: Tax, first: [Charge], second: [Charge]) -> Bool {
  discountable_at(tax, first) == discountable_at(tax, second)
    and expenses_at(tax, first) == expenses_at(tax, second)
}

spec fn start_alike(first: Bill, second: Bill) -> Bool {
  first.discount == second.discount
    and first.discountable == second.discountable
    and every tax: Tax { agree_at(tax, first.charges, second.charges) }
}

// A bill's own claims leave only one way to share the discount and work out the tax.
proof fn same_due(first: Bill, second: Bill) {
  require start_alike(first, second)
  claim first.due == second.due

  same_shares(first, second)
  no_more_due(first, second)
  no_more_due(second, first)
}

spec fn gets_no_more(first: Bill, second: Bill) -> Bool {
  every band in first.bands {
    every twin in second.bands {
      if band.tax == twin.tax { band.discount <= twin.discount }
    }
  }
}

proof fn same_shares(first: Bill, second: Bill) {
  require start_alike(first, second)
  claim gets_no_more(first, second) and gets_no_more(second, first)

  prove every gainer in first.bands {
    every twin in second.bands {
      if gainer.tax == twin.tax and gainer.discount > twin.discount { gets_no_more(second, first) }
    }
  } by {
    prove every loser in first.bands {
      every other in second.bands {
        if loser.tax == other.tax { loser.discount >= other.discount }
      }
    } by {
      no_cent_moves(first, second, gainer, twin, loser, other)
    }
  }

  // So one bill gives no rate more than the other does. Their shares have the same sum, so it gives
  // none less.
  if gets_no_more(first, second) {
    no_cent_is_lost(first, second)
  } else {
    no_cent_is_lost(second, first)
  }
}

// If one rate had more in one bill and another had less, one of the bills served them out of turn.
proof fn no_cent_moves(
  first: Bill,
  second: Bill,
  gainer: Band,
  gainer_twin: Band,
  loser: Band,
  loser_twin: Band,
) {
  require start_alike(first, second)
  require first.bands.has(gainer)
    and second.bands.has(gainer_twin)
    and gainer.tax == gainer_twin.tax
  require first.bands.has(loser) and second.bands.has(loser_twin) and loser.tax == loser_twin.tax
  claim gainer.discount <= gainer_twin.discount or loser.discount >= loser_twin.discount

  prove gainer.discountable == gainer_twin.discountable
    and loser.discountable == loser_twin.discountable

  served_in_turn(first, gainer, loser)
  served_in_turn(second, loser_twin, gainer_twin)

  // A cent more of the discount is a cent less owed.
  prove if gainer.discount > gainer_twin.discount {
    owed(first, gainer) + first.discountable.units <= owed(second, gainer_twin)
  }

  prove if loser.discount < loser_twin.discount {
    owed(first, loser) >= owed(second, loser_twin) + first.discountable.units
  }
}

spec fn owed(bill: Bill, band: Band) -> Int {
  money.shortfall(band.discount, bill.discount, band.discountable, bill.discountable)
}

proof fn served_in_turn(bill: Bill, band: Band, other: Band) {
  require bill.bands.has(band) and bill.bands.has(other)
  claim if band.tax == other.tax {
    band == other
  } else if comes_before(band.tax, other.tax) {
    money.are_served_in_turn(owed(bill, band), owed(bill, other), bill.discountable)
  } else {
    money.are_served_in_turn(owed(bill, other), owed(bill, band), bill.discountable)
  }
}

proof fn no_cent_is_lost(first: Bill, second: Bill) {
  require start_alike(first, second) and gets_no_more(first, second)
  claim gets_no_more(second, first)

  twins_exist(first, second)
  compare_sums(first.bands, second.bands, band => band.discount)
}

proof fn no_more_due(first: Bill, second: Bill) {
  require start_alike(first, second) and gets_no_more(first, second) and gets_no_more(second, first)
  claim first.due <= second.due

  twins_exist(first, second)
  prove every band in first.bands {
    every twin in second.bands {
      if band.tax == twin.tax { band.net + band.tax_amount == twin.net + twin.tax_amount }
    }
  }

  compare_sums(first.bands, second.bands, band => band.net + band.tax_amount)
}

// A rate that only blank lines have is in one bill and not the other.
proof fn twins_exist(first: Bill, second: Bill) {
  require start_alike(first, second)
  claim every band in first.bands {
    (band.discountable == 0 and band.expenses == 0)
      or any twin in second.bands { twin.tax == band.tax }
  }
}

// If no band has more than its twin, their sum is no larger, and it's only as large if all are
// equal.
proof fn compare_sums(first: [Band], second: [Band], figure: fn(Band) -> Money) {
  require are_in_order(first) and every twin in second { figure(twin) >= 0 }
  require every band in first {
    figure(band) == 0
      or any twin in second { twin.tax == band.tax and figure(band) <= figure(twin) }
  }

  claim first.sum(figure) <= second.sum(figure)
  claim if first.sum(figure) == second.sum(figure) {
    every twin in second {
      figure(twin) == 0
        or any band in first { twin.tax == band.tax and figure(band) == figure(twin) }
    }
  }

  last = first.last() else return
  if second.find_where(twin => twin.tax == last.tax and figure(last) <= figure(twin)) is some(at) {
    compare_sums(first[..first.size - 1], second.without(at), figure)
  } else {
    compare_sums(first[..first.size - 1], second, figure)
  }
}
