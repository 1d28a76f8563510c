// Shows how the overall discount falls on each tax rate, and that it misses the expenses.
import ../rules/bill { Bill }
import ../rules/figures { minus_text, money_text }
import ../rules/money { Money }
import ../sheet/wording

pub view Sharing(bill: Bill) {
  if bill.discount == 0 { return }

  longest = bill.bands.map(band => band.amount()).max() else return

  <section class="card stack sharing">
    <h2>"How the discount is shared"</h2>
    <ul>
      for i, band in bill.bands key i {
        <li>
          <span>{wording.band_name(band.tax)}</span>
          if band.discountable == 0 {
            <span class="muted">"nothing to discount"</span>
          } else {
            <span><b>{minus_text(band.discount)}</b>" of {money_text(band.discountable)}"</span>
          }
          <div class="bar">
            <Stretch class="charged" amount={band.discountable - band.discount} longest={longest}/>
            <Stretch class="taken-off" amount={band.discount} longest={longest}/>
            <Stretch class="passed-on" amount={band.expenses} longest={longest}/>
          </div>
        </li>
      }
    </ul>
    <div class="legend">
      <span><i class="charged"></i>"Charged"</span>
      <span><i class="taken-off"></i>"Discount"</span>
      <span><i class="passed-on"></i>"Expenses, in full"</span>
    </div>
  </section>
}

view Stretch(amount: Money, longest: Money, ...i) {
  if amount > 0 {
    <i style.width="{100.0 * F64(amount) / F64(longest)}%" ...></i>
  }
}
