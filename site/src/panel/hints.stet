// What a sheet can do that it doesn't show by itself.
import ../state/current

pub view Welcome() {
  <section class="card welcome">
    <p>
      <b>"This is an example. "</b>"Click any word or price on the sheet, and type over it. Or "
      <button class="link" on.click={current.start_blank()}>"start your own"</button>"."
    </p>
  </section>
}

pub view Hints() {
  <ul class="hints" aria-label="Hints">
    <li><kbd>"Enter"</kbd>" goes on to the next field, or a new line."</li>
    <li><kbd>"Shift"</kbd>" "<kbd>"Enter"</kbd>" adds a row to a description."</li>
    <li>"Type hours as "<b>"1:30"</b>", and discounts as "<b>"10%"</b>" or "<b>"25"</b>"."</li>
    <li>"Paste spreadsheet rows into a description."</li>
  </ul>
}
