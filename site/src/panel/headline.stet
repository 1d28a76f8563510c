// What the open invoice or credit note comes to. The children are its badge or stamp.
pub view Headline(label: Str, amount: Str, lines: Size, sheets: Size, children: view()) {
  <div class="headline">
    <div>
      <h2>{label}</h2>
      <strong>{amount}</strong>
      <small>"{lines.with_noun("line", "lines")} on {sheets.with_noun("sheet", "sheets")}"</small>
    </div>
    children()
  </div>
}
