// What the open invoice or credit note comes to. The children are its badge or stamp.
pub view Headline(label: Str, amount: Str, size: Str, children: view()) {
  <div class="headline">
    <div>
      <h2>{label}</h2>
      <strong>{amount}</strong>
      <small>{size}</small>
    </div>
    children()
  </div>
}
