fn owed(amount: Money, currency: Currency) -> Entry {
  Entry { id: "", client: "", subject: "", amount, currency, status: :open }
}

expect total_text([owed(1.00, :eur), owed(2.00, :usd), owed(4.00, :eur)], [:open])
  == "€5.00 + $2.00"
