test "a price is read however it's punctuated" {
  typed = each("1234.5", "1,234.50", "1.234,50", "1 234,5", " €1234,50", "1234.50 €")
  expect read_price(typed, :eur) == 1234.50
}

expect read_price("1,000", :eur) == 1000.00
expect read_price("", :eur) == 0.00
expect read_price("12.", :eur) == 12.00
expect read_price("12€50", :eur) is none

test "a price that's doubtful or out of range is refused" {
  typed = each("1.000", "0,125", "1.005", "1,2,3", "12 50", "-5", "1e3", "ten", "10000000", "1.2.3")
  expect read_price(typed, :eur) is none
}

expect read_quantity("1:30") == 1.5
expect read_quantity("0:40") == 0.67
expect read_quantity("2,5 h") == 2.5
expect read_quantity(each("1:75", "1:3", "-1:30", "1.5:30", "100000")) is none

expect read_percent("8,875 %") == 8.875
expect read_percent(each("101", "-1", "1e1", "5.0001")) is none

expect read_discount("-10%", :eur) == :percent(10)
expect read_discount("10", :eur) == :amount(10.00)
expect read_discount(each("", "0", "0%"), :eur) == :nothing
expect read_discount("110%", :eur) is none

expect date_text(Date { year: 2027, month: 12, day: 1 }) == "1 December 2027"

test "what's printed reads back" (price: Price, quantity: Quantity, percent: Percent) {
  expect read_price(money_text(price), :eur) == price
  expect read_quantity(quantity_text(quantity)) == quantity
  expect read_percent(percent_text(percent)) == percent
}

test "no text makes a reader panic" (typed: Text, currency: Currency) {
  _ = (read_quantity(typed), read_discount(typed, currency), read_percent(typed))
}

test "no reader passes over a character between two digits, unless it's a separator" {
  for code in 0..0x3000 {
    letter = Char.of(code) else panic("these are all characters")
    if ".,: 0123456789".contains("{letter}") { continue }
    typed = "1{letter}5"
    expect read_price(typed, :eur) is none and read_quantity(typed) is none
    expect read_percent(typed) is none and read_discount(typed, :eur) is none
  }
}

// Returns every text of up to four of these tokens.
fn texts_of(tokens: [Str]) -> List<Text> {
  var texts: List<Text> = [""]
  for _ in 0..4 {
    texts = [""] + texts.flat_map(text => tokens.map(token => "{text}{token}"))
  }

  texts
}

test "wherever it is, a no-break space is read as a space" {
  space = each("\u{A0}", "\u{202F}")
  for plain in texts_of([" ", "1", "250", ":30", ",", ".", "%", "€", "h", "-"]) {
    typed = plain.replace(" ", space)
    expect read_price(typed, :eur) == read_price(plain, :eur)
    expect read_quantity(typed) == read_quantity(plain)
    expect read_percent(typed) == read_percent(plain)
    expect read_discount(typed, :eur) == read_discount(plain, :eur)
  }
}

test "apostrophes may separate thousands" (price: Price, quantity: Quantity) {
  (apostrophe, point) = (each("'", "’", "‘"), each(".", ","))
  expect read_price(money_text(price).replace(",", apostrophe).replace(".", point), :eur) == price
  expect read_quantity(quantity_text(quantity).replace(",", apostrophe)) == quantity
}

test "an apostrophe is refused anywhere else" {
  typed = each("12'50", "'250", "250'", "1''250", "1234'567", "0'250", "1.2'5", "1'2500")
  expect read_price(typed.replace("'", each("'", "’", "‘")), :eur) is none
}

test "an amount may have its invoice's own code or sign, or one of the four that do anywhere" {
  for own in Currency.all {
    for sign in Currency.all.flat_map(other => [other.code, other.sign.trim()]) {
      is_read = [own.code, own.sign.trim(), "€", "$", "£", "₹"].has(sign)
      for typed in ["{sign}25.50", "{sign} 25.50", "25.50{sign}", "25,50\u{A0}{sign}"] {
        (price, discount) = (read_price(typed, own), read_discount("-{typed}", own))
        if is_read {
          expect price == 25.50 and discount == :amount(25.50)
        } else {
          expect price is none and discount is none
        }
      }
    }
  }
}

test "a code goes at just one end of an amount" {
  typed = each("CHF", "12CHF50", "CHF 25 CHF", "CHF CHF 25", "CHF €25", "€25 CHF", "CHF 10%")
  expect read_price(typed, :chf) is none and read_discount(typed, :chf) is none
}

expect read_price("€25", none) == 25.00
expect read_price("EUR 25", none) is none
