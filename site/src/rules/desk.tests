import ./line { Tax }

const design = SavedPrice { name: "Design", terms: Terms { price: 95.00 } }

test "a line follows a price by the whole first row of its description, in every draft" {
  texts = ["Design", " design \nA logo", "Design work", "A logo\nDesign", ""]
  lines = texts.map(description => Line { id: 0, description, terms: design.terms })
  var desk = Desk { drafts: ["a", "b"].map(id => Invoice { id, lines }), prices: [design] }
  expect desk.save_price("DESIGN", SavedPrice { name: "Art", terms: Terms { price: 1.00 } }) == 4
  for draft in desk.drafts {
    expect draft.lines.map(line => line.terms.price) == [1.00, 1.00, 95.00, 95.00, 95.00]
  }
}

test "a line that's left as it was isn't counted" {
  terms = each(
    design.terms,
    Terms { ..design.terms, kind: :expense },
    Terms { ..design.terms, tax: Tax { is_included: true } },
  )
  lines: List<Line> = [Line { id: 0, description: "Design", terms }]
  var desk = Desk { drafts: [Invoice { id: "a", lines }], prices: [design] }
  expect desk.save_price("Design", design) == 0 and desk.drafts[0].lines == lines
}
