// What a first visit shows, so that there's something to try. She can type her own work over it, so
// there are three things to ask about an invoice:
//
//   is_example    Is it make-believe? This goes by "Your name", and so takes in copies. Ask it to
//                 keep the example out of her numbers, her totals and her details.
//   is_untouched  Has she changed nothing at all? Ask it before dropping a draft, since even a
//                 make-believe one may have her work in it.
//   is_its_id     Did it start as the example, whatever it says now? Ask it before taking one id in
//                 two browsers for the same work.
import ./invoice { Invoice, Party }
import ./line { Line, Tax, Terms }
import ./prices { SavedPrice }

const standard = Tax { rate: 19 }
const design = Terms { kind: :hours, price: 95.00, tax: standard }
const artwork = Terms { kind: :hours, price: 70.00, tax: standard }
const book = Terms { kind: :goods, price: 32.10, tax: Tax { rate: 7, is_included: true } }

const sender = Party {
  name: "Mara Lindqvist Design",
  details: "Lindenstraße 14, 04109 Leipzig\nmara@lindqvist.example · VAT DE 000 000 000",
}

const lines: List<Line> = [
  Line {
    id: 1,
    description: "Brand workshop\nTwo mornings at the bakery",
    quantity: 6,
    terms: design,
  },
  Line { id: 2, description: "Design\nLogo, lettering and colors", quantity: 18.5, terms: design },
  Line {
    id: 3,
    description: "Design\nBread bags, cake boxes and cups",
    quantity: 12,
    terms: design,
    discount: :percent(15),
  },
  Line {
    id: 4,
    description: "Illustration\nSeven grains, drawn in ink",
    quantity: 9,
    terms: design,
  },
  Line { id: 5, description: "Print artwork", quantity: 4.25, terms: artwork },
  Line { id: 6, description: "Brand book, hardbound", quantity: 12, terms: book },
  Line {
    id: 7,
    description: "Train to Dresden and back",
    quantity: 2,
    terms: Terms { kind: :expense, price: 58.40, tax: book.tax },
  },
  Line {
    id: 8,
    description: "Enamel shop sign",
    terms: Terms { kind: :goods, price: 340.00, tax: standard },
    discount: :amount(40.00),
  },
  Line { id: 9, description: "Design\nMenu board and price tags", quantity: 5, terms: design },
  Line {
    id: 10,
    description: "Recipe booklet",
    quantity: 250,
    terms: Terms { kind: :goods, price: 2.14, tax: book.tax },
  },
  Line {
    id: 11,
    description: "Typeface license",
    terms: Terms { kind: :expense, price: 180.00, tax: standard },
  },
  Line { id: 12, description: "Press check", quantity: 2.5, terms: artwork },
  Line {
    id: 13,
    description: "Rubber stamp",
    quantity: 3,
    terms: Terms { kind: :goods, price: 24.00, tax: standard },
  },
  Line {
    id: 14,
    description: "Trademark filing fee",
    terms: Terms { kind: :expense, price: 290.00 },
  },
  Line { id: 15, description: "Handover of files and templates", quantity: 1.5, terms: artwork },
]

pub const draft = Invoice {
  id: "example",
  sender,
  client: Party {
    name: "Korn & Kruste Bakery",
    details: "Jonas Weidner\nBäckergasse 3, 01067 Dresden",
  },
  subject: "A new identity for the bakery",
  lines,
  discount: :percent(5),
  payment: "By transfer, quoting the invoice number\nIBAN DE00 0000 0000 0000 0000 00",
  notes: "Thank you for the work, and for the bread.",
}

pub fn is_example(other: Invoice) -> Bool { is_its_sender(other.sender) }

// This is `is_example` for a credit note, which has only the heading of its invoice.
pub fn is_its_sender(other: Party) -> Bool { other.name == sender.name }

pub fn is_untouched(other: Invoice) -> Bool { other == draft }

pub fn is_its_id(id: Str) -> Bool { id == draft.id }

pub const saved_prices: List<SavedPrice> = [
  SavedPrice { name: "Design", terms: design },
  SavedPrice { name: "Print artwork", terms: artwork },
  SavedPrice { name: "Brand book, hardbound", terms: book },
]

// Such a price isn't hers, so it fills in no row that she pastes into her own invoice, and gives
// way to a backup's. Saving it makes it hers, even if she changes nothing.
pub fn is_untouched_price(price: SavedPrice) -> Bool {
  claim result == saved_prices.has(price)

  not price.is_chosen
    and saved_prices.any(own => own.name == price.name and own.terms == price.terms)
}
