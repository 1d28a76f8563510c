// The places on a sheet that the caret can be sent to. Their ids are spelled only here.
import ../rules/invoice { Passage }
import ../rules/line { Kind }

// An invoice's line is named by its id, which a drag doesn't change, and a note's by its index.
pub type Field =
  | text(Passage)
  | date
  | days
  | description(line_id: Int)
  | quantity(line_id: Int)
  | price(line_id: Int)
  | discount(line_id: Int)
  | rate(line_id: Int)
  | add_button(Kind)
  | overall_discount
  | to_credit(index: Size)
  | reason

pub fn Field.id(self) -> HtmlName {
  match self {
    :text(passage) => "text-{passage.name}"
    :date => "date"
    :days => "days"
    :description(line_id) => "description-{line_id}"
    :quantity(line_id) => "quantity-{line_id}"
    :price(line_id) => "price-{line_id}"
    :discount(line_id) => "discount-{line_id}"
    :rate(line_id) => "rate-{line_id}"
    :add_button(kind) => "add-{kind.name}"
    :overall_discount => "discount"
    :to_credit(index) => "credit-{index}"
    :reason => "reason"
  }
}

pub fn move_to(field: Field) { Window.focus(field.id()) }
