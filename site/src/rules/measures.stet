// How tall each part of a sheet is, in CSS pixels. sheet.css draws the parts at these sizes.
import ./bands { Band }
import ./invoice { Invoice, Passage }
import ./line { Line }
import ./paging { Room }
import ./wrapping { TextBox }

const sender_name = TextBox { width: 400, font_size: 24, line_height: 30 }
const client_name = TextBox { width: 400, font_size: 16, line_height: 22 }
const address = TextBox { width: 400, font_size: 13, line_height: 18 }
const subject = TextBox { width: 680, font_size: 16, line_height: 22 }
pub const description = TextBox { width: 268, font_size: 13, line_height: 18 }
const remark = TextBox { width: 280, font_size: 13, line_height: 18 }

const margins = 56 + 72
const column_heads = 28
const carry_row = 36
const running_head = 48
const gap = 24
const caption = 20
const facts = 4 * 22
const total_row = 26
const due_row = 56
const tax_row = 22

pub table box_for(passage: Passage) -> TextBox {
  :sender_name                       => sender_name
  :client_name                       => client_name
  :sender_details or :client_details => address
  :subject                           => subject
  :payment or :notes                 => remark
}

pub fn line_height(line: Line) -> Size {
  // The figures have a second line under them, for units and the like.
  max(description.height(line.description), 2 * description.line_height) + 12
}

pub fn room_for(invoice: Invoice, bands: [Band]) -> Room {
  inside = invoice.style.paper.height - margins - column_heads - carry_row
  Room {
    first: inside - letterhead_height(invoice),
    later: inside - running_head - carry_row,
    closing: closing_height(invoice, bands),
  }
}

fn letterhead_height(invoice: Invoice) -> Size {
  sender = sender_name.height(invoice.sender.name) + address.height(invoice.sender.details)
  client =
    caption + client_name.height(invoice.client.name) + address.height(invoice.client.details)
  sender + gap + max(client, facts) + gap + subject.height(invoice.subject) + gap / 2
}

fn closing_height(invoice: Invoice, bands: [Band]) -> Size {
  remarks = caption + remark.height(invoice.payment) + gap / 2 + remark.height(invoice.notes)
  totals = (1 + bands.count(band => band.adds_tax())) * total_row + due_row
  tax_table = if bands.any(band => band.tax.rate > 0) {
    gap + (1 + bands.size) * tax_row
  } else {
    0
  }

  max(remarks, totals) + tax_table
}
