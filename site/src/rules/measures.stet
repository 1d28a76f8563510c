// How tall each part of a sheet is, in CSS pixels. sheet.css draws the parts at these sizes.
import ./bands { Band }
import ./invoice { Heading, Invoice, Passage }
import ./line { Line }
import ./paging { Room }
import ./wrapping { TextBox }

const sender_name = TextBox { width: 400, font_size: 24, line_height: 30 }
const client_name = TextBox { width: 400, font_size: 16, line_height: 22 }
const address = TextBox { width: 400, font_size: 13, line_height: 18 }
const subject = TextBox { width: 680, font_size: 16, line_height: 22 }
pub const description = TextBox { width: 268, font_size: 13, line_height: 18 }
pub const remark = TextBox { width: 280, font_size: 13, line_height: 18 }

const margins = 56 + 72
const column_heads = 28
const carry_row = 36
const running_head = 48
const gap = 24
const caption = 20
const facts = 4 * 22
const total_row = 26
const due_row = 56
const tax_row = 22

pub table box_for(passage: Passage) -> TextBox {
  :sender_name                       => sender_name
  :client_name                       => client_name
  :sender_details or :client_details => address
  :subject                           => subject
  :payment or :notes                 => remark
}

pub fn line_height(line: Line) -> Size {
  // The figures have a second line under them, for units and the like.
  max(description.height(line.description), 2 * description.line_height) + 12
}

pub fn room_for(invoice: Invoice, bands: [Band]) -> Room {
  remarks = caption + remark.height(invoice.payment) + gap / 2 + remark.height(invoice.notes)
  room_around(invoice.heading(), remarks, bands)
}

// A credit note has its reason where an invoice has its bank details and notes.
pub fn room_for_note(heading: Heading, reason: Str, bands: [Band]) -> Room {
  room_around(heading, caption + remark.height(reason), bands)
}

fn room_around(heading: Heading, remarks: Size, bands: [Band]) -> Room {
  inside = heading.style.paper.height - margins - column_heads - carry_row
  Room {
    first: inside - letterhead_height(heading),
    later: inside - running_head - carry_row,
    closing: closing_height(remarks, bands),
  }
}

fn letterhead_height(heading: Heading) -> Size {
  sender = sender_name.height(heading.sender.name) + address.height(heading.sender.details)
  client =
    caption + client_name.height(heading.client.name) + address.height(heading.client.details)
  sender + gap + max(client, facts) + gap + subject.height(heading.subject) + gap / 2
}

fn closing_height(remarks: Size, bands: [Band]) -> Size {
  totals = (1 + bands.count(band => band.adds_tax())) * total_row + due_row
  tax_table = if bands.any(band => band.tax.rate > 0) {
    gap + (1 + bands.size) * tax_row
  } else {
    0
  }

  max(remarks, totals) + tax_table
}
