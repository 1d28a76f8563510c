// Everything that's typed onto an invoice.
import json { Json }
import text_search
import time { Date }
import ./line { Discount, Kind, Line, Tax, Terms, is_unfilled }
import ./style { Style }

pub data Party { name: Text = "", details: Text = "" }

pub type Days = Int where 0 <= it <= 999

pub data Invoice {
  // versions.stet has the forms that this takes.
  key id: Text,
  sender: Party = Party {},
  client: Party = Party {},
  subject: Text = "",
  // Unless a date is chosen, the invoice is dated the day that it's issued.
  date: Date? = none,
  days_to_pay: Days = 14,
  lines: List<Line> = [],
  discount: Discount = :nothing,
  payment: Text = "",
  notes: Text = "",
  style: Style = Style {},
}

pub Invoice is Json

// What an invoice and its credit notes both print around their lines.
pub data Heading { sender: Party, client: Party, subject: Text, style: Style }

pub fn Invoice.heading(self) -> Heading {
  Heading { sender: @sender, client: @client, subject: @subject, style: @style }
}

// Pressing Enter leaves an empty line at the end, which isn't for the client to see.
pub fn Invoice.without_blank_lines(self) -> Invoice {
  claim result == Invoice { ..self, lines: result.lines }
  claim result.lines
    == @lines.filter(line => line.terms.price != 0 or not is_unfilled(line.description))

  Invoice { ..self, lines: @lines.filter(line => not line.is_blank()) }
}

// A new line is taxed like the last of its kind, or else like the last of all.
pub fn Invoice.blank_line(self, kind: Kind) -> Line {
  model = @lines.last_where(line => line.terms.kind == kind) else @lines.last()
  Line { id: 0, terms: Terms { kind, tax: model?.terms.tax else Tax {} } }
}

// Starts a blank invoice that keeps what she'd otherwise type every time.
pub fn Invoice.next(self, id: Str) -> Invoice {
  claim result.sender == @sender and result.payment == @payment and result.style == @style

  Invoice {
    id,
    sender: @sender,
    days_to_pay: @days_to_pay,
    lines: [@blank_line(:hours)],
    payment: @payment,
    style: @style,
  }
}

// Returns the other invoices' clients whose names match what's been typed, with their latest
// address.
pub fn past_clients(oldest_first: [Invoice], draft: Invoice) -> List<Party> {
  var found = List<Party>()
  for other in reverse oldest_first {
    name = other.client.name
    if other.id == draft.id or name.is_blank() or found.any(client => client.name == name) {
      continue
    }

    if text_search.contains(name, draft.client.name) { found.push(other.client) }
  }

  found
}

// The texts on a sheet, other than its lines.
pub table Passage | label: Str         | hint: Str {
  sender_name     | "Your name"        | "Your name"
  sender_details  | "Your address"     | "Your address, email and tax number"
  client_name     | "Client"           | "Your client’s name"
  client_details  | "Client’s address" | "Their address"
  subject         | "Subject"          | "What this invoice is for"
  payment         | "How to pay"       | "Your bank details"
  notes           | "Notes"            | "A note, or a word of thanks"
}

pub fn Invoice.text(self, passage: Passage) -> edit Text {
  match passage {
    :sender_name => @sender.name
    :sender_details => @sender.details
    :client_name => @client.name
    :client_details => @client.details
    :subject => @subject
    :payment => @payment
    :notes => @notes
  }
}
