// Everything that's typed onto an invoice.
import json { Json }
import time { Date }
import ./line { Discount, Line }
import ./style { Style }

pub data Party { name: Text = "", details: Text = "" }

pub type Days = Int where 0 <= it <= 999

pub data Invoice {
  key id: Text,
  sender: Party = Party {},
  client: Party = Party {},
  subject: Text = "",
  // Unless a date is chosen, the invoice is dated the day that it's issued.
  date: Date? = none,
  days_to_pay: Days = 14,
  lines: List<Line> = [],
  discount: Discount = :nothing,
  payment: Text = "",
  notes: Text = "",
  style: Style = Style {},
}

pub Invoice is Json
