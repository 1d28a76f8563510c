// The work that can still change.
import json { Json }
import ./edits { Edit }
import ./invoice { Invoice }
import ./line { Line, Terms }
import ./prices { SavedPrice }

// `paid` has the ids of issued invoices, and `refunded` the numbers of credit notes.
pub data Desk {
  drafts: List<Invoice> = [],
  prices: List<SavedPrice> = [],
  paid: List<Text> = [],
  refunded: List<Text> = [],
}

pub Desk is Json

pub fn Desk.change_draft(edit self, id: Str, change: Edit) {
  for edit draft in @drafts {
    if draft.id == id { edits.apply(edit draft, change) }
  }
}

pub fn Desk.remove_draft(edit self, id: Str) { @drafts.retain(draft => draft.id != id) }

pub fn Desk.add_draft(edit self, added: Invoice) {
  claim self == Desk { ..old self, drafts: @drafts }
  claim @drafts == old @drafts or @drafts == old @drafts + [added]

  if not @drafts.any(draft => draft.id == added.id) { @drafts.push(added) }
}

pub fn Desk.set_paid(edit self, id: Str, is_paid: Bool) {
  @paid.retain(other => other != id)
  if is_paid { @paid.push(id) }
}

pub fn Desk.set_refunded(edit self, number: Str, is_refunded: Bool) {
  @refunded.retain(other => other != number)
  if is_refunded { @refunded.push(number) }
}

// A line takes the new terms only if it had the old price's name and all of its terms. Nothing else
// on the draft changes.
spec fn is_repriced(before: Invoice, after: Invoice, replaced: SavedPrice, terms: Terms) -> Bool {
  after == Invoice { ..before, lines: after.lines }
    and after.lines.size == before.lines.size
    and every i in 0..before.lines.size {
      after.lines[i] == repriced(before.lines[i], replaced, terms)
    }
}

spec fn repriced(line: Line, replaced: SavedPrice, terms: Terms) -> Line {
  follows = line.terms == replaced.terms and replaced.names(line)
  if follows { Line { ..line, terms } } else { line }
}

// Saves a price in place of the one called `name`, if there's one. The drafts' lines that used that
// follow it, and the result is how many of them changed.
pub fn Desk.save_price(edit self, name: Str, price: SavedPrice) -> Int {
  spec found = (old @prices).find_where(other => other.is_named(name))
  claim @paid == old @paid and @refunded == old @refunded and @drafts.size == old @drafts.size
  claim if found is some(at) {
    @prices == (old @prices).with_item_at(at, price) and every i in 0..@drafts.size {
      is_repriced((old @drafts)[i], @drafts[i], (old @prices)[at], price.terms)
    }
  } else {
    @prices == old @prices + [price] and @drafts == old @drafts
  }

  index = @prices.find_where(other => other.is_named(name)) else {
    @prices.push(price)
    return 0
  }

  before = replace(edit @prices[index], price)
  var changed = 0
  for edit draft in @drafts { changed += reprice(edit draft, before, price.terms) }

  changed
}

fn reprice(edit draft: Invoice, replaced: SavedPrice, terms: Terms) -> Int {
  claim is_repriced(old draft, draft, replaced, terms)

  var changed = 0
  for edit line in draft.lines {
    if not replaced.is_used_by(line) or line.terms == terms { continue }
    line.terms = terms
    changed += 1
  }

  changed
}

pub fn Desk.remove_price(edit self, name: Str) { @prices.retain(price => price.name != name) }

data Unread is Json {
  drafts: List<json.RawJson> = [],
  prices: List<json.RawJson> = [],
  paid: List<json.RawJson> = [],
  refunded: List<json.RawJson> = [],
}

// Returns the sound parts of a saved desk that can't be read as a whole.
pub fn salvage(text: Str) -> Desk? {
  unread = try json.try_decode<Unread>(text)
  Desk {
    drafts: sound(unread.drafts),
    prices: sound(unread.prices),
    paid: sound(unread.paid),
    refunded: sound(unread.refunded),
  }
}

fn sound<T: Json + Owned>(items: [json.RawJson]) -> List<T> {
  items.filter_map(item => json.try_decode<T>(item.text()))
}
