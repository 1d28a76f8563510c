// Breaks an invoice's lines across sheets, and carries the subtotal from each to the next.
import json { Json }
import ./money { Money }

// The height that's free for lines on the first sheet and on each later one, and the height of the
// totals, which follow the last line.
pub data Room { first: Int, later: Int, closing: Size }

// A sheet has the lines from `start` up to `end`. It's overfull if they run off the paper.
pub data Sheet { start: Size, end: Size, brought: Money, carried: Money, is_overfull: Bool = false }

pub Sheet is Json

// Each sheet takes up where the one before left off, and adds its own lines to the subtotal.
pub spec fn is_carried_through(sheets: [Sheet], amounts: [Money]) -> Bool {
  every i in 0..sheets.size {
    sheet = sheets[i]
    sheet.start <= sheet.end <= amounts.size
      and sheet.start == (if i == 0 { 0 } else { sheets[i - 1].end })
      and sheet.brought == amounts[..sheet.start].sum()
      and sheet.carried == amounts[..sheet.end].sum()
  }
}

spec fn room_left(sheet: Sheet, index: Int, heights: [Size], room: Room) -> Int {
  (if index == 0 { room.first } else { room.later }) - heights[sheet.start..sheet.end].sum()
}

pub fn paginate(heights: [Size], amounts: [Money], room: Room) -> List<Sheet> {
  require heights.size == amounts.size
  claim is_carried_through(result, amounts)
  claim result.size > 0 and result[result.size - 1].end == amounts.size
  claim every i in 0..result.size {
    closing = if i == result.size - 1 { room.closing } else { 0 }
    result[i].is_overfull == (room_left(result[i], i, heights, room) < closing)
  }

  claim every sheet in result { not sheet.is_overfull or sheet.end - sheet.start <= 1 }

  var sheets = List<Sheet>(), free = room.first
  var open = Sheet { start: 0, end: 0, brought: 0, carried: 0, is_overfull: free < 0 }
  for at, height in heights {
    invariant is_carried_through(sheets, amounts) and open.start <= open.end == at
    invariant open.start == (if sheets.is_empty() { 0 } else { sheets[sheets.size - 1].end })
    invariant open.brought == amounts[..open.start].sum() and open.carried == amounts[..at].sum()
    invariant free == room_left(open, sheets.size, heights, room) and open.is_overfull == (free < 0)

    if height > free and is_worth_leaving(open, sheets) {
      sheets.push(open)
      (open, free) = (open.next(), room.later)
    }

    free -= height
    open = Sheet { ..open, end: at + 1, carried: open.carried + amounts[at], is_overfull: free < 0 }
  }

  if room.closing > free and is_worth_leaving(open, sheets) {
    sheets.push(open)
    (open, free) = (open.next(), room.later)
  }

  sheets.push(Sheet { ..open, is_overfull: room.closing > free })
  sheets
}

// A fresh sheet has more room than one with lines on it, or than the first with its letterhead.
fn is_worth_leaving(open: Sheet, earlier: [Sheet]) -> Bool {
  open.end > open.start or earlier.is_empty()
}

fn Sheet.next(self) -> Sheet {
  Sheet { start: @end, end: @end, brought: @carried, carried: @carried }
}
