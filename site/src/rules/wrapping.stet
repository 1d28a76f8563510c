// Counts the lines that a text wraps to, without asking the browser. The sheet is set in Arial or
// a font with the same widths, so page breaks can be worked out here, tested and frozen. Every
// guess is on the wide side, which at worst leaves a blank line at the foot of a sheet.

// A box of text on the sheet. All three are in pixels.
pub data TextBox { width: Size, font_size: Size, line_height: Size }

pub fn TextBox.height(self, text: Str) -> Size { @line_count(text) * @line_height }

pub fn TextBox.line_count(self, text: Str) -> Size {
  room = @width * 100 / @font_size
  text.split('\n').list().sum(paragraph => wrapped_count(paragraph, room))
}

// A word goes to the next line if it doesn't fit, and is only broken if it's wider than a line.
fn wrapped_count(paragraph: Str, room: Int) -> Size {
  var count: Size = 1, used = 0
  for word in paragraph.split(' ') {
    widths = word.chars.list().map(width_of)
    if used > 0 and not word.is_empty() and used + widths.sum() > room {
      (count, used) = (count + 1, 0)
    }

    for width in widths {
      if used + width > room { (count, used) = (count + 1, 0) }
      used += width
    }

    used += width_of(' ')
  }

  count
}

// Arial's widths in hundredths of the font size, rounded up. The commonest come first.
const glyph_widths = [
  (56, "eaonhdugpbq0123456789L#$?_£«»–àáâãäåèéêëñòóôõöùúûüąęěńňőůű"),
  (28, " tf!,./:;I[\\]·ÌÍÎÏìíîïı"),
  (23, "ilj'ł‘’"),
  (50, "sckvxyzJçýćčśşšźżž"),
  (34, "r()-`ř“”„"),
  (84, "mM¼½¾"),
  (73, "wCDHNRUÇÑÙÚÛÜĆČ"),
  (67, "ABEKPSVXY&ÀÁÂÃÄÅÈÉÊËŚŠ"),
  (62, "FTZ+<=>~×ßøŽ"),
  (40, "\"*|•°"),
]

fn width_of(letter: Char) -> Int {
  if glyph_widths.first_where(group => group.1.contains("{letter}")) is some(group) {
    return group.0
  }

  match letter {
    'α'..='ω' | 'а'..='я' => 83
    '\u{0}'..='\u{24ff}' | '\u{3000}'..='\u{d7ff}' => 105
    else => 140  // Emoji are the widest.
  }
}
