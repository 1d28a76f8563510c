// Counts the lines that a text wraps to, without asking the browser. The sheet is set in Arial or
// a font with the same widths, so page breaks can be worked out here, tested and frozen. For all
// but some rare letters the guess is on the wide side, which leaves a little room on a sheet.

// A box of text on the sheet. All three are in pixels.
pub data TextBox { width: Size, font_size: Size, line_height: Size }

pub fn TextBox.height(self, text: Str) -> Size { @line_count(text) * @line_height }

// Browsers differ in where they'll break a web address, and any of these may take the most lines.
const break_points = [" ", " -?–—", " -?–—/"]

pub fn TextBox.line_count(self, text: Str) -> Size {
  room = @width * 100 / @font_size
  text.split('\n').list().sum(paragraph => paragraph_count(paragraph, room))
}

fn paragraph_count(paragraph: Str, room: Int) -> Size {
  letters = paragraph.chars.list()
  widths = letters.map(width_of)
  if widths.sum() <= room { return 1 }
  break_points.map(points => wrapped_count(words_of(letters, widths, points), room)).max()
    else never
}

// The widths of a word's letters, and of the space after it, which may hang past the end of a line.
data Word { widths: List<Int> = [], space: Int = 0 }

fn words_of(letters: [Char], widths: [Int], points: Str) -> List<Word> {
  var words: List<Word> = [Word {}]
  for i, letter in letters {
    edit word = words[words.size - 1]
    if letter == ' ' { word.space = widths[i] } else { word.widths.push(widths[i]) }
    if points.contains("{letter}") { words.push(Word {}) }
  }

  words
}

// A word goes to the next line if it doesn't fit, and is only broken if it's wider than a line.
fn wrapped_count(words: [Word], room: Int) -> Size {
  var count: Size = 1, used = 0
  for word in words {
    is_too_wide = not word.widths.is_empty() and used + word.widths.sum() > room
    if used > 0 and is_too_wide { (count, used) = (count + 1, 0) }
    for width in word.widths {
      if used + width > room { (count, used) = (count + 1, 0) }
      used += width
    }

    used += word.space
  }

  count
}

// Arial's widths in hundredths of the font size, rounded up. The commonest come first.
const glyph_widths = [
  (56, "eaonhdugpbq0123456789L#$?_£«»–àáâãäåèéêëñòóôõöùúûüąęěńňőůű"),
  (28, " tf!,./:;I[\\]·ÌÍÎÏìíîïı"),
  (23, "ilj'ł‘’"),
  (50, "sckvxyzJçýćčśşšźżž"),
  (34, "r()-`ř“”„"),
  (84, "mM¼½¾"),
  (73, "wCDHNRUÇÑÙÚÛÜĆČ"),
  (67, "ABEKPSVXY&ÀÁÂÃÄÅÈÉÊËŚŠ"),
  (62, "FTZ+<=>~×ßøŽ"),
  (40, "\"*|•°"),
]

fn width_of(letter: Char) -> Int {
  if glyph_widths.first_where(group => group.1.contains("{letter}")) is some(group) {
    return group.0
  }

  match letter {
    'α'..='ω' | 'а'..='я' => 83
    '\u{0}'..='\u{24ff}' | '\u{3000}'..='\u{d7ff}' => 105
    else => 140  // Emoji are the widest.
  }
}
