// This has room for ten digits, each 5.6 pixels wide.
const narrow = TextBox { width: 56, font_size: 10, line_height: 12 }

expect narrow.line_count("") == 1
expect narrow.line_count("0123456789") == 1
expect narrow.line_count("01234567890") == 2
expect narrow.line_count("012345 012345 012345") == 3
expect narrow.line_count("illiliilliliilliliilli") == 1
expect narrow.line_count("請求書請求書") == 2
expect narrow.height("a\n\nb\n") == 48
expect narrow.line_count("012345-012345-012345") == 3
