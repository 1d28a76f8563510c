const room = Room { first: 50, later: 100, closing: 30 }

fn spans(heights: [Size]) -> List<(Size, Size)> {
  paginate(heights, heights.map(_ => Money(1)), room).map(sheet => (sheet.start, sheet.end))
}

test "each sheet brings forward what the one before carried" {
  expect paginate([25, 25, 60, 40, 10], [1.00, 2.00, 4.00, 8.00, 0.16], room) == [
    Sheet { start: 0, end: 2, brought: 0, carried: 3.00 },
    Sheet { start: 2, end: 4, brought: 3.00, carried: 15.00 },
    Sheet { start: 4, end: 5, brought: 15.00, carried: 15.16 },
  ]
}

test "the totals take a sheet of their own only if they don't fit" {
  expect spans([]) == [(0, 0)]
  expect spans([20]) == [(0, 1)]
  expect spans([21]) == [(0, 1), (1, 1)]
}

test "a line that's taller than any sheet is alone on one, which is marked" {
  expect spans([10, 101, 10]) == [(0, 1), (1, 2), (2, 3)]
  sheets = paginate([10, 101, 10], [1.00, 1.00, 1.00], room)
  expect sheets.map(sheet => sheet.is_overfull) == [false, true, false]
}
