fn packed(bars: [(Size, Size)]) -> List<Size> {
  pack(bars.map(((start, end)) => Reach { start, end })).rows
}

test "bars that meet at a word share a row, and nested ones don't cross" {
  expect packed([]).is_empty()
  expect packed([(0, 1), (1, 2), (2, 5)]) == [0, 0, 0]
  expect packed([(0, 4), (0, 1), (1, 4), (2, 3), (4, 5)]) == [2, 0, 1, 0, 0]
}

test "a staircase of crossing bars takes two rows, and not one each" {
  expect pack([(0, 2), (1, 4), (3, 7), (6, 11)].map(((start, end)) => Reach { start, end })).height
    == 2
}

type Gap = Int where 0 <= it <= 7

test "there are as many rows as bars over the busiest gap" (ends: List<(Gap, Gap)>) {
  bars =
    ends.map(((a, b)) => Reach { start: min(a, b), end: max(a, b) + 1 }).sorted_by(bar => bar.start)
  busiest = List.filled_by(8, gap => bars.count(bar => bar.start <= gap < bar.end)).max()
  expect some(pack(bars).height) == busiest
}
