// Gives each bar a row, using as few rows as there can be.
//
// A bar is known here by the gaps between words that it passes over. Bars that only meet at a word
// can share a row, since their stems can stand side by side on it.

// The gaps `start..end`.
pub data Reach { start: Size, end: Size } where start < end

// Rows are counted from the bottom, and `rows` has one for each bar.
pub data Packing { rows: List<Size>, height: Size }

// No two bars run into each other.
spec fn fits(bars: [Reach], rows: [Size], height: Int) -> Bool {
  rows.size == bars.size and every a in 0..bars.size {
    rows[a] < height and every b in 0..bars.size {
      if a != b and share_a_gap(bars[a], bars[b]) { rows[a] != rows[b] }
    }
  }
}

spec fn share_a_gap(a: Reach, b: Reach) -> Bool { a.start < b.end and b.start < a.end }

// A crowd is a list of bars of which no two can share a row.
spec fn is_crowd(bars: [Reach], crowd: [Size]) -> Bool {
  (every bar in crowd { bar < bars.size }) and every a in 0..crowd.size {
    every b in 0..a {
      crowd[a] != crowd[b] and share_a_gap(bars[crowd[a]], bars[crowd[b]])
    }
  }
}

pub fn pack(bars: [Reach]) -> Packing {
  require is_left_to_right(bars)
  claim fits(bars, result.rows, result.height)
  claim every rows: List<Size>, height: Size {
    if fits(bars, rows, height) { result.height <= height }
  }

  // The first sweep finds how many rows are needed, so that the second can choose among them all.
  wishes = nested_rows(bars)
  (rough, first_crowd) = sweep(bars, wishes, 0)
  (packing, second_crowd) = sweep(bars, wishes, rough.height)
  proof crowd_needs_rows(bars, first_crowd)
  proof crowd_needs_rows(bars, second_crowd)
  packing
}

fn is_left_to_right(bars: [Reach]) -> Bool {
  every at in 1..bars.size { bars[at - 1].start <= bars[at].start }
}

// The rows that look best, with each bar above all the shorter ones that it meets. Where arcs
// cross, this may take more rows than are needed, so it's only a wish.
fn nested_rows(bars: [Reach]) -> List<Size> {
  var rows = List<Size>.filled(bars.size, 0)
  var skyline = List<Size>.filled(bars.map(bar => bar.end).max() else 0, 0)
  for at in List<Size>
      .filled_by(bars.size, at => at)
      .sorted_by(at => bars[at].end - bars[at].start) {
    rows[at] = skyline[bars[at].start..bars[at].end].max() else panic("a bar has a gap")
    for gap in bars[at].start..bars[at].end { skyline[gap] = rows[at] + 1 }
  }

  rows
}

// Puts each bar in the free row that's nearest its wish. A row is added only when all are taken,
// and the bars that forced the last one are returned too.
fn sweep(bars: [Reach], wishes: [Size], first_height: Size) -> (Packing, List<Size>) {
  proved require is_left_to_right(bars)
  claim fits(bars, result.0.rows, result.0.height)
  claim is_crowd(bars, result.1) and result.0.height == max(first_height, result.1.size)

  var rows = List<Size>(), crowd = List<Size>()
  var latest = List<Size?>.filled(first_height, none)  // This has the last bar put in each row.
  for at, bar in bars {
    // The bars that have been placed so far don't run into each other.
    invariant fits(bars[..at], rows, latest.size)

    // Each row that's been added was forced by a crowd, which is why no packing has fewer.
    invariant is_crowd(bars, crowd) and latest.size == max(first_height, crowd.size)
    invariant every row, last in latest {
      if last is some(other) { other < at and rows[other] == row }
    }

    invariant every other in 0..at {
      bars[other].start <= bars[at - 1].start
        and latest[rows[other]] is some(last)
        and bars[other].end <= bars[last].end
    }

    if nearest_free_row(bars, latest, bar, wishes[at]) is some(row) {
      latest[row] = at
      rows.push(row)
    } else {
      rows.push(latest.size)
      latest.push(at)
      crowd = latest.map(last => last else panic("an empty row is free"))
    }
  }

  (Packing { rows, height: latest.size }, crowd)
}

fn nearest_free_row(bars: [Reach], latest: [Size?], bar: Reach, wish: Size) -> Size? {
  claim match result {
    some(row) => row < latest.size and is_free(bars, latest[row], bar)
    none => every last in latest { not is_free(bars, last, bar) }
  }

  var best: Size? = none
  for row, last in latest {
    if not is_free(bars, last, bar) { continue }
    if best is some(other) and (other - wish).abs() <= (row - wish).abs() { break }
    best = row
  }

  best
}

fn is_free(bars: [Reach], last: Size?, bar: Reach) -> Bool {
  if last is some(other) { bars[other].end <= bar.start } else { true }
}

proof fn crowd_needs_rows(bars: [Reach], crowd: [Size]) {
  require is_crowd(bars, crowd)
  claim every rows: List<Size>, height: Size {
    if fits(bars, rows, height) { crowd.size <= height }
  } by {
    if fits(bars, rows, height) { pigeonhole_in_range(crowd, bar => rows[bar], 0, height) }
  }
}
