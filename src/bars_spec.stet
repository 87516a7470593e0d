// What it means for rows to show some bars. Only claims use this.
part of bars

// The canopy has all that `rows` show, and nothing else.
pub spec fn is_canopy_of(rows: [Row], canopy: Canopy) -> Bool {
  row = rows.last()
    else return canopy.bars.size == 0 and canopy.stems.size == 0 and canopy.root_stems.size == 0
  has_own_stems(canopy) and any above: Canopy {
    is_canopy_of(rows[..rows.size - 1], above) and follows_row(above, row, canopy)
  }
}

// Each stem hangs from exactly one corner or root mark, and each of those has a stem.
pub spec fn has_own_stems(canopy: Canopy) -> Bool {
  every column: Size {
    canopy.bars.count(bar => bar.left == :corner(column))
        + canopy.bars.count(bar => bar.right == :corner(column))
        + canopy.root_stems.count(stem => stem == column)
      == if canopy.stems.has(column) { 1 } else { 0 }
  }
}

spec fn follows_row(above: Canopy, row: Row, canopy: Canopy) -> Bool {
  opaque
  adds_bars(above, row, canopy)
    and keeps_apart(above, row, canopy)
    and every column: Size { is_explained(above, row, canopy, column) }
}

// Nothing from above is lost, and each new bar is drawn in the row.
spec fn adds_bars(above: Canopy, row: Row, canopy: Canopy) -> Bool {
  above.bars.is_prefix_of(canopy.bars)
    and above.root_stems.is_prefix_of(canopy.root_stems)
    and (every at in above.bars.size..canopy.bars.size {
      is_drawn(row, above.stems, canopy.bars[at])
    })
    and every at in above.root_stems.size..canopy.root_stems.size {
      is_in_root_mark(row, canopy.root_stems[at])
    }
}

// No mark is read twice, as part of two bars or of a bar and a root mark.
spec fn keeps_apart(above: Canopy, row: Row, canopy: Canopy) -> Bool {
  every at in above.bars.size..canopy.bars.size {
    (every before in above.bars.size..at {
      last_column(row, canopy.bars[before].right) < first_column(canopy.bars[at].left)
    })
      and every root in above.root_stems.size..canopy.root_stems.size {
        not covers(row, canopy.bars[at], canopy.root_stems[root])
      }
  }
}

// No mark is skipped, and no stem is broken, though one may be hidden by a bar.
spec fn is_explained(above: Canopy, row: Row, canopy: Canopy, column: Size) -> Bool {
  (any at in above.bars.size..canopy.bars.size { covers(row, canopy.bars[at], column) })
    or if above.stems.has(column) {
      mark_at(row, column) == :upright
    } else {
      mark_at(row, column) == :blank or is_in_root_mark(row, column)
    }
}

spec fn covers(row: Row, bar: Bar, column: Int) -> Bool {
  first_column(bar.left) <= column <= last_column(row, bar.right)
}

spec fn is_in_root_mark(row: Row, column: Size) -> Bool {
  opaque
  any start: Size {
    start <= column < start + root_mark.size
      and is_root_mark(row, start) returns _
      and is_root_mark(row, start)
  }
}

// The bar runs from one end to the very next. `stems` come down to its row from above.
spec fn is_drawn(row: Row, stems: Set<Size>, bar: Bar) -> Bool {
  opaque
  is_end(row, stems, bar.left)
    and mark_at(row, first_column(bar.left)) != :right_corner
    and is_end(row, stems, bar.right)
    and mark_at(row, first_column(bar.right)) != :left_corner
    and last_column(row, bar.left) < first_column(bar.right)
    and read_label(row, last_column(row, bar.left) + 1, first_column(bar.right)) returns label
    and label == bar.label
    and every column: Size {
      if last_column(row, bar.left) < column < first_column(bar.right) {
        runs_on(row, stems, column)
      }
    }
}

spec fn is_end(row: Row, stems: Set<Size>, end: End) -> Bool {
  match end {
    :corner(column) => is_corner(row, stems, column)
    :tag(tag) => 0 <= first_column(end) < last_column(row, end) < row.cells.size
      and mark_at(row, first_column(end)) == :tag_start
      and if row.text(first_column(end) + 1, last_column(row, end)) returns name {
        name == tag.name
      }
  }
}

// A crossing is never taken for a corner, so no arc turns down another's stem.
spec fn is_corner(row: Row, stems: Set<Size>, column: Size) -> Bool {
  mark_at(row, column) is :plus | :left_corner | :right_corner and not stems.has(column)
}

// A corner is never taken for a crossing, so no arc runs on into another's bar.
spec fn runs_on(row: Row, stems: Set<Size>, column: Size) -> Bool {
  match mark_at(row, column) {
    :dash | :text | :blank => true
    :plus | :upright | :crossing => stems.has(column)
    :left_corner | :right_corner | :junction | :tag_start | :tag_end => false
  }
}

spec fn first_column(end: End) -> Int {
  match end {
    :corner(column) => column
    :tag(tag) => tag.place.column - 1
  }
}

spec fn last_column(row: Row, end: End) -> Int {
  claim result >= first_column(end)

  first = first_column(end)
  if end is :corner(_) or not 0 <= first < row.cells.size { return first }
  first + (row.cells[first..].find("]") else 0)
}

// The row has been read as far as `end`.
spec fn is_read_up_to(above: Canopy, row: Row, canopy: Canopy, end: Int) -> Bool {
  adds_bars(above, row, canopy)
    and keeps_apart(above, row, canopy)
    and (every at in above.bars.size..canopy.bars.size {
      last_column(row, canopy.bars[at].right) < end
    })
    and (every at in above.root_stems.size..canopy.root_stems.size { canopy.root_stems[at] < end })
    and every column: Size {
      if column < end {
        is_explained(above, row, canopy, column)
      } else {
        canopy.stems.has(column) == above.stems.has(column)
      }
    }
}
