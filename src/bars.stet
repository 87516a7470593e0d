// Reads the rows of arcs above a line of words, from the top down.
//
// An arc is a level bar, with a stem that hangs straight down from each corner. Nothing else may
// turn, so a crossing leaves no choice to make, and an arc's ends are the columns of its corners.
import ./cells { Row }
import ./marks { Mark, mark_at }
import ./refusal { Place }

// `left` and `right` are the columns of the corners, from 0.
pub data Bar { place: Place, left: Size, right: Size, label: Text? }

// The bars that have been read so far, and the columns of the stems that hang from them.
pub type Canopy { pub readonly bars: List<Bar> = [], pub readonly stems: Set<Size> = Set() }

pub fn Canopy.new() -> Canopy { Canopy {} }

pub fn Canopy.add_row(edit self, row: Row) {
  for stem in @stems {
    if stem >= row.cells.size { fail row.refusal(stem, :broken_stem) }
  }

  var column: Size = 0
  while column < row.cells.size {
    mark = mark_at(row, column)
    has_stem = @stems.has(column)
    match mark {
      :upright => if not has_stem { fail row.refusal(column, :loose_stem) }
      :plus | :left_corner if not has_stem => column = @add_bar(row, column)
      :plus | :left_corner | :junction => fail row.refusal(column, :junction)
      _ if has_stem => fail row.refusal(column, :broken_stem)
      :blank => {}
      else => fail row.refusal(column, :stray_text(row.text(column, row.word_end(column))))
    }

    column += 1
  }
}

// Reads the bar whose left corner is at `left`, and returns the column where it ends.
fn Canopy.add_bar(edit self, row: Row, left: Size) -> Size {
  right = @find_right_end(row, left)
  @bars.push(Bar { place: row.place(left), left, right, label: read_label(row, left + 1, right) })
  @stems.add(left)
  @stems.add(right)
  right
}

// A stem from above may pass behind any part of a bar but its ends, so a + on one is a crossing.
fn Canopy.find_right_end(self, row: Row, left: Size) -> Size {
  for column in left + 1..row.cells.size {
    has_stem = @stems.has(column)
    match mark_at(row, column) {
      :plus | :right_corner if not has_stem => return column
      :upright | :crossing if not has_stem => fail row.refusal(column, :loose_stem)
      :right_corner | :junction => fail row.refusal(column, :junction)
      :plus if mark_at(row, column + 1) == :blank => fail row.refusal(column, :junction)
      :left_corner => break
      :plus | :upright | :crossing | :blank | :dash | :text => {}
    }
  }

  fail row.refusal(left, :open_bar)
}

// Between its ends, a bar is an unbroken line with at most one label in it. That label may have
// single spaces in and around it.
fn read_label(row: Row, start: Size, end: Size) -> Text? {
  var label: Text? = none, column = start
  while column < end {
    from = column
    while column < end and is_off_the_line(row, column) { column += 1 }
    if column > from {
      stretch = row.text(from, column)
      if stretch == " " or stretch.contains("  ") { fail row.refusal(from, :gap_in_bar) }
      if label is some(first) { fail row.refusal(from, :two_labels(first, stretch.trim())) }
      label = stretch.trim()
    }

    column += 1
  }

  label
}

fn is_off_the_line(row: Row, column: Size) -> Bool {
  is_hyphen = row.cell(column) == "-"
    and mark_at(row, column - 1) == :text
    and mark_at(row, column + 1) == :text
  is_hyphen or mark_at(row, column) is :text | :blank
}
