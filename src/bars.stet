// Reads the rows of arcs above a line of words, from the top down.
//
// An arc is a level bar, with a stem that hangs straight down from each corner. Nothing else may
// turn, so a crossing leaves no choice to make, and an arc's ends are the columns of its corners.
import ./cells { Row }
import ./marks { is_arrowhead, mark_at, mark_of }
import ./refusal { Place }

// A tag, such as [1], takes the place of a corner where an arc continues on another line.
pub data Tag { name: Text, place: Place }

pub type End = corner(column: Size) | tag(Tag)

pub data Bar { place: Place, left: End, right: End, label: Text? }

// The bars that have been read so far, and the columns of the stems that hang from them.
pub type Canopy {
  pub readonly bars: List<Bar> = [],
  pub readonly stems: Set<Size> = Set(),
  pub readonly root_stems: List<Size> = [],  // These hang from the word "root" instead of a bar.
}

const root_mark = "root"

pub fn Canopy.new() -> Canopy { Canopy {} }

pub fn Canopy.add_row(edit self, row: Row, below: Row) {
  for stem in @stems {
    if stem >= row.cells.size { fail row.refusal(stem, :broken_stem) }
  }

  var column: Size = 0
  while column < row.cells.size {
    mark = mark_at(row, column)
    has_stem = @stems.has(column)
    match mark {
      :upright => if not has_stem { fail row.refusal(column, :loose_stem) }
      :plus | :left_corner | :tag_start if not has_stem => column = @add_bar(row, column)
      :plus | :left_corner | :junction => fail row.refusal(column, :junction)
      _ if has_stem => fail row.refusal(column, :broken_stem)
      :blank => {}
      :text if is_root_mark(row, column) => column = @add_root_mark(row, column, below)
      else => fail row.refusal(column, :stray_text(row.text(column, row.word_end(column))))
    }

    column += 1
  }
}

fn is_root_mark(row: Row, start: Size) -> Bool {
  end = start + root_mark.size
  end <= row.cells.size
    and row.text(start, end).equals_no_case_ascii(root_mark)
    and mark_at(row, end) != :text
}

// Finds the stem that starts below the root mark at `start`, and returns the mark's last column.
fn Canopy.add_root_mark(edit self, row: Row, start: Size, below: Row) -> Size {
  end = start + root_mark.size
  @refuse_stems(row, start, end)
  var uprights = List<Size>(), arrowheads = List<Size>()
  for column in start..end {
    if mark_at(below, column) == :upright { uprights.push(column) }
    if is_arrowhead(below.cell(column)) { arrowheads.push(column) }
  }

  // Beside an upright, a v can only be a letter of a label that the stem passes.
  stems = if uprights.is_empty() { arrowheads } else { uprights }
  [stem] = stems else fail row.refusal(start, :bad_root_mark)
  @stems.add(stem)
  @root_stems.push(stem)
  end - 1
}

// A stem can't pass behind a tag or a root mark.
fn Canopy.refuse_stems(self, row: Row, start: Size, end: Size) {
  for column in start..end {
    if @stems.has(column) { fail row.refusal(column, :broken_stem) }
  }
}

// Reads the bar that starts at `start`, and returns its last column.
fn Canopy.add_bar(edit self, row: Row, start: Size) -> Size {
  (left, after_left) = @add_end(row, start)
  right_start = @find_right_end(row, after_left) else fail row.refusal(start, :open_bar)
  label = read_label(row, after_left, right_start)
  (right, after_right) = @add_end(row, right_start)
  @bars.push(Bar { place: row.place(start), left, right, label })
  after_right - 1
}

// Reads the corner or tag that starts at `start`, and also returns the column after it.
fn Canopy.add_end(edit self, row: Row, start: Size) -> (End, Size) {
  if mark_at(row, start) != :tag_start {
    @stems.add(start)
    return (:corner(start), start + 1)
  }

  close = start + (row.cells[start..].find("]") else fail row.refusal(start, :bad_tag))
  @refuse_stems(row, start, close + 1)
  is_one_word =
    close > start + 1 and row.cells[start + 1..close].all(cell => mark_of(cell) == :text)
  if not is_one_word { fail row.refusal(start, :bad_tag) }
  (:tag(Tag { name: row.text(start + 1, close), place: row.place(start) }), close + 1)
}

// A stem from above may pass behind any part of a bar but its ends, so a + on one is a crossing.
fn Canopy.find_right_end(self, row: Row, from: Size) -> Size? {
  for column in from..row.cells.size {
    has_stem = @stems.has(column)
    match mark_at(row, column) {
      :tag_start => return column
      :tag_end => fail row.refusal(column, :bad_tag)
      :plus | :right_corner if not has_stem => return column
      :upright | :crossing if not has_stem => fail row.refusal(column, :loose_stem)
      :right_corner | :junction => fail row.refusal(column, :junction)
      :plus if mark_at(row, column + 1) == :blank => fail row.refusal(column, :junction)
      :left_corner => break
      :plus | :upright | :crossing | :blank | :dash | :text => {}
    }
  }

  none
}

// Between its ends, a bar is an unbroken line with at most one label in it. That label may have
// single spaces in and around it.
fn read_label(row: Row, start: Size, end: Size) -> Text? {
  var label: Text? = none, column = start
  while column < end {
    from = column
    while column < end and is_off_the_line(row, column) { column += 1 }
    if column > from {
      stretch = row.text(from, column)
      if stretch == " " or stretch.contains("  ") { fail row.refusal(from, :gap_in_bar) }
      if label is some(first) { fail row.refusal(from, :two_labels(first, stretch.trim())) }
      label = stretch.trim()
    }

    column += 1
  }

  label
}

fn is_off_the_line(row: Row, column: Size) -> Bool {
  is_hyphen = row.cell(column) == "-"
    and mark_at(row, column - 1) == :text
    and mark_at(row, column + 1) == :text
  is_hyphen or mark_at(row, column) is :text | :blank
}
