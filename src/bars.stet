// Reads the rows of arcs above a line of words, from the top down.
//
// An arc is a level bar, with a stem that hangs straight down from each corner. Nothing else may
// turn, so a crossing leaves no choice to make, and an arc's ends are the columns of its corners.
part bars_spec

import unicode
import ./cells { Row }
import ./invisible { without_first_lead }
import ./marks { is_arrowhead, is_stroke, mark_at, mark_of }
import ./refusal { Place }

// A tag, such as [1], takes the place of a corner where an arc continues on another line.
pub data Tag { name: Text, place: Place }

pub type End = corner(column: Size) | tag(Tag)

pub data Bar { place: Place, left: End, right: End, label: Text? }

// The bars that have been read so far, and the columns of the stems that hang from them.
pub type Canopy {
  pub readonly bars: List<Bar> = [],
  pub readonly stems: Set<Size> = Set(),
  pub readonly root_stems: List<Size> = [],  // These hang from the word "root" instead of a bar.
}

const root_mark = "root"

pub fn Canopy.new() -> Canopy { Canopy {} }

// The last of `rows` is the row of feet, which only a root mark looks at.
pub fn read_canopy(rows: [Row]) -> Canopy {
  require rows.size > 0
  claim if succeeds { is_canopy_of(rows[..rows.size - 1], result) }

  // However the bars cross, each foot leads up to just one corner or root mark.
  claim if succeeds { has_own_stems(result) }

  var canopy = Canopy()
  for at in 0..rows.size - 1 { canopy.add_row(rows[at], rows[at + 1..]) }

  canopy
}

fn Canopy.add_row(edit self, row: Row, below: [Row]) {
  claim if succeeds { follows_row(old self, row, self) }
  claim if succeeds and has_own_stems(old self) { has_own_stems(self) }

  for stem in @stems {
    if stem >= row.cells.size { fail row.refusal(stem, :broken_stem) }
  }

  prove every stem: Size {
    if @stems.has(stem) { stem < row.cells.size }
  }

  var column: Size = 0
  while column < row.cells.size {
    invariant is_read_up_to(old self, row, self, column)

    mark = mark_at(row, column)
    has_stem = @stems.has(column)
    match mark {
      :upright => if not has_stem { fail row.refusal(column, :loose_stem) }
      :plus | :left_corner | :tag_start if not has_stem => column = @add_bar(row, column)
      :plus | :left_corner | :junction => fail row.refusal(column, :junction)
      _ if has_stem => fail row.refusal(column, :broken_stem)
      :blank => {}
      :text if is_root_mark(row, column) => column = @add_root_mark(row, column, below)
      else => fail row.refusal(column, :stray_text(label_text(row, column, row.word_end(column))))
    }

    column += 1
  }
}

fn is_root_mark(row: Row, start: Size) -> Bool {
  end = start + root_mark.size
  end <= row.cells.size
    and row.text(start, end).equals_no_case_ascii(root_mark)
    and mark_at(row, end) != :text
}

// Finds the stem that starts below the root mark at `start`, and returns the mark's last column.
fn Canopy.add_root_mark(edit self, row: Row, start: Size, below: [Row]) -> Size {
  proved require is_root_mark(row, start)
  claim if succeeds and has_own_stems(old self) { has_own_stems(self) }
  claim every above: Canopy {
    if succeeds and is_read_up_to(above, row, old self, start) {
      is_read_up_to(above, row, self, result + 1)
    }
  }

  end = start + root_mark.size
  @refuse_stems(row, start, end)
  stem = find_root_stem(below, start) else fail row.refusal(start, :bad_root_mark)
  @stems.add(stem)
  @root_stems.push(stem)
  prove every column: Size {
    if start <= column < end {
      is_in_root_mark(row, column) and not (old @stems).has(column)
    }
  }

  end - 1
}

// Looks down from the mark at `start` to the first row where a stem shows, since it may start out
// behind a bar. Returns none unless there's just one. The last of `below` is the row of feet.
fn find_root_stem(below: [Row], start: Size) -> Size? {
  claim if result is some(stem) { start <= stem < start + root_mark.size }

  var columns = List<Size>.filled_by(root_mark.size, offset => start + offset)
  for at, row in below {
    invariant every column in columns { start <= column < start + root_mark.size }

    // Above the feet, a v can only be a letter of a label.
    is_last = at == below.size - 1
    stems = columns.filter(
      column => shows_stem(row, column) or (is_last and is_arrowhead(row.cell(column)))
    )
    if not stems.is_empty() {
      return if stems.size == 1 { stems[0] } else { none }
    }

    // Below a corner, a stem is that corner's.
    columns.retain(column => mark_at(row, column) is :dash | :text | :blank)
  }

  none
}

// A + could be a corner, unless the bar runs on at both sides of it.
fn shows_stem(row: Row, column: Size) -> Bool {
  match mark_at(row, column) {
    :upright | :crossing => true
    :plus => mark_at(row, column - 1) == :dash and mark_at(row, column + 1) == :dash
    else => false
  }
}

// A stem can't pass behind a tag or a root mark.
fn Canopy.refuse_stems(self, row: Row, start: Size, end: Size) {
  for column in start..end {
    if @stems.has(column) { fail row.refusal(column, :broken_stem) }
  }
}

// Reads the bar that starts at `start`, and returns its last column.
fn Canopy.add_bar(edit self, row: Row, start: Size) -> Size {
  proved require mark_at(row, start) is :plus | :left_corner | :tag_start and not @stems.has(start)
  claim if succeeds and has_own_stems(old self) { has_own_stems(self) }
  claim every above: Canopy {
    if succeeds and is_read_up_to(above, row, old self, start) {
      is_read_up_to(above, row, self, result + 1)
    }
  }

  (left, after_left) = @add_end(row, start)
  right_start = @find_right_end(row, after_left) else fail row.refusal(start, :open_bar)
  label = read_label(row, after_left, right_start)
  (right, after_right) = @add_end(row, right_start)
  @bars.push(Bar { place: row.place(start), left, right, label })
  spec bar = @bars[@bars.size - 1]
  prove is_drawn(row, old @stems, bar)
  prove every column: Size {
    if start <= column < after_right { covers(row, bar, column) }
  }

  after_right - 1
}

// Reads the corner or tag that starts at `start`, and also returns the column after it.
fn Canopy.add_end(edit self, row: Row, start: Size) -> (End, Size) {
  proved require mark_at(row, start) == :tag_start or is_corner(row, @stems, start)
  claim if succeeds {
    is_end(row, old @stems, result.0)
      and @bars == old @bars
      and @root_stems == old @root_stems
      and first_column(result.0) == start
      and last_column(row, result.0) == result.1 - 1
      and start < result.1
      and every column: Size {
        @stems.has(column) == ((old @stems).has(column) or result.0 == :corner(column))
      }
  }

  if mark_at(row, start) != :tag_start {
    @stems.add(start)
    return (:corner(start), start + 1)
  }

  close = start + (row.cells[start..].find("]") else fail row.refusal(start, :bad_tag))
  is_one_word =
    close > start + 1 and row.cells[start + 1..close].all(cell => mark_of(cell) == :text)
  if not is_one_word { fail row.refusal(start, :bad_tag) }
  @refuse_stems(row, start, close + 1)
  (:tag(Tag { name: row.text(start + 1, close), place: row.place(start) }), close + 1)
}

// A stem from above may pass behind any part of a bar but its ends, so a + on one is a crossing.
fn Canopy.find_right_end(self, row: Row, from: Size) -> Size? {
  claim if succeeds and result is some(end) {
    from <= end
      and (every column in from..end { runs_on(row, @stems, column) })
      and (mark_at(row, end) == :tag_start or is_corner(row, @stems, end))
      and mark_at(row, end) != :left_corner
  }

  for column in from..row.cells.size {
    has_stem = @stems.has(column)
    match mark_at(row, column) {
      :tag_start => return column
      :tag_end => fail row.refusal(column, :bad_tag)
      :plus | :right_corner if not has_stem => return column
      :upright | :crossing if not has_stem => fail row.refusal(column, :loose_stem)
      :right_corner | :junction => fail row.refusal(column, :junction)
      :plus if mark_at(row, column + 1) == :blank => fail row.refusal(column, :junction)
      :left_corner => break
      :plus | :upright | :crossing | :blank | :dash | :text => {}
    }
  }

  none
}

// Between its ends, a bar is an unbroken line with at most one label in it. That label may have
// single spaces in and around it.
fn read_label(row: Row, start: Size, end: Size) -> Text? {
  var label: Text? = none, column = start
  while column < end {
    from = column
    while column < end and is_off_the_line(row, column) { column += 1 }
    if column > from {
      stretch = label_text(row, from, column)
      if stretch == " " or stretch.contains("  ") { fail row.refusal(from, :gap_in_bar) }

      text = stretch.trim()
      if label is some(first) { fail row.refusal(from, :two_labels(first, text)) }

      if has_line_in_it(text, from == start, column == end) {
        fail row.refusal(from, :line_in_label(text))
      }

      if has_loose_symbol(text) {
        fail row.refusal(if row.cell(from) == " " { from + 1 } else { from }, :loose_symbol(text))
      }

      label = text
    }

    column += 1
  }

  label
}

// Unlike a word, a label doesn't keep a joiner that it starts with, even after a space inside it.
fn label_text(row: Row, start: Size, end: Size) -> Text {
  var text = ""
  for cell in row.cells[start..end] { text.add(without_first_lead(cell)) }
  unicode.nfc(text)
}

// Returns the label that `text` would be on a bar, or none if no bar could have all of it as one.
pub fn as_label(text: Str) -> Text? {
  row = Row(1, "- {text} -") catch _ { return none }
  for column in 1..row.cells.size - 1 {
    if not is_off_the_line(row, column) { return none }
  }

  read_label(row, 0, row.cells.size) catch _ { none }
}

// The flags say which of its bar's ends the label is right up against.
pub fn has_line_in_it(label: Str, touches_left: Bool, touches_right: Bool) -> Bool {
  chars = unicode.graphemes(label).list()
  starts_as_line(chars, touches_left) or starts_as_line(chars.reversed(), touches_right)
}

// A line that's drawn with some other character would pass for part of the label, which would then
// change with the bar's length. Any symbol can make a line, by being repeated from the bar's end.
fn starts_as_line(label: [Str], touches_end: Bool) -> Bool {
  first = label[0].char_list()[0]

  // Japanese keyboards give ー for the hyphen key, but it's a letter too.
  is_symbol = unicode.is_punctuation_or_symbol(first) or first == 'ー'
  is_stroke(first) or (touches_end and is_symbol and label.get(1) == label[0])
}

// Symbols that a space or a hyphen cuts off from the rest may be a dotted bar, or an arrow on one.
fn has_loose_symbol(label: Str) -> Bool {
  (first, rest) = unicode.split_prefix_where(label, c => c is not ' ' | '-')
  (_, last) = unicode.split_suffix_where(rest, c => c is not ' ' | '-')
  if rest.is_empty() { label is "<" | ">" } else { is_symbols(first) or is_symbols(last) }
}

// A symbol may carry an accent or a variation selector.
fn is_symbols(text: Str) -> Bool {
  not text.is_empty()
    and unicode.graphemes(text).all(each => unicode.is_punctuation_or_symbol(each.char_list()[0]))
}

fn is_off_the_line(row: Row, column: Size) -> Bool {
  is_hyphen = row.cell(column) == "-"
    and mark_at(row, column - 1) == :text
    and mark_at(row, column + 1) == :text
  is_hyphen or mark_at(row, column) is :text | :blank
}
