// Draws arcs above words, in the notation that the program reads.
import unicode
import ./layout { Layout, PlacedLine, label_room, left_word, right_word }
import ./line_breaks { break_lines }
import ./packing { Reach, pack }
import ./tree { Arc, Tree }

pub table Style | dash: Str | upright: Str | left_corner: Str | right_corner: Str | arrowhead: Str {
  box           | "─"       | "│"          | "┌"              | "┐"               | "▼"
  ascii         | "-"       | "|"          | "+"              | "+"               | "v"
}

// Draws the disputed arcs for `compare`. They needn't form a tree.
pub fn redraw(words: [Text], take arcs: List<Arc>, style: Style, width: Int) -> Text {
  draw_layout(Layout(words, arcs, :person), style, width)
}

// Draws a whole sentence for `draw`. Unlike a redrawing, this has to read back as the same tree.
pub fn draw_tree(tree: Tree, style: Style, width: Int) -> Text {
  var arcs = List<Arc>()
  for dependent, parent in tree.parents {
    if parent is some(known) {
      arcs.push(Arc { head: known.word, dependent, label: known.label })
    }
  }

  draw_layout(Layout(tree.words, arcs, :program), style, width)
}

fn draw_layout(layout: Layout, style: Style, width: Int) -> Text {
  draw_lines(layout, break_lines(layout, width), style)
}

fn draw_lines(layout: Layout, lines: [PlacedLine], style: Style) -> Text {
  var tags = Map<Size, Text>(), drawings = List<Text>()
  for line in lines {
    var bars = assign_rows(layout, line)
    place_stems(edit bars, layout, line)
    bars.sort_by(bar => -bar.row)
    for edit bar in bars {
      if bar.right is none { tags[bar.arc] = "[{tags.size + 1}]" }
      if bar.left is none or bar.right is none { bar.tag = tags[bar.arc] }
    }

    rows = arc_rows(layout, line, bars, style) + words_row(layout, line)
    drawings.push(if line.indent(layout) == 0 { rows } else { indented(rows) })
  }

  drawings.join("\n")
}

fn indented(rows: Str) -> Text { rows.lines().map(row => " {row}\n").join("") }

// `left` and `right` are the columns of its stems. On a side that has none, it runs to the edge of
// the line and ends in its tag.
type PlacedBar { arc: Size, row: Size, left: Int? = none, right: Int? = none, tag: Text = "" }

fn PlacedBar.arrow_column(self, arc: Arc) -> Int? {
  if arc.dependent < arc.head { @left } else { @right }
}

// `bars` is in order from the top down.
fn arc_rows(layout: Layout, line: PlacedLine, bars: [PlacedBar], style: Style) -> Text {
  if bars.is_empty() { return "" }

  // Each row starts as a copy of the stems that hang from the rows above it.
  var drawing = "", stems = List<Str>.filled(line.inner_width(layout), " ")
  for row in bars.chunks_by(bar => bar.row) {
    var cells = copy stems
    for bar in row {
      paint_bar(edit cells, bar, layout, style)
      if bar.left is some(column) { stems[column] = style.upright }
      if bar.right is some(column) { stems[column] = style.upright }
    }

    drawing.add("{cells.join("").trim_end()}\n")
  }

  for bar in bars {
    if bar.arrow_column(layout.arcs[bar.arc]) is some(column) { stems[column] = style.arrowhead }
  }

  drawing + "{stems.join("").trim_end()}\n"
}

fn assign_rows(layout: Layout, line: PlacedLine) -> List<PlacedBar> {
  arcs = layout.slots[line.start..line.end].flat_map(slot => slot.arcs)
  ordered = Set.of(arcs).keys().sorted_by(arc => left_word(layout.arcs[arc]))
  rows = pack(ordered.map(arc => reach(layout.arcs[arc], line))).rows
  List.filled_by(ordered.size, at => PlacedBar { arc: ordered[at], row: rows[at] })
}

// Gap 0 is the margin before the line's first word, and there's another after its last.
fn reach(arc: Arc, line: PlacedLine) -> Reach {
  Reach {
    start: max(left_word(arc) + 1, line.start) - line.start,
    end: min(right_word(arc), line.end) + 1 - line.start,
  }
}

// On each word, the bars from the left end before those to the right begin, and the highest stems
// are in the middle. So bars that share a word never cross there.
fn place_stems(edit bars: List<PlacedBar>, layout: Layout, line: PlacedLine) {
  bar_of = Map.of_pairs(List.filled_by(bars.size, at => (bars[at].arc, at)))
  for word in line.start..line.end {
    slot = layout.slots[word]
    ordered = slot.arcs.sorted_by(arc => {
      row = bars[bar_of[arc]].row
      if right_word(layout.arcs[arc]) == word { (0, Int(row)) } else { (1, -row) }
    })

    for offset, arc in ordered {
      column = line.columns[word - line.start] + slot.stems_offset() + offset
      edit bar = bars[bar_of[arc]]
      if right_word(layout.arcs[arc]) == word { bar.right = column } else { bar.left = column }
    }
  }
}

// The label goes on the line that has the arrowhead, in the longest stretch that no stem crosses.
// If that's too short, it goes in the middle, and the stems there pass behind it.
fn paint_bar(edit cells: List<Str>, bar: PlacedBar, layout: Layout, style: Style) {
  from bar, layout

  arc = layout.arcs[bar.arc]
  start = if bar.left is some(column) { column + 1 } else { bar.tag.size }
  end = bar.right else cells.size - bar.tag.size
  paint_text(
    edit cells,
    bar.left else 0,
    if bar.left is none { bar.tag[..] } else { style.left_corner },
  )
  paint_text(edit cells, end, if bar.right is none { bar.tag[..] } else { style.right_corner })

  var run = 0, longest = 0, longest_end = 0
  for column in start..end {
    run = if cells[column] == " " { run + 1 } else { 0 }
    if run > 0 { cells[column] = style.dash }
    if run > longest {
      longest = run
      longest_end = column + 1
    }
  }

  if bar.arrow_column(arc) is none { return }
  if end - start < label_room(arc) { panic("the layout leaves room for each label") }

  width = unicode.display_width(arc.label)
  beside = centered(width, longest_end - longest, longest_end)
  is_clear = longest >= width
    and not layout.reader.takes_for_line(arc.label, beside == start, beside + width == end)
  paint_text(edit cells, if is_clear { beside } else { centered(width, start, end) }, arc.label)
}

fn centered(width: Int, start: Int, end: Int) -> Int { end - (end - start + width + 1) / 2 }

fn paint_text(edit cells: List<Str>, start: Int, text: Str) {
  from text

  for column in start..start + unicode.display_width(text) { cells[column] = "" }
  cells[start] = text
}

fn words_row(layout: Layout, line: PlacedLine) -> Text {
  var row = "", filled = 0
  for at, slot in layout.slots[line.start..line.end] {
    column = line.columns[at] + slot.text_offset()
    row.add(" ".repeat(column - filled) + slot.text)
    filled = column + unicode.display_width(slot.text)
    row.add(layout.reader.after_word(slot.text, ends_line: line.start + at + 1 == line.end))
  }

  row + "\n"
}
