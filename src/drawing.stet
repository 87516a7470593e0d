// Draws arcs above words, in the notation that the program reads.
import unicode
import ./layout { Layout, Line, left_word, right_word }
import ./packing { Reach, pack }
import ./tree { Arc }

pub table Style | dash: Str | upright: Str | left_corner: Str | right_corner: Str | arrowhead: Str {
  box           | "─"       | "│"          | "┌"              | "┐"               | "▼"
  ascii         | "-"       | "|"          | "+"              | "+"               | "v"
}

// The arcs needn't form a tree.
pub fn draw(words: [Text], take arcs: List<Arc>, style: Style) -> Text {
  layout = Layout(words, arcs)
  draw_line(layout, layout.line(0, words.size), style)
}

// `left` and `right` are the columns of its stems.
type Bar { arc: Size, row: Size, left: Int = 0, right: Int = 0 }

fn draw_line(layout: Layout, line: Line, style: Style) -> Text {
  var bars = assign_rows(layout, line)
  place_stems(edit bars, layout, line)

  // Each row starts as a copy of the stems that hang from the rows above it.
  var drawing = "", stems = List<Str>.filled(line.width(), " ")
  top_down = bars.sorted_by(bar => -bar.row)
  for row in top_down.chunks_by(bar => bar.row) {
    var cells = copy stems
    for bar in row {
      paint_bar(edit cells, bar, layout.arcs[bar.arc].label, style)
      for column in [bar.left, bar.right] { stems[column] = style.upright }
    }

    drawing.add("{cells.join("").trim_end()}\n")
  }

  for bar in bars {
    arc = layout.arcs[bar.arc]
    stems[if arc.dependent < arc.head { bar.left } else { bar.right }] = style.arrowhead
  }

  if not bars.is_empty() { drawing.add("{stems.join("").trim_end()}\n") }
  drawing + words_row(layout, line)
}

fn assign_rows(layout: Layout, line: Line) -> List<Bar> {
  arcs = layout.slots[line.start..line.end].flat_map(slot => slot.arcs)
  ordered = Set.of(arcs).keys().sorted_by(arc => left_word(layout.arcs[arc]))
  rows = pack(ordered.map(arc => reach(layout.arcs[arc], line))).rows
  List.filled_by(ordered.size, at => Bar { arc: ordered[at], row: rows[at] })
}

fn reach(arc: Arc, line: Line) -> Reach {
  Reach { start: left_word(arc) - line.start, end: right_word(arc) - line.start }
}

// On each word, the bars from the left end before those to the right begin, and the highest stems
// are in the middle. So bars that share a word never cross there.
fn place_stems(edit bars: List<Bar>, layout: Layout, line: Line) {
  bar_of = Map.of_pairs(List.filled_by(bars.size, at => (bars[at].arc, at)))
  for word in line.start..line.end {
    slot = layout.slots[word]
    ordered = slot.arcs.sorted_by(arc => {
      row = bars[bar_of[arc]].row
      if right_word(layout.arcs[arc]) == word { (0, Int(row)) } else { (1, -row) }
    })

    for offset, arc in ordered {
      column = line.columns[word - line.start] + slot.stems_offset() + offset
      edit bar = bars[bar_of[arc]]
      if right_word(layout.arcs[arc]) == word { bar.right = column } else { bar.left = column }
    }
  }
}

// The label goes in the middle of the longest stretch that no stem crosses.
fn paint_bar(edit cells: List<Str>, bar: Bar, label: Str, style: Style) {
  from label

  cells[bar.left] = style.left_corner
  cells[bar.right] = style.right_corner
  var run = 0, longest = 0, longest_end = 0
  for column in bar.left + 1..bar.right {
    run = if cells[column] == " " { run + 1 } else { 0 }
    if run > 0 { cells[column] = style.dash }
    if run > longest {
      longest = run
      longest_end = column + 1
    }
  }

  width = unicode.display_width(label)
  if longest < width + 2 { panic("the layout leaves room for each label") }
  paint_text(edit cells, longest_end - (longest + width + 1) / 2, label)
}

fn paint_text(edit cells: List<Str>, start: Int, text: Str) {
  from text

  for column in start..start + unicode.display_width(text) { cells[column] = "" }
  cells[start] = text
}

fn words_row(layout: Layout, line: Line) -> Text {
  var row = "", filled = 0
  for at, slot in layout.slots[line.start..line.end] {
    column = line.columns[at] + slot.text_offset()
    row.add(" ".repeat(column - filled) + slot.text)
    filled = column + unicode.display_width(slot.text)
  }

  row + "\n"
}
