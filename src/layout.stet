// Spaces words out, so that there's room above them for their stems and labels.
import unicode
import ./reading_back { Reader }
import ./tree { Arc }

// What a word needs, wherever it's put.
pub data Slot {
  text: Text,
  arcs: List<Size> = [],  // These are the arcs that have a stem on this word.
}

// A word and its stems are centered on each other.
pub fn Slot.width(self) -> Int { max(max(unicode.display_width(@text), @arcs.size), 1) }
pub fn Slot.text_offset(self) -> Int { (@width() - unicode.display_width(@text)) / 2 }
pub fn Slot.stems_offset(self) -> Int { (@width() - @arcs.size) / 2 }

pub type Layout {
  pub readonly slots: List<Slot>,
  pub readonly arcs: List<Arc>,
  pub readonly reader: Reader,
  over_gap: List<Int>,  // This counts the arcs over the gap before each word, and after the last.
}

pub fn Layout.new(words: [Text], take arcs: List<Arc>, reader: Reader) -> Layout {
  require arcs.all(arc => arc.head != arc.dependent and max(arc.head, arc.dependent) < words.size)

  for edit arc in arcs { reader.set_apart(edit arc.label) }

  var slots = words.map(text => Slot { text })
  for at, arc in arcs {
    slots[arc.head].arcs.push(at)
    slots[arc.dependent].arcs.push(at)
  }

  var over_gap: List<Int> = [0]
  for word, slot in slots {
    starting = slot.arcs.count(arc => left_word(arcs[arc]) == word)
    over_gap.push(over_gap[word] + starting - (slot.arcs.size - starting))
  }

  Layout { slots, arcs, reader, over_gap }
}

// No tag's number is above the number of arcs.
fn Layout.tag_width(self) -> Int { "[{@arcs.size}]".size }

pub fn left_word(arc: Arc) -> Size { min(arc.head, arc.dependent) }
pub fn right_word(arc: Arc) -> Size { max(arc.head, arc.dependent) }

// The columns that a label needs between the ends of its bar, with a dash on each side.
pub fn label_room(arc: Arc) -> Int { unicode.display_width(arc.label) + 2 }

// A bar that has begun on a line, and can't end before the column `earliest_end`. If it ends in a
// tag, it only needs that room if it has the arrowhead, since the label goes with that.
type OpenBar { arc: Size, earliest_end: Int }

// The words `start..end`, placed from left to right. An arc is drawn only on the lines that have
// its ends, so one that passes over a whole line takes no row there.
pub type PlacedLine {
  pub readonly start: Size,
  pub readonly end: Size,
  pub readonly columns: List<Int> = [],  // This is where each word's slot begins.
  pub readonly text_end: Int = 0,
  stems_end: Int = 0,
  open_bars: List<OpenBar> = [],
  most_over_a_gap: Int,
  passing: Int,  // This counts the arcs that have neither end on the line.
}

pub fn Layout.line(self, start: Size, end: Size) -> PlacedLine {
  arriving = @over_gap[start]
  var line = PlacedLine { start, end: start, most_over_a_gap: arriving, passing: arriving }
  while line.end < end { line.add_word(self) }
  line
}

pub fn PlacedLine.add_word(edit self, layout: Layout) {
  slot = layout.slots[@end]
  var column = if @columns.is_empty() { 0 } else { @text_end + 1 }
  if not slot.arcs.is_empty() {
    column = max(column, @earliest_stem(layout) - slot.stems_offset())
    @stems_end = column + slot.stems_offset() + slot.arcs.size
    word = @end
    @open_bars.retain(bar => right_word(layout.arcs[bar.arc]) != word)
    for arc in slot.arcs {
      if left_word(layout.arcs[arc]) == word {
        @open_bars.push(OpenBar { arc, earliest_end: @stems_end + label_room(layout.arcs[arc]) })
      }
    }
  }

  @columns.push(column)
  @text_end = column + slot.width()
  @end += 1
  @most_over_a_gap = max(@most_over_a_gap, layout.over_gap[@end])
  @passing -= slot.arcs.count(arc => left_word(layout.arcs[arc]) < @start)
}

// The next word's stems have to clear any tags, and the labels of the bars that end on it.
fn PlacedLine.earliest_stem(self, layout: Layout) -> Int {
  var column = if layout.over_gap[@start] > 0 { layout.tag_width() + 1 } else { 0 }
  for at in layout.slots[@end].arcs {
    arc = layout.arcs[at]
    if arc.head < @start { column = max(column, layout.tag_width() + label_room(arc)) }
  }

  for bar in @open_bars {
    if right_word(layout.arcs[bar.arc]) == @end { column = max(column, bar.earliest_end) }
  }

  column
}

pub fn PlacedLine.indent(self, layout: Layout) -> Int {
  layout.reader.indent(layout.slots[@start..@end], @columns[0])
}

pub fn PlacedLine.width(self, layout: Layout) -> Int { @indent(layout) + @inner_width(layout) }

// The width without the indent, which `columns` leaves out too.
pub fn PlacedLine.inner_width(self, layout: Layout) -> Int {
  if @open_bars.is_empty() { return @text_end }

  var tag_column = @stems_end + 1
  for bar in @open_bars {
    if layout.arcs[bar.arc].dependent < @end { tag_column = max(tag_column, bar.earliest_end) }
  }

  max(@text_end, tag_column + layout.tag_width())
}

// The rows that the line takes: its bars, their feet, its words and a blank one.
pub fn PlacedLine.height(self) -> Int {
  bar_rows = @most_over_a_gap - @passing
  if bar_rows == 0 { 2 } else { bar_rows + 3 }
}
