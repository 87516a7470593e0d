// Spaces words out, so that there's room above them for their stems and labels.
import unicode
import ./tree { Arc }

// What a word needs, wherever it's put.
pub data Slot {
  text: Text,
  arcs: List<Size> = [],  // These are the arcs that have a stem on this word.
  // A label is sure of room beside its arrowhead, up to the next stem. Those are the columns that
  // labels need there, on each side.
  room_left: Int = 1,
  room_right: Int = 1,
}

// A word and its stems are centered on each other.
pub fn Slot.width(self) -> Int { max(max(unicode.display_width(@text), @arcs.size), 1) }
pub fn Slot.text_offset(self) -> Int { (@width() - unicode.display_width(@text)) / 2 }
pub fn Slot.stems_offset(self) -> Int { (@width() - @arcs.size) / 2 }

pub type Layout {
  pub readonly slots: List<Slot>,
  pub readonly arcs: List<Arc>,
  over_gap: List<Int>,  // This counts the arcs over the gap before each word, and after the last.
}

pub fn Layout.new(words: [Text], take arcs: List<Arc>) -> Layout {
  require arcs.all(arc => arc.head != arc.dependent and max(arc.head, arc.dependent) < words.size)

  var slots = words.map(text => Slot { text })
  for at, arc in arcs {
    slots[arc.head].arcs.push(at)
    edit slot = slots[arc.dependent]
    slot.arcs.push(at)
    edit room = if arc.head < arc.dependent { slot.room_left } else { slot.room_right }
    room = max(room, unicode.display_width(arc.label) + 2)
  }

  var over_gap: List<Int> = [0]
  for word, slot in slots {
    starting = slot.arcs.count(arc => left_word(arcs[arc]) == word)
    over_gap.push(over_gap[word] + starting - (slot.arcs.size - starting))
  }

  Layout { slots, arcs, over_gap }
}

// No tag's number is above the number of arcs.
fn Layout.tag_width(self) -> Int { "[{@arcs.size}]".size }

pub fn left_word(arc: Arc) -> Size { min(arc.head, arc.dependent) }
pub fn right_word(arc: Arc) -> Size { max(arc.head, arc.dependent) }

// The words `start..end`, placed from left to right. An arc is drawn only on the lines that have
// its ends, so one that passes over a whole line takes no row there.
pub type Line {
  pub readonly start: Size,
  pub readonly end: Size,
  pub readonly columns: List<Int> = [],  // This is where each word's slot begins.
  pub readonly text_end: Int = 0,
  stems_end: Int? = none,
  room_right: Int = 1,
  most_over_a_gap: Int,
  passing: Int,  // This counts the arcs that have neither end on the line.
}

pub fn Layout.line(self, start: Size, end: Size) -> Line {
  arriving = @over_gap[start]
  var line = Line { start, end: start, most_over_a_gap: arriving, passing: arriving }
  while line.end < end { line.add_word(self) }
  line
}

pub fn Line.add_word(edit self, layout: Layout) {
  slot = layout.slots[@end]
  var column = if @columns.is_empty() { 0 } else { @text_end + 1 }
  if not slot.arcs.is_empty() {
    margin = if layout.over_gap[@start] > 0 { some(layout.tag_width()) } else { none }
    if (@stems_end else margin) is some(taken) {
      column = max(column, taken + max(@room_right, slot.room_left) - slot.stems_offset())
    }

    @stems_end = column + slot.stems_offset() + slot.arcs.size
    @room_right = slot.room_right
  }

  @columns.push(column)
  @text_end = column + slot.width()
  @end += 1
  @most_over_a_gap = max(@most_over_a_gap, layout.over_gap[@end])
  @passing -= slot.arcs.count(arc => left_word(layout.arcs[arc]) < @start)
}

pub fn Line.width(self, layout: Layout) -> Int {
  if @stems_end is some(taken) and layout.over_gap[@end] > @passing {
    max(@text_end, taken + @room_right + layout.tag_width())
  } else {
    @text_end
  }
}

// The rows that the line takes: its bars, their feet, its words and a blank one.
pub fn Line.height(self) -> Int {
  bar_rows = @most_over_a_gap - @passing
  if bar_rows == 0 { 2 } else { bar_rows + 3 }
}
