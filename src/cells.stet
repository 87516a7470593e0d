// Splits a line of the file into the columns that it fills on a screen, since that's how the person
// who drew it lined things up.
import unicode
import ./marks { is_arrowhead, mark_of }
import ./refusal { Fault, Place, Refusal }

// Each cell is a character as a person sees it. Every kind of space is " ", and the second column
// of a wide character is "".
pub data Row {
  line: Int,
  cells: List<Str> = [],

  // The columns where a word starts with a joiner. That's no part of a label, so no cell has it.
  first_joiners: Set<Size> = Set(),
}

// These take no column, but change the shape of the letter after them.
pub const joiner = "\u{200d}"
pub const vowel_separator = "\u{180e}"

pub fn Row.new(line: Int, text: Str) -> Row {
  var row = Row { line }, end: Size = 0, last_two: (Str, Str) = ("", "")
  for grapheme in unicode.graphemes(text.trim_end()) {
    (second_last, last) = last_two
    last_two = (last, grapheme)
    end += grapheme.size

    // Most of a file is plain ASCII, which needs none of the slow tests below.
    if grapheme.size == 1 and grapheme[0] is ' '..='~' {
      row.cells.push(grapheme)
      continue
    }

    // An accent after a space is part of the space's grapheme, but it has no letter to sit on.
    (spaces, visible) = unicode.split_prefix_where(grapheme, c => is_blank(c))
    row.cells.grow_by(unicode.display_width(spaces), " ")

    width = unicode.display_width(visible)
    first_seen = visible.chars.first_where(c => not unicode.is_default_ignorable(c))
    if first_seen is some(c) and (width == 0 or c.is_unsafe_to_print()) {
      fail row.refusal(row.cells.size, if c == '\t' { :tab } else { :unprintable(c) })
    }

    if width > 0 {
      column = row.cells.size
      before = if spaces.is_empty() { last } else { spaces }
      if before.ends_with(joiner) and row.cell(column - 1) == " " and is_non_ascii_letter(visible) {
        row.first_joiners.add(column)
      }

      is_separated = before == vowel_separator
        and is_non_ascii_letter(second_last)
        and is_non_ascii_letter(visible)
      cell = if is_separated { text[end - visible.size - before.size..end] } else { visible }
      row.cells.push(if width == 1 { without_invisible_end(cell) } else { cell })
      row.cells.grow_by(width - 1, "")
    }
  }

  row
}

// A letter may carry accents or a variation selector. It's judged as it will be stored, so that é
// counts however it was typed, and what's printed keeps the same characters when it's read again.
fn is_non_ascii_letter(grapheme: Str) -> Bool {
  unicode.nfc(grapheme).chars
    .any(c => c.utf8_size() > 1 and unicode.is_letter(c) and not unicode.is_default_ignorable(c))
}

// A joiner or a variation selector clings to the character before it. Some scripts need those, but
// on a mark or an ASCII character, one would only make the cell differ from what it looks like.
fn without_invisible_end(cell: Str) -> Str {
  if cell.char_count() == 1 { return cell }

  (seen, rest) = unicode.split_prefix_where(cell, c => not unicode.is_default_ignorable(c))
  is_plain = seen.size == 1 or mark_of(seen) != :text or is_arrowhead(seen)
  if is_plain and rest.chars.all(c => unicode.is_default_ignorable(c)) { seen } else { cell }
}

pub fn is_blank(c: Char) -> Bool { c.is_space() and not c.is_unsafe_to_print() }

pub fn Row.is_blank(self) -> Bool { @cells.all(cell => cell == " ") }

// A row goes on to the right as spaces.
pub fn Row.cell(self, column: Int) -> Str { @cells.get(column) else " " }

// Returns the first column from `start` on that has a space.
pub fn Row.word_end(self, start: Size) -> Size {
  start + (@cells[start..].find(" ") else @cells.size - start)
}

// Text is kept in NFC, so that it doesn't matter how an accent was typed.
pub fn Row.text(self, start: Int, end: Int) -> Text { unicode.nfc(@cells[start..end].join("")) }

pub fn Row.word(self, start: Size, end: Size) -> Text {
  if @first_joiners.has(start) { joiner + @text(start, end) } else { @text(start, end) }
}

pub fn Row.place(self, column: Int) -> Place { Place { line: @line, column: column + 1 } }

pub fn Row.refusal(self, column: Int, take fault: Fault) -> Refusal {
  Refusal { place: @place(column), fault }
}
