// Splits a line of the file into the columns that it fills on a screen, since that's how the person
// who drew it lined things up.
import unicode
import ./invisible { cell_for }
import ./refusal { Fault, Place, Refusal }
import ./spaces { is_printable_space }

// Each cell is a character as a person sees it, with any invisible ones that it keeps. Every kind
// of space is " ", and the second column of a wide character is "".
pub data Row { line: Int, cells: List<Str> = [] }

pub fn Row.new(line: Int, text: Str) -> Row {
  var row = Row { line }, end: Size = 0
  for grapheme in unicode.graphemes(text.trim_end()) {
    end += grapheme.size

    // Most of a file is plain ASCII, which needs none of the slow tests below.
    if grapheme.size == 1 and grapheme[0] is ' '..='~' {
      row.cells.push(grapheme)
      continue
    }

    // An accent after a space is part of the space's grapheme, but it has no letter to sit on.
    (spaces, rest) = unicode.split_prefix_where(grapheme, c => is_printable_space(c))
    if not spaces.is_empty() { row.cells.grow_by(unicode.display_width(spaces), " ") }

    width = row.measure(rest)
    if width > 0 {
      row.cells.push(cell_for(text[..end], rest, row.last_character()))
      for _ in 1..width { row.cells.push("") }
    }
  }

  row
}

// Returns the columns that `grapheme` takes at the end of the row. Only an invisible one may take
// none.
inline fn Row.measure(self, grapheme: Str) -> Int {
  width = unicode.display_width(grapheme)
  first_seen = grapheme.chars.first_where(c => not unicode.is_default_ignorable(c))
  if first_seen is some(c) and (width == 0 or c.is_unsafe_to_print()) {
    fail @refusal(@cells.size, if c == '\t' { :tab } else { :unprintable(c) })
  }

  width
}

fn Row.last_character(self) -> Str { @cells.last_where(cell => cell != "") else " " }

pub fn Row.is_blank(self) -> Bool { @cells.all(cell => cell == " ") }

// A row goes on to the right as spaces.
pub fn Row.cell(self, column: Int) -> Str { @cells.get(column) else " " }

// Returns the first column from `start` on that has a space.
pub fn Row.word_end(self, start: Size) -> Size {
  start + (@cells[start..].find(" ") else @cells.size - start)
}

// Text is kept in NFC, so that it doesn't matter how an accent was typed.
pub fn Row.text(self, start: Int, end: Int) -> Text { unicode.nfc(@cells[start..end].join("")) }

pub fn Row.place(self, column: Int) -> Place { Place { line: @line, column: column + 1 } }

pub fn Row.refusal(self, column: Int, take fault: Fault) -> Refusal {
  Refusal { place: @place(column), fault }
}
