// What each character means in a row of arcs. ASCII and box drawing can be mixed freely.
import ./cells { Row }

pub type Mark =
  | blank
  | dash
  | upright
  | plus  // This is a corner or a crossing, depending on whether a stem comes down to it.
  | left_corner
  | right_corner
  | crossing
  | junction
  | tag_start
  | tag_end
  | text

pub table mark_of(cell: Str) -> Mark {
  " "                      => :blank
  "-" or "─" or "–" or "—" => :dash
  "|" or "│"               => :upright
  "+"                      => :plus
  "┌" or "╭"               => :left_corner
  "┐" or "╮"               => :right_corner
  "┼"                      => :crossing
  "┬" or "┴" or "├" or "┤" or "└" or "┘" or "╰" or "╯" => :junction
  "["                      => :tag_start
  "]"                      => :tag_end
  else                     => :text
}

pub fn mark_at(row: Row, column: Int) -> Mark { mark_of(row.cell(column)) }

// Box drawing, dashes and minus signs, whether or not they're marks.
pub fn is_stroke(c: Char) -> Bool {
  c is '\u{2500}'..='\u{257f}' | '\u{2010}'..='\u{2015}' | '−' | '⎯' | '－'
}

// These only count in the row of feet. Higher up, a v is a letter of a label.
pub fn is_arrowhead(cell: Str) -> Bool { cell is "v" | "V" | "▼" | "▾" | "↓" }
