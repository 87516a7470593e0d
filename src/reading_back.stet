// What `draw` does so that its output reads back as the same tree. Each of these four moves
// something that the program would misread, and a redrawing in a report gets none of them.
import unicode
import ./bars { has_line_in_it }
import ./file_lines { is_comment, is_divider, may_follow_divider }
import ./layout { Slot }

// Who has to be able to read a drawing.
pub type Reader = person | program

// A vowel sign such as ा would join the bar before it, and a prefix such as ൎ the bar after it.
pub fn Reader.set_apart(self, edit label: Text) {
  if self == :person { return }

  (joins_before, joins_after) = (are_joined("-", label), are_joined(label, "-"))
  if joins_before { label.insert(0, " ") }
  if joins_after { label.add(" ") }
}

// A label such as obj?? would pass for a line if it ran up to its bar's end.
pub fn Reader.takes_for_line(self, label: Str, touches_left: Bool, touches_right: Bool) -> Bool {
  self == :program and has_line_in_it(label.trim(), touches_left, touches_right)
}

// A prefix such as ൎ takes the space after it into its word. A zero-width space stops that, and
// keeps one that it has already taken from being trimmed off the line.
pub fn Reader.after_word(self, word: Str, ends_line: Bool) -> Str {
  if self == :person { return "" }

  is_at_risk = if ends_line { word.ends_with(" ") } else { are_joined(word, " ") }
  if is_at_risk { "\u{200b}" } else { "" }
}

// Words that would be taken for a comment or a divider are moved off the margin, with their arcs.
// `words` are those of one line, and the first has its slot in `first_column`.
pub fn Reader.indent(self, words: [Slot], first_column: Int) -> Int {
  if self == :person or first_column > 0 { return 0 }

  first = words[0]
  is_mistaken = is_comment(first.text)
    or (is_divider(first.text) and words[1..].all(word => may_follow_divider(word.text)))
  if is_mistaken and first.text_offset() == 0 { 1 } else { 0 }
}

// Whether the end of `left` and the start of `right` make one character on the screen.
fn are_joined(left: Str, right: Str) -> Bool {
  unicode.grapheme_count("{left}{right}")
    < unicode.grapheme_count(left) + unicode.grapheme_count(right)
}
