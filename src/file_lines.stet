// The lines of a file that are neither arcs nor words.
import unicode
import ./refusal { Place, Refusal }
import ./spaces { is_unseen }

pub fn is_divider(line: Str) -> Bool {
  (rule, rest) = unicode.split_prefix_where(line, c => c == '=' or unicode.is_default_ignorable(c))
  rule.count("=") >= 3 and may_follow_divider(rest)
}

pub fn may_follow_divider(text: Str) -> Bool { text.chars.all(c => is_unseen(c)) }

// A byte-order mark, or a mark of the text's direction, may come before the #.
pub fn is_comment(line: Str) -> Bool {
  line.chars.first_where(c => not unicode.is_default_ignorable(c)) == '#'
}

// A CR that's left at the end would become part of the line's ending once it was printed.
pub fn comment_text(line: Str) -> Text { line.replace("\u{feff}", "").trim_end_chars("\r") }

// A comment runs to the next LF, so any other line break in it would hide what follows. It's also
// printed again, perhaps to a terminal. `line` is as it stands in the file, with any quotes.
pub fn check_comment(number: Int, line: Str) {
  (before, rest) = unicode.split_prefix_where(line.trim_end_chars("\r"), c => may_be_in_comment(c))
  c = rest.chars.first() else return
  column = 1 + unicode.display_width(before) + before.count("\t")
  fail Refusal { place: Place { line: number, column }, fault: :control_in_comment(c) }
}

fn may_be_in_comment(c: Char) -> Bool {
  c == '\t' or unicode.category(c) is not :control | :line_separator | :paragraph_separator
}
