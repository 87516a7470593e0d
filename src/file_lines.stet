// The lines of a file that are neither arcs nor words.
import unicode

pub fn is_divider(line: Str) -> Bool {
  (rule, rest) = unicode.split_prefix_where(line, c => c == '=' or unicode.is_default_ignorable(c))
  rule.count("=") >= 3 and may_follow_divider(rest)
}

pub fn may_follow_divider(text: Str) -> Bool {
  text.chars.all(c => c.is_space() or unicode.is_default_ignorable(c))
}

// A byte-order mark, or a mark of the text's direction, may come before the #.
pub fn is_comment(line: Str) -> Bool {
  line.chars.first_where(c => not unicode.is_default_ignorable(c)) == '#'
}

// A CR that's left at the end would become part of the line's ending once it was printed.
pub fn comment_text(line: Str) -> Text { line.replace("\u{feff}", "").trim_end_chars("\r") }
