// A field is the text between two tabs of a word list. This is the only place where one is
// unwrapped: first its quotes come off, and then the padding around what's left.
import unicode
import ./quotes { quote, unquote }
import ./spaces { is_padding }

pub type Field { saved: Str, unquoted: Text? }

// `saved` is the field as it stands in the file. Padding may come outside its quotes too.
pub inline fn Field.new(saved: Str) -> Field {
  Field { saved, unquoted: unquote(without_padding(saved)) }
}

pub fn Field.is_quoted(self) -> Bool { @unquoted is not none }

// What was typed into the spreadsheet, with any padding of its own. README.md calls that a cell,
// but in the code a cell is always one column of a row on the screen.
pub fn Field.value(self) -> Str {
  if @unquoted is some(text) { text[..] } else { @saved }
}

// The value without any padding, as a number is read.
pub fn Field.bare(self) -> Str { without_padding(@value()) }

// The value as a word or a label is read. This leaves the invisible characters that touch the text,
// since they may be part of it, as in an emoji.
pub fn Field.spelling(self) -> Str {
  value = @value()
  (before, rest) = unicode.split_prefix_where(value, c => is_padding(c))
  (_, after) = unicode.split_suffix_where(rest, c => is_padding(c))
  (cut_before, _) = unicode.split_suffix_where(before, c => not c.is_space())
  (_, cut_after) = unicode.split_prefix_where(after, c => not c.is_space())
  value[cut_before.size..value.size - cut_after.size]
}

// The field that's read as `value`. CoNLL-U has no quoting, so only what looks quoted gets any.
pub fn field_for(value: Str) -> Text {
  if Field(value).is_quoted() { quote(value) } else { value }
}

fn without_padding(text: Str) -> Str { unicode.trim_where(text, c => is_padding(c)) }
