// Sorts the lines of a word list by kind, and finds the fields in them.
import unicode
import ./fields { Field }
import ./file_lines { is_comment }
import ./refusal { Fault, Place, Refusal }

pub type Kind =
  | blank
  | comment
  | skipped
  | word
  | numberless_word  // It starts as a comment does, since a spreadsheet's error is its number.

pub fn kind_of(line: Str) -> Kind {
  if line.is_blank() { return :blank }

  (start, rest) = line.cut('\t')
  first = Field(start)
  number = first.bare()
  if number.is_empty() and are_empty(rest else "") {
    :blank
  } else if is_comment(first.value()) {
    is_word = is_spreadsheet_error(number) and line.split('\t').count() is 4 | 10
    if is_word { :numberless_word } else { :comment }
  } else if is_skipped_number(number) {
    :skipped
  } else {
    :word
  }
}

// A spreadsheet may save an empty row with quotes around its empty or blank values.
fn are_empty(fields: Str) -> Bool {
  fields.split('\t').all(field => Field(field).bare().is_empty())
}

// A spreadsheet saves one of these where the formula for a word's number has failed.
fn is_spreadsheet_error(number: Str) -> Bool { number is "#REF!" | "#VALUE!" | "#N/A" }

// CoNLL-U numbers a contraction like 1-2, and a word that's only understood like 1.1. It never
// writes 2.0, which is how a spreadsheet may save the number 2.
fn is_skipped_number(number: Str) -> Bool {
  (before, after) = if number.has('-') { number.cut('-') } else { number.cut('.') }
  rest = after else return false
  is_number(before) and is_number(rest) and (number.has('-') or rest.bytes.any(b => b != '0'))
}

fn is_number(text: Str) -> Bool { not text.is_empty() and text.bytes.all(b => b.is_digit()) }

pub fn first_field(line: Str) -> Field { Field(line.cut('\t').0) }

// A comment's fields lose their quotes only if the first has some.
pub fn unquoted_comment(line: Str) -> Text {
  if not first_field(line).is_quoted() { return line }
  line.split('\t').map(field => copy Field(field).value()).join("\t")
}

// A word's line or a skipped one. The fields are as they stand in the file, with any quotes.
pub data ListLine { number: Int, fields: List<Str> }

pub fn ListLine.new(number: Int, text: Str) -> ListLine {
  ListLine { number, fields: text.split('\t').list() }
}

pub fn ListLine.field(self, at: Size) -> Field { Field(@fields[at]) }

pub fn ListLine.place(self, field: Size) -> Place {
  Place { line: @number, column: 1 + @fields[..field].sum(text => unicode.display_width(text) + 1) }
}

pub fn ListLine.refusal(self, field: Size, take fault: Fault) -> Refusal {
  Refusal { place: @place(field), fault }
}

// If a line was ended with a lone CR or the like, the next word's number is at the end of a field,
// with at least three more after it. Those may all be fields that are never read.
pub fn ListLine.refuse_hidden_line(self) {
  for field in 1..@fields.size - 3 {
    (before, after) = unicode.split_suffix_where(@fields[field], c => not is_line_break(c))
    if before.chars.last() is some(c) and is_number(Field(after).bare()) {
      fail @refusal(field, :hidden_line(c))
    }
  }
}

fn is_line_break(c: Char) -> Bool { c is '\n'..='\r' | '\u{85}' | '\u{2028}' | '\u{2029}' }
