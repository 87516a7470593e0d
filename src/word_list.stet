// Reads a sentence from a word list, which has a line of fields for each word.
import unicode
import ./bars { as_label }
import ./cells { Row, is_blank }
import ./fields { Field }
import ./file_lines { comment_text, is_comment }
import ./refusal { Fault, Place, Refusal }
import ./tree { Arc, NotATree, Tree, cycle_from_earliest }

// Tabs at the end of a line don't count, since a drawing may have those.
pub fn is_word_list(lines: [Str]) -> Bool {
  // Whatever quotes it has, a file isn't taken for a list unless there's a tab inside a line.
  claim if result {
    any line in lines { line.trim_end().has('\t') }
  }

  // A drawing's comment may start with #REF! too, so such lines count only if there are no others.
  first = lines.first_where(line => not is_empty_line(line) and not starts_as_comment(line))
    else return lines.any(line => has_error_for_number(line) and line.trim_end().has('\t'))
  field = first_field(first)
  start = if field.is_quoted() { field.bare() } else { field.value() }
  start.chars.first_where(c => not unicode.is_default_ignorable(c)) is some('0'..='9')
    and first.trim_end().has('\t')
}

// Returns none if `line` isn't a comment. Its fields lose their quotes only if the first has some.
pub fn list_comment(line: Str) -> Text? {
  if not starts_as_comment(line) or has_error_for_number(line) { return none }
  if not first_field(line).is_quoted() { return comment_text(line) }
  comment_text(line.split('\t').map(field => copy Field(field).value()).join("\t"))
}

fn starts_as_comment(line: Str) -> Bool { is_comment(first_field(line).value()) }

// A spreadsheet saves one of these where the formula for a word's number has failed.
fn has_error_for_number(line: Str) -> Bool {
  first_field(line).bare() is "#REF!" | "#VALUE!" | "#N/A" and line.split('\t').count() is 4 | 10
}

fn first_field(line: Str) -> Field { Field(line.cut('\t').0) }

// A spreadsheet saves an empty row as a line of tabs, and may quote its empty or blank cells.
pub fn is_empty_line(line: Str) -> Bool {
  line.split('\t').all(field => Field(field).bare().is_empty())
}

// Returns none if `lines` has only comments and skipped lines.
pub fn read_list(lines: [Str], first_line: Int) -> Tree? {
  var word_lines = List<Line>()
  for index, text in lines {
    if list_comment(text) is not none { continue }

    line = Line { number: first_line + index, fields: text.split('\t').list() }
    if line.is_skipped() { line.refuse_hidden_line() } else { word_lines.push(line) }
  }

  if word_lines.is_empty() { none } else { read_tree(word_lines) }
}

fn read_tree(lines: [Line]) -> Tree {
  require not lines.is_empty()

  // The tree has just the words that are listed, in order, each with its own head and label.
  claim if succeeds {
    result.words.size == lines.size and every at, line in lines {
      any entry: Entry { says(line, at + 1, entry) and has_entry(result, at, entry) }
    }
  }

  var entries = List<Entry>()
  for at, line in lines {
    invariant entries.size == at
      and every done in 0..at { says(lines[done], done + 1, entries[done]) }

    entries.push(line.entry(at + 1))
  }

  tree_of(entries)
}

spec fn says(line: Line, number: Int, entry: Entry) -> Bool {
  opaque
  is_short = line.fields.size == 4
  (is_short or line.fields.size == 10)
    and line.field(0).bare().parse_digits(10) == number
    and as_word(line.field(1).spelling()) == entry.word
    and line.field(if is_short { 2 } else { 6 }).bare().parse_digits(10) == entry.head
    and (entry.head == 0
      or as_label(line.field(if is_short { 3 } else { 7 }).spelling()) == entry.label)
}

spec fn has_entry(tree: Tree, at: Size, entry: Entry) -> Bool {
  at < tree.words.size and tree.words[at] == entry.word and match tree.parents[at] {
    none => entry.head == 0
    some(parent) => entry.head == parent.word + 1 and entry.label == parent.label
  }
}

// The fields are as they stand in the file, with any quotes.
type Line { number: Int, fields: List<Str> }

// Words count from 1, and the root's head is 0.
type Head = Int where it >= 0

// The root's label is empty.
type Entry { word: Text, head: Head, label: Text, head_place: Place }

const word_field = 1

// CoNLL-U numbers a contraction like 1-2, and a word that's only understood like 1.1. It never
// writes 2.0, which is how a spreadsheet may save the number 2.
fn Line.is_skipped(self) -> Bool {
  first = @field(0)
  number = first.bare()
  (before, after) = if number.has('-') { number.cut('-') } else { number.cut('.') }
  rest = after else return false
  is_number(before) and is_number(rest) and (number.has('-') or rest.bytes.any(b => b != '0'))
}

fn is_number(text: Str) -> Bool { not text.is_empty() and text.bytes.all(b => b.is_digit()) }

fn Line.entry(self, number: Int) -> Entry {
  claim if succeeds { says(self, number, result) }

  (head_field, label_field) = match @fields.size {
    4 => (2, 3)
    10 => (6, 7)
    else => fail @refusal(0, :field_count(@fields.size))
  }

  if @field(0).bare().parse_digits(10) != number { fail @refusal(0, :out_of_order(number)) }

  word = as_word(@field(word_field).spelling())
    else fail @refusal(word_field, :bad_word(@field(word_field).spelling()))
  head = @field(head_field).bare().parse_digits(10) else fail @refusal(head_field, :bad_head)
  label = if head == 0 {
    ""
  } else {
    as_label(@field(label_field).spelling())
      else fail @refusal(label_field, :bad_label(@field(label_field).spelling()))
  }

  @refuse_hidden_line()
  Entry { word, head, label, head_place: @place(head_field) }
}

// If a line was ended with a lone CR or the like, the next word's number is at the end of a field,
// with at least three more after it. Those may all be fields that are never read.
fn Line.refuse_hidden_line(self) {
  for field in 1..@fields.size - 3 {
    (before, after) = unicode.split_suffix_where(@fields[field], c => not is_line_break(c))
    if before.chars.last() is some(c) and is_number(Field(after).bare()) {
      fail @refusal(field, :hidden_line(c))
    }
  }
}

fn is_line_break(c: Char) -> Bool { c is '\n'..='\r' | '\u{85}' | '\u{2028}' | '\u{2029}' }

fn Line.field(self, field: Size) -> Field { Field(@fields[field]) }

fn Line.place(self, field: Size) -> Place {
  Place { line: @number, column: 1 + @fields[..field].sum(text => unicode.display_width(text) + 1) }
}

fn Line.refusal(self, field: Size, take fault: Fault) -> Refusal {
  Refusal { place: @place(field), fault }
}

// Returns the word that `text` would be in a drawing, or none if no drawing could hold it.
fn as_word(text: Str) -> Text? {
  joined = unicode.split_where(text, c => is_blank(c)).join("_")
  row = Row(1, joined) catch _ { return none }
  if row.cells.is_empty() { none } else { row.word(0, row.cells.size) }
}

fn tree_of(entries: [Entry]) -> Tree {
  require not entries.is_empty()
  claim if succeeds {
    result.words.size == entries.size
      and every at, entry in entries { has_entry(result, at, entry) }
  }

  var arcs = List<Arc>()
  for dependent, entry in entries {
    invariant every arc in arcs {
      arc.dependent < dependent and entries[arc.dependent].head > 0
    }

    invariant every done in 0..dependent {
      entries[done].head == 0 or any arc in arcs {
        arc.dependent == done
          and arc.head + 1 == entries[done].head
          and arc.label == entries[done].label
      }
    }

    if entry.head > entries.size { fail Refusal { place: entry.head_place, fault: :bad_head } }
    if entry.head > 0 {
      arcs.push(Arc { head: entry.head - 1, dependent, label: entry.label })
    }
  }

  Tree(entries.map(entry => entry.word), arcs) catch reason { fail explain(reason, entries, arcs) }
}

fn explain(reason: NotATree, entries: [Entry], arcs: [Arc]) -> Refusal {
  match reason {
    :two_parents(_, _) => panic("a line has one head")
    :two_roots(first, second) => Refusal {
      place: entries[second].head_place,
      fault: :two_roots(entries[first].word, entries[second].word),
    }
    :cycle(word) => {
      cycle = cycle_from_earliest(arcs, word)
      Refusal {
        place: entries[cycle[0]].head_place,
        fault: :cycle(cycle.map(each => entries[each].word)),
      }
    }
  }
}
