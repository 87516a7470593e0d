// Reads a file of drawings or a word list. In a drawing, a blank line ends a line of a sentence and
// === ends the sentence. In a list, a blank line ends the sentence. In both, # starts a comment.
import unicode
import ./cells { Row }
import ./file_lines { check_comment, comment_text, is_comment, is_divider }
import ./list_lines { ListLine, first_field, kind_of, unquoted_comment }
import ./refusal { Place, Refusal }
import ./sentence { trace_sentence }
import ./tree { Tree }
import ./word_list { read_tree }

pub data CommentedTree { comments: List<Text>, tree: Tree }

// What has been read so far. Comments that have no sentence of their own go with the next one, or
// else with the last.
type Contents { sentences: List<CommentedTree> = [], waiting_comments: List<Text> = [] }

pub fn read_sentences(file: Str) -> List<CommentedTree> {
  var contents = Contents {}
  lines = file.lines()
  if is_word_list(lines) { contents.read_list(lines) } else { contents.read_drawings(lines) }
  contents.finish()
}

// Tabs at the end of a line don't count, since a drawing may have those.
fn is_word_list(lines: [Str]) -> Bool {
  // Whatever quotes it has, a file isn't taken for a list unless there's a tab inside a line.
  claim if result {
    any line in lines { line.trim_end().has('\t') }
  }

  // A drawing's comment may start with #REF! too, so such lines count only if there are no others.
  first = lines.first_where(line => kind_of(line) is :word | :skipped)
    else return lines.any(line => kind_of(line) == :numberless_word and line.trim_end().has('\t'))
  starts_with_digit(first) and first.trim_end().has('\t')
}

// Spaces may come before the digit only if its field is quoted.
fn starts_with_digit(line: Str) -> Bool {
  field = first_field(line)
  start = if field.is_quoted() { field.bare() } else { field.value() }
  start.chars.first_where(c => not unicode.is_default_ignorable(c)) is some('0'..='9')
}

// A sentence's lines are set aside until it ends, since its comments are checked first.
fn Contents.read_list(edit self, lines: [Str]) {
  var skipped = List<ListLine>(), words = List<ListLine>()
  for index, line in lines {
    match kind_of(line) {
      :comment => @add_comment(index + 1, line, unquoted_comment(line))
      :skipped => skipped.push(ListLine(index + 1, line))
      :word | :numberless_word => words.push(ListLine(index + 1, line))
      :blank => {
        @add_listed(skipped, words)
        skipped.clear()
        words.clear()
      }
    }
  }

  @add_listed(skipped, words)
}

fn Contents.add_listed(edit self, skipped: [ListLine], words: [ListLine]) {
  for line in skipped { line.refuse_hidden_line() }
  if not words.is_empty() { @add_sentence(read_tree(words)) }
}

fn Contents.read_drawings(edit self, lines: [Str]) {
  var drawn = List<(Int, Str)>()
  for index, line in lines {
    if is_comment(line) {
      @add_comment(index + 1, line, line)
    } else if is_divider(line) {
      @add_drawn(drawn)
      drawn.clear()
    } else {
      drawn.push((index + 1, line))
    }
  }

  @add_drawn(drawn)
}

// Each of `lines` comes with its number. They may all be blank.
fn Contents.add_drawn(edit self, lines: [(Int, Str)]) {
  rows = lines.map(((number, line)) => Row(number, line))
  blocks = rows.split_where(row => row.is_blank()).filter(block => not block.is_empty())
  if not blocks.is_empty() { @add_sentence(trace_sentence(blocks)) }
}

// `line` is as it stands in the file, and `unquoted` is without a spreadsheet's quotes.
fn Contents.add_comment(edit self, number: Int, line: Str, unquoted: Str) {
  check_comment(number, line)
  @waiting_comments.push(comment_text(unquoted))
}

fn Contents.add_sentence(edit self, take tree: Tree) {
  @sentences.push(CommentedTree { comments: replace(edit @waiting_comments, []), tree })
}

fn Contents.finish(take self) -> List<CommentedTree> {
  if @sentences.is_empty() {
    fail Refusal { place: Place { line: 1, column: 1 }, fault: :no_sentence }
  }

  @sentences[@sentences.size - 1].comments.append(take @waiting_comments)
  take @sentences
}
