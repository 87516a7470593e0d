// Reads a file of drawings. A blank line ends a line of a sentence, === ends the sentence, and #
// starts a comment.
import unicode
import ./cells { Row }
import ./refusal { Place, Refusal }
import ./sentence { trace_sentence }
import ./tree { Tree }

pub fn read_sentences(file: Str) -> List<Tree> {
  var trees = List<Tree>(), first_line = 1
  lines = file.lines()
  for section in lines.split_where(line => is_divider(line)) {
    if read_sentence(section, first_line) is some(tree) { trees.push(tree) }
    first_line += section.size + 1
  }

  if trees.is_empty() {
    fail Refusal { place: Place { line: 1, column: 1 }, fault: :no_sentence }
  }

  trees
}

fn is_divider(line: Str) -> Bool {
  (rule, rest) = unicode.split_prefix_where(line, c => c == '=' or unicode.is_default_ignorable(c))
  rule.count("=") >= 3 and rest.chars.all(c => c.is_space() or unicode.is_default_ignorable(c))
}

// A byte-order mark, or a mark of the text's direction, may come before the #.
fn is_comment(line: Str) -> Bool {
  line.chars.first_where(c => not unicode.is_default_ignorable(c)) == '#'
}

// Returns none if there are only blank lines and comments.
fn read_sentence(lines: [Str], first_line: Int) -> Tree? {
  var rows = List<Row>()
  for index, line in lines {
    if not is_comment(line) { rows.push(Row(first_line + index, line)) }
  }

  blocks = rows.split_where(row => row.is_blank()).filter(block => not block.is_empty())
  if blocks.is_empty() { none } else { trace_sentence(blocks) }
}
