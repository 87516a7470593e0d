// Reads a file of drawings or a word list. In a drawing, a blank line ends a line of a sentence and
// === ends the sentence. In a list, a blank line ends the sentence. In both, # starts a comment.
import ./cells { Row }
import ./file_lines { check_comment, comment_text, is_comment, is_divider }
import ./refusal { Place, Refusal }
import ./sentence { trace_sentence }
import ./tree { Tree }
import ./word_list { is_empty_line, is_word_list, list_comment, read_list }

pub data CommentedTree { comments: List<Text>, tree: Tree }

// Comments that have no sentence of their own go with the next one, or else with the last.
pub fn read_sentences(file: Str) -> List<CommentedTree> {
  var sentences = List<CommentedTree>(), comments = List<Text>(), first_line = 1
  lines = file.lines()
  is_list = is_word_list(lines)
  sections = lines.split_where(line => if is_list { is_empty_line(line) } else { is_divider(line) })
  for section in sections {
    for index, line in section {
      comment = if is_list { list_comment(line) } else { drawing_comment(line) }
      if take comment is some(text) {
        check_comment(first_line + index, line)
        comments.push(text)
      }
    }

    found = if is_list { read_list(section, first_line) } else { read_drawing(section, first_line) }
    if take found is some(tree) {
      sentences.push(CommentedTree { comments: replace(edit comments, []), tree })
    }

    first_line += section.size + 1
  }

  if sentences.is_empty() {
    fail Refusal { place: Place { line: 1, column: 1 }, fault: :no_sentence }
  }

  sentences[sentences.size - 1].comments.append(comments)
  sentences
}

fn drawing_comment(line: Str) -> Text? {
  if is_comment(line) { comment_text(line) } else { none }
}

// Returns none if there are only blank lines and comments.
fn read_drawing(lines: [Str], first_line: Int) -> Tree? {
  var rows = List<Row>()
  for index, line in lines {
    if not is_comment(line) { rows.push(Row(first_line + index, line)) }
  }

  blocks = rows.split_where(row => row.is_blank()).filter(block => not block.is_empty())
  if blocks.is_empty() { none } else { trace_sentence(blocks) }
}
