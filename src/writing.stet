// Writes whole sentences with their comments, as a file that the program can read again.
import ./drawing { Style, draw_tree }
import ./fields { field_for }
import ./reading { CommentedTree, read_sentences }

pub type Format = drawings(style: Style, width: Int) | conllu

// `sentence` is a position in the file.
pub data WouldChange { sentence: Size }

// A drawing can give a few odd words that can't be written again, such as one with a space in it,
// and comments that a list would take for a wrongly numbered word.
pub fn write(sentences: [CommentedTree], format: Format) -> Text {
  require not sentences.is_empty()
  claim if succeeds { read_sentences(result) returns again and again == sentences }

  file = write_unchecked(sentences, format)
  if reads_as(file, sentences) { return file }

  for at in 0..sentences.size {
    alone = sentences[at..=at]
    if not reads_as(write_unchecked(alone, format), alone) { fail WouldChange { sentence: at } }
  }

  panic("sentences that each read back do so together")
}

fn reads_as(file: Str, sentences: [CommentedTree]) -> Bool {
  again = read_sentences(file) catch _ { return false }
  again == sentences
}

fn write_unchecked(sentences: [CommentedTree], format: Format) -> Text {
  match format {
    :drawings(style, width) => write_drawings(sentences, style, width)
    :conllu => write_conllu(sentences)
  }
}

fn write_drawings(sentences: [CommentedTree], style: Style, width: Int) -> Text {
  sentences
    .map(sentence => comment_lines(sentence) + draw_tree(sentence.tree, style, width))
    .join("===\n")
}

fn write_conllu(sentences: [CommentedTree]) -> Text {
  var file = ""
  for sentence in sentences {
    file.add(comment_lines(sentence))
    for at, word in sentence.tree.words {
      head_and_label = match sentence.tree.parents[at] {
        some(parent) => "{parent.word + 1}\t{field_for(parent.label)}"
        none => "0\troot"
      }

      file.add("{at + 1}\t{field_for(word)}\t_\t_\t_\t_\t{head_and_label}\t_\t_\n")
    }

    file.add("\n")
  }

  file
}

fn comment_lines(sentence: CommentedTree) -> Text {
  sentence.comments.map(comment => "{comment}\n").join("")
}
