// Writes whole sentences with their comments, as a file that the program can read again.
import ./drawing { Style, draw_tree }
import ./reading { CommentedTree }

pub fn write_drawings(sentences: [CommentedTree], style: Style, width: Int) -> Text {
  sentences
    .map(sentence => comment_lines(sentence) + draw_tree(sentence.tree, style, width))
    .join("===\n")
}

pub fn write_conllu(sentences: [CommentedTree]) -> Text {
  var file = ""
  for sentence in sentences {
    file.add(comment_lines(sentence))
    for at, word in sentence.tree.words {
      head_and_label = match sentence.tree.parents[at] {
        some(parent) => "{parent.word + 1}\t{parent.label}"
        none => "0\troot"
      }

      file.add("{at + 1}\t{word}\t_\t_\t_\t_\t{head_and_label}\t_\t_\n")
    }

    file.add("\n")
  }

  file
}

fn comment_lines(sentence: CommentedTree) -> Text {
  sentence.comments.map(comment => "{comment}\n").join("")
}
