// The word-by-word table.
import unicode
import ./tree { Tree }

pub const headings: List<Text> = ["#", "word", "head", "head word", "label"]
pub const alignments: List<unicode.Align> = [:right, :left, :right]

// Words are numbered from 1, so that the root's head can be 0, as it is in treebanks.
pub fn word_row(tree: Tree, at: Size) -> List<Text> {
  word = tree.words[at]
  match tree.parents[at] {
    some(parent) => ["{at + 1}", word, "{parent.word + 1}", tree.words[parent.word], parent.label]
    none => ["{at + 1}", word, "0", "-", "root"]
  }
}

pub fn word_table(tree: Tree) -> Text {
  var rows = List.filled_by(tree.words.size, at => word_row(tree, at))
  rows.insert(0, headings)
  unicode.format_table(rows, alignments)
}
