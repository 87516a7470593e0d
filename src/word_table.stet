// The word-by-word table.
import unicode
import ./tree { Tree }

pub const headings: List<Text> = ["#", "word", "head", "head word", "label"]
pub const alignments: List<unicode.Align> = [:right, :left, :right]

// The row has the word's number and text, its head's number and its label.
pub spec fn is_row_of(row: [Text], tree: Tree, word: Int) -> Bool {
  0 <= word < tree.words.size
    and row.size == 5
    and row[0].bytes == signed_decimal(word + 1)
    and row[1] == tree.words[word]
    and match tree.parents[word] {
      some(parent) => row[2].bytes == signed_decimal(parent.word + 1) and row[4] == parent.label
      none => row[2] == "0" and row[4] == "root"
    }
}

// Words are numbered from 1, so that the root's head can be 0, as it is in treebanks.
pub fn word_row(tree: Tree, at: Size) -> List<Text> {
  claim is_row_of(result, tree, at)

  word = tree.words[at]
  match tree.parents[at] {
    some(parent) => ["{at + 1}", word, "{parent.word + 1}", tree.words[parent.word], parent.label]
    none => ["{at + 1}", word, "0", "-", "root"]
  }
}

pub fn word_table(tree: Tree) -> Text {
  var rows = List.filled_by(tree.words.size, at => word_row(tree, at))
  rows.insert(0, headings)
  unicode.format_table(rows, alignments)
}
