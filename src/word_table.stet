// The word-by-word table.
import unicode
import ./tree { Tree }

// Words are numbered from 1, so that the root's head can be 0, as it is in treebanks.
pub fn word_table(tree: Tree) -> Text {
  var rows: List<List<Text>> = [["#", "word", "head", "head word", "label"]]
  for at, word in tree.words {
    rows.push(match tree.parents[at] {
      some(parent) => ["{at + 1}", word, "{parent.word + 1}", tree.words[parent.word], parent.label]
      none => ["{at + 1}", word, "0", "-", "root"]
    })
  }

  unicode.format_table(rows, [:right, :left, :right])
}
