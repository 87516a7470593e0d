// A slow model of README.md's rule for what's disputed. It shares no code with the comparison.
import ./tree { Tree }

// Every letter is different, so a word can be known by its letters alone.
pub fn slow_disputes(mine: Tree, theirs: Tree) -> List<Bool> {
  List.filled_by(mine.words.size, word => {
    (dependent, head, label) = arc_of(mine, word)
    is_within = theirs.words.any(whole => whole.contains(dependent) and whole.contains(head))
    is_drawn = List
      .filled_by(theirs.words.size, other => arc_of(theirs, other))
      .any(
        arc => share_a_letter(arc.0, dependent) and share_a_letter(arc.1, head) and arc.2 == label
      )
    not is_within and not is_drawn
  })
}

fn arc_of(tree: Tree, word: Size) -> (Text, Text, Text) {
  parent = tree.parents[word] else return (tree.words[word], "^", "")
  (tree.words[word], tree.words[parent.word], parent.label)
}

fn share_a_letter(a: Str, b: Str) -> Bool { a.chars.any(c => b.contains("{c}")) }
