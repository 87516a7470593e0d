import random { Rng }
import ./reading { read_sentences }
import ./samples { awkward_tree, random_tree, random_words }

fn random_sentences(edit rng: Rng) -> List<CommentedTree> {
  remarks: List<Text> = ["#", "# text = a\tb  ", "\u{200f}#===", "#1\tx\t0\troot"]
  List.filled_by(rng.between(1, 3), _ => CommentedTree {
    comments: List.filled_by(rng.below(3), _ => remarks[rng.below(remarks.size)]),
    tree: if rng.chance(0.7) {
      awkward_tree(edit rng)
    } else {
      random_tree(edit rng, random_words(edit rng))
    },
  })
}

test "CoNLL-U reads back as the same sentences" (seed: u32) {
  var rng = random.new(seed)
  sentences = random_sentences(edit rng)
  expect read_sentences(write_conllu(sentences)) == sentences
}

type Width = Int where 1 <= it <= 100

test "drawings read back as the same sentences" (seed: u32, style: Style, width: Width) {
  var rng = random.new(seed)
  sentences = random_sentences(edit rng)
  expect read_sentences(write_drawings(sentences, style, width)) == sentences
}

test "the check notices another word, head, label, comment or count of sentences" {
  file = "#a\n1\tx\t0\t\n2\ty\t1\tb\n3\tz\t1\tc\n"
  sentences = read_sentences(file)
  expect reads_as(file, sentences)
  (right, wrong) = each(
    ("y", "Y"),
    ("1\tc", "2\tc"),
    ("b", "B"),
    ("#a", "#a "),
    ("c\n", "c\n\n1\tx\t0\t"),
    ("3", "4"),
  )
  expect not reads_as(file.replace(right, wrong), sentences)
}
