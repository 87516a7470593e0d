import random
import unicode
import ./reading { read_sentences }
import ./samples { SampleWidth, awkward_tree, damaged_list, random_sentences }

const remarks: List<Text> = [
  "#",
  "# text = a\tb  ",
  "\u{200f}#===",
  "#1\tx\t0\troot",
  "#\t\"a\"\t\"\"",
]

test "CoNLL-U reads back as the same sentences" (seed: u32) {
  var rng = random.new(seed)
  sentences = random_sentences(edit rng, remarks, awkward_share: 0.7)
  expect read_sentences(write_conllu(sentences)) == sentences
}

test "drawings read back as the same sentences" (seed: u32, style: Style, width: SampleWidth) {
  var rng = random.new(seed)
  sentences = random_sentences(edit rng, remarks, awkward_share: 0.7)
  expect read_sentences(write_drawings(sentences, style, width)) == sentences
}

test "the check notices another word, head, label, comment or count of sentences" {
  file = "#a\n1\tx\t0\t\n2\ty\t1\tb\n3\tz\t1\tc\n"
  sentences = read_sentences(file)
  expect reads_as(file, sentences)
  (right, wrong) = each(
    ("y", "Y"),
    ("1\tc", "2\tc"),
    ("b", "B"),
    ("#a", "#a "),
    ("c\n", "c\n\n1\tx\t0\t"),
    ("3", "4"),
  )
  expect not reads_as(file.replace(right, wrong), sentences)
}

const noise =
  " \t\n\r#=-.|+[0129_?\"猫\u{301}\u{200b}\u{200d}\u{180e}\u{feff}\u{ad}\u{3000}ाൎ🏻".char_list()

test "a damaged list is refused at a field, or can be written in both formats" (
  seed: u32,
  style: Style,
  width: SampleWidth,
) {
  var rng = random.new(seed)
  tree = awkward_tree(edit rng)
  file = damaged_list(edit rng, tree, noise)
  sentences = read_sentences(file) catch refusal {
    var starts: List<Int> = [1]
    for field in file.lines()[refusal.place.line - 1].split('\t') {
      starts.push(starts[starts.size - 1] + unicode.display_width(field) + 1)
    }

    expect refusal.place.line >= 3 and starts.has(refusal.place.column)
    return
  }

  for format in [Format.conllu, :drawings(style, width)] {
    expect read_sentences(write(sentences, format)) == sentences
  }
}
