// Random trees, and a careless artist who draws them. This shares no code with the program's own
// drawing, and follows only the notation in README.md.
import random { Rng }
import unicode
import ./reading { CommentedTree }
import ./tree { Arc, Tree }

const vocabulary: List<Text> = [
  "I", "v", "|", "+", "root", "[1]", "n't", "café", "猫", "食べた", "👩‍👩‍👧", "New_York",
]

const labels: List<Text> = ["a", "v", "root", "nmod:of", "x-comp", "my obj", "主語"]

pub type SampleWidth = Int where 1 <= it <= 100

pub fn text_of(chars: [Char]) -> Text { chars.map(c => "{c}").join("") }

fn pick(edit rng: Rng, choices: [Text]) -> Text { choices[rng.below(choices.size)] }

fn shuffled(edit rng: Rng, count: Size) -> List<Size> {
  var order = List<Size>.filled_by(count, at => at)
  rng.shuffle(edit order)
  order
}

// Some of these would make a comment or a divider of a line that they start, some would join a
// space beside them, and some look like a quoted field.
pub fn awkward_words(edit rng: Rng) -> List<Text> {
  awkward: List<Text> = [
    "#",
    "#tag",
    "#\u{fe0f}\u{20e3}",
    "\u{ad}#",
    "===",
    "====",
    "==",
    "===>",
    "\u{ad}",
    "1",
    "ाक",
    "കൎ",
    "🏻",
    "\u{200d}\u{647}",
    "\u{1837}\u{180e}\u{1820}",
    `"`,
    `""`,
    `","`,
    `""""`,
    `"#1"`,
    `"1"`,
    `"a""b"`,
    `"a"b"`,
  ]
  var words = random_words(edit rng)
  for edit word in words {
    if rng.chance(0.6) { word = pick(edit rng, awkward) }
  }

  words
}

pub fn random_words(edit rng: Rng) -> List<Text> {
  count = rng.between(1, 10)
  List.filled_by(count, _ => pick(edit rng, vocabulary))
}

// Any tree can come out, so most have arcs that cross.
pub fn random_tree(edit rng: Rng, words: [Text]) -> Tree { labeled_tree(edit rng, words, labels) }

// Some of these labels would pass for a line at the end of a bar, some would join the bar, and some
// look like a quoted field.
pub fn awkward_tree(edit rng: Rng) -> Tree {
  awkward: List<Text> = [
    "obj??",
    "==a",
    "__",
    "**x y**",
    "ーー",
    "ाक",
    "കൎ",
    "ำ??",
    "a",
    "主語",
    `"q"`,
    `""`,
    `"a b"`,
  ]
  words = awkward_words(edit rng)
  labeled_tree(edit rng, words, awkward)
}

fn labeled_tree(edit rng: Rng, words: [Text], choices: [Text]) -> Tree {
  order = shuffled(edit rng, words.size)
  var arcs = List<Arc>()
  for at in 1..order.size {
    arcs.push(Arc {
      head: order[rng.below(at)],
      dependent: order[at],
      label: pick(edit rng, choices),
    })
  }

  Tree(copy words, arcs) catch _ { panic("each word hangs from one that's already in the tree") }
}

// Each has up to two of `comments`, and is an awkward tree with the chance `awkward_share`.
pub fn random_sentences(
  edit rng: Rng,
  comments: [Text],
  awkward_share: F64,
) -> List<CommentedTree> {
  List.filled_by(rng.between(1, 3), _ => CommentedTree {
    comments: List.filled_by(rng.below(3), _ => pick(edit rng, comments)),
    tree: if rng.chance(awkward_share) {
      awkward_tree(edit rng)
    } else {
      random_tree(edit rng, random_words(edit rng))
    },
  })
}

// Draws `tree` with random line breaks, spacing, heights and characters.
pub fn scribble(edit rng: Rng, tree: Tree, marks_root: Bool = false) -> Text {
  var drawing = "", start = 0
  while start < tree.words.size {
    end = if rng.chance(0.3) {
      tree.words.size
    } else {
      start + 1 + rng.below(tree.words.size - start)
    }

    var canvas = scribble_line(edit rng, tree, start, end)
    if marks_root and start <= tree.root < end { canvas.mark_root(edit rng, tree.root - start) }
    drawing.add(canvas.rows.map(row => row.join("") + "\n").join("") + "\n")
    start = end
  }

  drawing
}

type Canvas { rows: List<List<Text>> }

fn Canvas.write(edit self, row: Int, column: Int, text: Str) {
  var at = column, invisible = ""
  for grapheme in unicode.graphemes(text) {
    width = unicode.display_width(grapheme)
    if width == 0 {
      invisible.add(grapheme)
      continue
    }

    @rows[row].grow_to(at + width, " ")
    for offset in 0..width {
      @rows[row][at + offset] = if offset == 0 {
        replace(edit invisible, "") + grapheme
      } else {
        ""
      }
    }

    at += width
  }
}

const room = 14  // This is enough for a tag and a label.

// An arc is known by its dependent, which is also its tag.
fn scribble_line(edit rng: Rng, tree: Tree, start: Int, end: Int) -> Canvas {
  var arcs = List<(Size, Size)>()
  for word in shuffled(edit rng, tree.words.size) {
    parent = tree.parents[word] else continue
    is_here = start <= word < end or start <= parent.word < end
    passes = min(word, parent.word) < start and max(word, parent.word) >= end
    if is_here or (passes and rng.chance(0.5)) { arcs.push((word, parent.word)) }
  }

  feet_row = arcs.size
  var canvas = Canvas { rows: List.filled(feet_row + 2, List<Text>()) }
  var columns = Map<(Size, Size), Int>(), x = room + tree.words.size
  for word in start..end {
    ends = arcs.filter(((dependent, head)) => word == dependent or word == head)
    canvas.write(feet_row + 1, x, tree.words[word])
    first = x + rng.below(unicode.display_width(tree.words[word])) - rng.below(max(ends.size, 1))
    for offset, at in shuffled(edit rng, ends.size) { columns[(ends[at].0, word)] = first + offset }
    x += 8 + 2 * tree.words.size + room + rng.below(3)
  }

  // Bars are drawn from the top, each over the stems that it crosses.
  var stems = List<Int>()
  for row, (dependent, head) in arcs {
    left = columns.get((dependent, min(dependent, head)))
    right = columns.get((dependent, max(dependent, head)))
    from = left else 0
    to = right else x
    for column in from..to { canvas.write(row, column, pick(edit rng, ["-", "─"])) }
    for stem in stems {
      crossings: List<Text> = ["|", "+", "┼", "-"]
      canvas.write(row, stem, if from < stem < to { pick(edit rng, crossings) } else { "│" })
    }

    canvas.write(
      row,
      from,
      if left is none { "[{dependent}]" } else { pick(edit rng, ["+", "┌", "╭"]) },
    )
    canvas.write(
      row,
      to,
      if right is none { "[{dependent}]" } else { pick(edit rng, ["+", "┐", "╮"]) },
    )
    if start <= dependent < end or rng.chance(0.3) {
      canvas.write(row, from + 3 + rng.below(3), tree.parents[dependent]?.label else "")
    }

    for column in [left, right] {
      if column is some(stem) { stems.push(stem) }
    }
  }

  for (dependent, word), column in columns {
    canvas.write(feet_row, column, if word == dependent { pick(edit rng, ["v", "▼"]) } else { "|" })
  }

  canvas
}

fn Canvas.cell(self, row: Int, column: Int) -> Str { @rows[row].get(column) else " " }

// Writes "root" on top, and draws its stem down through the bars to the line's word number `word`.
fn Canvas.mark_root(edit self, edit rng: Rng, word: Int) {
  feet_row = @rows.size - 2
  starts = List
    .filled_by(@rows[feet_row + 1].size, column => column)
    .filter(column => @cell(feet_row + 1, column) != " " and @cell(feet_row + 1, column - 1) == " ")
  var stem = starts[word]
  while @cell(feet_row, stem) != " " { stem += 1 }

  for row in 0..feet_row {
    (left, here, right) = (@cell(row, stem - 1), @cell(row, stem), @cell(row, stem + 1))
    is_in_label = [left, right].all(cell => "a" <= cell <= "z")
    if is_in_label or here is not " " | "-" | "─" { continue }

    // Beside any other mark, a + could be a corner.
    var choices: List<Text> = if here == " " { ["│"] } else { ["|", "┼", "-"] }
    if left is "-" | "─" and right is "-" | "─" { choices.push("+") }
    @write(row, stem, pick(edit rng, choices))
  }

  @write(feet_row, stem, pick(edit rng, ["v", "|"]))
  @rows.insert(0, [])
  @write(0, stem - rng.below(4), "root")
}

// Writes `tree` as a word list, with random padding, skipped lines and counts of fields.
pub fn list_out(edit rng: Rng, tree: Tree) -> Text {
  var list = ""
  for at, parent in tree.parents {
    if rng.chance(0.2) { list.add("{at + 1}-{at + 2}\tskipped\n") }

    word = tree.words[at].replace("_", pick(edit rng, ["_", " "]))
    head = if parent is some(known) { "{known.word + 1}" } else { "0" }
    label = parent?.label else pick(edit rng, labels)
    fields: List<Text> = if rng.chance(0.5) {
      [word, head, label]
    } else {
      [word, "lemma", "X", "", "A=b|C=d", head, label, "9:x", "_"]
    }

    list.add("{at + 1}")
    for field in fields {
      list.add("\t{" ".repeat(rng.below(2))}{field}{" ".repeat(rng.below(2))}")
    }

    list.add(pick(edit rng, ["\n", "\r\n"]))
  }

  list
}

// Lists a good sentence in lines 1 and 2, and then `tree` with a few characters of `noise` in it.
pub fn damaged_list(edit rng: Rng, tree: Tree, noise: [Char]) -> Text {
  var chars = list_out(edit rng, tree).char_list()
  for _ in 0..=rng.below(3) {
    chars.insert(rng.below(chars.size), noise[rng.below(noise.size)])
  }

  "1\tFine\t0\t\n\n" + text_of(chars)
}

// Saves rows of values as a spreadsheet would. It quotes any value that has a quote, and of the
// others either none, some or all.
pub fn save_sheet(edit rng: Rng, rows: [List<Text>]) -> Text {
  share = [0.0, 0.5, 1.0][rng.below(3)]
  var file = ""
  for row in rows {
    for at, value in row {
      if at > 0 { file.add("\t") }

      is_quoted = value.has('"') or rng.chance(share)
      if is_quoted { file.push('"') }
      for c in value.chars {
        file.add(if c == '"' { `""` } else { "{c}" })
      }

      if is_quoted { file.push('"') }
    }

    file.add(pick(edit rng, ["\n", "\r\n"]))
  }

  file
}

// Builds a tree from words such as `the<2:det`, whose heads count from 1. The root has no `<`.
pub fn parse_tree(text: Str) -> Tree {
  var words = List<Text>(), arcs = List<Arc>()
  for entry in text.words() {
    (word, parent) = entry.cut('<')
    if parent is some(head_and_label) {
      (head, label) = head_and_label.cut(':')
      number = head.to_int() else panic("a head is a number")
      arcs.push(Arc { head: number - 1, dependent: words.size, label: label else "dep" })
    }

    words.push(word)
  }

  Tree(words, arcs) catch _ { panic("a sample is a tree") }
}

// Describes each word as `word<head:label`, with heads counted from 1.
pub fn describe(tree: Tree) -> Text {
  var words = copy tree.words
  for word, parent in tree.parents {
    if parent is some(known) { words[word].add("<{known.word + 1}:{known.label}") }
  }

  words.join(" ")
}

// Divides `letters` into words at random.
pub fn random_division(edit rng: Rng, letters: Str) -> List<Text> {
  var words = List<Text>()
  for c in letters.chars {
    if words.is_empty() or rng.chance(0.6) { words.push("") }
    words[words.size - 1].push_char(c)
  }

  words
}

pub fn arcs_of(tree: Tree) -> List<Arc> {
  var arcs = List<Arc>()
  for dependent, parent in tree.parents {
    if parent is some(known) {
      arcs.push(Arc { head: known.word, dependent, label: known.label })
    }
  }

  arcs
}
