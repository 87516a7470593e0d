import random
import ./reading { read_sentences }
import ./samples { SampleWidth, arcs_of, awkward_words, parse_tree, random_tree, random_words }

test "arcs nest and cross, and a short word has room for its stems" {
  tree = parse_tree("A<2:det hearing<4:nsubj is<4:aux set on<6:case it<2:nmod now<4:obl")
  expect redraw(tree.words, arcs_of(tree), :box, 80) == """
           ┌─────────nmod─────────┐
           │┌──nsubj───┐┌───obl───│──┐
    ┌─det─┐││   ┌─aux─┐││ ┌─case─┐│  │
    ▼     ││▼   ▼     │││ ▼      │▼  ▼
    A   hearing is    set on     it now

    """
}

test "a stem passes behind a label only where the label can't go beside it" {
  (label, bar) = each(("four", "+four|----+"), ("longer", "+-longer--+"))
  arcs = [Arc { head: 0, dependent: 2, label }, Arc { head: 1, dependent: 3, label: "b" }]
  expect redraw(["aaa", "bbbbb", "ccc", "ddddd"], arcs, :ascii, 80).lines()[1] == " {bar}    |"
}

test "what's drawn reads back as the same tree" (seed: u32, style: Style, width: SampleWidth) {
  var rng = random.new(seed)
  tree = random_tree(edit rng, random_words(edit rng))
  read_back = read_sentences(redraw(tree.words, arcs_of(tree), style, width))
  expect read_back.size == 1 and read_back[0].tree.words == tree.words
  expect read_back[0].tree.parents == tree.parents
}

test "an arc that leaves its line is tagged, and skips the lines that it only passes" {
  tree = parse_tree("Take the<3:det rubbish<1:obj out<1:prt")
  expect redraw(tree.words, arcs_of(tree), :ascii, 16) == """
     +--[1]
     |+-[2]
     ||
    Take

    [2]--obj---+
        +-det-+|
        v     |v
       the  rubbish

    [1]-prt-+
            v
           out

    """
}

fn widest_row(drawing: Str) -> Int {
  drawing.lines().map(row => unicode.display_width(row)).max() else 0
}

test "no other line breaks would fit in fewer rows" (seed: u32, width: SampleWidth) {
  var rng = random.new(seed)
  tree = random_tree(edit rng, random_words(edit rng).first_items(6))

  // As in a comparison, only some arcs are drawn.
  var arcs = List<Arc>()
  for arc in arcs_of(tree) {
    if rng.chance(0.7) { arcs.push(arc) }
  }

  check_line_breaks(
    redraw(tree.words, arcs, :ascii, width),
    Layout(tree.words, arcs, :person),
    width,
  )
}

test "nor would they for a whole tree, whose indents count toward the width" (seed: u32) {
  var rng = random.new(seed)
  tree = random_tree(edit rng, awkward_words(edit rng).first_items(6))
  width = rng.between(1, 40)
  check_line_breaks(
    draw_tree(tree, :ascii, width),
    Layout(tree.words, arcs_of(tree), :program),
    width,
  )
}

// Tries every way to break the sentence into lines.
fn check_line_breaks(drawing: Str, layout: Layout, width: Int) {
  for breaks in 0..1 << (layout.slots.size - 1) {
    var lines = List<PlacedLine>(), start = 0
    for end in 1..=layout.slots.size {
      if end == layout.slots.size or (breaks >> (end - 1)) % 2 == 1 {
        lines.push(layout.line(start, end))
        start = end
      }
    }

    other = draw_lines(layout, lines, :ascii)
    if widest_row(other) <= width {
      expect widest_row(drawing) <= width and drawing.lines().size <= other.lines().size
    }
  }
}

test "a line is as tall and as wide as the choice of breaks takes it to be" (seed: u32) {
  var rng = random.new(seed)
  tree = random_tree(edit rng, random_words(edit rng))
  layout = Layout(tree.words, arcs_of(tree), :person)
  var lines = List<PlacedLine>(), start = 0
  while start < tree.words.size {
    end = min(start + 1 + rng.below(3), tree.words.size)
    lines.push(layout.line(start, end))
    start = end
  }

  for at, drawn in draw_lines(layout, lines, :ascii).split_text("\n\n").list() {
    expect lines[at].height() == drawn.lines().size + 1
    expect lines[at].width(layout) == widest_row(drawn)
  }
}

test "only a word that's alone on its line sticks out past the width" (seed: u32) {
  var rng = random.new(seed)
  tree = random_tree(edit rng, random_words(edit rng))
  width = rng.between(1, 30)
  for drawn in redraw(tree.words, arcs_of(tree), :ascii, width).split_text("\n\n") {
    words = drawn.lines().last() else panic("a line has words")
    expect widest_row(drawn) <= width or words.words().count() == 1
  }
}

test "a label takes no room beside its arrowhead if its bar is long enough already" {
  tree = parse_tree("It<4:nominal-subject was<4:auxiliary unquestionably<4:adv seen")
  expect redraw(tree.words, arcs_of(tree), :ascii, 26) == """
    +----nominal-subject----+
    |   +----auxiliary-----+|
    |   |        +--adv---+||
    v   v        v        |||
    It was unquestionably seen

    """
}

// This knows nothing of the layout. Each word is a little wider than its stems.
test "a sentence whose labels fit between its words isn't spread out or broken" (seed: u32) {
  var rng = random.new(seed)
  shape = random_tree(edit rng, random_words(edit rng))
  var arcs = arcs_of(shape)
  margin = rng.between(1, 4)
  words = List.filled_by(shape.words.size, word => {
    "w".repeat(2 * margin + arcs.count(arc => word == arc.head or word == arc.dependent))
  })

  for edit arc in arcs {
    between = words[min(arc.head, arc.dependent) + 1..max(arc.head, arc.dependent)]
    room = 2 * margin + 1 + between.sum(word => word.size + 1)
    arc.label = "x".repeat(if rng.chance(0.5) { room - 2 } else { 1 + rng.below(room - 2) })
  }

  sentence = words.join(" ")
  drawing = redraw(words, arcs, :ascii, sentence.size)
  expect drawing.lines().last() == some(sentence[..])
  expect arcs_of(read_sentences(drawing)[0].tree) == arcs
}
