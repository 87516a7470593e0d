import random
import ./drawing { Style, redraw }
import ./samples { SampleWidth, random_words }

// Two people's disputed arcs are no tree: a word may have two parents, or none.
fn random_arcs(edit rng: random.Rng, word_count: Size) -> List<Arc> {
  var arcs = List<Arc>()
  for number in 0..rng.below(2 * word_count) {
    head = rng.below(word_count)
    dependent = rng.below(word_count)
    if head != dependent {
      arcs.push(Arc { head, dependent, label: "A:{number.zero_pad(2)} B:x" })
    }
  }

  arcs
}

test "any set of arcs is drawn so that just those are traced" (
  seed: u32,
  style: Style,
  width: SampleWidth,
) {
  var rng = random.new(seed)
  words = random_words(edit rng)
  arcs = random_arcs(edit rng, words.size)
  drawing = redraw(words, arcs, style, width + each(0, 100))

  var sentence = Sentence {}
  for block in drawing.split_text("\n\n") {
    sentence.add_line(read_line(block.lines().map(text => Row(1, text)), sentence.words.size))
  }

  expect sentence.words.map(word => word.text) == words and sentence.waiting.is_empty()
  expect sentence.arcs.sorted_by(arc => arc.label) == arcs
}

test "on one line, there are as many rows of bars as arcs over the busiest gap" (seed: u32) {
  var rng = random.new(seed)
  words = random_words(edit rng)
  arcs = random_arcs(edit rng, words.size)
  busiest = List
      .filled_by(words.size, gap => arcs.count(arc => (arc.head < gap) != (arc.dependent < gap)))
      .max()
    else 0
  expect redraw(words, arcs, :box, 10_000).lines().size
    == if busiest == 0 { 1 } else { busiest + 2 }
}
