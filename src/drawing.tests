import random
import ./reading { read_sentences }
import ./samples { arcs_of, parse_tree, random_tree, random_words }

test "arcs nest and cross, and a short word has room for its stems" {
  tree = parse_tree("A<2:det hearing<4:nsubj is<4:aux set on<6:case it<2:nmod now<4:obl")
  expect draw(tree.words, arcs_of(tree), :box) == """
           ┌───────────nmod───────────┐
           │┌────nsubj─────┐┌───obl───│─────┐
    ┌─det─┐││       ┌─aux─┐││ ┌─case─┐│     │
    ▼     ││▼       ▼     │││ ▼      │▼     ▼
    A   hearing     is    set on     it    now

    """
}

test "what's drawn reads back as the same tree" (seed: u32, style: Style) {
  var rng = random.new(seed)
  tree = random_tree(edit rng, random_words(edit rng))
  read_back = read_sentences(draw(tree.words, arcs_of(tree), style))
  expect read_back.size == 1 and read_back[0].words == tree.words
  expect read_back[0].parents == tree.parents
}
