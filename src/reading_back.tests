import ./drawing { draw_tree, redraw }
import ./reading { read_sentences }
import ./samples { arcs_of, parse_tree }

test "words that would be a comment are indented with their arcs, which takes a column" {
  tree = parse_tree("#tag<2:nsubj trends")
  expect draw_tree(tree, :ascii, 14) == "  +-nsubj-+\n  v       |\n #tag   trends\n"
  expect draw_tree(tree, :ascii, 13) == "  +-nsubj-[1]\n  v\n #tag\n\n[1]-+\n    |\n  trends\n"
}

test "a redrawing is never indented" {
  tree = parse_tree("#tag<2:nsubj trends")
  expect redraw(tree.words, arcs_of(tree), :ascii, 13) == " +-nsubj-+\n v       |\n#tag   trends\n"
}

test "a line is indented only if it would be mistaken" {
  expect draw_tree(parse_tree("==="), :ascii, 80) == " ===\n"
  expect draw_tree(parse_tree("=== \u{ad}<1:a"), :ascii, 80).ends_with("\n ===  \u{ad}\n")
  expect draw_tree(parse_tree("=== x<1:a"), :ascii, 80).ends_with("\n===  x\n")

  // Its three stems already move this word off the margin.
  expect draw_tree(parse_tree("# x<1:a y<1:a z<1:a"), :ascii, 80).starts_with("+")
}

test "a label that would pass for a line is kept off its bar's end, except in a redrawing" {
  tree = parse_tree("aaaaa<3:?? b<4:b ccc<4:x ddddd")
  expect draw_tree(tree, :ascii, 80).lines()[1] == "  +-??|-++-x-+|"
  expect redraw(tree.words, arcs_of(tree), :ascii, 80).lines()[1] == "  +??-|-++-x-+|"
}

test "a label or a word that would join what's beside it is set apart" {
  expect draw_tree(parse_tree("കൎ കൎ<1:ाൎ"), :ascii, 80)
    == "+- ाൎ -+\n|      v\nകൎ\u{200b}     കൎ\n"

  // In this drawing, the prefix has taken a space into the first word.
  tree = read_sentences("+-a-+\n|   v\nകൎ  x")[0].tree
  expect read_sentences(draw_tree(tree, :ascii, each(1, 80)))[0].tree == tree
}
