import random
import ./comparison { compare }
import ./samples { parse_tree, random_division, random_tree }

fn redrawn(first: Str, second: Str) -> Text {
  comparison = compare(parse_tree(first), parse_tree(second))
  pieces = cut_into_pieces(comparison)
  arcs = disputed_arcs(comparison, pieces).map(arc => "{arc.head}>{arc.dependent} {arc.label}")
  "{pieces.map(piece => piece.shown()).join(" ")}; {arcs.join(", ")}"
}

test "only disputed arcs are kept, and a dispute over a label is one arc" {
  expect redrawn("a<2:x b c<2:y", "a<3:x b c<2:y") == "a b c; 1>0 A:x, 2>0 B:x"
  expect redrawn("a<2:x b", "a<2:y b") == "a b; 1>0 A:x B:y"
}

test "the sentence is cut wherever either side cut it" {
  expect redrawn("研究生<2:a 命", "研究<2:b 生命") == "研究~ 生~ 命; 2>0 A:a, 1>0 B:b"
  expect redrawn("to<2 New_York", "to<2 New_York") == "to New_York; "
  expect redrawn("aé b<1", "a éb<1") == "a~ é~ b; "
}

test "each disputed arc is kept once, at the start of its words" (seed: u32) {
  var rng = random.new(seed)
  first = random_tree(edit rng, random_division(edit rng, "abé猫cd"))
  second = random_tree(edit rng, random_division(edit rng, "abé猫cd"))
  comparison = compare(first, second)
  pieces = cut_into_pieces(comparison)
  arcs = disputed_arcs(comparison, pieces)
  expect pieces.map(piece => piece.text).join("") == "abé猫cd"

  for (name, side) in [("A:", comparison.first), ("B:", comparison.second)] {
    tree = side.analysis.tree
    for word, parent in tree.parents {
      kept = arcs.filter(
        arc => arc.label.contains(name) and tree.words[word].starts_with(pieces[arc.dependent].text)
      )
      if side.is_disputed[word] and parent is some(known) {
        expect kept.size == 1 and kept[0].label.contains("{name}{known.label}")
        expect tree.words[known.word].starts_with(pieces[kept[0].head].text)
      } else {
        expect kept.is_empty()
      }
    }

    expect arcs.count(arc => arc.label.contains(name))
      == side.is_disputed.count(is_disputed => is_disputed)
        - if side.is_disputed[tree.root] { 1 } else { 0 }
  }
}
