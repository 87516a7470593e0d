// Describes each word as `word<head:label`, with heads counted from 1, or else gives the refusal.
fn read(lines: [Str]) -> Text {
  trees = read_sentences(lines.join("\n")) catch refusal {
    return "{refusal.place.line}:{refusal.place.column}: {refusal.fault.message()}"
  }

  trees.map(tree => describe(tree)).join(" / ")
}

fn describe(tree: Tree) -> Text {
  var words = copy tree.words
  for word, parent in tree.parents {
    if parent is some(known) { words[word].add("<{known.word + 1}:{known.label}") }
  }

  words.join(" ")
}

test "arcs nest and cross" {
  drawing = [
    "          +------obl------+",
    "  +-nmod--|------+        |",
    "  |+nsubj+|      |        |",
    "  |v     ||      v        v",
    "news   arrived  of_war  today",
  ]

  expect read(drawing) == "news<2:nsubj arrived of_war<1:nmod today<2:obl"
}

test "a file may have comments, several sentences, a byte-order mark and CR LF" {
  file = [
    "\u{feff}# one\r",
    "+-a-+\r",
    "v   |\r",
    "x   y\r",
    "# gloss\r",
    "=====\r",
    "",
    "Go!",
    "===",
    "",
  ]
  expect read(file) == "x<2:a y / Go!"
}

test "lines are counted from the top of the file" {
  expect read(["a", "===", "# note", "", "+-+", "| v", "b c"]) == "5:1: this arc has no label"
}

test "an arc needs exactly one arrowhead" {
  expect read(["+a+", "| |", "x y"]).starts_with("1:1: this arc needs an arrowhead")
  expect read(["+a+", "v v", "x y"]) == "1:1: this arc has an arrowhead at both ends"
}

test "what isn't one tree is refused" {
  expect read(["+-a-++-b-+", "|   vv   |", "x   y    z"]) == `2:6: "y" has two parents, "x" and "z"`
  expect read(["+a+", "| v", "x y z"])
    == `3:5: neither "x" nor "z" has a parent, but only one word can be the root`
  expect read(["+----c-----+", "|+-a-++-b-+|", "v|   v|   v|", "x    y    z  root"])
    == "4:1: the arcs form a cycle: x -> y -> z -> x"
  expect read(["+a+", "| v", "word"]) == "3:1: the arcs form a cycle: word -> word"
}

expect read(["# only this", "===", " "]) == "1:1: there is no sentence in this file"
