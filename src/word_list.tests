// The words, heads and labels of a list, and the tree that they make.
import random
import ./helpers { read }
import ./reading { read_sentences }
import ./samples { list_out, random_tree, random_words, scribble }

test "a line has four fields or ten, and the root's label is ignored" {
  label = each("root", "ROOT", "", "a|b")
  expect read(["1;We;2;nsubj", "2;go;went;VERB;;\u{1b};0;{label};1:x|y;"]) == "We<2:nsubj go"
}

test "words and labels mean what they would in a drawing" {
  text =
    each("e\u{301}", "a\u{200b}b\u{200d}", "ی\u{200d}", "❤\u{fe0f}", "\u{ad}", "#1", "x-y", "==")
  expect read(["1;a;0;", "2; {text} ;1; {text} "])
    == read(["+-{text}-[1]", "|", "a", "", "[1]+", "   v", "   {text}"])
}

test "a list and a drawing give the same tree" (seed: u32) {
  var rng = random.new(seed)
  tree = random_tree(edit rng, random_words(edit rng))
  expect read_sentences(list_out(edit rng, tree))[0].tree == tree
  expect read_sentences(scribble(edit rng, tree))[0].tree == tree
}

test "a line needs the right count of fields, and the next number" {
  count = each(1, 2, 3, 5, 9, 11)
  expect read(["1;x;0;", "2" + ";1".repeat(count - 1)])
    == "2:1: a word needs 4 or 10 fields, divided by tabs, but this line has {count}"
  number = each("1", "3", "0", "", "+2", "2-", ".2", "2.1.1", "1-2.1", "99999999999999999999")
  expect read(["1;x;0;", "{number};y;1;a"]) == "2:1: this should be word number 2"
}

test "a head is 0 or a word of its own sentence" {
  head = each("3", "-1", "", " ", "_", "1.1", "99999999999999999999")
  expect read(["1;x;0;", "2;猫e\u{301};{head};a", "", "1;x;0;"])
    == "2:7: a head is 0 or the number of a word in this sentence"
}

test "a word that no drawing could hold is refused" {
  word = each("", " ", "\u{200b}", "\u{301}a", "a\u{1b}", "a\rb", "a\u{2028}b")
  expect read(["1;{word};0;"]).starts_with("1:3: no drawing could hold the word")
}

test "a label that no drawing could hold is refused" {
  label = each(
    "",
    " ",
    "\u{200b}",
    "a|b",
    "a+b",
    "[a]",
    "a  b",
    "a\u{3000}b",
    "-a",
    "a-",
    "a--b",
    "a - b",
    "a–b",
    "a┬b",
    "━a",
    "<-obj",
    "obj ?",
    ">",
    "\u{301}a",
    "a\u{1b}",
  )
  expect read(["1;x;0;", "2;y;_;_;_;_;1;{label};_;_"])
    .starts_with("2:15: no drawing could hold the label")
}

test "what isn't one tree is refused at a head" {
  expect read(["1;x;0;", "2;y;1;a", "3;zz;0;"])
    == `3:6: neither "x" nor "zz" has a parent, but only one word can be the root`
  expect read(["1;x;1;a"]) == "1:5: the arcs form a cycle: x -> x"
  expect read(["1;w;4;a", "2;x;0;", "# note", "3;y;4;a", "4;z;3;a"])
    == "4:5: the arcs form a cycle: y -> z -> y"
}

// By Cayley's formula, there are n^(n-1) rooted trees on n words.
test "of all the lists of up to five words, just the trees are accepted" {
  count = each(1..=5)
  choices = count + 2
  var accepted = 0
  for code in 0..choices.pow(count) {
    heads = List.filled_by(count, word => code / choices.pow(word) % choices)
    lines = List.filled_by(count, word => "{word + 1}\tw\t{heads[word]}\ta")
    sentences = read_sentences(lines.join("\n")) catch _ { continue }
    expect sentences[0].tree.parents.map(parent => (parent?.word else -1) + 1) == heads
    accepted += 1
  }

  expect accepted == count.pow(count - 1)
}
