import random
import ./reading { read_sentences }
import ./samples { parse_tree, random_division, random_tree, random_words, scribble }
import ./slow_comparison { slow_disputes }

// Lists the words whose parents are disputed, on each side.
fn disputes(first: Str, second: Str) -> Text {
  comparison = compare(parse_tree(first), parse_tree(second))
  "{disputed_words(comparison.first)}/{disputed_words(comparison.second)}"
}

fn disputed_words(side: Side) -> Text {
  var words = List<Text>()
  for at, word in side.analysis.tree.words {
    if side.is_disputed[at] { words.push(word) }
  }

  words.join(" ")
}

test "a different head, label or root is disputed" {
  expect disputes("a<2 b c<2", "a<3 b c<2") == "a/a"
  expect disputes("a<2:obj b", "a<2:Obj b") == "a/a"
  expect disputes("a<2 b", "a b<1") == "a b/a b"
}

test "a repeated word isn't mistaken for its twin" {
  expect disputes("had had<1 it<1", "had had<1 it<2") == "it/it"
}

test "an arc inside the other's word isn't disputed" {
  expect disputes("eat icecream<1:obj", "eat ice<3:compound cream<1:obj") == "/"
  expect disputes("in<2:case New_York", "in<3:case New<3:flat York") == "/"
  expect disputes("می\u{200c}روم", "می<2:aux روم") == "/"
  expect disputes("간다", "\u{1100}\u{1161} \u{11ab}다<1") == "/"
}

test "dividing a word doesn't hide a disagreement about it" {
  expect disputes("eat icecream<1:obj", "eat ice<3:compound cream<1:obl") == "icecream/cream"
  expect disputes("don't<2:aux go", "do<3:aux n't<3:advmod go") == "/n't"

  // No boundary among these five letters is shared, but the two heads of x are still apart.
  expect disputes("ab cde<1 x<1", "a bcd<1 e<1 x<3") == "x/x"
}

test "different letters can't be compared" {
  expect disputes("le<2 chat", "le<2 chien") fails DifferentLetters {
    first_word: some("chat"),
    second_word: some("chien"),
  }

  expect disputes("go", "go !<1") fails DifferentLetters {
    first_word: none,
    second_word: some("!"),
  }

  expect disputes("_ a<1", "a") fails DifferentLetters {
    first_word: some("_"),
    second_word: some("a"),
  }
}

test "punctuation, digits, case and accents all make a different sentence" {
  other = each("a-b", "a.b", "a'b", "a,b", "a1b", "a~b", "a\u{2011}b", "aB", "áb", "ａb", "ba")
  expect disputes("ab", other) fails DifferentLetters { first_word: some("ab"), .. }
}

test "an underscore, an invisible character or the way that an accent was typed doesn't" {
  expect disputes("\u{e9}b", each("\u{e9}_b", "_\u{e9}b_", "\u{e9}\u{200d}b", "e\u{301}b")) == "/"
}

test "two drawings of one tree never disagree" (seed: u32) {
  var rng = random.new(seed)
  tree = random_tree(edit rng, random_words(edit rng))
  first = read_sentences(scribble(edit rng, tree))[0].tree
  second = read_sentences(scribble(edit rng, tree))[0].tree
  expect compare(first, second).is_agreed()
}

test "any two divisions are compared as a slow model does" (seed: u32) {
  var rng = random.new(seed)
  first = random_tree(edit rng, random_division(edit rng, "abé猫cd"))
  second = random_tree(edit rng, random_division(edit rng, "abé猫cd"))
  comparison = compare(first, second)
  expect comparison.first.is_disputed == slow_disputes(first, second)
  expect comparison.second.is_disputed == slow_disputes(second, first)
}

// Underscores and soft hyphens aren't letters, but a division can leave a word with nothing else.
fn text_with_blanks(edit rng: random.Rng) -> Text {
  fillers = ["", "", "_", "__", "___", "\u{ad}"]
  ["a", "?", "猫", "."].map(letter => "{fillers[rng.below(fillers.size)]}{letter}").join("")
}

test "one text is compared wherever its spaces are, and two never are" (seed: u32) {
  var rng = random.new(seed)
  text = text_with_blanks(edit rng)

  // In the same sentence, an underscore can still stand for the other's space.
  first = random_tree(edit rng, random_division(edit rng, text) + ["x_y", "_"])
  second = random_tree(edit rng, random_division(edit rng, text) + ["x", "y_"])
  _ = compare(first, second)
  _ = compare(second, first)

  other = random_tree(edit rng, random_division(edit rng, text.replace("?", "!")) + ["x_y", "_"])
  expect compare(first, other) fails DifferentLetters { .. }
}
