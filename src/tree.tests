fn tree_of(word_count: Size, ends: [(Size, Size)]) -> Tree {
  arcs = ends.map(((head, dependent)) => Arc { head, dependent, label: "dep" })
  Tree(List.filled_by(word_count, word => "w{word}"), arcs)
}

test "the root is the word with no parent" {
  expect tree_of(1, []).root == 0
  expect tree_of(3, [(1, 0), (1, 2)]).root == 1
}

test "each way of not being a tree is named" {
  expect tree_of(3, [(0, 2), (0, 1), (1, 2)]) fails :two_parents(0, 2)
  expect tree_of(2, [(0, 1), (0, 1)]) fails :two_parents(0, 1)
  expect tree_of(3, [(0, 1)]) fails :two_roots(0, 2)
  expect tree_of(2, [(1, 1)]) fails :cycle(1)

  // Word 0 hangs from the cycle, and isn't on it.
  expect tree_of(4, [(1, 0), (1, 2), (2, 1)]) fails :cycle(1 | 2)
}

// Cayley's formula: there are n^(n-1) rooted trees on n words. Since all that's accepted is a
// tree, reaching that count shows that no tree is refused.
test "every tree of up to five words is accepted" {
  word_count = each(1..=5)
  choices = word_count + 1
  var accepted = 0
  for code in 0..choices.pow(word_count) {
    var ends = List<(Size, Size)>()
    for word in 0..word_count {
      head = code / choices.pow(word) % choices
      if head < word_count { ends.push((head, word)) }
    }

    _ = tree_of(word_count, ends) catch _ { continue }
    accepted += 1
  }

  expect accepted == word_count.pow(word_count - 1)
}
