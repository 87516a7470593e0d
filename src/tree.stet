// Checks that a sentence's arcs form one tree. Words and arcs are known here by their positions
// in a list, so nothing about how they were drawn can get into a Tree.

pub data Arc { head: Size, dependent: Size, label: Text }

// What a word depends on.
pub data Parent { word: Size, label: Text }

pub type Tree {
  pub readonly words: List<Text>,
  pub readonly parents: List<Parent?>,
  pub readonly root: Size,
  // Each word is deeper than its parent, which is why there can't be a cycle.
  depths: List<Size?>,
}
  claim @parents.size == @words.size and @depths.size == @words.size and @root < @words.size
  claim every word, parent in @parents { (parent is none) == (word == @root) }
  claim every depth in @depths { depth is not none }
  claim descends(@parents, @depths)

pub type NotATree =
  | two_parents(first_arc: Size, second_arc: Size)
  | two_roots(first_word: Size, second_word: Size)
  | cycle(word: Size)  // The word is on the cycle.

spec fn stays_inside(parents: [Parent?]) -> Bool {
  every parent in parents {
    if parent is some(known) { known.word < parents.size }
  }
}

// Each word whose depth is known is one level below its parent.
spec fn descends(parents: [Parent?], depths: [Size?]) -> Bool {
  depths.size == parents.size and stays_inside(parents) and every word, parent in parents {
    if parent is some(above) and depths[word] is some(depth) {
      depths[above.word] is some(parent_depth) and depth == parent_depth + 1
    }
  }
}

// The parents say just what the arcs do: no arc is lost, altered or invented.
spec fn records(parents: [Parent?], arcs: [Arc]) -> Bool {
  (every arc in arcs {
    arc.dependent < parents.size
      and parents[arc.dependent] is some(parent)
      and parent.word == arc.head
      and parent.label == arc.label
  })
    and every word, parent in parents {
      arcs.count(arc => arc.dependent == word) == if parent is none { 0 } else { 1 }
    }
}

pub fn Tree.new(take words: List<Text>, arcs: [Arc]) -> Tree {
  require words.size > 0
  require arcs.all(arc => arc.head < words.size and arc.dependent < words.size)
  claim if succeeds { result.words == old words and records(result.parents, arcs) }

  parents = find_parents(words.size, arcs)
  depths = find_depths(parents)
  root = parents.find_where(parent => parent is none) else panic("there is no cycle")
  for word in root + 1..parents.size {
    if parents[word] is none { fail NotATree.two_roots(root, word) }
  }

  Tree { words, parents, root, depths }
}

fn find_parents(word_count: Size, arcs: [Arc]) -> List<Parent?> {
  require arcs.all(arc => arc.head < word_count and arc.dependent < word_count)
  claim if succeeds {
    result.size == word_count and stays_inside(result) and records(result, arcs)
  }

  var parents = List<Parent?>.filled(word_count, none)
  for at, arc in arcs {
    if parents[arc.dependent] is not none {
      first = arcs.find_where(other => other.dependent == arc.dependent) else panic("it has one")
      fail NotATree.two_parents(first, at)
    }

    parents[arc.dependent] = Parent { word: arc.head, label: arc.label }
  }

  parents
}

fn find_depths(parents: [Parent?]) -> List<Size?> {
  proved require stays_inside(parents)
  claim if succeeds {
    descends(parents, result) and every depth in result { depth is not none }
  }

  var depths: List<Size?> = parents.map(parent => if parent is none { some(Size(0)) } else { none })
  for start in 0..parents.size {
    // Climb to a word whose depth is known, and then fill in the depths on the way back.
    var path = List<Size>(), reached: Size = start
    while depths[reached] is none {
      invariant (path.first() else reached) == start

      if path.size == parents.size { fail NotATree.cycle(reached) }
      path.push(reached)
      reached = parent_of(parents, reached)
    }

    for word in reverse path {
      invariant every done in 0..start { depths[done] is not none }

      above = depths[parent_of(parents, word)] else panic("the path is filled in from the top")
      depths[word] = above + 1
    }
  }

  depths
}

fn parent_of(parents: [Parent?], word: Size) -> Size {
  parents[word]?.word else panic("a word with no parent has depth 0")
}

// Lists the cycle that `word` is on in the direction of its arrows, from its earliest word back to
// it.
pub fn cycle_from_earliest(arcs: [Arc], word: Size) -> List<Size> {
  cycle_through(arcs, cycle_through(arcs, word).min() else panic("a cycle has a word"))
}

fn cycle_through(arcs: [Arc], start: Size) -> List<Size> {
  heads = Map.of(arcs, arc => (arc.dependent, arc.head))
  var path: List<Size> = [start, heads[start]]
  while path[path.size - 1] != start { path.push(heads[path[path.size - 1]]) }
  path.reversed()
}

// The word that's reached by going up `steps` arcs, or none if the root comes first.
spec fn ancestor(parents: [Parent?], word: Int, steps: Int) -> Int? {
  if steps <= 0 { return word }
  if not 0 <= word < parents.size { return none }
  parent = parents[word] else return none
  ancestor(parents, parent.word, steps - 1)
}

pub proof fn no_word_is_its_own_ancestor(tree: Tree, word: Size, steps: Size) {
  require word < tree.words.size, steps > 0
  claim ancestor(tree.parents, word, steps) != some(word)

  ancestors_are_higher(tree, word, steps)
}

proof fn ancestors_are_higher(tree: Tree, word: Size, steps: Size) {
  require word < tree.words.size
  claim if ancestor(tree.parents, word, steps) is some(above) {
    0 <= above < tree.words.size
      and (tree.depths[above] else 0) + steps == (tree.depths[word] else 0)
  }

  if steps > 0 and tree.parents[word] is some(parent) {
    ancestors_are_higher(tree, parent.word, steps - 1)
  }
}
