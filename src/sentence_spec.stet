// What it means for a drawing to show a tree. Only claims use this. The code carries arcs forward
// in a map, whereas this follows each one back from its right end, as a reader's finger would.
part of sentence

// The tree has the words of the drawing, and exactly the arcs that are drawn there.
pub spec fn is_drawing_of(blocks: [[Row]], tree: Tree) -> Bool {
  any lines: List<DrawnLine> { are_lines_of(blocks, lines) and show_tree(lines, tree) }
}

spec fn are_lines_of(blocks: [[Row]], lines: [DrawnLine]) -> Bool {
  lines.size == blocks.size and every at, line in lines {
    is_line_of(blocks[at], line) and line.first_word == words_of(lines[..at]).size
  }
}

spec fn words_of(lines: [DrawnLine]) -> [Word] { lines.flat_map(line => line.words) }

spec fn show_tree(lines: [DrawnLine], tree: Tree) -> Bool {
  tree.words == words_of(lines).map(word => word.text)
    and are_unambiguous(lines)
    and (every tag: Text { unfinished(lines, tag) is none })
    and every arc: Arc { show_arc(lines, arc) == has_arc(tree, arc) }
}

spec fn has_arc(tree: Tree, arc: Arc) -> Bool {
  arc.dependent < tree.parents.size
    and tree.parents[arc.dependent] is some(parent)
    and parent.word == arc.head
    and parent.label == arc.label
}

spec fn show_arc(lines: [DrawnLine], arc: Arc) -> Bool {
  line = lines.last() else return false
  earlier = lines[..lines.size - 1]
  show_arc(earlier, arc)
    or any bar in line.canopy.bars { ends_arc(origin(earlier, line, bar), line, bar, arc) }
}

// The left end of an arc, and its label if it has had one so far.
spec data Origin { word: Int, is_arrow: Bool, label: Text? }

// The arc runs between `from` and the bar's right corner, toward the one with the arrowhead.
spec fn ends_arc(from: Origin?, line: DrawnLine, bar: Bar, arc: Arc) -> Bool {
  start = from else return false
  :corner(column) = bar.right else return false
  foot = line.feet.get(column) else return false
  word = line.first_word + foot.word
  start.is_arrow != foot.is_arrow
    and start.label == some(arc.label)
    and if foot.is_arrow {
      arc.head == start.word and arc.dependent == word
    } else {
      arc.head == word and arc.dependent == start.word
    }
}

// Follows a bar to the left, through any number of tags, until it comes down to a word.
spec fn origin(earlier: [DrawnLine], line: DrawnLine, bar: Bar) -> Origin? {
  decreases (earlier.size, 1)

  match bar.left {
    :corner(column) => {
      foot = line.feet.get(column) else return none
      Origin { word: line.first_word + foot.word, is_arrow: foot.is_arrow, label: bar.label }
    }
    :tag(tag) => {
      start = unfinished(earlier, tag.name) else return none
      if bar.label is none { return start }
      if start.label is none or start.label == bar.label {
        Origin { ..start, label: bar.label }
      } else {
        none
      }
    }
  }
}

// The arc that last left a line by this tag, unless it has been picked up since.
spec fn unfinished(lines: [DrawnLine], tag: Text) -> Origin? {
  decreases (lines.size, 0)

  line = lines.last() else return none
  earlier = lines[..lines.size - 1]
  if line.canopy.bars.find_where(bar => is_tag(bar.right, tag)) is some(at) {
    return origin(earlier, line, line.canopy.bars[at])
  }

  if picks_up(line.canopy.bars, tag) { none } else { unfinished(earlier, tag) }
}

spec fn is_tag(end: End, name: Text) -> Bool { end is :tag(tag) and tag.name == name }

spec fn picks_up(bars: [Bar], tag: Text) -> Bool {
  any bar in bars { is_tag(bar.left, tag) }
}

// Each bar is part of an arc, and no tag makes two arcs of one or one of two.
spec fn are_unambiguous(lines: [DrawnLine]) -> Bool {
  line = lines.last() else return true
  earlier = lines[..lines.size - 1]
  are_unambiguous(earlier) and every at in 0..line.canopy.bars.size {
    starts_well(earlier, line, line.canopy.bars[..at], line.canopy.bars[at])
      and ends_well(earlier, line, line.canopy.bars[..at], line.canopy.bars[at])
  }
}

spec fn starts_well(earlier: [DrawnLine], line: DrawnLine, others: [Bar], bar: Bar) -> Bool {
  origin(earlier, line, bar) is not none
    and if bar.left is :tag(tag) { not picks_up(others, tag.name) }
}

spec fn ends_well(earlier: [DrawnLine], line: DrawnLine, others: [Bar], bar: Bar) -> Bool {
  match bar.right {
    :corner(_) => any arc: Arc { ends_arc(origin(earlier, line, bar), line, bar, arc) }
    :tag(tag) => (unfinished(earlier, tag.name) is none or picks_up(line.canopy.bars, tag.name))
      and every other in others { not is_tag(other.right, tag.name) }
  }
}

// The rest ties a Sentence to the lines that it has been given.
spec fn has_traced(sentence: Sentence, lines: [DrawnLine]) -> Bool {
  sentence.words == words_of(lines)
    and are_unambiguous(lines)
    and (every tag: Text { waiting_at(sentence, tag) == unfinished(lines, tag) })
    and every arc: Arc { sentence.arcs.has(arc) == show_arc(lines, arc) }
}

spec fn waiting_at(sentence: Sentence, tag: Text) -> Origin? {
  waiting = sentence.waiting.get(tag) else return none
  origin_of(waiting.trail)
}

spec fn origin_of(trail: Trail) -> Origin {
  Origin { word: trail.start.word, is_arrow: trail.start.is_arrow, label: trail.label }
}
