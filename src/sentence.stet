// Traces a sentence's arcs to their words, one line at a time.
import ./bars { Bar }
import ./cells { Row }
import ./drawn_line { DrawnLine, read_line }
import ./feet { Foot, Word }
import ./refusal { Place, Refusal }
import ./tree { Arc, NotATree, Tree }

// An arc that has been followed from its left end, but not yet to its right one.
type Trail { place: Place, start: Foot, label: Text? }

// A trail that left its line, at the tag in `place`.
type Waiting { trail: Trail, place: Place }

type Sentence {
  words: List<Word> = [],
  arcs: List<Arc> = [],
  arrows: List<Place> = [],  // This has each arc's arrowhead.
  marked_roots: List<Foot> = [],
  waiting: Map<Text, Waiting> = Map(),  // The keys are the names of tags.
}

// Each block has the rows of one line of the sentence.
pub fn trace_sentence(blocks: [[Row]]) -> Tree {
  var sentence = Sentence {}
  for rows in blocks { sentence.add_line(read_line(rows, sentence.words.size)) }
  sentence.finish()
}

fn Sentence.add_line(edit self, take line: DrawnLine) {
  for stem in line.canopy.root_stems { @marked_roots.push(line.foot(stem)) }

  // Every arc arrives before any leaves, so a tag can be used again on the line where it's done,
  // and the order of the rows doesn't matter.
  var trails = List<Trail>()
  for bar in line.canopy.bars { trails.push(@enter(bar, line)) }
  for at, bar in line.canopy.bars { @leave(bar, trails[at], line) }
  @words.append(take line.words)
}

// Starts or resumes the arc that `bar` is part of.
fn Sentence.enter(edit self, bar: Bar, line: DrawnLine) -> Trail {
  match bar.left {
    :corner(column) => Trail { place: bar.place, start: line.foot(column), label: bar.label }
    :tag(tag) => {
      Waiting { trail, .. } = @waiting.swap_remove(tag.name)
        else fail Refusal { place: tag.place, fault: :tag_never_left(tag.name) }
      if trail.label is some(earlier) and bar.label is some(later) and earlier != later {
        fail Refusal { place: bar.place, fault: :two_labels(earlier, later) }
      }

      Trail { ..trail, label: trail.label else bar.label }
    }
  }
}

// Ends the arc that `bar` is part of, or leaves it for a later line.
fn Sentence.leave(edit self, bar: Bar, trail: Trail, line: DrawnLine) {
  match bar.right {
    :corner(column) => @add_arc(trail, line.foot(column))
    :tag(tag) => {
      if @waiting.has(tag.name) {
        fail Refusal { place: tag.place, fault: :tag_in_use(tag.name) }
      }

      @waiting[tag.name] = Waiting { trail, place: tag.place }
    }
  }
}

fn Sentence.add_arc(edit self, trail: Trail, end: Foot) {
  Trail { place, start, label } = trail
  (head, dependent) = match (start.is_arrow, end.is_arrow) {
    (false, true) => (start, end)
    (true, false) => (end, start)
    (false, false) => fail Refusal { place, fault: :no_arrow }
    (true, true) => fail Refusal { place, fault: :two_arrows }
  }

  known_label = label else fail Refusal { place, fault: :no_label }
  @arcs.push(Arc { head: head.word, dependent: dependent.word, label: known_label })
  @arrows.push(dependent.place)
}

fn Sentence.finish(self) -> Tree {
  require not @words.is_empty()

  if @waiting.entry_list().first() is some(entry) {
    fail Refusal { place: entry.value.place, fault: :tag_never_resumed(entry.key) }
  }

  tree = Tree(@words.map(word => word.text), @arcs) catch reason { fail @explain(reason) }
  for foot in @marked_roots {
    if tree.parents[foot.word] is some(parent) {
      fail Refusal {
        place: foot.place,
        fault: :root_has_parent(@text(foot.word), @text(parent.word)),
      }
    }
  }

  tree
}

fn Sentence.explain(self, reason: NotATree) -> Refusal {
  match reason {
    :two_parents(first, second) => Refusal {
      place: @arrows[second],
      fault: :two_parents(
        @text(@arcs[first].dependent),
        @text(@arcs[first].head),
        @text(@arcs[second].head),
      ),
    }
    :two_roots(first, second) => Refusal {
      place: @words[second].place,
      fault: :two_roots(@text(first), @text(second)),
    }
    :cycle(word) => {
      first = @cycle_through(word).min() else panic("a cycle has a word")
      Refusal {
        place: @words[first].place,
        fault: :cycle(@cycle_through(first).map(each => @text(each))),
      }
    }
  }
}

// Lists the words of a cycle in the direction of its arrows, from `start` back to `start`.
fn Sentence.cycle_through(self, start: Size) -> List<Size> {
  heads = Map.of(@arcs, arc => (arc.dependent, arc.head))
  var path: List<Size> = [start, heads[start]]
  while path[path.size - 1] != start { path.push(heads[path[path.size - 1]]) }
  path.reversed()
}

fn Sentence.text(self, word: Size) -> Text { @words[word].text }
