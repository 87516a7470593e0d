// Traces a sentence's arcs to their words, one line at a time.
import ./bars { Bar, read_canopy }
import ./cells { Row }
import ./feet { Foot, Word, read_feet, read_words }
import ./refusal { Place, Refusal }
import ./tree { Arc, NotATree, Tree }

// An arc that has been followed from its left end, but not yet to its right one.
type Trail { place: Place, start: Foot, label: Text? }

// A trail that left its line, at the tag in `place`.
type Waiting { trail: Trail, place: Place }

pub type Sentence {
  words: List<Word> = [],
  arcs: List<Arc> = [],
  arrows: List<Place> = [],  // This has each arc's arrowhead.
  marked_roots: List<Foot> = [],
  waiting: Map<Text, Waiting> = Map(),  // The keys are the names of tags.
}

pub fn Sentence.new() -> Sentence { Sentence {} }

pub fn Sentence.is_empty(self) -> Bool { @words.is_empty() }

// `rows` has the arcs, then their feet, and last the words. Words with no arcs need only that row.
pub fn Sentence.add_line(edit self, rows: [Row]) {
  require rows.size > 0

  words = read_words(rows[rows.size - 1])
  if rows.size > 1 {
    canopy = read_canopy(rows[..rows.size - 1])
    var feet = read_feet(rows[rows.size - 2], canopy.stems, words)
    for _, edit foot in feet { foot.word += @words.size }
    for stem in canopy.root_stems { @marked_roots.push(feet[stem]) }

    // Every arc arrives before any leaves, so a tag can be used again on the line where it's done,
    // and the order of the rows doesn't matter.
    var trails = List<Trail>()
    for bar in canopy.bars { trails.push(@enter(bar, feet)) }
    for at, bar in canopy.bars { @leave(bar, trails[at], feet) }
  }

  @words.append(words)
}

// Starts or resumes the arc that `bar` is part of.
fn Sentence.enter(edit self, bar: Bar, feet: Map<Size, Foot>) -> Trail {
  match bar.left {
    :corner(column) => Trail { place: bar.place, start: feet[column], label: bar.label }
    :tag(tag) => {
      Waiting { trail, .. } = @waiting.swap_remove(tag.name)
        else fail Refusal { place: tag.place, fault: :tag_never_left(tag.name) }
      if trail.label is some(earlier) and bar.label is some(later) and earlier != later {
        fail Refusal { place: bar.place, fault: :two_labels(earlier, later) }
      }

      Trail { ..trail, label: trail.label else bar.label }
    }
  }
}

// Ends the arc that `bar` is part of, or leaves it for a later line.
fn Sentence.leave(edit self, bar: Bar, trail: Trail, feet: Map<Size, Foot>) {
  match bar.right {
    :corner(column) => @add_arc(trail, feet[column])
    :tag(tag) => {
      if @waiting.has(tag.name) {
        fail Refusal { place: tag.place, fault: :tag_in_use(tag.name) }
      }

      @waiting[tag.name] = Waiting { trail, place: tag.place }
    }
  }
}

fn Sentence.add_arc(edit self, trail: Trail, end: Foot) {
  Trail { place, start, label } = trail
  (head, dependent) = match (start.is_arrow, end.is_arrow) {
    (false, true) => (start, end)
    (true, false) => (end, start)
    (false, false) => fail Refusal { place, fault: :no_arrow }
    (true, true) => fail Refusal { place, fault: :two_arrows }
  }

  known_label = label else fail Refusal { place, fault: :no_label }
  @arcs.push(Arc { head: head.word, dependent: dependent.word, label: known_label })
  @arrows.push(dependent.place)
}

pub fn Sentence.finish(self) -> Tree {
  require not @is_empty()

  if @waiting.entry_list().first() is some(entry) {
    fail Refusal { place: entry.value.place, fault: :tag_never_resumed(entry.key) }
  }

  tree = Tree(@words.map(word => word.text), @arcs) catch reason { fail @explain(reason) }
  for foot in @marked_roots {
    if tree.parents[foot.word] is some(parent) {
      fail Refusal {
        place: foot.place,
        fault: :root_has_parent(@text(foot.word), @text(parent.word)),
      }
    }
  }

  tree
}

fn Sentence.explain(self, reason: NotATree) -> Refusal {
  match reason {
    :two_parents(first, second) => Refusal {
      place: @arrows[second],
      fault: :two_parents(
        @text(@arcs[first].dependent),
        @text(@arcs[first].head),
        @text(@arcs[second].head),
      ),
    }
    :two_roots(first, second) => Refusal {
      place: @words[second].place,
      fault: :two_roots(@text(first), @text(second)),
    }
    :cycle(word) => {
      first = @cycle_through(word).min() else panic("a cycle has a word")
      Refusal {
        place: @words[first].place,
        fault: :cycle(@cycle_through(first).map(each => @text(each))),
      }
    }
  }
}

// Lists the words of a cycle in the direction of its arrows, from `start` back to `start`.
fn Sentence.cycle_through(self, start: Size) -> List<Size> {
  heads = Map.of(@arcs, arc => (arc.dependent, arc.head))
  var path: List<Size> = [start, heads[start]]
  while path[path.size - 1] != start { path.push(heads[path[path.size - 1]]) }
  path.reversed()
}

fn Sentence.text(self, word: Size) -> Text { @words[word].text }
