// Traces a sentence's arcs to their words, one line at a time.
part sentence_spec

import ./bars { Bar, End }
import ./cells { Row }
import ./drawn_line { DrawnLine, is_line_of, read_line }
import ./feet { Foot, Word }
import ./refusal { Place, Refusal }
import ./tree { Arc, NotATree, Tree, cycle_from_earliest }

// An arc that has been followed from its left end, but not yet to its right one.
type Trail { place: Place, start: Foot, label: Text? }

// A trail that left its line, at the tag in `place`.
type Waiting { trail: Trail, place: Place }

type Sentence {
  words: List<Word> = [],
  arcs: List<Arc> = [],
  arrows: List<Place> = [],  // This has each arc's arrowhead.
  marked_roots: List<Foot> = [],
  waiting: Map<Text, Waiting> = Map(),  // The keys are the names of tags.
  lines: ProofOnly<List<DrawnLine>> = proof_only([]),
}

// Each block has the rows of one line of the sentence.
pub fn trace_sentence(blocks: [[Row]]) -> Tree {
  // Crossing and continued arcs keep their ends, and no arc is lost or made up.
  claim if succeeds { is_drawing_of(blocks, result) }

  var sentence = Sentence {}
  for at, rows in blocks {
    invariant are_lines_of(blocks[..at], sentence.lines) and has_traced(sentence, sentence.lines)

    sentence.add_line(read_line(rows, sentence.words.size))
  }

  sentence.finish()
}

fn Sentence.add_line(edit self, take line: DrawnLine) {
  proved require has_traced(self, @lines)
  claim if succeeds {
    identical(@lines, old @lines + [old line]) and has_traced(self, @lines)
  }

  for stem in line.canopy.root_stems { @marked_roots.push(line.foot(stem)) }

  // Every arc arrives before any leaves, so a tag can be used again on the line where it's done,
  // and the order of the rows doesn't matter.
  var trails = List<Trail>()
  spec bars = line.canopy.bars
  for at, bar in line.canopy.bars {
    invariant trails.size == at and every done in 0..at {
      origin(@lines, line, bars[done]) == some(origin_of(trails[done]))
        and starts_well(@lines, line, bars[..done], bars[done])
    }

    invariant every tag: Text {
      waiting_at(self, tag)
        == if picks_up(bars[..at], tag) { none } else { unfinished(@lines, tag) }
    }

    trails.push(@enter(bar, line))
  }

  for at, bar in line.canopy.bars {
    invariant every done in 0..at { ends_well(@lines, line, bars[..done], bars[done]) }
    invariant every done in 0..at {
      if bars[done].right is :tag(tag) {
        waiting_at(self, tag.name) == origin(@lines, line, bars[done])
      }
    }

    invariant every tag: Text {
      (any done in 0..at { is_tag(bars[done].right, tag) })
        or waiting_at(self, tag) == if picks_up(bars, tag) { none } else { unfinished(@lines, tag) }
    }

    invariant every arc: Arc {
      @arcs.has(arc)
        == (show_arc(@lines, arc) or any done in 0..at {
          ends_arc(origin(@lines, line, bars[done]), line, bars[done], arc)
        })
    }

    @leave(bar, trails[at], line)
  }

  @lines = proof_only(@lines + [line])
  @words.append(take line.words)
}

// Starts or resumes the arc that `bar` is part of.
fn Sentence.enter(edit self, bar: Bar, line: DrawnLine) -> Trail {
  match bar.left {
    :corner(column) => Trail { place: bar.place, start: line.foot(column), label: bar.label }
    :tag(tag) => {
      Waiting { trail, .. } = @waiting.swap_remove(tag.name)
        else fail Refusal { place: tag.place, fault: :tag_never_left(tag.name) }
      if trail.label is some(earlier) and bar.label is some(later) and earlier != later {
        fail Refusal { place: bar.place, fault: :two_labels(earlier, later) }
      }

      Trail { ..trail, label: trail.label else bar.label }
    }
  }
}

// Ends the arc that `bar` is part of, or leaves it for a later line.
fn Sentence.leave(edit self, bar: Bar, trail: Trail, line: DrawnLine) {
  claim if succeeds {
    every arc: Arc {
      @arcs.has(arc) == ((old @arcs).has(arc) or ends_arc(origin_of(trail), line, bar, arc))
    }
  }

  claim if succeeds {
    every tag: Text {
      waiting_at(self, tag)
        == if is_tag(bar.right, tag) { some(origin_of(trail)) } else { waiting_at(old self, tag) }
    }
  }

  claim if succeeds {
    match bar.right {
      :corner(_) => @arcs.last() is some(arc) and ends_arc(origin_of(trail), line, bar, arc)
      :tag(tag) => waiting_at(old self, tag.name) is none
    }
  }

  match bar.right {
    :corner(column) => @add_arc(trail, line.foot(column))
    :tag(tag) => {
      if @waiting.has(tag.name) {
        fail Refusal { place: tag.place, fault: :tag_in_use(tag.name) }
      }

      @waiting[tag.name] = Waiting { trail, place: tag.place }
    }
  }
}

fn Sentence.add_arc(edit self, trail: Trail, end: Foot) {
  Trail { place, start, label } = trail
  (head, dependent) = match (start.is_arrow, end.is_arrow) {
    (false, true) => (start, end)
    (true, false) => (end, start)
    (false, false) => fail Refusal { place, fault: :no_arrow }
    (true, true) => fail Refusal { place, fault: :two_arrows }
  }

  known_label = label else fail Refusal { place, fault: :no_label }
  @arcs.push(Arc { head: head.word, dependent: dependent.word, label: known_label })
  @arrows.push(dependent.place)
}

fn Sentence.finish(self) -> Tree {
  require not @words.is_empty()

  if @waiting.entry_list().first() is some(entry) {
    fail Refusal { place: entry.value.place, fault: :tag_never_resumed(entry.key) }
  }

  tree = Tree(@words.map(word => word.text), @arcs) catch reason { fail @explain(reason) }
  for foot in @marked_roots {
    if tree.parents[foot.word] is some(parent) {
      fail Refusal {
        place: foot.place,
        fault: :root_has_parent(@text(foot.word), @text(parent.word)),
      }
    }
  }

  tree
}

fn Sentence.explain(self, reason: NotATree) -> Refusal {
  match reason {
    :two_parents(first, second) => Refusal {
      place: @arrows[second],
      fault: :two_parents(
        @text(@arcs[first].dependent),
        @text(@arcs[first].head),
        @text(@arcs[second].head),
      ),
    }
    :two_roots(first, second) => Refusal {
      place: @words[second].place,
      fault: :two_roots(@text(first), @text(second)),
    }
    :cycle(word) => {
      cycle = cycle_from_earliest(@arcs, word)
      Refusal { place: @words[cycle[0]].place, fault: :cycle(cycle.map(each => @text(each))) }
    }
  }
}

fn Sentence.text(self, word: Size) -> Text { @words[word].text }
