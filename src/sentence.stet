// Traces a sentence's arcs to their words, one line at a time.
import ./bars { Canopy }
import ./cells { Row }
import ./feet { Foot, Word, read_feet, read_words }
import ./refusal { Place, Refusal }
import ./tree { Arc, NotATree, Tree }

pub type Sentence {
  words: List<Word> = [],
  arcs: List<Arc> = [],
  arrows: List<Place> = [],  // This has each arc's arrowhead.
}

pub fn Sentence.new() -> Sentence { Sentence {} }

pub fn Sentence.is_empty(self) -> Bool { @words.is_empty() }

// `rows` has the arcs, then their feet, and last the words. Words with no arcs need only that row.
pub fn Sentence.add_line(edit self, rows: [Row]) {
  require rows.size > 0

  words = read_words(rows[rows.size - 1])
  if rows.size > 1 {
    var canopy = Canopy()
    for row in rows[..rows.size - 2] { canopy.add_row(row) }

    var feet = read_feet(rows[rows.size - 2], canopy.stems, words)
    for _, edit foot in feet { foot.word += @words.size }
    for bar in canopy.bars {
      @add_arc(bar.place, feet[bar.left], feet[bar.right], bar.label)
    }
  }

  @words.append(words)
}

fn Sentence.add_arc(edit self, place: Place, first: Foot, second: Foot, label: Text?) {
  (head, dependent) = match (first.is_arrow, second.is_arrow) {
    (false, true) => (first, second)
    (true, false) => (second, first)
    (false, false) => fail Refusal { place, fault: :no_arrow }
    (true, true) => fail Refusal { place, fault: :two_arrows }
  }

  known_label = label else fail Refusal { place, fault: :no_label }
  @arcs.push(Arc { head: head.word, dependent: dependent.word, label: known_label })
  @arrows.push(dependent.place)
}

pub fn Sentence.finish(self) -> Tree {
  require not @is_empty()

  Tree(@words.map(word => word.text), @arcs) catch reason { fail @explain(reason) }
}

fn Sentence.explain(self, reason: NotATree) -> Refusal {
  match reason {
    :two_parents(first, second) => Refusal {
      place: @arrows[second],
      fault: :two_parents(
        @text(@arcs[first].dependent),
        @text(@arcs[first].head),
        @text(@arcs[second].head),
      ),
    }
    :two_roots(first, second) => Refusal {
      place: @words[second].place,
      fault: :two_roots(@text(first), @text(second)),
    }
    :cycle(word) => {
      first = @cycle_through(word).min() else panic("a cycle has a word")
      Refusal {
        place: @words[first].place,
        fault: :cycle(@cycle_through(first).map(each => @text(each))),
      }
    }
  }
}

// Lists the words of a cycle in the direction of its arrows, from `start` back to `start`.
fn Sentence.cycle_through(self, start: Size) -> List<Size> {
  heads = Map.of(@arcs, arc => (arc.dependent, arc.head))
  var path: List<Size> = [start, heads[start]]
  while path[path.size - 1] != start { path.push(heads[path[path.size - 1]]) }
  path.reversed()
}

fn Sentence.text(self, word: Size) -> Text { @words[word].text }
