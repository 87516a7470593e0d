// Decides which arcs two annotators disagree about. It sees only trees, so it can't be swayed by
// how they were drawn.
import ./analysis { Analysis, Span, find_blanks, spelling }
import ./tree { Tree }

// One annotator's analysis, and for each of its words, whether the other disputes its parent.
pub data Side { analysis: Analysis, is_disputed: List<Bool> }

pub data Comparison { first: Side, second: Side }

// The words where the letters first differ. One is none if its sentence has ended by then.
pub data DifferentLetters { first_word: Text?, second_word: Text? }

pub fn compare(first: Tree, second: Tree) -> Comparison {
  // Different sentences are never compared as one, and no division of one sentence is refused.
  claim if find_blanks(first.words, second.words) returns blanks {
    succeeds == (spelling(first.words, blanks) == spelling(second.words, blanks))
  }

  // With the same words, a word is disputed exactly when its head or its label differs.
  claim if first.words == second.words {
    succeeds and every word in 0..first.words.size {
      result.first.is_disputed[word] == (first.parents[word] != second.parents[word])
        and result.second.is_disputed[word] == result.first.is_disputed[word]
    }
  }

  // Two drawings of one tree always agree, and two trees over the same words never do.
  claim if first.words == second.words {
    succeeds and result.is_agreed() == (first.parents == second.parents)
  }

  // With any words, each side is judged against the other.
  claim if succeeds {
    identical(result.first.analysis.tree, first)
      and identical(result.second.analysis.tree, second)
      and is_judged(result.first, result.second)
      and is_judged(result.second, result.first)
  }

  blanks = find_blanks(first.words, second.words)
  a = Analysis(first, blanks)
  b = Analysis(second, blanks)
  if a.letters != b.letters { fail first_difference(a, b) }

  Comparison {
    first: Side { analysis: a, is_disputed: find_disputed(a, b) },
    second: Side { analysis: b, is_disputed: find_disputed(b, a) },
  }
}

spec fn is_judged(side: Side, other: Side) -> Bool {
  side.is_disputed.size == side.analysis.spans.size and every word in 0..side.is_disputed.size {
    side.is_disputed[word] == is_disputed(side.analysis, word, other.analysis)
  }
}

pub spec fn has_dispute(comparison: Comparison) -> Bool {
  (any is_disputed in comparison.first.is_disputed { is_disputed })
    or any is_disputed in comparison.second.is_disputed { is_disputed }
}

pub fn Comparison.is_agreed(self) -> Bool {
  claim result == not has_dispute(self)

  not @first.is_disputed.has(true) and not @second.is_disputed.has(true)
}

fn first_difference(a: Analysis, b: Analysis) -> DifferentLetters {
  var offset: Size = 0
  while offset < a.letters.size and a.letters.get(offset) == b.letters.get(offset) { offset += 1 }

  DifferentLetters {
    first_word: a.word_at(offset).map(word => a.tree.words[word]),
    second_word: b.word_at(offset).map(word => b.tree.words[word]),
  }
}

fn find_disputed(mine: Analysis, theirs: Analysis) -> List<Bool> {
  claim result.size == mine.spans.size
  claim every word in 0..result.size { result[word] == is_disputed(mine, word, theirs) }

  List.filled_by(mine.spans.size, word => is_disputed(mine, word, theirs))
}

fn is_disputed(mine: Analysis, word: Size, theirs: Analysis) -> Bool {
  require word < mine.spans.size

  // An arc is disputed unless they drew it too, or couldn't have.
  claim result == not any other in 0..theirs.spans.size {
    is_same_arc(mine, word, theirs, other) or is_arc_within(mine, word, theirs.spans[other])
  }

  // However the rest was divided, a word that both kept whole is disputed if their labels differ,
  // if their heads have no letter in common, or if only one of them made it the root.
  claim every other in 0..theirs.spans.size {
    if mine.spans[word] == theirs.spans[other] {
      result == match (mine.tree.parents[word], theirs.tree.parents[other]) {
        (none, none) => false
        (some(my), some(their)) => my.label != their.label
          or mine.spans[my.word].end <= theirs.spans[their.word].start
          or theirs.spans[their.word].end <= mine.spans[my.word].start
        else => true
      }
    }
  }

  span = mine.spans[word]
  from = theirs.spans.partition_point(other => other.end <= span.start)
  to = theirs.spans.partition_point(other => other.start < span.end)
  for other in from..to {
    if is_same_arc(mine, word, theirs, other) or is_arc_within(mine, word, theirs.spans[other]) {
      return false
    }
  }

  true
}

// Two arcs are the same if they have one label, and their words share a letter at each end.
fn is_same_arc(mine: Analysis, word: Size, theirs: Analysis, other: Size) -> Bool {
  overlaps(mine.spans[word], theirs.spans[other])
    and match (mine.tree.parents[word], theirs.tree.parents[other]) {
      (none, none) => true
      (some(my), some(their)) =>
        my.label == their.label and overlaps(mine.spans[my.word], theirs.spans[their.word])
      else => false
    }
}

// Someone who wrote one word can't have drawn an arc between its parts.
fn is_arc_within(mine: Analysis, word: Size, whole: Span) -> Bool {
  mine.tree.parents[word] is some(parent)
    and contains(whole, mine.spans[word])
    and contains(whole, mine.spans[parent.word])
}

fn overlaps(a: Span, b: Span) -> Bool { a.start < b.end and b.start < a.end }

fn contains(whole: Span, part: Span) -> Bool { whole.start <= part.start and part.end <= whole.end }
