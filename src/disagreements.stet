// Puts two annotators' disputed arcs over one row of words.
import ./analysis { Analysis, Span }
import ./comparison { Comparison, Side }
import ./invisible { with_leads }
import ./tree { Arc }

// The sentence is cut wherever either of them cut it. A piece is part or all of one word on each
// side, and it's joined to the next if one of those words goes on.
pub data Piece { text: Text, first_word: Size, second_word: Size, is_joined: Bool }

pub fn cut_into_pieces(comparison: Comparison) -> List<Piece> {
  a = comparison.first.analysis
  b = comparison.second.analysis
  var pieces = List<Piece>(), start: Size = 0
  while a.word_at(start) is some(first_word) and b.word_at(start) is some(second_word) {
    end = min(a.spans[first_word].end, b.spans[second_word].end)
    span = Span { start, end }
    starting_word = if a.spans[first_word].start == start {
      a.tree.words[first_word]
    } else {
      b.tree.words[second_word]
    }

    text = whole_word(a, first_word, span)
      else whole_word(b, second_word, span)
      else with_leads(a.letters[start..end], starting_word)
    is_joined = a.spans[first_word].end != b.spans[second_word].end
    pieces.push(Piece { text, first_word, second_word, is_joined })
    start = end
  }

  pieces
}

fn whole_word(analysis: Analysis, word: Size, span: Span) -> Text? {
  if analysis.spans[word] == span { analysis.tree.words[word] } else { none }
}

pub fn Piece.shown(self) -> Text {
  if @is_joined { "{@text}~" } else { @text }
}

// Returns the disputed arcs, whose ends are the pieces where their words begin. Arcs that differ
// only in their labels become one, so that they don't take two rows.
pub fn disputed_arcs(comparison: Comparison, pieces: [Piece]) -> List<Arc> {
  var labels = Map<(Size, Size), List<Text>>()
  add_labels(edit labels, "A", comparison.first, pieces.map(piece => piece.first_word))
  add_labels(edit labels, "B", comparison.second, pieces.map(piece => piece.second_word))
  labels.map(((head, dependent), both) => Arc { head, dependent, label: both.join(" ") })
}

fn add_labels(
  edit labels: Map<(Size, Size), List<Text>>,
  name: Str,
  side: Side,
  word_of_piece: [Size],
) {
  for word, parent in side.analysis.tree.parents {
    if side.is_disputed[word] and parent is some(known) {
      head = word_of_piece.partition_point(other => other < known.word)
      dependent = word_of_piece.partition_point(other => other < word)
      labels.get_or_insert((head, dependent), []).push("{name}:{known.label}")
    }
  }
}
