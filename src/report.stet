// Words the comparison of two files.
import unicode
import ./comparison { Comparison }
import ./disagreements { Piece, cut_into_pieces, disputed_arcs }
import ./drawing { Style, draw }
import ./word_table { alignments, headings, word_row }

pub fn report(
  first_name: Str,
  second_name: Str,
  comparisons: [Comparison],
  style: Style,
  width: Int,
) -> Text {
  var paragraphs: List<Text> = ["A: {first_name}\nB: {second_name}\n"]
  for at, comparison in comparisons {
    pieces = cut_into_pieces(comparison)
    divisions = describe_divisions(comparison, pieces)
    if comparison.is_agreed() and divisions.is_empty() { continue }

    paragraphs.push("Sentence {at + 1}\n{divisions}")
    if not comparison.is_agreed() {
      paragraphs.push(dispute_table(comparison))
      paragraphs.push(
        draw(pieces.map(piece => piece.shown()), disputed_arcs(comparison, pieces), style, width)
      )
    }
  }

  disputed = comparisons.count(comparison => not comparison.is_agreed())
  total = comparisons.size.with_noun("sentence", "sentences")
  paragraphs.push(
    if disputed == 0 {
      "No disagreements in {total}.\n"
    } else {
      "Disagreements in {disputed} of {total}.\n"
    }
  )
  paragraphs.join("\n")
}

fn describe_divisions(comparison: Comparison, pieces: [Piece]) -> Text {
  var lines = "", start = 0
  for at, piece in pieces {
    if piece.is_joined { continue }
    if at > start {
      first = comparison.first.analysis.tree.words[pieces[start].first_word..=piece.first_word]
      second = comparison.second.analysis.tree.words[pieces[start].second_word..=piece.second_word]
      lines.add("A has \"{first.join(" ")}\" where B has \"{second.join(" ")}\".\n")
    }

    start = at + 1
  }

  lines
}

// Lists both sides' disputed words, in the order of the sentence.
fn dispute_table(comparison: Comparison) -> Text {
  var entries = List<(Size, List<Text>)>()
  for (name, side) in [("A", comparison.first), ("B", comparison.second)] {
    for word, span in side.analysis.spans {
      if side.is_disputed[word] {
        entries.push((span.start, with_first(name, word_row(side.analysis.tree, word))))
      }
    }
  }

  rows = entries.sorted_by(entry => entry.0).map(entry => entry.1)
  unicode.format_table(with_first(with_first("by", headings), rows), with_first(:left, alignments))
}

fn with_first<T>(take first: T, take rest: List<T>) -> List<T> {
  rest.insert(0, first)
  rest
}
