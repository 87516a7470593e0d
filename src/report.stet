// Words the comparison of two files.
import unicode
import ./comparison { Comparison, Side }
import ./disagreements { Piece, cut_into_pieces, disputed_arcs }
import ./drawing { Style, redraw }
import ./word_table { alignments, headings, is_row_of, word_row }

pub fn report(
  first_name: Str,
  second_name: Str,
  comparisons: [Comparison],
  style: Style,
  width: Int,
) -> Text {
  var paragraphs: List<Text> = ["A: {first_name}\nB: {second_name}\n"]
  for at, comparison in comparisons {
    pieces = cut_into_pieces(comparison)
    divisions = describe_divisions(comparison, pieces)
    if comparison.is_agreed() and divisions.is_empty() { continue }

    paragraphs.push("Sentence {at + 1}\n{divisions}")
    if not comparison.is_agreed() {
      paragraphs.push(dispute_table(comparison))
      paragraphs.push(
        redraw(pieces.map(piece => piece.shown()), disputed_arcs(comparison, pieces), style, width)
      )
    }
  }

  disputed = comparisons.count(comparison => not comparison.is_agreed())
  total = comparisons.size.with_noun("sentence", "sentences")
  paragraphs.push(
    if disputed == 0 {
      "No disagreements in {total}.\n"
    } else {
      "Disagreements in {disputed} of {total}.\n"
    }
  )
  paragraphs.join("\n")
}

fn describe_divisions(comparison: Comparison, pieces: [Piece]) -> Text {
  var lines = "", start = 0
  for at, piece in pieces {
    if piece.is_joined { continue }
    if at > start {
      first = comparison.first.analysis.tree.words[pieces[start].first_word..=piece.first_word]
      second = comparison.second.analysis.tree.words[pieces[start].second_word..=piece.second_word]
      lines.add("A has \"{first.join(" ")}\" where B has \"{second.join(" ")}\".\n")
    }

    start = at + 1
  }

  lines
}

fn dispute_table(comparison: Comparison) -> Text {
  rows = with_first(with_first("by", headings), dispute_rows(comparison))
  unicode.format_table(rows, with_first(:left, alignments))
}

// Each of the side's disputed words has a row, even a root, which no drawing would show.
spec fn lists(rows: [List<Text>], name: Str, side: Side) -> Bool {
  every word in 0..side.analysis.spans.size {
    if side.is_disputed.get(word) == true {
      any row in rows {
        row.size > 0 and row[0] == name and is_row_of(row[1..], side.analysis.tree, word)
      }
    }
  }
}

spec fn dispute_count(side: Side) -> Int {
  range_list(0, side.analysis.spans.size).count(word => side.is_disputed.get(word) == true)
}

// Lists both sides' disputed words, in the order of the sentence.
fn dispute_rows(comparison: Comparison) -> List<List<Text>> {
  claim lists(result, "A", comparison.first) and lists(result, "B", comparison.second)
  claim result.size == dispute_count(comparison.first) + dispute_count(comparison.second)

  disputes = disputes_of("A", comparison.first) + disputes_of("B", comparison.second)
  disputes.sorted_by(dispute => dispute.start).map(dispute => dispute.row)
}

// A row of the table, and where its word starts among the letters.
data Dispute { start: Size, row: List<Text> }

fn disputes_of(name: Str, side: Side) -> List<Dispute> {
  claim lists(result.map(dispute => dispute.row), name, side)
  claim result.size == dispute_count(side)

  var disputes = List<Dispute>()
  for word, span in side.analysis.spans {
    if side.is_disputed[word] {
      disputes.push(Dispute {
        start: span.start,
        row: with_first(name, word_row(side.analysis.tree, word)),
      })
    }
  }

  disputes
}

fn with_first<T>(take first: T, take rest: List<T>) -> List<T> {
  rest.insert(0, first)
  rest
}
