// Reads a line of words and the row just above it, where each stem ends in a foot, and works out
// which word each foot stands on.
import ./cells { Row }
import ./marks { is_arrowhead, mark_at }
import ./refusal { Place }

// A word fills the columns `start..end`.
pub data Word { text: Text, place: Place, start: Size, end: Size }

// `word` is a position among the words of this line.
pub data Foot { word: Size, is_arrow: Bool, place: Place }

pub fn read_words(row: Row) -> List<Word> {
  var words = List<Word>(), start: Size = 0
  while start < row.cells.size {
    end = row.word_end(start)
    if end > start {
      words.push(Word { text: row.text(start, end), place: row.place(start), start, end })
    }

    start = end + 1
  }

  words
}

// Returns the foot of each of `stems`, by its column.
pub fn read_feet(row: Row, stems: Set<Size>, words: [Word]) -> Map<Size, Foot> {
  for column, cell in row.cells {
    if cell == " " { continue }
    if not is_arrowhead(cell) and mark_at(row, column) != :upright {
      fail row.refusal(column, :not_a_foot)
    }

    if not stems.has(column) { fail row.refusal(column, :loose_stem) }
  }

  var feet = Map<Size, Foot>()
  for bundle in read_words(row) {
    beneath = words_beneath(words, bundle.start, bundle.end)
    for column in bundle.start..bundle.end {
      // A short word may have more feet than letters, so a foot over a space can lean on the feet
      // that it touches, as long as those stand on just one word.
      word = only(words_beneath(words, column, column + 1))
        else only(beneath)
        else fail row.refusal(column, :foot_on_no_word)
      feet[column] = Foot {
        word,
        is_arrow: is_arrowhead(row.cell(column)),
        place: row.place(column),
      }
    }
  }

  for stem in stems {
    if not feet.has(stem) { fail row.refusal(stem, :broken_stem) }
  }

  feet
}

// Returns the range of the words that have a column in `start..end`.
fn words_beneath(words: [Word], start: Size, end: Size) -> (Size, Size) {
  (
    words.partition_point(word => word.end <= start),
    words.partition_point(word => word.start < end),
  )
}

fn only(range: (Size, Size)) -> Size? {
  if range.1 == range.0 + 1 { range.0 } else { none }
}
