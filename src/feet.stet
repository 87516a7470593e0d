// Reads a line of words and the row just above it, where each stem ends in a foot, and works out
// which word each foot stands on.
import ./cells { Row }
import ./marks { is_arrowhead, mark_at }
import ./refusal { Place }

// A word fills the columns `start..end`.
pub data Word { text: Text, place: Place, start: Size, end: Size }

// `word` is a position among the words of this line.
pub data Foot { word: Size, is_arrow: Bool, place: Place }

// The columns `start..end` have no space, and there's one on each side of them.
spec fn is_run(row: Row, start: Size, end: Size) -> Bool {
  start < end
    and row.cell(start - 1) == " "
    and row.cell(end) == " "
    and every column in start..end { row.cell(column) != " " }
}

spec fn are_apart(words: [Word]) -> Bool {
  every later, word in words {
    word.start < word.end and every earlier in 0..later { words[earlier].end < word.start }
  }
}

spec fn is_word_of(row: Row, word: Word) -> Bool {
  is_run(row, word.start, word.end)
    and word.end <= row.cells.size
    and if row.text(word.start, word.end) returns text { word.text == text }
}

spec fn is_over(word: Word, column: Int) -> Bool { word.start <= column < word.end }

// These are all of the row's words, from left to right.
pub spec fn are_words_of(row: Row, words: [Word]) -> Bool {
  are_apart(words)
    and (every word in words { is_word_of(row, word) })
    and every column, cell in row.cells {
      cell == " " or any word in words { is_over(word, column) }
    }
}

// A foot is over its word, or else the feet that it touches are over that word and no other.
spec fn stands_on(row: Row, column: Size, words: [Word], word: Size) -> Bool {
  is_over(words[word], column) or any start: Size, end: Size {
    is_run(row, start, end)
      and start <= column < end
      and every at, other in words { (other.start < end and start < other.end) == (at == word) }
  }
}

spec fn is_foot_at(row: Row, column: Size, words: [Word], foot: Foot) -> Bool {
  foot.word < words.size
    and stands_on(row, column, words, foot.word)
    and foot.is_arrow == is_arrowhead(row.cell(column))
    and (foot.is_arrow or mark_at(row, column) == :upright)
}

// Each stem ends in a foot in its own column, and the row has nothing else.
pub spec fn are_feet_of(row: Row, stems: Set<Size>, words: [Word], feet: Map<Size, Foot>) -> Bool {
  every column: Size {
    match feet.get(column) {
      some(foot) => stems.has(column) and is_foot_at(row, column, words, foot)
      none => not stems.has(column) and row.cell(column) == " "
    }
  }
}

pub fn read_words(row: Row) -> List<Word> {
  claim are_words_of(row, result)

  var words = List<Word>(), start: Size = 0
  while start < row.cells.size {
    invariant are_apart(words)
      and every word in words { is_word_of(row, word) and word.end < start }
    invariant every column in 0..start {
      row.cell(column) == " " or any word in words { is_over(word, column) }
    }

    end = row.word_end(start)
    if end > start {
      words.push(Word { text: row.text(start, end), place: row.place(start), start, end })
    }

    start = end + 1
  }

  words
}

// Returns the foot of each of `stems`, by its column.
pub fn read_feet(row: Row, stems: Set<Size>, words: [Word]) -> Map<Size, Foot> {
  proved require are_apart(words)
  claim if succeeds { are_feet_of(row, stems, words, result) }

  for column, cell in row.cells {
    if cell == " " { continue }
    if not is_arrowhead(cell) and mark_at(row, column) != :upright {
      fail row.refusal(column, :not_a_foot)
    }

    if not stems.has(column) { fail row.refusal(column, :loose_stem) }
  }

  var feet = Map<Size, Foot>()
  bundles = read_words(row)
  for at, bundle in bundles {
    invariant every column, foot in feet {
      stems.has(column) and is_foot_at(row, column, words, foot)
    }

    invariant every done in bundles[..at] {
      every column in done.start..done.end { feet.has(column) }
    }

    beneath = words_beneath(words, bundle.start, bundle.end)
    for column in bundle.start..bundle.end {
      invariant every other, foot in feet {
        stems.has(other) and is_foot_at(row, other, words, foot)
      }

      invariant every done in bundles[..at] {
        every other in done.start..done.end { feet.has(other) }
      }

      invariant every other in bundle.start..column { feet.has(other) }

      // A short word may have more feet than letters, so a foot over a space can lean on the feet
      // that it touches, as long as those stand on just one word.
      word = only(words_beneath(words, column, column + 1))
        else only(beneath)
        else fail row.refusal(column, :foot_on_no_word)
      feet[column] = Foot {
        word,
        is_arrow: is_arrowhead(row.cell(column)),
        place: row.place(column),
      }
    }
  }

  for stem in stems {
    if not feet.has(stem) { fail row.refusal(stem, :broken_stem) }
  }

  feet
}

// Returns the range of the words that have a column in `start..end`.
fn words_beneath(words: [Word], start: Size, end: Size) -> (Size, Size) {
  proved require are_apart(words)
  claim result.1 <= words.size
  claim every at, word in words {
    (result.0 <= at < result.1) == (word.start < end and start < word.end)
  }

  (
    words.partition_point(word => word.end <= start),
    words.partition_point(word => word.start < end),
  )
}

fn only(range: (Size, Size)) -> Size? {
  if range.1 == range.0 + 1 { range.0 } else { none }
}
