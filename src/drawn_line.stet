// Reads one line of a sentence: its words, and the bars and feet above them.
import ./bars { Canopy, is_canopy_of, read_canopy }
import ./cells { Row }
import ./feet { Foot, Word, are_feet_of, are_words_of, read_feet, read_words }

// `first_word` counts the words on earlier lines.
pub data DrawnLine { first_word: Size, words: List<Word>, canopy: Canopy, feet: Map<Size, Foot> }

pub spec fn is_line_of(rows: [Row], line: DrawnLine) -> Bool {
  opaque
  rows.size > 0
    and are_words_of(rows[rows.size - 1], line.words)
    and if rows.size == 1 {
      is_canopy_of([], line.canopy) and line.feet.size == 0
    } else {
      is_canopy_of(rows[..rows.size - 2], line.canopy)
        and are_feet_of(rows[rows.size - 2], line.canopy.stems, line.words, line.feet)
    }
}

// `rows` has the arcs, then their feet, and last the words. Words with no arcs need only that row.
pub fn read_line(rows: [Row], first_word: Size) -> DrawnLine {
  require rows.size > 0
  claim if succeeds { is_line_of(rows, result) and result.first_word == first_word }

  words = read_words(rows[rows.size - 1])
  if rows.size == 1 {
    return DrawnLine { first_word, words, canopy: Canopy(), feet: Map() }
  }

  canopy = read_canopy(rows[..rows.size - 1])
  feet = read_feet(rows[rows.size - 2], canopy.stems, words)
  DrawnLine { first_word, words, canopy, feet }
}

// The foot of the stem in `column`, with its word counted from the start of the sentence.
pub fn DrawnLine.foot(self, column: Size) -> Foot {
  foot = @feet[column]
  Foot { ..foot, word: @first_word + foot.word }
}
