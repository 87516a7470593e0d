// Places a tree's words in the sentence's letters. Two people who divide the words differently
// still have the same letters, so that's where their words can be compared.
import unicode
import ./tree { Tree }

// The bytes `start..end` of a sentence's letters.
pub data Span { start: Size, end: Size } where start < end

// A blank is a word with no letter, such as __. Someone else may have written it up against the
// next word, so where either has one, both have their underscores counted as letters. These are
// those places, each as the number of true letters before it.
pub type Blanks = Set<Int>

pub type Analysis {
  pub readonly tree: Tree,
  pub readonly blanks: Blanks,
  pub readonly letters: Text,
  pub readonly spans: List<Span>,
}
  claim @spans.size == @tree.words.size and are_in_order(@spans)
  claim @letters.bytes == spelling(@tree.words, @blanks)
    and hold_words(@spans, @letters, @tree.words, @blanks)

// What README.md calls a sentence's letters: all but its underscores and invisible characters,
// apart from those that fill a column at a blank.
pub spec fn spelling(words: [Text], blanks: Blanks) -> [u8] {
  word = words.last() else return []
  earlier = words[..words.size - 1]
  spelling(earlier, blanks) + word_spelling(word, place_after(earlier), blanks)
}

spec fn word_spelling(word: Str, place: Int, blanks: Blanks) -> [u8] {
  opaque
  letters_among(unicode.nfd(word).char_list(), place, blanks)
}

spec fn letters_among(chars: [Char], place: Int, blanks: Blanks) -> [u8] {
  c = chars.first() else return []
  if c != '_' and not unicode.is_default_ignorable(c) {
    return "{c}".bytes + letters_among(chars[1..], place + 1, blanks)
  }

  rest = letters_among(chars[1..], place, blanks)
  if blanks.has(place) and unicode.char_width(c) > 0 { "{c}".bytes + rest } else { rest }
}

spec fn true_letters_in(word: Str) -> Int {
  unicode.nfd(word).char_list().count(c => c != '_' and not unicode.is_default_ignorable(c))
}

spec fn place_after(words: [Text]) -> Int { words.sum(word => true_letters_in(word)) }

spec fn has_blank_at(words: [Text], place: Int) -> Bool {
  any at, word in words {
    true_letters_in(word) == 0 and place_after(words[..at]) == place
  }
}

// Each span starts after the letters of the words before it, and holds just its own word's.
spec fn hold_words(spans: [Span], letters: [u8], words: [Text], blanks: Blanks) -> Bool {
  spans.size == words.size and every word, span in spans {
    span.start == spelling(words[..word], blanks).size
      and span.end <= letters.size
      and letters[span.start..span.end]
        == word_spelling(words[word], place_after(words[..word]), blanks)
  }
}

pub spec fn are_in_order(spans: [Span]) -> Bool {
  every later in 0..spans.size {
    every earlier in 0..later { spans[earlier].end <= spans[later].start }
  }
}

pub fn find_blanks(first: [Text], second: [Text]) -> Blanks {
  claim every place: Int {
    result.has(place) == (has_blank_at(first, place) or has_blank_at(second, place))
  }

  blanks_of(first).union(blanks_of(second))
}

fn blanks_of(words: [Text]) -> Blanks {
  claim every place: Int { result.has(place) == has_blank_at(words, place) }

  var blanks = Set<Int>(), place = 0
  for at, word in words {
    invariant place == place_after(words[..at])
    invariant every other: Int { blanks.has(other) == has_blank_at(words[..at], other) }

    count = count_true_letters(word)
    if count == 0 { blanks.add(place) }
    place += count
  }

  blanks
}

// `blanks` has to include the tree's own, so that each word has a span.
pub fn Analysis.new(take tree: Tree, take blanks: Blanks) -> Analysis {
  (letters, spans) = spell_out(tree.words, blanks)
  Analysis { tree, blanks, letters, spans }
}

fn spell_out(words: [Text], blanks: Blanks) -> (Text, List<Span>) {
  claim result.1.size == words.size and are_in_order(result.1)
  claim result.0.bytes == spelling(words, blanks) and hold_words(result.1, result.0, words, blanks)

  var letters = "", spans = List<Span>(), place = 0
  for at, word in words {
    invariant place == place_after(words[..at])
    invariant letters.bytes == spelling(words[..at], blanks)
      and hold_words(spans, letters, words[..at], blanks)

    start = letters.size
    letters.add(letters_of(word, place, blanks))
    spans.push(Span { start, end: letters.size })
    place += count_true_letters(word)
  }

  (letters, spans)
}

// In NFD, it doesn't matter how an accent was typed.
fn letters_of(word: Str, start: Int, blanks: Blanks) -> Text {
  claim result.bytes == word_spelling(word, start, blanks)

  var letters = "", place = start
  for c in unicode.nfd(word).chars {
    invariant letters.bytes + letters_among(_rest.char_list(), place, blanks)
      == letters_among(unicode.nfd(word).char_list(), start, blanks)

    if is_true_letter(c) {
      letters.push_char(c)
      place += 1
    } else if blanks.has(place) and unicode.char_width(c) > 0 {
      letters.push_char(c)
    }
  }

  letters
}

// An underscore or an invisible joiner stands where someone else may have put a space.
fn is_true_letter(c: Char) -> Bool { c != '_' and not unicode.is_default_ignorable(c) }

fn count_true_letters(word: Str) -> Int {
  claim result == true_letters_in(word)

  unicode.nfd(word).char_list().count(c => is_true_letter(c))
}

// Returns the word that has the letter at `offset`, or none if that's past the end.
pub fn Analysis.word_at(self, offset: Size) -> Size? {
  word = @spans.partition_point(span => span.end <= offset)
  if word < @spans.size { word } else { none }
}
