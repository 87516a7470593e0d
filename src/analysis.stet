// Places a tree's words in the sentence's letters. Two people who divide the words differently
// still have the same letters, so that's where their words can be compared.
import unicode
import ./tree { Tree }

// The bytes `start..end` of a sentence's letters.
pub data Span { start: Size, end: Size } where start < end

pub type Analysis {
  pub readonly tree: Tree,
  pub readonly letters: Text,
  pub readonly spans: List<Span>,
}
  claim @spans.size == @tree.words.size and are_in_order(@spans)
  claim @letters.bytes == spelling(@tree.words) and hold_words(@spans, @letters, @tree.words)

// What README.md calls a word's letters: all but its underscores and invisible characters.
spec fn word_spelling(word: Str) -> [u8] {
  opaque
  letters = letters_among(unicode.nfd(word).char_list())
  if letters.size == 0 { word.bytes } else { letters }
}

spec fn letters_among(chars: [Char]) -> [u8] {
  chars.flat_map(c => if c == '_' or unicode.is_default_ignorable(c) {
    "".bytes
  } else {
    "{c}".bytes
  })
}

pub spec fn spelling(words: [Text]) -> [u8] { words.flat_map(word => word_spelling(word)) }

// Each span starts after the letters of the words before it, and holds just its own word's.
spec fn hold_words(spans: [Span], letters: [u8], words: [Text]) -> Bool {
  spans.size == words.size and every word, span in spans {
    span.start == spelling(words[..word]).size
      and span.end <= letters.size
      and letters[span.start..span.end] == word_spelling(words[word])
  }
}

pub spec fn are_in_order(spans: [Span]) -> Bool {
  every later in 0..spans.size {
    every earlier in 0..later { spans[earlier].end <= spans[later].start }
  }
}

pub fn Analysis.new(take tree: Tree) -> Analysis {
  (letters, spans) = spell_out(tree.words)
  Analysis { tree, letters, spans }
}

fn spell_out(words: [Text]) -> (Text, List<Span>) {
  claim result.1.size == words.size and are_in_order(result.1)
  claim result.0.bytes == spelling(words) and hold_words(result.1, result.0, words)

  var letters = "", spans = List<Span>()
  for at, word in words {
    invariant letters.bytes == spelling(words[..at]) and hold_words(spans, letters, words[..at])

    start = letters.size
    letters.add(letters_of(word))
    spans.push(Span { start, end: letters.size })
  }

  (letters, spans)
}

// An underscore or an invisible joiner stands where someone else may have put a space, so it isn't
// a letter, unless the word has nothing else. NFD lets a Hangul syllable be divided.
fn letters_of(word: Str) -> Text {
  claim result.bytes == word_spelling(word)

  var letters = ""
  for c in unicode.nfd(word).chars {
    invariant letters.bytes + letters_among(_rest.char_list())
      == letters_among(unicode.nfd(word).char_list())

    if c != '_' and not unicode.is_default_ignorable(c) { letters.push_char(c) }
  }

  if letters.is_empty() { word } else { letters }
}

// Returns the word that has the letter at `offset`, or none if that's past the end.
pub fn Analysis.word_at(self, offset: Size) -> Size? {
  word = @spans.partition_point(span => span.end <= offset)
  if word < @spans.size { word } else { none }
}
