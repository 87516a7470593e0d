// Places a tree's words in the sentence's letters. Two people who divide the words differently
// still have the same letters, so that's where their words can be compared.
import unicode
import ./tree { Tree }

// The bytes `start..end` of a sentence's letters.
pub data Span { start: Size, end: Size } where start < end

pub type Analysis {
  pub readonly tree: Tree,
  pub readonly letters: Text,
  pub readonly spans: List<Span>,
}
  claim @spans.size == @tree.words.size and are_in_order(@spans)

pub spec fn are_in_order(spans: [Span]) -> Bool {
  every later in 0..spans.size {
    every earlier in 0..later { spans[earlier].end <= spans[later].start }
  }
}

pub fn Analysis.new(take tree: Tree) -> Analysis {
  (letters, spans) = spell_out(tree.words)
  Analysis { tree, letters, spans }
}

fn spell_out(words: [Text]) -> (Text, List<Span>) {
  claim result.1.size == words.size and are_in_order(result.1)

  var letters = "", spans = List<Span>()
  for word in words {
    start = letters.size
    letters.add(letters_of(word))
    spans.push(Span { start, end: letters.size })
  }

  (letters, spans)
}

// An underscore or an invisible joiner stands where someone else may have put a space, so it isn't
// a letter, unless the word has nothing else. NFD lets a Hangul syllable be divided.
fn letters_of(word: Str) -> Text {
  var letters = ""
  for c in unicode.nfd(word).chars {
    if c != '_' and not unicode.is_default_ignorable(c) { letters.push_char(c) }
  }

  if letters.is_empty() { word } else { letters }
}

// Returns the word that has the letter at `offset`, or none if that's past the end.
pub fn Analysis.word_at(self, offset: Size) -> Size? {
  word = @spans.partition_point(span => span.end <= offset)
  if word < @spans.size { word } else { none }
}
