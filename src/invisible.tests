// Which invisible characters a word keeps. The rule here follows README.md, a character at a time.
import random { Rng }
import unicode
import ./comparison { compare }
import ./disagreements { cut_into_pieces }
import ./helpers { read }
import ./reading { read_sentences }
import ./samples { list_out, random_tree, save_sheet, scribble, text_of }
import ./tree { Tree }
import ./word_table { word_table }
import ./writing { Format, write }

const separator = '\u{180e}'
const joiner = '\u{200d}'
const letters = "\u{1820}\u{1837}\u{647}é猫".char_list()
const others = "a1。".char_list()
const invisibles: List<Char> = [separator, separator, joiner, joiner, '\u{200b}', '\u{200f}']

// Each visible character may have an invisible one on either side of it.
fn random_word(edit rng: Rng) -> Text {
  var word = ""
  for at in 0..=rng.between(1, 4) {
    choices = if rng.chance(0.7) { letters[..] } else { others[..] }
    if at > 0 { word.push_char(choices[rng.below(choices.size)]) }
    if rng.chance(0.6) { word.push_char(invisibles[rng.below(invisibles.size)]) }
  }

  word
}

fn is_letter(c: Char?) -> Bool { c is some(known) and letters.has(known) }

fn as_kept(word: Str) -> Text {
  chars = word.char_list()
  var kept = ""
  for at, c in chars {
    (before, after) = (chars.get(at - 1), chars.get(at + 1))
    is_kept = match c {
      '\u{180e}' => is_letter(before) and is_letter(after)
      '\u{200d}' => if before is some(seen) { Int(seen) > 0x7f } else { is_letter(after) }
      else => not invisibles.has(c)
    }

    if is_kept { kept.push_char(c) }
  }

  kept
}

// The same seed gives the same arcs and the same drawing, whatever is invisible in the words.
fn tree_from(seed: u32, words: [Text]) -> Tree {
  var rng = random.new(seed)
  random_tree(edit rng, words)
}

fn visible(text: Str) -> Text { unicode.split_where(text, c => invisibles.has(c)).join("") }

// Divides `letters` into words that each start with a joiner, and have a separator between letters.
fn spelled_out(edit rng: Rng) -> List<Text> {
  var words = List<Text>()
  for c in letters {
    if words.is_empty() or rng.chance(0.4) {
      words.push("{joiner}{c}")
    } else {
      words[words.size - 1].add("{separator}{c}")
    }
  }

  words
}

fn word_of(text: Str) -> Text { read_sentences(text)[0].tree.words[0] }

test "a word keeps just the invisible characters that spell it, in every format" (seed: u32) {
  var rng = random.new(seed)
  typed = List.filled_by(rng.between(1, 5), _ => random_word(edit rng))
  kept = typed.map(word => as_kept(word))
  list = list_out(edit rng, tree_from(seed, typed))
  sheet = save_sheet(edit rng, list.lines().map(line => line.split('\t').map(value => "{value}")))
  for file in [list, sheet, scribble(edit rng, tree_from(seed, kept))] {
    sentences = read_sentences(file)
    expect sentences[0].tree == tree_from(seed, kept)
    for printed in [word_table(sentences[0].tree), write(sentences, :conllu)] {
      expect kept.all(word => printed.words().has(word))
    }
  }

  // They take no column, and aren't letters.
  format = Format.drawings(:box, rng.between(1, 60))
  plain = read_sentences(visible(list))
  expect visible(write(read_sentences(list), format)) == write(plain, format)
  expect compare(read_sentences(list)[0].tree, plain[0].tree).is_agreed()
}

test "a drawn word keeps the same ones as a listed word" (seed: u32) {
  var rng = random.new(seed)
  (first, second) = (random_word(edit rng), random_word(edit rng))
  gap = " ".repeat(10 - unicode.display_width(first))
  tree = read_sentences("+----a----+\n|         v\n{first}{gap}{second}")[0].tree
  expect tree.words == [as_kept(first), as_kept(second)]
}

test "a redrawing keeps them, wherever it cuts the words" (seed: u32) {
  var rng = random.new(seed)
  first = tree_from(seed, spelled_out(edit rng))
  second = tree_from(seed, spelled_out(edit rng))
  for piece in cut_into_pieces(compare(first, second)) {
    spelling = visible(piece.text).char_list().map(c => "{c}").join("{separator}")
    expect piece.text == "{joiner}{spelling}"
  }
}

test "a letter counts with its accents, however they were typed" {
  expect word_of("e\u{301}\u{180e}e\u{301}") == "é\u{180e}é"
  expect word_of("\u{200d}e\u{301}") == "\u{200d}é"
  expect word_of("\u{1828}\u{180b}\u{180e}\u{1820}") == "\u{1828}\u{180b}\u{180e}\u{1820}"

  // The Kelvin sign is stored as K, which wouldn't keep them when it was read again.
  expect word_of("\u{200d}\u{212a}\u{180e}é") == "Ké"
}

test "a joiner starts a word after other invisible characters, but has to touch its letter" {
  expect word_of(each("\u{200f}", "\u{200d}", " \u{feff}") + "\u{200d}\u{647}") == "\u{200d}\u{647}"
  expect word_of("\u{200d}" + each("\u{200f}", " ") + "\u{647}") == "\u{647}"
}

test "a label keeps a vowel separator, but not a joiner that it starts with" {
  label = "\u{200d}\u{1837}\u{180e}\u{1820}"
  file = each(
    "+-{label}-+\n|    v\nx    y",
    "+ {label} +\n|    v\nx    y",
    "1\tx\t0\t\n2\ty\t1\t{label}",
  )
  expect read_sentences(file)[0].tree.parents[1]?.label == "\u{1837}\u{180e}\u{1820}"
}

test "a label loses a joiner after a space too, unless a vowel sign clings to it" {
  (typed, kept) = each(("a \u{200d}\u{647}", "a \u{647}"), ("a \u{200d}ำ", "a \u{200d}ำ"))
  expect read_sentences("1\tx\t0\t\n2\ty\t1\t{typed}")[0].tree.parents[1]?.label == kept
}

test "an invisible character anywhere in a drawing changes nothing" {
  invisible = each('\u{200b}', '\u{200c}', '\u{200d}', '\u{2060}', '\u{fe0e}')
  drawing = each("┌─obj-[1]\n▼\nx\n\n[1]+\n   |\n   y", "+---+\nv   │\nx   y")
  for at in 0..=drawing.char_count() {
    var chars = drawing.char_list()
    chars.insert(at, invisible)
    expect read(text_of(chars).lines()) == read(drawing.lines())
  }
}

test "an invisible character changes nothing in a comment or a divider either" {
  invisible = each('\u{feff}', '\u{200b}', '\u{200d}', '\u{200e}', '\u{200f}', '\u{2060}')
  file = "#a\n===\nx\n# b\n==={each("", " ", "\u{a0}", "\u{3000}")}\n #c\n====\n==\n"
  for at in 0..=file.char_count() {
    var chars = file.char_list()
    chars.insert(at, invisible)
    expect read(text_of(chars).lines()) == "x / #c / =="
  }
}
