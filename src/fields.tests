// The padding and the quotes around a list's fields.
import random
import ./helpers { outcome, read }
import ./reading { read_sentences }
import ./samples { damaged_list, random_sentences, random_tree, random_words, save_sheet }

test "a value loses its quotes and the padding outside them, and keeps its own" {
  expect Field(` " a ""b"" " `).value() == ` a "b" `
  expect Field(` a ""b"" `).value() == ` a ""b"" `
}

test "a number loses all its padding, but a word keeps what's invisible and touches it" {
  field = Field(each("\u{200b} \u{200d}x\u{fe0f} \u{200b}", "\" \u{200d}x\u{fe0f}\r\"\u{feff}"))
  expect field.bare() == "x"
  expect field.spelling() == "\u{200d}x\u{fe0f}"
}

test "spaces around a field are dropped, and each inside a word is an underscore" {
  space = each(" ", "\u{a0}", "\u{3000}", "\u{200b} \u{200b}")
  fields = ["2", "New{space}{space}York", "1", "my obj"].map(field => "{space}{field}{space}")
  expect read(["1;see;0;", fields.join(";")]) == "see New__York<1:my obj"
}

test "any field may be quoted, with spaces on either side of its quotes" {
  space = each("", " ", "\u{3000}", "\u{200b}")
  fields = ["2", `a ""b""`, "1", "x, y"].map(text => "{space}\"{space}{text} \"{space}")
  expect read(["1;see;0;", fields.join(";")]) == `see a_"b"<1:x, y`
}

expect read([`1;"""a""";0;`, `2;"""""""a""""""";1;"""b"""`]) == `"a" """a"""<1:"b"`

test "a line's end divides fields, even between quotes" {
  expect read([`1;"x;0;`, `2;y";1;a`]) == `"x y"<1:a`
}

test "quoted text is refused as a field is, at a column that counts the quotes" {
  expect read(["1;x;0;", `"3";y;1;a`]) == "2:1: this should be word number 2"
  expect read(["1;x;0;", `"2";" ";1;a`]) == `2:5: no drawing could hold the word ""`
  expect read(["1;x;0;", `"2";"""";` + each(`"3"`, `""`, `"1`, `"""1"""`) + ";a"])
    == "2:10: a head is 0 or the number of a word in this sentence"
  expect read(["1;x;0;", `"2";"猫";"1";"a|b"`]) == `2:14: no drawing could hold the label "a|b"`
}

test "a list that's saved with quotes gives just the values that were saved" (seed: u32) {
  var rng = random.new(seed), rows = List<List<Text>>()
  remarks: List<Text> = ["#", "# a, b ", `#"`, `# "a" ""`, "\u{200f}#1"]
  sentences = random_sentences(edit rng, remarks, awkward_share: 1.0)
  for sentence in sentences {
    for comment in sentence.comments { rows.push([comment]) }
    for at, parent in sentence.tree.parents {
      if rng.chance(0.2) { rows.push(["{at}.1", `"`]) }
      head = (parent?.word else -1) + 1
      rows.push(["{at + 1}", sentence.tree.words[at], "{head}", parent?.label else ""])
    }

    rows.push(["", " ".repeat(rng.below(2)), "", ""])
  }

  expect read_sentences(save_sheet(edit rng, rows)) == sentences
}

test "quoting the fields of a damaged list changes neither its trees nor its refusal" (seed: u32) {
  var rng = random.new(seed)
  tree = random_tree(edit rng, random_words(edit rng))
  noise = " \t\n#-.|012\u{301}\u{200b}\u{200d}\u{3000}\u{1b}".char_list()
  file = damaged_list(edit rng, tree, noise)
  rows = file.lines().map(line => line.split('\t').map(value => "{value}"))

  // A refusal's column depends on the quotes.
  expect outcome(save_sheet(edit rng, rows), shows_column: false)
    == outcome(file, shows_column: false)
}
