import random
import ./helpers { outcome, read, with_tabs }
import ./reading { read_sentences }
import ./samples {
  damaged_list, list_out, random_sentences, random_tree, random_words, save_sheet, scribble,
}

test "a line has four fields or ten, and the root's label is ignored" {
  label = each("root", "ROOT", "", "a|b")
  expect read(["1;We;2;nsubj", "2;go;went;VERB;;\u{1b};0;{label};1:x|y;"]) == "We<2:nsubj go"
}

test "blank lines end a sentence, and other lines are skipped" {
  blank = each("", ";;;", " ;\u{a0}", "\u{feff}\r")
  file = [blank, "#;a", "1-2;xy", "1;x;0;", "# b", "1.1;_;_;_", "2;y;1;a\r", blank, blank, "1;z;0;"]
  expect read(file) == "x y<1:a / z"
  expect read(["1-2;xy;_;_"]) == "1:1: there is no sentence in this file"
}

test "comments with no words of their own go with the next sentence, or else the last" {
  file = "#1\n\n#2\n1-2\tx\n\n1\tx\t0\t\n#3\n\n#4\n1\ty\t0\t\n\n#5\n"
  expect read_sentences(file).map(sentence => sentence.comments.join(",")) == ["#1,#2,#3", "#4,#5"]
}

test "only a digit and a tab inside the first line make a list" {
  expect read(["# a;b", "", "1;; "]) == "1"
  expect read([each(" 1;x;0;", "id;word;head;label", "x\n===\n1;x;0;")]).ends_with("use spaces")
  expect read(["\u{feff}1;x;0;", "", "\u{feff}1;y;0;"]) == "x / y"
}

test "spaces around a field are dropped, and each inside a word is an underscore" {
  space = each(" ", "\u{a0}", "\u{3000}", "\u{200b} \u{200b}")
  fields = ["2", "New{space}{space}York", "1", "my obj"].map(field => "{space}{field}{space}")
  expect read(["1;see;0;", fields.join(";")]) == "see New__York<1:my obj"
}

test "words and labels mean what they would in a drawing" {
  text =
    each("e\u{301}", "a\u{200b}b\u{200d}", "ی\u{200d}", "❤\u{fe0f}", "\u{ad}", "#1", "x-y", "==")
  expect read(["1;a;0;", "2; {text} ;1; {text} "])
    == read(["+-{text}-[1]", "|", "a", "", "[1]+", "   v", "   {text}"])
}

test "a line needs the right count of fields, and the next number" {
  count = each(1, 2, 3, 5, 9, 11)
  expect read(["1;x;0;", "2" + ";1".repeat(count - 1)])
    == "2:1: a word needs 4 or 10 fields, divided by tabs, but this line has {count}"
  number = each("1", "3", "0", "", "+2", "2-", ".2", "2.1.1", "1-2.1", "99999999999999999999")
  expect read(["1;x;0;", "{number};y;1;a"]) == "2:1: this should be word number 2"
}

test "a head is 0 or a word of its own sentence" {
  head = each("3", "-1", "", " ", "_", "1.1", "99999999999999999999")
  expect read(["1;x;0;", "2;猫e\u{301};{head};a", "", "1;x;0;"])
    == "2:7: a head is 0 or the number of a word in this sentence"
}

test "a word that no drawing could hold is refused" {
  word = each("", " ", "\u{200b}", "\u{301}a", "a\u{1b}", "a\rb", "a\u{2028}b")
  expect read(["1;{word};0;"]).starts_with("1:3: no drawing could hold the word")
}

test "a label that no drawing could hold is refused" {
  label = each(
    "",
    " ",
    "\u{200b}",
    "a|b",
    "a+b",
    "[a]",
    "a  b",
    "a\u{3000}b",
    "-a",
    "a-",
    "a--b",
    "a - b",
    "a–b",
    "a┬b",
    "━a",
    "<-obj",
    "obj ?",
    ">",
    "\u{301}a",
    "a\u{1b}",
  )
  expect read(["1;x;0;", "2;y;_;_;_;_;1;{label};_;_"])
    .starts_with("2:15: no drawing could hold the label")
}

test "what isn't one tree is refused at a head" {
  expect read(["1;x;0;", "2;y;1;a", "3;zz;0;"])
    == `3:6: neither "x" nor "zz" has a parent, but only one word can be the root`
  expect read(["1;x;1;a"]) == "1:5: the arcs form a cycle: x -> x"
  expect read(["1;w;4;a", "2;x;0;", "# note", "3;y;4;a", "4;z;3;a"])
    == "4:5: the arcs form a cycle: y -> z -> y"
}

// By Cayley's formula, there are n^(n-1) rooted trees on n words.
test "of all the lists of up to five words, just the trees are accepted" {
  count = each(1..=5)
  choices = count + 2
  var accepted = 0
  for code in 0..choices.pow(count) {
    heads = List.filled_by(count, word => code / choices.pow(word) % choices)
    lines = List.filled_by(count, word => "{word + 1}\tw\t{heads[word]}\ta")
    sentences = read_sentences(lines.join("\n")) catch _ { continue }
    expect sentences[0].tree.parents.map(parent => (parent?.word else -1) + 1) == heads
    accepted += 1
  }

  expect accepted == count.pow(count - 1)
}

test "a list and a drawing give the same tree" (seed: u32) {
  var rng = random.new(seed)
  tree = random_tree(edit rng, random_words(edit rng))
  expect read_sentences(list_out(edit rng, tree))[0].tree == tree
  expect read_sentences(scribble(edit rng, tree))[0].tree == tree
}

test "any field may be quoted, with spaces on either side of its quotes" {
  space = each("", " ", "\u{3000}", "\u{200b}")
  fields = ["2", `a ""b""`, "1", "x, y"].map(text => "{space}\"{space}{text} \"{space}")
  expect read(["1;see;0;", fields.join(";")]) == `see a_"b"<1:x, y`
}

expect read([`1;"""a""";0;`, `2;"""""""a""""""";1;"""b"""`]) == `"a" """a"""<1:"b"`

test "a line with a quoted number is skipped too" {
  expect read(["1;x;0;", each(`"1-2";xy`, ` " 1.1 " ;_;_;_`), "2;y;1;a"]) == "x y<1:a"
}

test "a line of quoted spaces or empty fields is blank, however many it has" {
  blank = each(`" "`, `;"  "; " ";`, `""`, `"";"";"";""`, ` "" ` + `;""`.repeat(9))
  expect read([blank, "1;x;0;", blank, "1;y;0;"]) == "x / y"
}

test "quoted text is refused as a field is, at a column that counts the quotes" {
  expect read(["1;x;0;", `"3";y;1;a`]) == "2:1: this should be word number 2"
  expect read(["1;x;0;", `"2";" ";1;a`]) == `2:5: no drawing could hold the word ""`
  expect read(["1;x;0;", `"2";"""";` + each(`"3"`, `""`, `"1`, `"""1"""`) + ";a"])
    == "2:10: a head is 0 or the number of a word in this sentence"
  expect read(["1;x;0;", `"2";"猫";"1";"a|b"`]) == `2:14: no drawing could hold the label "a|b"`
}

test "a line's end divides fields, even between quotes" {
  expect read([`1;"x;0;`, `2;y";1;a`]) == `"x y"<1:a`
}

test "a comment's fields lose their quotes only if the first is quoted" {
  (line, comment) = each(
    (`"# ""a"", b "`, `# "a", b `),
    (` "#a" ;"b,c"; ;`, `#a;b,c; ;`),
    (`"#a"; """b"" " ;"";5" ;"c`, `#a;"b" ;;5" ;"c`),
    (`#a;"b,c";""`, `#a;"b,c";""`),
    ("\u{feff}\"#a\"\r\r", "#a"),
    ("\"\u{200f}#a\u{feff}\"", "\u{200f}#a"),
    (`#"a"`, `#"a"`),
  )
  file = with_tabs("{line}\n1;x;0;\n{line}\n2;y;1;a")
  expect read_sentences(file)[0].comments == List.filled(2, with_tabs(comment))
}

test "a line isn't a comment unless its first field is quoted and the text starts with #" {
  line = each(`"#a`, `"#a"b`, `"#a"b"`, `" #a"`, `"""#a"""`, `"#a;b"`, `;"#a"`)
  expect read(["1;x;0;", line]).starts_with("2:1: a word needs 4 or 10 fields")
}

test "a list may begin with a quoted number" {
  number = each(`"1"`, "\u{feff}\"1\"", ` "1" `, `" 1 "`, "\"1-2\";xy\n1")
  expect read([each("", `"#a, b";;`, `" ";;`), "{number};x;0;"]) == "x"
}

test "quotes don't make a list of a drawing" {
  word = each(`"1"`, `"#1"`, `"#""1"`, `""`, `""""`)
  expect read([word + each("", ";;")]) == word
  expect read(["# a;b", word, "===", word]) == "{word} / {word}"
  expect read_sentences(word)[0].comments.is_empty()
  expect read([each(`"1;x;0;`, `"x";1;0;`, `"#1";x`, `"""1""";x;0;`)]).ends_with("use spaces")
}

test "a list that's saved with quotes gives just the values that were saved" (seed: u32) {
  var rng = random.new(seed), rows = List<List<Text>>()
  remarks: List<Text> = ["#", "# a, b ", `#"`, `# "a" ""`, "\u{200f}#1"]
  sentences = random_sentences(edit rng, remarks, awkward_share: 1.0)
  for sentence in sentences {
    for comment in sentence.comments { rows.push([comment]) }
    for at, parent in sentence.tree.parents {
      if rng.chance(0.2) { rows.push(["{at}.1", `"`]) }
      head = (parent?.word else -1) + 1
      rows.push(["{at + 1}", sentence.tree.words[at], "{head}", parent?.label else ""])
    }

    rows.push(["", " ".repeat(rng.below(2)), "", ""])
  }

  expect read_sentences(save_sheet(edit rng, rows)) == sentences
}

test "quoting the fields of a damaged list changes neither its trees nor its refusal" (seed: u32) {
  var rng = random.new(seed)
  tree = random_tree(edit rng, random_words(edit rng))
  noise = " \t\n#-.|012\u{301}\u{200b}\u{200d}\u{3000}\u{1b}".char_list()
  file = damaged_list(edit rng, tree, noise)
  rows = file.lines().map(line => line.split('\t').map(value => "{value}"))

  // A refusal's column depends on the quotes.
  expect outcome(save_sheet(edit rng, rows), shows_column: false)
    == outcome(file, shows_column: false)
}

test "a control character in a quoted comment is refused, inside its quotes or beside them" {
  (line, column) = each(("\"#a\r\"", 4), ("\r\"#a\"", 1), ("\"#a\"\r;b", 5), ("\"#a\";\"\r\"", 7))
  expect read(["1;x;0;", line]) == "2:{column}: a comment can't have U+000D in it"
}

test "a word can't hide after a lone CR, in a skipped line or in fields that aren't used" {
  message = "another word starts after U+000D here, so end the line with LF"
  expect read(["1-2;du;_;_\r{each("1", `"1"`)};de;0;\r2;le;1;det\r\r# b", "1;Go;0;"])
    == "1:10: {message}"
  expect read(["1;a;0;", "2;b;1;x\r\r1;c;0;\r\r1;d;0;"]) == "2:7: {message}"
}

test "a line break that hides no word is still ignored there" {
  expect read(["1-2;a\rb;_;_\r", "1;x;a\u{2028}b;_\r;_;_;0;_;_;c\r2"]) == "x"
}

test "a comment whose first field is quoted gives just the values that were saved" (seed: u32) {
  var rng = random.new(seed)
  texts: List<Text> = ["", " ", "a, b ", `"`, `""`, `"a"`, "#", "1"]

  // The quote in the first value makes sure that it's quoted.
  var values: List<Text> = [`# 5"`]
  for _ in 0..rng.below(11) { values.push(texts[rng.below(texts.size)]) }
  file = save_sheet(edit rng, [values, ["1", "x", "0", ""]])
  expect read_sentences(file)[0].comments == [values.join("\t")]
}

// Whether README.md calls a word's line a comment or skipped, if it has this for its number.
fn may_be_left_out(number: Str) -> Bool {
  if number.starts_with("#") { return number is not "#REF!" | "#VALUE!" | "#N/A" }
  [before, after] =
    number.replace("-", ".").split('.').map(part => part.parse_digits(10)) else return false
  before is not none and after is some(rest) and (number.has('-') or rest > 0)
}

test "whatever its number, a word is read or refused, unless its line is a comment or skipped" (
  seed: u32,
) {
  var rng = random.new(seed), number = ""
  pieces: List<Text> = [
    "0", "00", "1", "2", "10", "#", "#REF!", "#VALUE!", "#N/A", "#NAME?", "#ref!",
  ]
  joints: List<Text> = [".", ".", "-", ",", " ", ""]
  for at in 0..rng.between(1, 3) {
    if at > 0 { number.add(joints[rng.below(joints.size)]) }
    number.add(pieces[rng.below(if rng.chance(0.6) { 5 } else { pieces.size })])
  }

  // Nothing comes after the word or depends on it, so nothing else shows that it's missing.
  (position, head) = each((1, "0"), (2, "1"))
  row: List<Text> = if rng.chance(0.5) {
    [number, "y", head, "a"]
  } else {
    [number, "y", "_", "_", "_", "_", head, "a", "_", "_"]
  }

  file = "1\tx\t0\t\n" + (if position == 1 { "\n" } else { "" }) + save_sheet(edit rng, [row])
  expect outcome(file, shows_column: false)
    == if may_be_left_out(number) {
      "x"
    } else if number.parse_digits(10) != position {
      "{file.lines().size}: this should be word number {position}"
    } else if position == 1 {
      "x / y"
    } else {
      "x y<1:a"
    }
}

test "a spreadsheet's error is a wrong number on any line, even if every word has one" {
  error = each("#REF!", `"#VALUE!"`, "\u{feff}#N/A ", "1.00")
  line = error + each(";x;0;", ";x;_;_;_;_;0;root;_;_")
  expect read(["# a", line, each("", "2;y;1;a", line, "\n1;z;0;")])
    == "2:1: this should be word number 1"
}

test "any other row that starts with # is a comment, and 2.1 and 2.10 are still skipped" {
  comment = each("#REF!", "#REF!;y;1", "#N/A;y;1;a;", "#REF! a;y;1;a", "#DIV/0!;y;1;a", "#2;y;1;a")
  file = with_tabs("1;x;0;\n{comment}\n2.1;y;1;a\n2.10;y;1;a\n2.01;y;1;a")
  expect outcome(file) == "x"
  expect read_sentences(file)[0].comments == [with_tabs(comment)]
}

test "a spreadsheet's error doesn't make a list of a drawing" {
  expect read_sentences("#REF!\ty\t1\ta\nx")[0].comments == ["#REF!\ty\t1\ta"]
  expect read([`"#REF!";;;`]) == `"#REF!"`
}
