// Which of a list's lines are blank, skipped or words.
import random
import ./helpers { outcome, read, with_tabs }
import ./reading { read_sentences }
import ./samples { save_sheet }

// Whether README.md calls a word's line a comment or skipped, if it has this for its number.
fn may_be_left_out(number: Str) -> Bool {
  if number.starts_with("#") { return number is not "#REF!" | "#VALUE!" | "#N/A" }
  [before, after] =
    number.replace("-", ".").split('.').map(part => part.parse_digits(10)) else return false
  before is not none and after is some(rest) and (number.has('-') or rest > 0)
}

test kind_of {
  ""                  => :blank
  " \t\"\"\t\" \""    => :blank
  "# a"               => :comment
  "\"#a\"\tb"         => :comment
  "#REF!\tx\t0"       => :comment
  "#REF!\tx\t0\troot" => :numberless_word
  "1-2\txy"           => :skipped
  "\"2.10\""          => :skipped
  "1\tx\t0\troot"     => :word
  "2.0\tx\t0\troot"   => :word
  "\tx"               => :word
  "\" #a\""           => :word
}

test "blank lines end a sentence, and other lines are skipped" {
  blank = each("", ";;;", " ;\u{a0}", "\u{feff}\r")
  file = [blank, "#;a", "1-2;xy", "1;x;0;", "# b", "1.1;_;_;_", "2;y;1;a\r", blank, blank, "1;z;0;"]
  expect read(file) == "x y<1:a / z"
  expect read(["1-2;xy;_;_"]) == "1:1: there is no sentence in this file"
}

test "a line of quoted spaces or empty fields is blank, however many it has" {
  blank = each(`" "`, `;"  "; " ";`, `""`, `"";"";"";""`, ` "" ` + `;""`.repeat(9))
  expect read([blank, "1;x;0;", blank, "1;y;0;"]) == "x / y"
}

test "a line with a quoted number is skipped too" {
  expect read(["1;x;0;", each(`"1-2";xy`, ` " 1.1 " ;_;_;_`), "2;y;1;a"]) == "x y<1:a"
}

test "whatever its number, a word is read or refused, unless its line is a comment or skipped" (
  seed: u32,
) {
  var rng = random.new(seed), number = ""
  pieces: List<Text> = [
    "0", "00", "1", "2", "10", "#", "#REF!", "#VALUE!", "#N/A", "#NAME?", "#ref!",
  ]
  joints: List<Text> = [".", ".", "-", ",", " ", ""]
  for at in 0..rng.between(1, 3) {
    if at > 0 { number.add(joints[rng.below(joints.size)]) }
    number.add(pieces[rng.below(if rng.chance(0.6) { 5 } else { pieces.size })])
  }

  // Nothing comes after the word or depends on it, so nothing else shows that it's missing.
  (position, head) = each((1, "0"), (2, "1"))
  row: List<Text> = if rng.chance(0.5) {
    [number, "y", head, "a"]
  } else {
    [number, "y", "_", "_", "_", "_", head, "a", "_", "_"]
  }

  file = "1\tx\t0\t\n" + (if position == 1 { "\n" } else { "" }) + save_sheet(edit rng, [row])
  expect outcome(file, shows_column: false)
    == if may_be_left_out(number) {
      "x"
    } else if number.parse_digits(10) != position {
      "{file.lines().size}: this should be word number {position}"
    } else if position == 1 {
      "x / y"
    } else {
      "x y<1:a"
    }
}

test "a spreadsheet's error is a wrong number on any line, even if every word has one" {
  error = each("#REF!", `"#VALUE!"`, "\u{feff}#N/A ", "1.00")
  line = error + each(";x;0;", ";x;_;_;_;_;0;root;_;_")
  expect read(["# a", line, each("", "2;y;1;a", line, "\n1;z;0;")])
    == "2:1: this should be word number 1"
}

test "any other row that starts with # is a comment, and 2.1 and 2.10 are still skipped" {
  comment = each("#REF!", "#REF!;y;1", "#N/A;y;1;a;", "#REF! a;y;1;a", "#DIV/0!;y;1;a", "#2;y;1;a")
  file = with_tabs("1;x;0;\n{comment}\n2.1;y;1;a\n2.10;y;1;a\n2.01;y;1;a")
  expect outcome(file) == "x"
  expect read_sentences(file)[0].comments == [with_tabs(comment)]
}
