// How a file is cut into sentences, and how a list is told from a drawing.
import ./helpers { read }

test "a file may have comments, several sentences, a byte-order mark and CR LF" {
  file = [
    "\u{feff}# one\r",
    "+-a-+\r",
    "v   |\r",
    "x   y\r",
    "# gloss\r",
    "=====\r",
    "",
    "Go!",
    "===",
    "",
  ]
  expect read(file) == "x<2:a y / Go!"
}

test "only a whole line of === divides sentences, and indenting keeps it or a # as a word" {
  word = each(" ===", " #1", "==", "===>")
  expect read([word]) == word.trim()
}

test "lines are counted from the top of the file" {
  expect read(["a", "===", "# note", "", "+-+", "| v", "b c"]) == "5:1: this arc has no label"
  expect read(["a", "===", "b", "===", "+-+", "| v", "c d"]) == "5:1: this arc has no label"
}

test "files that each start with a byte-order mark can be joined" {
  expect read(["\u{feff}#one", "x", "===", "\u{feff}#two", "y"]) == "x / y"
}

expect read(["# only this", "===", " "]) == "1:1: there is no sentence in this file"

test "only a digit and a tab inside the first line make a list" {
  expect read(["# a;b", "", "1;; "]) == "1"
  expect read([each(" 1;x;0;", "id;word;head;label", "x\n===\n1;x;0;")]).ends_with("use spaces")
  expect read(["\u{feff}1;x;0;", "", "\u{feff}1;y;0;"]) == "x / y"
}

test "a list may begin with a quoted number" {
  number = each(`"1"`, "\u{feff}\"1\"", ` "1" `, `" 1 "`, "\"1-2\";xy\n1")
  expect read([each("", `"#a, b";;`, `" ";;`), "{number};x;0;"]) == "x"
}

test "quotes don't make a list of a drawing" {
  word = each(`"1"`, `"#1"`, `"#""1"`, `""`, `""""`)
  expect read([word + each("", ";;")]) == word
  expect read(["# a;b", word, "===", word]) == "{word} / {word}"
  expect read_sentences(word)[0].comments.is_empty()
  expect read([each(`"1;x;0;`, `"x";1;0;`, `"#1";x`, `"""1""";x;0;`)]).ends_with("use spaces")
}

test "a spreadsheet's error doesn't make a list of a drawing" {
  expect read_sentences("#REF!\ty\t1\ta\nx")[0].comments == ["#REF!\ty\t1\ta"]
  expect read([`"#REF!";;;`]) == `"#REF!"`
}
