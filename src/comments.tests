// Which sentence a comment goes with, what it keeps, and when it's refused.
import random
import ./helpers { read, with_tabs }
import ./reading { read_sentences }
import ./samples { save_sheet }

fn comments_in(file: Str) -> Text {
  read_sentences(file).map(sentence => sentence.comments.join(",")).join(" / ")
}

test "a sentence has the comments above, inside and below its drawing" {
  expect comments_in("#1\n\n+a+\n#2\nv |\nx y\n#3\n\n#4\n===\nz\n===\n#5\nz")
    == "#1,#2,#3,#4 /  / #5"
}

test "comments with no sentence go with the next one, or else with the last" {
  expect comments_in("#1\n===\n#2\nx\n===\n#3\n===\ny\n#4\n===\n#5\n===\n#6")
    == "#1,#2 / #3,#4,#5,#6"
}

test "comments with no words of their own go with the next sentence, or else the last" {
  file = "#1\n\n#2\n1-2\tx\n\n1\tx\t0\t\n#3\n\n#4\n1\ty\t0\t\n\n#5\n"
  expect read_sentences(file).map(sentence => sentence.comments.join(",")) == ["#1,#2,#3", "#4,#5"]
}

test "a comment is kept as written, but for byte-order marks and its line's ending" {
  expect comments_in("\u{200f}#\te\u{301} b  \nx") == "\u{200f}#\te\u{301} b  "
  expect comments_in("x\n\u{feff}# a\u{feff}b{each("\r\n", "\r\r\n", "\r", "\u{feff}\r\n")}")
    == "# ab"
}

test "a comment's fields lose their quotes only if the first is quoted" {
  (line, comment) = each(
    (`"# ""a"", b "`, `# "a", b `),
    (` "#a" ;"b,c"; ;`, `#a;b,c; ;`),
    (`"#a"; """b"" " ;"";5" ;"c`, `#a;"b" ;;5" ;"c`),
    (`#a;"b,c";""`, `#a;"b,c";""`),
    ("\u{feff}\"#a\"\r\r", "#a"),
    ("\"\u{200f}#a\u{feff}\"", "\u{200f}#a"),
    (`#"a"`, `#"a"`),
  )
  file = with_tabs("{line}\n1;x;0;\n{line}\n2;y;1;a")
  expect read_sentences(file)[0].comments == List.filled(2, with_tabs(comment))
}

test "a line isn't a comment unless its first field is quoted and the text starts with #" {
  line = each(`"#a`, `"#a"b`, `"#a"b"`, `" #a"`, `"""#a"""`, `"#a;b"`, `;"#a"`)
  expect read(["1;x;0;", line]).starts_with("2:1: a word needs 4 or 10 fields")
}

test "a comment whose first field is quoted gives just the values that were saved" (seed: u32) {
  var rng = random.new(seed)
  texts: List<Text> = ["", " ", "a, b ", `"`, `""`, `"a"`, "#", "1"]

  // The quote in the first value makes sure that it's quoted.
  var values: List<Text> = [`# 5"`]
  for _ in 0..rng.below(11) { values.push(texts[rng.below(texts.size)]) }
  file = save_sheet(edit rng, [values, ["1", "x", "0", ""]])
  expect read_sentences(file)[0].comments == [values.join("\t")]
}

test "a comment is refused at any control character or line separator, and keeps all else" {
  (before, after, column) = each(
    ("x\n#\t猫", "a\n", 5),
    ("1\tx\t0\t\n\u{feff}# e\u{301}", "\ta\r\n", 4),
    ("1\tx\t0\t\n\"#\"\"", "\"\n", 5),
  )
  for code in 0..0x2100 {
    c = Char.of(u32(code)) else continue
    if c == '\n' or (c is '\t' | '"' and before.has('"')) { continue }

    file = "{before}{c}{after}"
    if c != '\t' and (code < 0x20 or 0x7f <= code <= 0x9f or code is 0x2028 | 0x2029) {
      expect read([file]).starts_with("2:{column}: a comment can't have U+")
    } else {
      expect comments_in(file).contains("{c}")
    }
  }
}

test "a CR in a comment is refused unless it's at the line's very end" {
  expect read(["x", "# a\r" + each(" b", " ", "\t", "\u{feff}")])
    == "2:4: a comment can't have U+000D in it"
}

test "a control character in a quoted comment is refused, inside its quotes or beside them" {
  (line, column) = each(("\"#a\r\"", 4), ("\r\"#a\"", 1), ("\"#a\"\r;b", 5), ("\"#a\";\"\r\"", 7))
  expect read(["1;x;0;", line]) == "2:{column}: a comment can't have U+000D in it"
}
