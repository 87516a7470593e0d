fn cells_of(text: Str) -> Text { Row(1, text).cells.join("/") }

test "a cell is one column on the screen" {
  expect cells_of("a b") == "a/ /b"
  expect cells_of("猫が") == "猫//が/"
  expect cells_of("e\u{301}t") == "e\u{301}/t"
  expect cells_of("a\u{a0}b\u{3000}c") == "a/ /b/ / /c"
}

test "invisible characters and trailing spaces take no column" {
  expect cells_of("\u{feff}a\u{200b}b \u{200c}c\u{200f} \t") == "a/b/ /c"
}

test "a joiner is kept only where it could change how a character looks" {
  expect cells_of("a\u{200d}─\u{200c}▼\u{fe0e}") == "a/─/▼"
  expect cells_of("ی\u{200c}ر") == "ی\u{200c}/ر"
  expect cells_of("e\u{34f}\u{301}") == "e\u{34f}\u{301}"
}

test "an invisible character that shapes the letter after it is in that letter's cell" {
  expect cells_of("\u{200d}é\u{180e}猫\u{180e}é \u{200d}é")
    == "\u{200d}é/\u{180e}猫//\u{180e}é/ /\u{200d}é"
  expect cells_of("é\u{200b}\u{180e}é \u{180e}é") == "é/é/ /é"
}

test "what has no width of its own is refused" {
  expect Row(7, "猫\tb") fails Refusal { place: Place { line: 7, column: 3 }, fault: :tab }
  expect Row(1, "a\u{1b}[0m") fails Refusal { fault: :unprintable('\u{1b}'), .. }
  expect Row(1, "a\u{2028}b") fails Refusal { fault: :unprintable('\u{2028}'), .. }
  expect Row(1, "a \u{301}") fails Refusal { fault: :unprintable('\u{301}'), .. }
}

expect Row(1, "cafe\u{301}s").text(0, 4) == "caf\u{e9}"
