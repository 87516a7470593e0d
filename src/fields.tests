test "a value loses its quotes and the padding outside them, and keeps its own" {
  expect Field(` " a ""b"" " `).value() == ` a "b" `
  expect Field(` a ""b"" `).value() == ` a ""b"" `
}

test "a number loses all its padding, but a word keeps what's invisible and touches it" {
  field = Field(each("\u{200b} \u{200d}x\u{fe0f} \u{200b}", "\" \u{200d}x\u{fe0f}\r\"\u{feff}"))
  expect field.bare() == "x"
  expect field.spelling() == "\u{200d}x\u{fe0f}"
}
