// The double quotes that a spreadsheet may put around a value when it saves a list.

// A spreadsheet that quotes `value` writes `field`.
spec fn is_saved_as(value: [u8], field: [u8]) -> Bool { field == ['"'] + doubled(value) + ['"'] }

spec fn doubled(value: [u8]) -> [u8] {
  first = value.first() else return []
  (if first == '"' { [first, first] } else { [first] }) + doubled(value[1..])
}

pub fn quote(text: Str) -> Text {
  claim is_saved_as(text.bytes, result.bytes)

  proof replacing_doubles(text.bytes)
  `"` + text.replace(`"`, `""`) + `"`
}

// Returns the text that `field` stands for, or none if it isn't quoted.
pub fn unquote(field: Str) -> Text? {
  // A quoted field gives just the value that was saved, and no other field is taken for one.
  claim every value: Text {
    if is_saved_as(value.bytes, field.bytes) { result == value }
  } by {
    halving_undoes_doubling(value.bytes)
  }

  claim if result is some(value) { is_saved_as(value.bytes, field.bytes) }

  inside = try (try field.strip_prefix(`"`)).strip_suffix(`"`)

  // Most have no quotes of their own, and needn't be searched for pairs.
  if not inside.has('"') {
    proof nothing_to_double(inside.bytes)
    return inside
  }

  if inside.replace(`""`, "").has('"') { return none }

  proof doubling_undoes_halving(inside.bytes)
  inside.replace(`""`, `"`)
}

proof fn replacing_doubles(value: [u8]) {
  claim value.replace(`"`, `""`) == doubled(value)

  if value.size > 0 { replacing_doubles(value[1..]) }
}

proof fn nothing_to_double(value: [u8]) {
  require not value.has('"')
  claim doubled(value) == value

  if value.size > 0 { nothing_to_double(value[1..]) }
}

proof fn halving_undoes_doubling(value: [u8]) {
  claim doubled(value).replace(`""`, `"`) == value
  claim not doubled(value).replace(`""`, "").has('"')

  if value.size > 0 {
    replace_step(doubled(value), `""`, `"`)
    halving_undoes_doubling(value[1..])
  }
}

proof fn doubling_undoes_halving(inside: [u8]) {
  require not inside.replace(`""`, "").has('"')
  claim doubled(inside.replace(`""`, `"`)) == inside

  if inside.size > 0 {
    replace_step(inside, `""`, `"`)
    doubling_undoes_halving(inside[if inside.starts_with(`""`) { 2 } else { 1 }..])
  }
}

// `replace` is defined by jumping to each match, but these lemmas go a byte at a time.
proof fn replace_step(text: [u8], part: [u8], other: [u8]) {
  require text.size > 0, 1 <= part.size <= 2
  claim text.replace(part, other)
    == if text.starts_with(part) {
      other + text[part.size..].replace(part, other)
    } else {
      [text[0]] + text[1..].replace(part, other)
    }
}
