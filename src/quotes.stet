// The double quotes that a spreadsheet may put around a cell when it saves a list.

// A spreadsheet that quotes `cell` writes `field`.
spec fn is_saved_as(cell: [u8], field: [u8]) -> Bool { field == ['"'] + doubled(cell) + ['"'] }

spec fn doubled(cell: [u8]) -> [u8] {
  first = cell.first() else return []
  (if first == '"' { [first, first] } else { [first] }) + doubled(cell[1..])
}

pub fn quote(text: Str) -> Text {
  claim is_saved_as(text.bytes, result.bytes)

  proof replacing_doubles(text.bytes)
  `"` + text.replace(`"`, `""`) + `"`
}

// Returns the text that `field` stands for, or none if it isn't quoted.
pub fn unquote(field: Str) -> Text? {
  // A quoted field gives just what was in its cell, and no other field is taken for one.
  claim every cell: Text {
    if is_saved_as(cell.bytes, field.bytes) { result == cell }
  } by {
    halving_undoes_doubling(cell.bytes)
  }

  claim if result is some(cell) { is_saved_as(cell.bytes, field.bytes) }

  inside = try (try field.strip_prefix(`"`)).strip_suffix(`"`)

  // Most have no quotes of their own, and needn't be searched for pairs.
  if not inside.has('"') {
    proof nothing_to_double(inside.bytes)
    return inside
  }

  if inside.replace(`""`, "").has('"') { return none }

  proof doubling_undoes_halving(inside.bytes)
  inside.replace(`""`, `"`)
}

proof fn replacing_doubles(cell: [u8]) {
  claim cell.replace(`"`, `""`) == doubled(cell)

  if cell.size > 0 { replacing_doubles(cell[1..]) }
}

proof fn nothing_to_double(cell: [u8]) {
  require not cell.has('"')
  claim doubled(cell) == cell

  if cell.size > 0 { nothing_to_double(cell[1..]) }
}

proof fn halving_undoes_doubling(cell: [u8]) {
  claim doubled(cell).replace(`""`, `"`) == cell
  claim not doubled(cell).replace(`""`, "").has('"')

  if cell.size > 0 {
    replace_step(doubled(cell), `""`, `"`)
    halving_undoes_doubling(cell[1..])
  }
}

proof fn doubling_undoes_halving(inside: [u8]) {
  require not inside.replace(`""`, "").has('"')
  claim doubled(inside.replace(`""`, `"`)) == inside

  if inside.size > 0 {
    replace_step(inside, `""`, `"`)
    doubling_undoes_halving(inside[if inside.starts_with(`""`) { 2 } else { 1 }..])
  }
}

// `replace` is defined by jumping to each match, but these lemmas go a byte at a time.
proof fn replace_step(text: [u8], part: [u8], other: [u8]) {
  require text.size > 0, 1 <= part.size <= 2
  claim text.replace(part, other)
    == if text.starts_with(part) {
      other + text[part.size..].replace(part, other)
    } else {
      [text[0]] + text[1..].replace(part, other)
    }
}
