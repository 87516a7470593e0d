// The double quotes that a spreadsheet may put around a cell when it saves a list.

// Returns the text that `field` stands for, or none if it isn't quoted. Two quotes with nothing
// between them are a word as they stand.
pub fn unquote(field: Str) -> Text? {
  inside = try (try field.strip_prefix(`"`)).strip_suffix(`"`)
  if inside.is_empty() or inside.replace(`""`, "").has('"') { return none }
  inside.replace(`""`, `"`)
}

pub fn quote(text: Str) -> Text { `"` + text.replace(`"`, `""`) + `"` }
