// The double quotes that a spreadsheet may put around a cell when it saves a list.

pub fn quote(text: Str) -> Text { `"` + text.replace(`"`, `""`) + `"` }

// Returns the text that `field` stands for, or none if it isn't quoted.
pub fn unquote(field: Str) -> Text? { (try between_quotes(field)).replace(`""`, `"`) }

// The text of a quoted field, with its own quotes still in pairs. Two quotes with nothing between
// them are a word as they stand.
pub fn between_quotes(field: Str) -> Str? {
  inside = try (try field.strip_prefix(`"`)).strip_suffix(`"`)
  if inside.is_empty() or inside.replace(`""`, "").has('"') { none } else { inside }
}
