expect unquote(`""`) == ""
expect unquote(`""""""`) == `""`
expect unquote(`","`) == ","
expect unquote(`""""`) == `"`
expect unquote(`"""a"", ""b"""`) == `"a", "b"`

test "any other field isn't quoted" {
  field = each("", "a", `"`, `"""`, `"""""`, `"Well`, `5"`, `"a"b"`, `"a""`, `""a""`, "“a”")
  expect unquote(field) is none
}
