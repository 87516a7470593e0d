fn ideas_of(c: Char) -> (Bool, Bool, Bool) { (is_printable_space(c), is_padding(c), is_unseen(c)) }

test ideas_of {
  ' '        => (true, true, true)
  '\u{3000}' => (true, true, true)
  '\t'       => (false, true, true)
  '\r'       => (false, true, true)
  '\u{200b}' => (false, true, true)
  '\u{ad}'   => (false, false, true)
  '_'        => (false, false, false)
}
