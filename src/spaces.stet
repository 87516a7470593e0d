// Three ideas of "nothing there", from the narrowest to the widest. They differ on purpose:
//
//                        space   tab, CR   zero-width space   soft hyphen
//   is_printable_space   yes     no        no                 no
//   is_padding           yes     yes       yes                no
//   is_unseen            yes     yes       yes                yes
import unicode

// This divides words, and takes columns in a row. A tab or a line break has no fixed width, so it
// has to be refused there, and an invisible character doesn't divide anything.
pub fn is_printable_space(c: Char) -> Bool { c.is_space() and not c.is_unsafe_to_print() }

// This is dropped around a list's field, where nothing is lined up and so any space is harmless. A
// soft hyphen takes a column, and so could be a word in a drawing, which a list has to hold too.
pub fn is_padding(c: Char) -> Bool {
  c.is_space() or (unicode.is_default_ignorable(c) and unicode.char_width(c) == 0)
}

// This may follow a divider. A line that looks like one has to be one, whatever columns it takes.
pub fn is_unseen(c: Char) -> Bool { c.is_space() or unicode.is_default_ignorable(c) }
