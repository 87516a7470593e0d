// Which invisible characters a word keeps. Each is kept in the cell of a character that's seen,
// either as its lead, which comes before it, or as its tail.
import unicode
import ./marks { is_arrowhead, mark_of }

// A lead takes no column, but changes the shape of the letter after it. At the start of a word it's
// a joiner, and further on it's the Mongolian vowel separator.
fn lead_at(starts_word: Bool) -> Str {
  if starts_word { "\u{200d}" } else { "\u{180e}" }
}

// Returns the cell for `grapheme`, with which `text` ends. `previous` is the cell of the character
// before it, or " " at the start of a word.
pub inline fn cell_for(text: Str, grapheme: Str, previous: Str) -> Str {
  from text, grapheme

  starts_word = previous == " "
  if text[..text.size - grapheme.size].strip_suffix(lead_at(starts_word)) is some(earlier)
      and is_non_ascii_letter(grapheme)
      and (starts_word or (earlier.ends_with(previous) and is_non_ascii_letter(previous))) {
    text[earlier.size..]
  } else {
    without_needless_tail(grapheme)
  }
}

// A letter may carry accents or a variation selector. It's judged as it will be stored, so that é
// counts however it was typed, and what's printed keeps the same characters when it's read again.
fn is_non_ascii_letter(grapheme: Str) -> Bool {
  unicode.nfc(grapheme).chars
    .any(c => c.utf8_size() > 1 and unicode.is_letter(c) and not unicode.is_default_ignorable(c))
}

// A joiner or a variation selector clings to the character before it. Some scripts need those, but
// on a mark or an ASCII character, one would only make the cell differ from what it looks like.
fn without_needless_tail(grapheme: Str) -> Str {
  if grapheme.char_count() == 1 { return grapheme }

  (seen, tail) = unicode.split_prefix_where(grapheme, c => not unicode.is_default_ignorable(c))
  is_plain = seen.size == 1 or mark_of(seen) != :text or is_arrowhead(seen)
  is_needless = is_plain and tail.chars.all(c => unicode.is_default_ignorable(c))

  // A tail that makes a wide emoji of it, as of #, does show.
  if is_needless and unicode.display_width(grapheme) == 1 { seen } else { grapheme }
}

// A joiner that a vowel sign such as ा clings to is one character with it, and isn't a lead.
pub fn without_first_lead(cell: Str) -> Str {
  lead = lead_at(starts_word: true)
  rest = cell.strip_prefix(lead) else return cell
  if unicode.graphemes(cell).first() == lead { rest } else { cell }
}

// Returns `letters`, which start `word` and are in NFD, with the leads that they have there. Those
// aren't letters, but without them the text would look like another.
pub fn with_leads(letters: Str, word: Str) -> Text {
  var text = "", rest = letters
  for at, c in unicode.nfd(word).char_list() {
    if rest.is_empty() { break }

    if rest.strip_prefix("{c}") is some(later) {
      text.push_char(c)
      rest = later
    } else if "{c}" == lead_at(starts_word: at == 0) {
      text.push_char(c)
    }
  }

  unicode.nfc(text)
}
